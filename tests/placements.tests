// Compares the answers with a model that tries every placement of a few items within their bins.

import bins { Bounds, Counts, Span }
import ../samples { Cuts, Shape, bands_at, counts_of, span_of }

// The bin of each item.
type Items = List<Shape> where it.size <= 4

// Edges are from 1 to 6, and ranks are asked of 0 to 7, so -1 and 7 stand for all values beyond.
const values: List<Int> = [-1, 0, 1, 2, 3, 4, 5, 6, 7]

fn holds(shape: Shape, value: Int) -> Bool {
  match shape {
    :closed(a, b) => a <= value <= b or b <= value <= a
    :below(edge) => value < edge
    :at_least(edge) => value >= edge
  }
}

fn placements(items: [Shape]) -> List<List<Int>> {
  var found: List<List<Int>> = [[]]
  for item in items {
    choices = values.filter(value => holds(item, value))
    found = found.flat_map(placed => choices.map(value => placed + [value]))
  }

  found
}

fn grouped(items: [Shape]) -> Counts<Int> { counts_of(items.map(item => (item, 1))) }

fn extremes(counts: [Int]) -> Bounds? { Bounds { least: try counts.min(), most: try counts.max() } }

test "a range's bounds are the extremes over all placements" (items: Items, range: Shape) {
  true_counts = placements(items).map(placed => Int(placed.count(value => holds(range, value))))
  expect extremes(true_counts) == grouped(items).count_in(span_of(range))
}

test "a rank's bounds are the extremes over all placements" (items: Items) {
  all = placements(items)
  for value in 0..=7 {
    true_ranks = all.map(placed => Int(placed.count(other => other < value)))
    expect extremes(true_ranks) == grouped(items).rank_of(value)
  }
}

test "a rank's span has just the values that some placement puts there" (items: Items) {
  all = placements(items).map(placed => placed.sorted())
  for rank in 0..items.size {
    span = grouped(items).value_at(rank) else panic("there's an item at this rank")
    for value in values {
      expect span.has(value) == all.any(placed => placed[rank] == value)
    }
  }
}

fn is_median(placed: [Int], value: Int) -> Bool {
  2 * placed.count(other => other < value) <= placed.size
    and 2 * placed.count(other => other > value) <= placed.size
}

test "the median's span has just the medians of some placement" (items: Items) {
  median = grouped(items).median()
  expect (median is none) == items.is_empty()
  span = median else return
  all = placements(items)
  for value in values {
    expect span.has(value) == all.any(placed => is_median(placed, value))
  }
}

test "a table's bounds are the extremes over all placements" (items: Items, cuts: Cuts) {
  all = placements(items)
  bands = bands_at(cuts.map(cut => Int(cut)))
  rows = grouped(items).table_in(bands)
  expect rows.map(row => row.band) == bands
  for at, row in rows {
    in_band = all.map(placed => Int(placed.count(value => bands[at].has(value))))
    so_far =
      all.map(placed => Int(placed.count(value => bands[..at + 1].any(band => band.has(value)))))
    expect extremes(in_band) == row.count and extremes(so_far) == row.running_total
  }
}

fn is_reached(items: [Shape], bands: [Span<Int>], rows: [Int]) -> Bool {
  placements(items).any(placed => {
    bands.map(band => Int(placed.count(value => band.has(value)))) == rows
  })
}

test "some one placement gives all of an estimated table's rows" (items: Items, cuts: Cuts) {
  bands = bands_at(cuts.map(cut => Int(cut)))
  if grouped(items).estimate_table_in(bands) is some(rows) { expect is_reached(items, bands, rows) }

  limited = grouped(items).assuming(Span.through(-1, 7)).estimate_table_in(bands)
  expect limited is some(rows) and is_reached(items, bands, rows)
}
