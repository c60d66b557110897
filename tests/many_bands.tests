// Where most bins meet few bands, a table's time goes with the bins plus the bands. If it went with
// their product, these tests would take minutes, and run out of time.

import bins { Bin, Counts, HasLeast, Span, Stepped }

// The edges are seconds.
fn year_by_the_minute() -> Counts<Int> {
  Counts.of(List.filled_by(525_600, i => Bin(Span.until(60 * i, 60 * i + 60), 1 + i % 7)))
}

fn hours_from(start: Int, count: Int) -> List<Span<Int>> {
  List.filled_by(count, j => Span.until(start + 3600 * j, start + 3600 * j + 3600))
}

test "a year by the minute, in hourly bands" {
  (counts, bands) = (year_by_the_minute(), hours_from(0, 8760))
  expect counts.total == 2_102_395

  rows = counts.table_in(bands).map(row => row.count.exact() else panic("no band cuts a bin"))
  expect rows[..3] == [234, 243, 238] and rows.last() == 238
  expect counts.estimate_table_in(bands) == rows
}

test "the same year, in bands that cut its bins" {
  counts = year_by_the_minute()
  bands = [Span.below(1830)] + hours_from(1830, 8759) + [Span.at_least(31_534_230)]

  firm = counts.table_in(bands)
  expect "{firm[0].count}" == "115 to 118"
  expect "{firm[1].count} | {firm[1].running_total}" == "239 to 249 | 357 to 364"

  rows = counts.estimate_table_in(bands) else panic("no bin is open-ended")
  expect rows[..3] == [116, 244, 236] and rows.last() == 119
}

const extent = 200_000

// A bin starts every `bin_step` values, and a band every `band_step`.
table Layout   | bin_step: Int | bin_width: Int | band_step: Int {
  matching     | 2             | 2              | 2
  overlapping  | 1             | 5              | 2
  finer_bands  | 6             | 6              | 1
  sparse_bins  | 4             | 1              | 1
  coarse_bands | 1             | 1              | 7
}

// One more bin crosses all the bands, which mustn't slow down the rest.
fn Layout.counts<T: HasLeast>(self, edge: fn(Int) -> T) -> Counts<T> {
  narrow = List.filled_by(extent / @bin_step, i => {
    Bin(Span<T>.until(edge(i * @bin_step), edge(i * @bin_step + @bin_width)), 1 + i % 7)
  })

  Counts.of(narrow + [Bin(Span<T>.until(edge(0), edge(extent)), 1000)])
}

fn Layout.bands<T: HasLeast>(self, edge: fn(Int) -> T) -> List<Span<T>> {
  size = extent / @band_step
  inner = List.filled_by(size, j => Span<T>.until(edge(j * @band_step), edge((j + 1) * @band_step)))
  [Span<T>.below(edge(0))] + inner + [Span<T>.at_least(edge(size * @band_step))]
}

fn check_firm<T: HasLeast>(layout: Layout, edge: fn(Int) -> T) {
  (counts, bands) = (layout.counts(edge), layout.bands(edge))
  rows = counts.table_in(bands)
  for at in [0, 1, bands.size / 2, bands.size - 2] {
    expect rows[at].count == counts.count_in(bands[at])
    expect bands[at].high() is some(end) and rows[at].running_total == counts.rank_of(end)
  }
}

test "a firm table is quick, however its bins and bands are laid out" {
  layout = each(Layout.all)
  check_firm<Int>(layout, n => n)
  check_firm<Text>(layout, n => n.zero_pad(6))
}

fn check_estimated<T: Stepped>(layout: Layout, has_limits: Bool, edge: fn(Int) -> T) {
  (counts, bands) = (layout.counts(edge), layout.bands(edge))
  assumed = counts.plus(Counts.of([Bin(Span<T>.at_least(edge(9)), 500)]))
    .assuming(Span<T>.below(edge(extent)))
  rows = if has_limits { assumed.estimate_table_in(bands) } else { counts.estimate_table_in(bands) }

  at = bands.size / 3
  edge_there = bands[at].low() else panic("only the first band is open below")
  rank = if has_limits {
    assumed.estimate_rank_of(edge_there)
  } else {
    counts.estimate_rank_of(edge_there)
  }

  expect rows is some(found)
    and rank is some(below)
    and (F64(found[..at].sum()) - below).abs() <= 0.5
}

test "so is an estimated one, with limits or without" {
  (layout, has_limits) = (each(Layout.all), each(false, true))
  check_estimated<Int>(layout, has_limits, n => n)
  check_estimated<F64>(layout, has_limits, n => F64(n) / 10.0)
}
