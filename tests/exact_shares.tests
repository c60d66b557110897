// Compares estimates with a model in whole numbers, which has no rounding and allows none.

import bins { Bin, Counts, Span }
import ../samples { bands_at }

type Start = Int where -20 <= it <= 20
type Width = Int where 1 <= it <= 100
type Count = Int where 1 <= it <= 60

data Group { start: Start, width: Width, count: Count }

type Groups = List<Group> where it.size <= 4

fn counts_from_groups(groups: [Group]) -> Counts<Int> {
  Counts.of(groups.map(group => {
    Bin(Span<Int>.until(group.start, group.start + group.width), group.count)
  }))
}

// How many items are under the value if they're spread evenly, as a numerator and a denominator.
fn items_under(groups: [Group], value: Int) -> (Int, Int) {
  var numerator = 0, denominator = 1
  for group in groups {
    covered = (value - group.start).clamp(0, group.width)
    numerator = numerator * group.width + group.count * covered * denominator
    denominator *= group.width
  }

  (numerator, denominator)
}

// Whether the middle of this item's share of the room is at the value or above it.
fn reaches(groups: [Group], rank: Int, value: Int) -> Bool {
  (numerator, denominator) = items_under(groups, value)
  2 * numerator <= (2 * rank + 1) * denominator
}

fn check_values(groups: [Group]) {
  counts = counts_from_groups(groups)
  for rank in 0..counts.total {
    value = counts.estimate_value_at(rank) else panic("no bin is open-ended")
    expect reaches(groups, rank, value) and not reaches(groups, rank, value + 1)
  }
}

test "each item is estimated at the last value that it reaches" (groups: Groups) {
  check_values(groups)
}

// Drawn bins seldom put an item exactly on a value.
test "that holds for every small bin, alone or on another that's twice as wide" {
  for width in 1..=50 {
    for count in 1..=30 {
      group = Group { start: 0, width, count }
      check_values([group])
      check_values([group, Group { ..group, width: 2 * width }])
    }
  }
}

test "an estimated rank that's a whole or a half is exact" (groups: Groups) {
  counts = counts_from_groups(groups)
  for value in -20..=120 {
    (numerator, denominator) = items_under(groups, value)
    if 2 * numerator % denominator == 0 {
      expect counts.estimate_rank_of(value) == F64(2 * numerator / denominator) / 2.0
    }
  }
}

fn check_table(groups: [Group], edges: [Int]) {
  counts = counts_from_groups(groups)
  bands = bands_at(edges)
  rows = counts.estimate_table_in(bands) else panic("no bin is open-ended")
  expect rows.size == bands.size and rows.sum() == counts.total
  for at, band in bands {
    end = band.high() else continue
    (numerator, denominator) = items_under(groups, end)
    whole = numerator / denominator
    is_past_half = 2 * (numerator % denominator) > denominator
    expect rows[..at + 1].sum() == if is_past_half { whole + 1 } else { whole }
  }
}

test "a table's running totals are rounded to the nearest item, with a half going down" (
  groups: Groups,
  edges: List<Start>,
) {
  check_table(groups, [0] + edges.map(edge => Int(edge)))
  check_table(groups, List.filled_by(140, at => at - 20))
}

// Widths past 2^53 are rounded, since they're F64s.
type LargeWidth = Int where 1 <= it <= 1 << 53
type LargeCount = Int where it >= 1

// The middle ranks are on the bin's middle or just beside it, so a tolerance would fail here.
test "a lone bin's items are placed exactly, however many it has" (
  width: LargeWidth,
  count: LargeCount,
) {
  counts = Counts.of([Bin(Span<Int>.until(0, width), count)])
  for rank in [0, count / 3, (count - 1) / 2, count / 2, count - 1] {
    expected = (2 * i128(rank) + 1) * width / (2 * i128(count))
    expect counts.estimate_value_at(rank) == Int(expected)
  }
}

test "a lone bin's table is exact, however many items it has" (
  width: LargeWidth,
  count: LargeCount,
) {
  counts = Counts.of([Bin(Span<Int>.until(0, width), count)])
  for edge in [1, width / 3, width / 2, width - 1] {
    under = Int((2 * i128(count) * edge + width - 1) / (2 * i128(width)))
    expect counts.estimate_table_in(bands_at([edge])) == [under, count - under]
  }
}
