import bins { Bin, Bounds, Counts, Span }
import ../samples { by_decade, surveys }

test "a range that cuts through bins has bounds from each source's own bins" {
  both = surveys()
  expect both.count_in(Span.until(18, 25)) == Bounds { least: 14, most: 64 }
  expect "{both.count_in(Span.until(20, 30))}" == "40 to 84"
  expect both.count_in(Span.until(20, 30)).exact() is none
}

test "a range whose ends cut no bin is counted exactly" {
  both = surveys()
  expect both.count_in(Span.below(40)).exact() == 124
  expect "{both.count_in(Span.at_least(40))}" == "exactly 26"
}

test "a bin with no items doesn't make a count inexact" {
  unoccupied = Counts.of([Bin(Span.until(18, 25), 0)])
  expect by_decade().plus(unoccupied).count_in(Span.until(20, 30)).exact() == 40
}

test "there's nothing in an empty range, or in empty counts" {
  expect by_decade().count_in(Span.until(25, 25)).exact() == 0
  expect Counts<Int>.new().count_in(Span.at_least(0)).exact() == 0
}

test "a value's rank is the number of items below it" {
  expect by_decade().rank_of(30).exact() == 50
  expect by_decade().rank_of(31) == Bounds { least: 50, most: 80 }
  expect by_decade().rank_of(Int.min_value()).exact() == 0
  expect Counts<F64>.new().rank_of(F64.nan()) fails :not_a_number
}

test "the value at a rank is in the bin that holds it, if bins don't overlap" {
  expect by_decade().value_at(each(0, 9)) == Span.below(20)
  expect by_decade().value_at(each(10, 49)) == Span.until(20, 30)
  expect by_decade().value_at(99) == Span.at_least(40)
  expect by_decade().value_at(each(Int.min_value(), -1, 100, Int.max_value())) is none
}

test "two sources can bound a median more closely than either's bins" {
  expect by_decade().plus(Counts.of([Bin(Span.until(25, 28), 50)])).median() == Span.until(25, 30)
}

test "the median of an even total covers both middle items" {
  expect by_decade().median() == Span.until(20, 40)
  expect Counts<Int>.new().median() is none
}

test "ranks are exact at the largest total" {
  half = Int.max_value() / 2
  counts =
    Counts.of([Bin(Span.below(0), half), Bin(Span.until(0, 1), 1), Bin(Span.at_least(1), half)])
  expect counts.median() == Span.until(0, 1)
  expect counts.value_at(Int.max_value() - 1) == Span.at_least(1)
  expect counts.rank_of(1).exact() == half + 1
}

test "an answer keeps a high edge that's the greatest value of its type" {
  halves = Counts.of([Bin(Span<u8>.through(0, 127), 1), Bin(Span<u8>.through(128, 255), 1)])
  expect halves.median() is some(median) and median.last() == 255 and "{median}" == "0 through 255"
}

test "an answer is open below if its lowest item's bin is" {
  counts = Counts.of([Bin(Span.below(20), 1), Bin(Span.until(20, 30), 1)])
  expect counts.median() is some(median) and median.low() is none and "{median}" == "under 30"
}

test "an open end counts as beyond an edge at the end of the type, wherever its bin starts" {
  start = each(u8(0), 100, 200)
  counts = Counts.of([Bin(Span<u8>.at_least(start), 1), Bin(Span<u8>.through(100, 255), 1)])
  expect counts.value_at(0) == Span<u8>.through(min(start, 100), 255)
  expect counts.value_at(1) == Span<u8>.at_least(max(start, 100))
}

test "an open start counts as below an edge at the start of the type, wherever its bin ends" {
  end = each(u8(10), 20, 30)
  counts = Counts.of([Bin(Span<u8>.below(end), 1), Bin(Span<u8>.until(0, 20), 1)])
  expect counts.value_at(0) == Span<u8>.below(min(end, 20))
  expect counts.value_at(1) == Span<u8>.until(0, max(end, 20))
}
