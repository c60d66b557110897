// A span prints its edges as they were written, wherever it appears.

import bins { Bin, Counts, Span }
import time { Date }
import ../helpers { refusal_of }

fn answer_text<T: Ordered + Copy + Owned + Shown>(answer: Span<T>?) -> Text {
  if answer is some(span) { "{span}" } else { "no answer" }
}

fn listed<T: Ordered + Copy + Owned + Shown>(counts: Counts<T>) -> List<Text> {
  counts.bins.map(bin => "{bin.span}")
}

test "the seven ways of writing a span" {
  expect "{Span.until(18, 24)}" == "18 to under 24"
  expect "{Span.through(18, 24)}" == "18 through 24"
  expect "{Span.above_through(18, 24)}" == "over 18 through 24"
  expect "{Span.at_least(18)}" == "18 and over"
  expect "{Span.above(18)}" == "over 18"
  expect "{Span.below(24)}" == "under 24"
  expect "{Span.at_most(24)}" == "24 and under"
  expect "{Span.through(70, 70)}" == "70 through 70"
}

fn rainfall() -> Counts<F64> {
  Counts.of([
    Bin(Span.above_through(0.0, 10.0), 3),
    Bin(Span.above_through(10.0, 25.0), 5),
    Bin(Span.above(25.0), 1),
  ])
}

fn bands() -> List<Span<F64>> {
  [Span.at_most(5.0), Span.above_through(5.0, 25.0), Span.above(25.0)]
}

test "floats that include their high edge, as bins, answers and bands" {
  expect listed(rainfall()) == ["over 0 through 10", "over 10 through 25", "over 25"]
  median = rainfall().median() else panic("there are items")
  expect "{median}" == "over 10 through 25"
  expect median.low() == 10.000000000000002 and median.last() == 25.0
  expect median.high() == 25.000000000000004
  expect answer_text(rainfall().value_at(8)) == "over 25"
  expect rainfall().table_in(bands()).map(row => "{row.band} | {row.count}")
    == ["5 and under | 0 to 3", "over 5 through 25 | 5 to 8", "over 25 | exactly 1"]
}

test "a refusal names a bin as it was written" {
  (counts, two_bands) = (rainfall(), bands()[..2])
  uncovered = `the bin "over 25" has a value that's in no band`
  expect refusal_of(() => counts.table_in(two_bands)) == uncovered
  expect refusal_of(() => counts.estimate_table_in(two_bands)) == uncovered
  expect refusal_of(() => counts.assuming(Span.at_most(25.0)).estimate_median())
    == `the assumed limits leave no value in the bin "over 25"`
  expect refusal_of(() => counts.minus(Counts.of([Bin(Span.above_through(0.0, 5.0), 1)])))
    == `no occupied bin has the same edges as the subgroup's "over 0 through 5"`
}

test "an answer prints each edge as the bin that it came from has it" {
  counts = Counts.of([Bin(Span.until(0.0, 30.0), 1), Bin(Span.above_through(10.0, 20.0), 1)])
  expect answer_text(counts.value_at(0)) == "0 through 20"
  expect answer_text(counts.value_at(1)) == "over 10 to under 30"
  expect answer_text(counts.median()) == "0 to under 30"
}

test "a sum keeps each source's wording" {
  by_decade = Counts.of([Bin(Span.below(20), 10), Bin(Span.until(20, 30), 40)])
  both = by_decade.plus(Counts.of([Bin(Span.through(18, 24), 14), Bin(Span.above(64), 6)]))
  expect listed(both) == ["under 20", "18 through 24", "20 to under 30", "over 64"]
  expect answer_text(both.value_at(10)) == "18 through 24"
  expect answer_text(both.value_at(69)) == "over 64"
}

fn january(day: Int) -> Date { Date.of(2026, 1, day) else panic("that's a date") }

expect "{Span.through(1s, 2s)}" == "1s through 2s"
expect "{Span.through(january(1), january(31))}" == "2026-01-01 through 2026-01-31"

test "bytes, at the end of the type" {
  expect "{Span<u8>.at_most(255)}" == "255 and under"
  expect "{Span<u8>.through(250, 255)}" == "250 through 255"
  expect "{Span<u8>.above(255)}" == "over 255" and Span<u8>.above(255).is_empty()
  counts = Counts.of([Bin(Span<u8>.below(10), 1), Bin(Span<u8>.at_least(20), 1)])
  expect answer_text(counts.median()) == "any value"
}

expect "{Span.above_through(5, 5)}" == "over 5 through 5"

test "a subgroup may word a bin another way, and the rest keeps the whole's wording" {
  whole = Counts.of([Bin(Span.through(18, 24), 14)])
  rest = whole.minus(Counts.of([Bin(Span.until(18, 25), 4)]))
  expect listed(rest) == ["18 through 24"] and rest == Counts.of([Bin(Span.until(18, 25), 10)])
  expect refusal_of(() => whole.minus(Counts.of([Bin(Span.above_through(17, 24), 15)])))
    == `the subgroup has 15 items in "over 17 through 24", but the whole has only 14`
}

test "the rest keeps the whole's wording even if that came from the subgroup" {
  first = Counts.of([Bin(Span.through(18, 24), 14)])
  added = Counts.of([Bin(Span.until(18, 25), 4)])
  rest = first.plus(added).minus(added)
  expect rest == first and listed(rest) == ["18 to under 25"]
}

// The four wordings of the ages from 18 through 24, of which only an answer has the third.
fn wordings() -> List<Span<Int>> {
  nested = Counts.of([Bin(Span.until(0, 25), 1), Bin(Span.above_through(17, 20), 1)])
  mixed = nested.value_at(1) else panic("there are two items")
  [Span.until(18, 25), Span.through(18, 24), mixed, Span.above_through(17, 24)]
}

test "a bin that's worded two ways is still one bin, and prints as one source has it" {
  (a, b) = (each(0..4), each(0..4))
  sum = Counts.of([Bin(wordings()[a], 1)]).plus(Counts.of([Bin(wordings()[b], 2)]))
  texts = ["18 to under 25", "18 through 24", "over 17 to under 25", "over 17 through 24"]
  expect sum.bins == [Bin(Span.until(18, 25), 3)]
  expect listed(sum) == [texts[min(a, b)]]
}

test "open bins that are worded two ways print the same in either order" {
  bins = [Span.at_most(17), Span.below(18), Span.above(64), Span.at_least(65)].map(s => Bin(s, 1))
  expect listed(Counts.of(each(bins, bins.reversed()))) == ["under 18", "65 and over"]
}

test "taking another source's wording doesn't change how an edge reads, even zero's sign" {
  first = Bin(Span.through(-0.0, 1.0), 1)
  sum = Counts.of([first, Bin(Span.until(0.0, 1.0000000000000002), 1)])
  expect listed(sum) == ["0 to under 1.0000000000000002"]
  expect sum.bins[0].span.low()?.bits() == (-0.0).bits()
}

test "a span's first, last and next values make a key that ignores its wording" {
  spans = wordings() + [Span.below(25), Span.through(Int.min_value(), 24)]
  expect Set.of(spans.map(span => (span.low(), span.last(), span.high()))).size == 3
  expect wordings().all(span => span == spans[0])
}
