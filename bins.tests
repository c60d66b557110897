import ./helpers { refusal_of }
import ./samples { Row, by_decade, counts_of, surveys }

test "a sum keeps each source's bins, and joins only those with the same edges" {
  both = surveys()
  expect both.total == 150
  expect both.bins.map(bin => "{bin.span}: {bin.count}") == [
    "under 20: 10",
    "18 to under 25: 14",
    "20 to under 30: 40",
    "25 to under 40: 30",
    "30 to under 40: 30",
    "40 and over: 26",
  ]
}

test "the order of addition doesn't matter" (
  first: List<Row>,
  second: List<Row>,
  third: List<Row>,
) {
  (a, b, c) = (counts_of(first), counts_of(second), counts_of(third))
  expect a.plus(b) == b.plus(a)
  expect a.plus(b).plus(c) == a.plus(b.plus(c))
  expect a.plus(b).plus(c) == counts_of(third + first.reversed() + second)
  expect a.plus(Counts.new()) == a
}

test "a bin with no items is the same as no bin" {
  expect Counts.of([Bin(Span.until(0, 10), 0), Bin(Span.until(5, 5), 0)]) == Counts<Int>.new()
}

test "an impossible bin is refused by its index" {
  good = Bin(Span.until(0, 10), 3)
  expect Counts.of([good, Bin(Span.until(0, 10), -1)]) fails BinError.negative_count(1)
  expect Counts.of([Bin(Span.until(5, 5), 1), good]) fails BinError.items_in_empty_span(0)
}

test "a total is exact up to the largest Int, and refused past it" {
  huge = Bin(Span.until(0, 10), Int.max_value() - 1)
  one = Bin(Span.until(0, each(10, 20)), 1)
  full = Counts.of([huge]).plus(Counts.of([one]))
  expect full.total == Int.max_value()
  expect full.plus(Counts.of([one])) fails TooManyItems {}
  expect Counts.of([huge, one, one]) fails TooManyItems {}
}

test "zero and minus zero are the same edge" {
  counts = Counts.of([Bin(Span.until(0.0, 1.0), 1), Bin(Span.until(-0.0, 1.0), 2)])
  expect counts.bins == [Bin(Span.until(0.0, 1.0), 3)]
}

test "a subgroup comes out of the bins with its edges, and no others" {
  students = Counts.of([Bin(Span.until(18, 25), 14), Bin(Span.at_least(40), 1)])
  rest = surveys().minus(students)
  others = Counts.of([Bin(Span.until(25, 40), 30), Bin(Span.at_least(40), 5)])
  expect rest.total == 135 and rest == by_decade().plus(others)
}

test "subtracting undoes adding" (first: List<Row>, second: List<Row>) {
  (a, b) = (counts_of(first), counts_of(second))
  expect a.plus(b).minus(b) == a
  expect a.minus(a) == Counts<Int>.new()
}

test "a subgroup with other edges is refused, whether they're finer, coarser or apart" {
  span = each(Span.until(20, 25), Span.until(20, 40), Span.until(18, 25), Span.at_least(90))
  expect by_decade().minus(Counts.of([Bin(span, 1)])) fails NotASubgroup { wanted: 1, held: 0, .. }
  expect by_decade().minus(Counts.of([Bin(span, 0)])) == by_decade()
}

test "a subgroup can't be larger than its bin, even if other bins overlap that" {
  too_many = Counts.of([Bin(Span.until(18, 25), 15)])
  expect surveys().minus(too_many) fails NotASubgroup { wanted: 15, held: 14, .. }
}

test "a refusal says which bin is at fault, and why" {
  teens = Span.until(13, 20)
  three = Bin(teens, 3)
  expect refusal_of(() => Counts.of([three, Bin(teens, -1)]))
    == "the bin at index 1 has a negative count"
  expect refusal_of(() => Counts.of([Bin(Span.until(5, 5), 1)]))
    == "the bin at index 0 has items, but no value fits in it"
  expect refusal_of(() => Counts.of([three, Bin(teens, Int.max_value())]))
    == "the total is too large for an Int"
  expect refusal_of(() => Counts.of([three]).minus(Counts.of([Bin(teens, 4)])))
    == `the subgroup has 4 items in "13 to under 20", but the whole has only 3`
  expect refusal_of(() => Counts.of([three]).minus(Counts.of([Bin(Span.below(20), 1)])))
    == `no occupied bin has the same edges as the subgroup's "under 20"`
}

test "an open end and an edge at the end of the type make different bins" {
  spans = [
    Span<u8>.below(18),
    Span<u8>.until(0, 18),
    Span<u8>.through(18, 255),
    Span<u8>.at_least(18),
  ]
  grouped = spans.map(span => Bin(span, 1))
  expect Counts.of(grouped.reversed()).bins == grouped
  expect Counts.of(grouped[0..1]).minus(Counts.of(grouped[1..2])) fails NotASubgroup { held: 0, .. }
  expect Counts.of(grouped[2..3]).minus(Counts.of(grouped[3..4])) fails NotASubgroup { held: 0, .. }
}
