// A firm value or median that's just one value is its own estimate.

import bins { Bin, Counts, OutsideLimits, Span }
import ../samples { Edge, Row, Shape, counts_of, span_of }

fn mostly_seventy() -> Counts<Int> {
  Counts.of([Bin(Span.through(70, 70), 100), Bin(Span.at_least(65), 1)])
}

test "a value that's known is estimated, though an open-ended bin has it too" {
  expect mostly_seventy().estimate_median() == 70
  expect mostly_seventy().estimate_value_at(each(1, 99)) == 70
}

test "the values beside it, which aren't known, still have no estimate" {
  counts = mostly_seventy()
  expect counts.value_at(0) == Span.through(65, 70) and counts.estimate_value_at(0) is none
  expect counts.value_at(100) == Span.at_least(70) and counts.estimate_value_at(100) is none
}

test "limits are refused even if the median is known" {
  assumed = mostly_seventy().assuming(Span.until(0, 60))
  expect assumed.estimate_median() fails OutsideLimits { span: Span.at_least(65) }
}

fn only_value(answer: Span<Int>?) -> Int? {
  span = try answer
  if span.low() == span.last() { span.low() } else { none }
}

test "every value that's known is estimated, with limits or without" (
  rows: List<Row>,
  heap: Edge,
  limits: Shape,
) {
  counts = counts_of(rows.first_items(4)).plus(Counts.of([Bin(span_of(:closed(heap, heap)), 20)]))
  assumed = counts.assuming(span_of(limits))
  if only_value(counts.median()) is some(value) {
    expect counts.estimate_median() == value
    expect (assumed.estimate_median() catch _ { value }) == value
  }

  for rank in 0..counts.total {
    value = only_value(counts.value_at(rank)) else continue
    expect counts.estimate_value_at(rank) == value
    expect (assumed.estimate_value_at(rank) catch _ { value }) == value
  }
}

test "a known value may be infinite, but no median is halfway to one" {
  value = each(-F64.infinity(), -F64.max_value(), F64.max_value(), F64.infinity())
  alone = Counts.of([Bin(Span.through(value, value), 2)])
  expect alone.estimate_median() == value
  expect alone.plus(Counts.of([Bin(Span.through(5.0, 5.0), 2)])).estimate_median() is none
}

test "an open end isn't an edge, even where it leaves just one value" {
  open = each(Span<u8>.at_most(0), Span<u8>.at_least(255))
  expect Counts.of([Bin(open, 1)]).estimate_median() is none
}
