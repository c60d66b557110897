// A firm value or median that's just one value is its own estimate.

import bins { Bin, Counts, OutsideLimits, Span }

fn mostly_seventy() -> Counts<Int> {
  Counts.of([Bin(Span.through(70, 70), 100), Bin(Span.at_least(65), 1)])
}

test "a value that's known is estimated, though an open-ended bin has it too" {
  expect mostly_seventy().estimate_median() == 70
  expect mostly_seventy().estimate_value_at(each(1, 99)) == 70
}

test "the values beside it, which aren't known, still have no estimate" {
  counts = mostly_seventy()
  expect counts.value_at(0) == Span.through(65, 70) and counts.estimate_value_at(0) is none
  expect counts.value_at(100) == Span.at_least(70) and counts.estimate_value_at(100) is none
}

test "limits are refused even if the median is known" {
  assumed = mostly_seventy().assuming(Span.until(0, 60))
  expect assumed.estimate_median() fails OutsideLimits { span: Span.at_least(65) }
}
