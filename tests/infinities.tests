// For estimates, a float bin that reaches an infinity is open at that end.

import bins { Bin, Counts, NotASubgroup, Span }

const infinity = F64.infinity()

fn is_near(estimate: F64?, expected: F64) -> Bool {
  estimate is some(value) and (value - expected).abs() < 1e-5
}

fn three_bands() -> List<Span<F64>> {
  [Span.at_most(5.0), Span.above_through(5.0, 30.0), Span.above(30.0)]
}

test "a bin that reaches -Infinity has no estimates until it takes the low limit" {
  first = each(Span.above_through(-infinity, 10.0), Span.through(-infinity, 10.0))
  counts = Counts.of([Bin(first, 8), Bin(Span.above_through(10.0, 20.0), 2)])
  expect counts.median() is some(median) and "{median}" == "{first}"
  expect counts.estimate_median() is none
  expect counts.estimate_count_in(Span.at_most(5.0)) is none
  expect counts.estimate_table_in(three_bands()) is none

  assumed = counts.assuming(Span.until(0.0, 60.0))
  expect is_near(assumed.estimate_median(), 6.25)
  expect is_near(assumed.estimate_count_in(Span.at_most(5.0)), 4.0)
  expect assumed.estimate_table_in(three_bands()) == [4, 6, 0]
}

test "so does one of F32s" {
  first =
    each(Span<F32>.above_through(-F32.infinity(), 10.0), Span<F32>.through(-F32.infinity(), 10.0))

  counts = Counts.of([Bin(first, 8), Bin(Span<F32>.above_through(10.0, 20.0), 2)])
  bands = [Span<F32>.at_most(5.0), Span<F32>.above_through(5.0, 30.0), Span<F32>.above(30.0)]
  expect counts.estimate_median() is none
  expect counts.estimate_count_in(bands[0]) is none
  expect counts.estimate_table_in(bands) is none

  assumed = counts.assuming(Span<F32>.until(0.0, 60.0))
  expect is_near(assumed.estimate_median().map(median => F64(median)), 6.25)
  expect is_near(assumed.estimate_count_in(bands[0]), 4.0)
  expect assumed.estimate_table_in(bands) == [4, 6, 0]
}

fn latencies() -> Counts<F64> {
  Counts.of([Bin(Span.above_through(0.0, 10.0), 2), Bin(Span.above_through(10.0, infinity), 8)])
}

test "a bin that reaches Infinity has no estimates until it takes the high limit" {
  half_open = Counts.of([Bin(Span.until(0.0, 10.0), 2), Bin(Span.until(10.0, infinity), 8)])
  counts = each(latencies(), half_open)
  expect counts.estimate_median() is none

  assumed = counts.assuming(Span.until(0.0, 60.0))
  expect is_near(assumed.estimate_median(), 28.75)
  expect assumed.estimate_table_in(three_bands()) == [1, 4, 5]
}

test "limits that leave it with no value are refused, by the edges that its source wrote" {
  var named = ""
  assumed = latencies().assuming(Span.through(0.0, 10.0))
  _ = assumed.estimate_median() catch e { named = "{e.span}" }
  expect named == "over 10 through Infinity"
}

test "it's still not the same bin as one that's written as open" {
  open = Counts.of([Bin(Span.above(10.0), 8)])
  expect latencies().plus(open).bins.size == 3
  expect latencies().minus(open) fails NotASubgroup { held: 0, .. }
}
