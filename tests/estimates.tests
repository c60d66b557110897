import bins { Bin, Counts, Span }
import ../samples { Row, Shape, by_decade, by_life_stage, counts_of, span_of }

test "an estimate takes its share of each bin that the range cuts" {
  both = by_decade().plus(by_life_stage())
  expect both.estimate_count_in(Span.until(20, 30)) == 40.0 + 10.0 + 10.0
  expect by_decade().estimate_count_in(Span.through(22, 26)) == 20.0
  expect by_decade().estimate_rank_of(35) == 65.0
}

test "there's no estimate for a range that cuts an open-ended bin" {
  expect by_decade().estimate_count_in(each(Span.until(19, 30), Span.until(30, 41))) is none
  expect by_decade().estimate_count_in(Span.at_least(35)) == 35.0
  expect Counts.of([Bin(Span.until(0.0, F64.infinity()), 1)]).estimate_rank_of(1.0) is none
}

test "floats are shared out by distance" {
  expect Counts.of([Bin(Span.until(-1.0, 3.0), 8)]).estimate_rank_of(0.5) == 3.0
  expect Counts.of([Bin(Span<F32>.until(-1.0, 3.0), 8)]).estimate_rank_of(0.5) == 3.0
}

test "edges at the ends of a type lose no precision" {
  top = Int.max_value()
  expect Counts.of([Bin(Span<Int>.through(top - 3, top), 8)]).estimate_rank_of(top) == 6.0
  expect Counts.of([Bin(Span<Int>.through(Int.min_value(), top), 8)]).estimate_rank_of(0) == 4.0
}

test "an estimated count is within the bounds" (rows: List<Row>, range: Shape) {
  bounds = counts_of(rows).count_in(span_of(range))
  if counts_of(rows).estimate_count_in(span_of(range)) is some(estimate) {
    expect F64(bounds.least) <= estimate <= F64(bounds.most)
  } else {
    expect bounds.exact() is none and rows.any(((shape, _)) => shape is not :closed(_, _))
  }
}

// Skips the rows that `Span.through` refuses, which are those with a NaN.
fn float_counts(rows: [(F64, F64, u32)]) -> Counts<F64> {
  valid = rows.filter(((a, b, _)) => not a.is_nan() and not b.is_nan())
  Counts.of(valid.map(((a, b, count)) => Bin(Span.through(min(a, b), max(a, b)), count)))
}

test "an estimated rank is within the bounds, for any floats" (
  rows: List<(F64, F64, u32)>,
  value: F64,
) {
  counts = float_counts(rows)
  if value.is_nan() {
    expect counts.estimate_rank_of(value) fails :not_a_number
  } else if counts.estimate_rank_of(value) is some(estimate) {
    expect F64(counts.rank_of(value).least) <= estimate <= F64(counts.rank_of(value).most)
  }
}
