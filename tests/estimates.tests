import bins { Bin, Bounds, Counts, Span, Stepped }
import ../helpers { is_near }
import ../samples { Edge, Row, Shape, SmallCount, by_decade, counts_of, span_of, surveys }

test "an estimate takes its share of each bin that the range cuts" {
  both = surveys()
  expect both.estimate_count_in(Span.until(20, 30)) == 40.0 + 10.0 + 10.0
  expect by_decade().estimate_count_in(Span.through(22, 26)) == 20.0
  expect by_decade().estimate_rank_of(35) == 65.0
}

test "there's no estimate for a range that cuts an open-ended bin" {
  expect by_decade().estimate_count_in(each(Span.until(19, 30), Span.until(30, 41))) is none
  expect by_decade().estimate_count_in(Span.at_least(35)) == 35.0
  expect Counts.of([Bin(Span.until(0.0, F64.infinity()), 1)]).estimate_rank_of(1.0) is none
}

test "floats are shared out by distance" {
  expect Counts.of([Bin(Span.until(-1.0, 3.0), 8)]).estimate_rank_of(0.5) == 3.0
  expect Counts.of([Bin(Span<F32>.until(-1.0, 3.0), 8)]).estimate_rank_of(0.5) == 3.0
}

test "edges at the ends of a type lose no precision" {
  top = Int.max_value()
  expect Counts.of([Bin(Span<Int>.through(top - 3, top), 8)]).estimate_rank_of(top) == 6.0
  expect Counts.of([Bin(Span<Int>.through(Int.min_value(), top), 8)]).estimate_rank_of(0) == 4.0
}

test "an estimated count is within the bounds" (rows: List<Row>, range: Shape) {
  bounds = counts_of(rows).count_in(span_of(range))
  if counts_of(rows).estimate_count_in(span_of(range)) is some(estimate) {
    expect F64(bounds.least) <= estimate <= F64(bounds.most)
  } else {
    expect bounds.exact() is none and rows.any(((shape, _)) => shape is not :closed(_, _))
  }
}

// Skips the rows that `Span.through` refuses, which are those with a NaN.
fn float_counts(rows: [(F64, F64, u32)]) -> Counts<F64> {
  valid = rows.filter(((a, b, _)) => not a.is_nan() and not b.is_nan())
  Counts.of(valid.map(((a, b, count)) => Bin(Span.through(min(a, b), max(a, b)), count)))
}

test "an estimated rank is within the bounds, for any floats" (
  rows: List<(F64, F64, u32)>,
  value: F64,
) {
  counts = float_counts(rows)
  if value.is_nan() {
    expect counts.estimate_rank_of(value) fails :not_a_number
  } else if counts.estimate_rank_of(value) is some(estimate) {
    expect F64(counts.rank_of(value).least) <= estimate <= F64(counts.rank_of(value).most)
  }
}

test "the estimated median is the textbook one, if the middle items share a bin" {
  marks = Counts.of([
    Bin(Span.until(0.0, 10.0), 5),
    Bin(Span.until(10.0, 20.0), 8),
    Bin(Span.at_least(20.0), each(6, 7)),
  ])
  textbook = 10.0 + (F64(marks.total) / 2.0 - 5.0) / 8.0 * 10.0
  expect is_near(marks.estimate_median(), textbook, 1e-12)
}

test "the estimated median is halfway between middle items in different bins" {
  // The textbook formula would give 10, the edge between them.
  counts = Counts.of([Bin(Span.until(0.0, 10.0), 5), Bin(Span.until(10.0, 1000.0), 5)])
  expect is_near(counts.estimate_value_at(4), 9.0, 1e-9)
  expect is_near(counts.estimate_value_at(5), 109.0, 1e-9)
  expect is_near(counts.estimate_median(), 59.0, 1e-9)
}

test "there's no estimated median if either middle item is in an open-ended bin" {
  open = each(Span.below(0.0), Span.at_least(10.0))
  expect Counts.of([Bin(Span.until(0.0, 10.0), 5), Bin(open, 5)]).estimate_median() is none
}

test "an estimated median of Ints is rounded down, on either side of zero" {
  low = each(-9, -1, 2)
  counts = Counts.of([Bin(Span.through(low, low), 1), Bin(Span.through(low + 3, low + 3), 1)])
  expect counts.estimate_median() == low + 1
}

test "the middle items are rounded down before their midpoint is" {
  expect Counts.of([Bin(Span.until(20, 30), 100)]).estimate_median() == 24
  expect Counts.of([Bin(Span.until(20, 30), 101)]).estimate_median() == 25
}

// Each row gives the gap before a bin, its width and its count.
test "each item is estimated at the middle of its share of its bin" (
  rows: List<(SmallCount, Edge, SmallCount)>,
) {
  var items = List<F64>(), grouped = List<Bin<F64>>(), edge = -20.0
  for (gap, width, count) in rows.first_items(6) {
    start = edge + F64(gap)
    edge = start + F64(width)
    grouped.push(Bin(Span.until(start, edge), count))
    for at in 0..count {
      items.push(start + F64(width) * (F64(at) + 0.5) / F64(count))
    }
  }

  counts = Counts.of(grouped)
  for rank, item in items { expect is_near(counts.estimate_value_at(rank), item, 1e-9) }
  if not items.is_empty() {
    median = (items[(items.size - 1) / 2] + items[items.size / 2]) / 2.0
    expect is_near(counts.estimate_median(), median, 1e-9)
  }
}

test "an estimated value draws on every bin that overlaps there" {
  // An estimated 10 + 40 + 14 + 10 of the 150 are under 30, and each year from there adds 3 + 2.
  both = surveys()
  expect both.estimate_value_at(each(74, 78)) == 30
  expect both.estimate_value_at(73) == 29 and both.estimate_value_at(79) == 31
  expect both.estimate_median() == 30
}

test "a median in a gap between bins is halfway between the middle items" {
  expect Counts.of([Bin(Span.through(2, 2), 3), Bin(Span.through(8, 8), 3)]).estimate_median() == 5
}

test "there's no estimate for an item that's missing, or in an open-ended bin" {
  expect by_decade().estimate_value_at(each(-1, 0, 99, 100)) is none
  expect Counts<Int>.new().estimate_median() is none
  mixed = Counts.of([Bin(Span.until(0, 100), 100), Bin(Span.at_least(65), 1)])
  expect mixed.estimate_value_at(64) == 64 and mixed.estimate_value_at(65) is none
}

test "evenly spread items are estimated exactly" (
  rows: List<(Edge, Edge, SmallCount)>,
  range: Shape,
) {
  var items = List<Int>(), grouped = List<Bin<Int>>()
  for (a, b, per_value) in rows {
    for value in min(a, b)..=max(a, b) { items.grow_by(per_value, value) }
    grouped.push(Bin(span_of(:closed(a, b)), per_value * (max(a, b) - min(a, b) + 1)))
  }

  counts = Counts.of(grouped)
  for rank, item in items.sorted() { expect counts.estimate_value_at(rank) == item }
  in_range = items.count(item => span_of(range).has(item))
  expect is_near(counts.estimate_count_in(span_of(range)), F64(in_range), 1e-9)
}

fn are_within_bounds<T: Stepped>(counts: Counts<T>, rank: Int) -> Bool {
  is_within(counts.estimate_median(), counts.median())
    and is_within(counts.estimate_value_at(rank), counts.value_at(rank))
}

fn is_within<T: Stepped>(estimate: T?, bounds: Span<T>?) -> Bool {
  value = estimate else return true
  bounds is some(span) and span.has(value)
}

test "an estimated value is within the bounds" (
  rows: List<Row>,
  floats: List<(F64, F64, u32)>,
  rank: u8,
) {
  expect are_within_bounds(counts_of(rows), rank) and are_within_bounds(float_counts(floats), rank)
}

// Whether the estimate is within the bounds, without rounding them to floats.
fn is_between(bounds: Bounds, estimate: F64) -> Bool {
  estimate.floor().to_int() is some(under)
    and estimate.ceil().to_int() is some(over)
    and bounds.least <= under
    and over <= bounds.most
}

// F64s are 2 apart from here on, and 1024 apart just below the largest Int.
const two_to_53: Int = 1 << 53

fn with_few_after(many: Int, few: Int) -> Counts<Int> {
  Counts.of([Bin(Span.until(0, 10), many), Bin(Span.until(10, 110), few)])
}

test "rounding doesn't take an estimate outside the bounds" {
  expect with_few_after(two_to_53 + 3, 2).estimate_count_in(Span.until(0, 109))
    == F64(two_to_53 + 4)

  // Here the bounds themselves round outward.
  expect with_few_after(two_to_53 + 1, 2).estimate_rank_of(11) == F64(two_to_53 + 2)
  expect with_few_after(two_to_53, 3).estimate_rank_of(109) == F64(two_to_53 + 2)
  top = Int.max_value()
  expect with_few_after(top - 2000, 2000).estimate_rank_of(109) == F64(top - 1023)
}

test "there's no estimate if no float is within the bounds" {
  expect with_few_after(two_to_53, 0).estimate_rank_of(10) == F64(two_to_53)
  expect with_few_after(each(two_to_53 + 1, Int.max_value()), 0).estimate_rank_of(10) is none
}

test "a huge count has an estimate within its bounds, if any float is" (
  extra: u8,
  few: SmallCount,
) {
  many = each(two_to_53 - 128, two_to_53 * 4, Int.max_value() - 1200) + extra
  counts = with_few_after(many, few)
  value = each(11, 60, 109)
  bounds = counts.rank_of(value)
  if counts.estimate_rank_of(value) is some(estimate) {
    expect is_between(bounds, estimate)
  } else {
    for count in bounds.least..=bounds.most { expect F64(count).to_int() != count }
  }
}

test "an item that falls exactly on a value is estimated there" {
  // These are 2 apart, from 1 to 99.
  expect Counts.of([Bin(Span.until(0, 100), 50)]).estimate_value_at(3) == 7

  // Of the 77, 38.5 are under 55.
  ages = Counts.of([
    Bin(Span.until(0, 100), 50),
    Bin(Span.until(0, 10), 11),
    Bin(Span.at_least(100), 16),
  ])
  expect ages.estimate_median() == 55
}

test "a whole number of items is estimated as that number" {
  value = each(7, 29)
  expect Counts.of([Bin(Span.until(0, 100), 100)]).estimate_rank_of(value) == F64(value)
}
