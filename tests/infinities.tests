// For estimates, a float bin that reaches an infinity is open at that end.

import bins { Bin, Counts, HasLeast, NotASubgroup, Span, Stepped }
import ../helpers { is_near }
import ../samples { Cuts, Shape, SmallCount }

const infinity = F64.infinity()

fn three_bands() -> List<Span<F64>> {
  [Span.at_most(5.0), Span.above_through(5.0, 30.0), Span.above(30.0)]
}

test "a bin that reaches -Infinity has no estimates until it takes the low limit" {
  first = each(Span.above_through(-infinity, 10.0), Span.through(-infinity, 10.0))
  counts = Counts.of([Bin(first, 8), Bin(Span.above_through(10.0, 20.0), 2)])
  expect counts.median() is some(median) and "{median}" == "{first}"
  expect counts.estimate_median() is none
  expect counts.estimate_count_in(Span.at_most(5.0)) is none
  expect counts.estimate_table_in(three_bands()) is none

  assumed = counts.assuming(Span.until(0.0, 60.0))
  expect is_near(assumed.estimate_median(), 6.25, 1e-5)
  expect is_near(assumed.estimate_count_in(Span.at_most(5.0)), 4.0, 1e-5)
  expect assumed.estimate_table_in(three_bands()) == [4, 6, 0]
}

test "so does one of F32s" {
  first =
    each(Span<F32>.above_through(-F32.infinity(), 10.0), Span<F32>.through(-F32.infinity(), 10.0))

  counts = Counts.of([Bin(first, 8), Bin(Span<F32>.above_through(10.0, 20.0), 2)])
  bands = [Span<F32>.at_most(5.0), Span<F32>.above_through(5.0, 30.0), Span<F32>.above(30.0)]
  expect counts.estimate_median() is none
  expect counts.estimate_count_in(bands[0]) is none
  expect counts.estimate_table_in(bands) is none

  assumed = counts.assuming(Span<F32>.until(0.0, 60.0))
  expect is_near(assumed.estimate_median().map(median => F64(median)), 6.25, 1e-5)
  expect is_near(assumed.estimate_count_in(bands[0]), 4.0, 1e-5)
  expect assumed.estimate_table_in(bands) == [4, 6, 0]
}

fn latencies() -> Counts<F64> {
  Counts.of([Bin(Span.above_through(0.0, 10.0), 2), Bin(Span.above_through(10.0, infinity), 8)])
}

test "a bin that reaches Infinity has no estimates until it takes the high limit" {
  half_open = Counts.of([Bin(Span.until(0.0, 10.0), 2), Bin(Span.until(10.0, infinity), 8)])
  counts = each(latencies(), half_open)
  expect counts.estimate_median() is none

  assumed = counts.assuming(Span.until(0.0, 60.0))
  expect is_near(assumed.estimate_median(), 28.75, 1e-5)
  expect assumed.estimate_table_in(three_bands()) == [1, 4, 5]
}

test "limits that leave it with no value are refused, by the edges that its source wrote" {
  var named = ""
  assumed = latencies().assuming(Span.through(0.0, 10.0))
  _ = assumed.estimate_median() catch e { named = "{e.span}" }
  expect named == "over 10 through Infinity"
}

test "it's still not the same bin as one that's written as open" {
  open = Counts.of([Bin(Span.above(10.0), 8)])
  expect latencies().plus(open).bins.size == 3
  expect latencies().minus(open) fails NotASubgroup { held: 0, .. }
}

// The ways to write an end that goes on forever.
type Ending = open | infinity_included | infinity_left_out | last_finite_included

// `values` has a type's floats from 0 to 7, and then its two infinities.
fn written<T: Stepped>(shape: Shape, ending: Ending, values: [T]) -> Span<T> {
  (bottom, top) = (values[8], values[9])
  match (shape, ending) {
    (:closed(a, b), _) => Span<T>.until(values[min(a, b)], values[max(a, b) + 1])
    (:below(edge), :open) => Span<T>.at_most(values[edge])
    (:below(edge), :infinity_included) => Span<T>.through(bottom, values[edge])
    (:below(edge), :infinity_left_out) => Span<T>.above_through(bottom, values[edge])
    (:below(edge), :last_finite_included) => Span<T>.through(stepped(bottom, 1), values[edge])
    (:at_least(edge), :open) => Span<T>.at_least(values[edge])
    (:at_least(edge), :infinity_included) => Span<T>.through(values[edge], top)
    (:at_least(edge), :infinity_left_out) => Span<T>.until(values[edge], top)
    (:at_least(edge), :last_finite_included) => Span<T>.through(values[edge], stepped(top, -1))
  }
}

fn stepped<T: Stepped>(value: T, steps: Int) -> T {
  T.at_position(value.position() + steps) else panic("there's a float there")
}

data Estimates<T: Stepped> { median: T?, values: List<T?>, counts: List<F64?>, rows: List<Int>? }

// Returns none if the limits are refused.
fn estimates_of<T: Stepped>(counts: Counts<T>, limits: Span<T>?, cuts: [T]) -> Estimates<T>? {
  inner = List.filled_by(cuts.size - 1, at => Span<T>.until(cuts[at], cuts[at + 1]))
  bands = [Span<T>.below(cuts[0])] + inner + [Span<T>.at_least(cuts[cuts.size - 1])]
  guess = limits else return Estimates {
    median: counts.estimate_median(),
    values: List.filled_by(counts.total, rank => counts.estimate_value_at(rank)),
    counts: bands.map(band => counts.estimate_count_in(band)),
    rows: counts.estimate_table_in(bands),
  }

  assumed = counts.assuming(guess)
  median = assumed.estimate_median() catch _ { return none }
  Estimates {
    median,
    values: List.filled_by(counts.total, rank => assumed.estimate_value_at(rank)),
    counts: bands.map(band => assumed.estimate_count_in(band)),
    rows: assumed.estimate_table_in(bands),
  }
}

type Rows = List<(Shape, Ending, SmallCount)> where it.size <= 4

data Case { rows: Rows, limits: (Shape, Ending)?, cuts: Cuts }

fn Case.check<T: Stepped>(self, values: [T]) {
  given =
    Counts.of(@rows.map(((shape, ending, count)) => Bin(written(shape, ending, values), count)))
  open = Counts.of(@rows.map(((shape, _, count)) => Bin(written(shape, :open, values), count)))
  limits = @limits.map(((shape, ending)) => written(shape, ending, values))
  cuts = Set.of(@cuts).keys().sorted().map(cut => values[cut])
  expect estimates_of(given, limits, cuts) == estimates_of(open, limits, cuts)
}

type Celsius = F64 where it == it

Celsius is HasLeast, Stepped {
  fn least() -> Celsius { -infinity }
  fn position(self) -> i128 { F64.position(self) }
  fn at_position(position: i128) -> Celsius? { Celsius.of(try F64.at_position(position)) }
  fn width_through(self, last: Celsius) -> F64 { F64.width_through(self, last) }
}

test "every estimate is what it would be if the endless ends were written as open" (case: Case) {
  case.check<F64>([0.0, 1.0, 2.0, 3.0, 4.0, 5.0, 6.0, 7.0, -infinity, infinity])
  case.check<F32>([0.0, 1.0, 2.0, 3.0, 4.0, 5.0, 6.0, 7.0, -F32.infinity(), F32.infinity()])
  case.check<Celsius>([0.0, 1.0, 2.0, 3.0, 4.0, 5.0, 6.0, 7.0, -infinity, infinity])
}

// Every span whose edges are among the floats at either end, and zero.
fn extreme_spans() -> List<Span<F64>> {
  top = F64.max_value()
  edges = [-infinity, -top, stepped(-top, 1), 0.0, stepped(top, -1), top, infinity]
  var spans = List<Span<F64>>()
  for at, low in edges {
    spans.extend([Span.at_least(low), Span.at_most(low)])
    for last in edges[at..] { spans.push(Span.through(low, last)) }
  }

  spans
}

fn is_endless(span: Span<F64>) -> Bool {
  [-infinity, -F64.max_value(), F64.max_value(), infinity].any(value => span.has(value))
}

test "no estimate spreads items over an endless bin" {
  for bin in extreme_spans().filter(is_endless) {
    counts = Counts.of([Bin(bin, 8)])
    for range in extreme_spans() {
      expect counts.estimate_count_in(range)
        == counts.count_in(range).exact().map(count => F64(count))
    }
  }
}

test "limits that reach an infinity themselves add no value to a bin" {
  for bin in extreme_spans() {
    counts = Counts.of([Bin(bin, 8)])
    for limits in extreme_spans() {
      estimate = counts.assuming(limits).estimate_count_in(bin) catch _ { continue }
      expect estimate == 8.0
    }
  }
}

test "the floats next to the least and greatest finite ones are ordinary edges" {
  near = stepped(F64.max_value(), -1)
  counts = Counts.of([Bin(Span.through(-near, 0.0), 8), Bin(Span.through(0.0, near), 8)])
  assumed = counts.assuming(Span.until(-1.0, 1.0))
  expect is_near(assumed.estimate_count_in(Span.until(-near / 2.0, near / 4.0)), 6.0, 1e-5)
}

test "so are the F64s that have the positions of an F32's ends" {
  tiny = stepped(0.0, Int(F32.max_value().position()))
  counts = Counts.of([Bin(Span.through(-tiny, tiny), 8)])
  expect is_near(counts.assuming(Span.until(0.0, 0.0)).estimate_rank_of(0.0), 4.0, 1e-5)
}

test "a finite bin that's too wide for an F64 has no estimates, and takes no limits" {
  counts = Counts.of([Bin(Span.until(-1e308, 1e308), 8)])
  bands = [Span.below(0.0), Span.at_least(0.0)]
  expect "{counts.count_in(bands[0])}" == "0 to 8"
  expect counts.estimate_count_in(bands[0]) is none
  expect counts.estimate_median() is none
  expect counts.estimate_table_in(bands) is none

  assumed = counts.assuming(Span.until(0.0, 60.0))
  expect assumed.estimate_count_in(bands[0]) is none
  expect assumed.estimate_median() is none
  expect assumed.estimate_table_in(bands) is none
}

type Dose = Int where 0 <= it <= 100

// On a log scale, 0 is endlessly far from 1.
Dose is HasLeast, Stepped {
  fn least() -> Dose { 0 }
  fn position(self) -> i128 { self }
  fn at_position(position: i128) -> Dose? { Dose.of(position) }
  fn width_through(self, last: Dose) -> F64 { F64(last + 1).ln() - F64(self).ln() }
}

test "other types' edges stand, even where their widths or positions are like a float's" {
  doses = Counts.of([Bin(Span<Dose>.until(1, 100), 8)])
  expect is_near(doses.assuming(Span<Dose>.until(20, 30)).estimate_rank_of(10), 4.0, 1e-5)

  top = Int(F32.max_value().position())
  numbers = Counts.of([Bin(Span<Int>.through(-top, top), 2 * top + 1)])
  expect numbers.assuming(Span.until(20, 30)).estimate_rank_of(0) == F64(top)
}
