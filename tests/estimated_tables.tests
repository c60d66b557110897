import bins { Bin, Counts, HasLeast, Span, Stepped }
import ../samples { Cuts, Row, bands_at, counts_of, surveys }

test "the surveys by decade" {
  bands = [Span.below(20), Span.through(20, 29), Span.through(30, 39), Span.at_least(40)]
  expect surveys().estimate_table_in(bands) == [14, 60, 50, 26]
}

test "the running totals are rounded, and not the rows" {
  bands = [Span.through(0, 0), Span.through(1, 1), Span.through(2, 2)]
  expect Counts.of([Bin(Span.until(0, 3), 10)]).estimate_table_in(bands) == [3, 4, 3]
  expect Counts.of([Bin(Span.until(0, 3), 9223372036854775807)]).estimate_table_in(bands)
    == [3074457345618258602, 3074457345618258603, 3074457345618258602]
}

test "a third and a sixth make exactly a half, which goes down" {
  counts = Counts.of([Bin(Span.until(0, 3), 1), Bin(Span.until(0, 6), 1)])
  expect counts.estimate_table_in([Span.until(0, 1), Span.until(1, 6)]) == [0, 2]
}

test "with no items, every row is 0" {
  expect Counts<Int>.new().estimate_table_in(bands_at([1, 2])) == [0, 0, 0]
}

test "there's no table if an edge cuts a bin that has no width" {
  expect surveys().estimate_table_in(bands_at([18, 35, 65])) is none
  endless = Counts.of([Bin(Span.until(0.0, F64.infinity()), 1)])
  expect endless.estimate_table_in([Span.until(0.0, 1.0), Span.at_least(1.0)]) is none
  expect endless.estimate_table_in([Span.until(-1.0, 0.0), Span.at_least(0.0)]) == [0, 1]
}

test "there's a table unless an edge cuts an open-ended bin" (rows: List<Row>, cuts: Cuts) {
  is_cut = rows.any(
    ((shape, count)) => count > 0 and match shape {
      :closed(_, _) => false
      :below(edge) => cuts.any(cut => cut < edge)
      :at_least(edge) => cuts.any(cut => cut > edge)
    }
  )

  bands = bands_at(cuts.map(cut => Int(cut)))
  expect (counts_of(rows).estimate_table_in(bands) is none) == is_cut
}

// Each band has to hold the items whose estimated values are in it.
fn check_against_values<T: Stepped>(counts: Counts<T>, bands: [Span<T>]) {
  values = List.filled_by(counts.total, rank => {
    counts.estimate_value_at(rank) else panic("no bin is open-ended")
  })

  rows = counts.estimate_table_in(bands) catch _ { panic("the bands cover the bins") }
  expect rows == bands.map(band => Int(values.count(value => band.has(value))))
}

type Tenths = Int where 0 <= it <= 30
type FewItems = Int where 1 <= it <= 5
type ClosedBins = List<(Tenths, Tenths, FewItems)> where it.size <= 4

test "the rows agree with the estimated values at each rank" (closed: ClosedBins, cut: Tenths) {
  whole = closed.map(((a, b, count)) => Bin(Span<Int>.through(min(a, b), max(a, b)), count))
  check_against_values(Counts.of(whole), bands_at([cut, 10, 20]))

  // Tenths aren't exact as floats, so these are often a rounding error away from a tie.
  tenths = closed.map(((a, b, count)) => {
    Bin(Span.until(F64(min(a, b)) / 10.0, F64(max(a, b) + 1) / 10.0), count)
  })

  bands = List.filled_by(31, at => Span.until(F64(at) / 10.0, F64(at + 1) / 10.0))
  check_against_values(Counts.of(tenths), bands)
}

test "they agree even where a count is over a half by less than the shares can show" {
  counts = Counts.of([Bin(Span.until(0.0, 2.0), 1), Bin(Span.until(0.0, 1e30), 1)])
  check_against_values(counts, [Span.until(0.0, 1.0), Span.at_least(1.0)])
}

test "joining two bands adds their rows" (closed: ClosedBins, cut: Tenths) {
  counts = Counts.of(closed.map(((a, b, count)) => {
    Bin(Span<Int>.through(min(a, b), max(a, b)), count)
  }))

  rows = counts.estimate_table_in(bands_at([cut, cut + 2, cut + 5])) else panic("no bin is open")
  expect counts.estimate_table_in(bands_at([cut, cut + 5])) == [rows[0], rows[1] + rows[2], rows[3]]
}

type Grade = Int where 0 <= it <= 3

// From 0, the run through 1 is narrower than 0 alone.
Grade is HasLeast, Stepped {
  fn least() -> Grade { 0 }
  fn position(self) -> i128 { self }
  fn at_position(position: i128) -> Grade? { Grade.of(position) }
  fn width_through(self, last: Grade) -> F64 { [2.0, 1.0, 3.0, 4.0][last] }
}

test "a user's widths that are out of order don't make a row negative" {
  grades = Counts.of([Bin(Span<Grade>.through(0, 3), 8)])
  bands = [Span<Grade>.until(0, 1), Span<Grade>.until(1, 2), Span<Grade>.through(2, 3)]
  expect grades.estimate_table_in(bands) == [4, 0, 4]
}
