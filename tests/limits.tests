import bins { BandError, Bin, Counts, EdgeError, OutsideLimits, Span }
import ../helpers { refusal_of }
import ../samples { Cuts, Row, Shape, bands_at, counts_of, span_of, surveys }

test "the surveys have a table that cuts their open bins once both ends are limited" {
  bands = bands_at([18, 35, 65])
  expect surveys().assuming(Span.until(0, 90)).estimate_table_in(bands) == [9, 90, 38, 13]
  half_open = each(Span.at_least(0), Span.below(90))
  expect surveys().assuming(half_open).estimate_table_in(bands) is none
}

fn elders() -> Counts<Int> {
  Counts.of([Bin(Span.at_least(65), 70), Bin(Span.until(90, 110), 20)])
}

test "an open end moves to the limit, and an edge that a source gave stands beyond it" {
  assumed = elders().assuming(Span.below(100))
  expect assumed.estimate_count_in(Span.through(65, 74)) == 20.0
  expect assumed.estimate_rank_of(100) == 80.0
  expect assumed.estimate_median() == 87
  expect assumed.estimate_value_at(89) == 109

  bands = [Span.through(65, 74), Span.through(75, 99), Span.at_least(100)]
  expect assumed.estimate_table_in(bands) == [20, 60, 10]
  expect "{elders().table_in(bands)[2].count}" == "0 to 90"
}

test "limits that leave a bin with no value refuse every estimate, whatever is asked" {
  assumed = elders().assuming(Span.below(65))
  open = Span.at_least(65)
  expect assumed.estimate_count_in(each(open, Span.until(0, 0))) fails OutsideLimits { span: open }
  expect assumed.estimate_rank_of(100) fails OutsideLimits { span: open }
  expect assumed.estimate_value_at(each(-1, 0, 90)) fails OutsideLimits { span: open }
  expect assumed.estimate_median() fails OutsideLimits { span: open }
  expect assumed.estimate_table_in([open]) fails OutsideLimits { span: open }
}

test "a NaN is refused only after the limits" {
  counts = Counts.of([Bin(Span.at_least(5.0), 1)])
  nan = 0.0 / 0.0
  expect counts.assuming(Span.below(5.0)).estimate_rank_of(nan) fails OutsideLimits { .. }
  expect counts.assuming(Span.below(6.0)).estimate_rank_of(nan) fails EdgeError.not_a_number
}

test "a refusal names the first bin that the limits leave with no value" {
  bands = bands_at([30])
  expect refusal_of(() => surveys().assuming(Span.until(20, 40)).estimate_table_in(bands))
    == `the assumed limits leave no value in the bin "under 20"`
  expect refusal_of(() => surveys().assuming(Span.until(19, 40)).estimate_table_in(bands))
    == `the assumed limits leave no value in the bin "40 and over"`
  expect refusal_of(() => surveys().assuming(Span.until(19, 41)).estimate_table_in(bands))
    == "nothing was refused"
}

test "a table's bands are checked first, against the bins as their sources gave them" {
  assumed = surveys().assuming(each(Span.until(0, 90), Span.until(20, 40)))
  expect refusal_of(() => assumed.estimate_table_in([])) == "a table needs at least one band"
  expect refusal_of(() => assumed.estimate_table_in([Span.below(20), Span.at_least(21)]))
    == "the band at index 1 doesn't begin where the one before ends"
  expect refusal_of(() => assumed.estimate_table_in([Span.until(0, 40), Span.until(40, 120)]))
    == `the bin "under 20" has a value that's in no band`
}

test "limits give an estimate to a median that an open bin overlaps" {
  counts = Counts.of([Bin(Span.through(69, 71), 100), Bin(Span.at_least(65), 1)])
  expect counts.estimate_median() is none
  expect counts.assuming(Span.through(0, 99)).estimate_median() == 70
}

test "a table of floats" {
  counts = Counts.of([Bin(Span.until(0.0, 10.0), 7), Bin(Span.at_least(5.0), 9)])
  bands = [Span.until(0.0, 2.5), Span.until(2.5, 10.0), Span.at_least(10.0)]
  expect counts.assuming(Span.below(20.0)).estimate_table_in(bands) == [2, 8, 6]
}

test "an edge at the end of a type isn't an open end, in a bin or in the limits" {
  edged = Counts.of([Bin(Span<u8>.through(0, 255), 256)])
  expect edged.assuming(Span<u8>.until(10, 20)).estimate_rank_of(100) == 100.0

  open = Counts.of([Bin(Span<u8>.below(128), 128), Bin(Span<u8>.at_least(128), 128)])
  value = each(u8(100), u8(200))
  expect open.assuming(Span<u8>.through(0, 255)).estimate_rank_of(value) == F64(value)
  expect open.assuming(Span<u8>.at_least(0)).estimate_rank_of(200) is none
  expect open.assuming(Span<u8>.at_most(255)).estimate_rank_of(100) is none
}

test "a bin that's open at both ends takes both edges" {
  halves = Counts.of([Bin(Span.below(0), 1), Bin(Span.at_least(0), 1)])
  anything = halves.median() else panic("there are items")
  counts = Counts.of([Bin(anything, 10)])
  expect counts.assuming(Span.until(10, 20)).estimate_rank_of(13) == 3.0
  expect counts.assuming(Span.until(10, 10)).estimate_median() fails OutsideLimits { .. }
}

test "limits may be empty, since only their edges are used" {
  counts = Counts.of([Bin(Span.below(60), 10), Bin(Span.at_least(40), 20)])
  expect counts.assuming(Span.until(50, 50)).estimate_table_in(bands_at([45, 55])) == [10, 15, 5]
}

test "limits that are over a type's greatest value have both edges there, however they're worded" {
  limits = each(Span<u8>.until(255, 255), Span<u8>.above(255), Span<u8>.above_through(255, 255))
  counts = Counts.of([Bin(Span<u8>.at_least(245), 10), Bin(Span<u8>.at_most(255), 1)])
  expect counts.assuming(limits).estimate_rank_of(255) == 10.0
  expect counts.assuming(limits).estimate_value_at(10) == 255
}

// What the source would have written, or none if that has no value.
fn rewritten(shape: Shape, limits: Shape) -> Span<Int>? {
  (low, high) = (span_of(limits).low(), span_of(limits).high())
  match shape {
    :below(edge) if low is some(first) => if first < edge {
      Span<Int>.until(first, edge)
    } else {
      none
    }
    :at_least(edge) if high is some(end) => if edge < end {
      Span<Int>.until(edge, end)
    } else {
      none
    }
    else => span_of(shape)
  }
}

test "each estimate is what it would be if the sources had written the limits" (
  rows: List<Row>,
  limits: Shape,
  range: Shape,
  cuts: Cuts,
) {
  occupied = rows.filter(((_, count)) => count > 0)
  (kept, emptied) = (
    occupied.filter(((shape, _)) => rewritten(shape, limits) is not none),
    occupied.filter(((shape, _)) => rewritten(shape, limits) is none),
  )

  if counts_of(emptied).bins.first() is some(first) {
    expect counts_of(rows).assuming(span_of(limits)).estimate_median() fails OutsideLimits {
      span: first.span,
    }
  }

  assumed = counts_of(kept).assuming(span_of(limits))
  written = Counts.of(kept.filter_map(((shape, count)) => Bin(try rewritten(shape, limits), count)))
  bands = bands_at(cuts.map(cut => Int(cut)))
  expect assumed.estimate_table_in(bands) == written.estimate_table_in(bands)
  expect assumed.estimate_count_in(span_of(range)) == written.estimate_count_in(span_of(range))
  expect assumed.estimate_rank_of(cuts[0]) == written.estimate_rank_of(cuts[0])
  expect assumed.estimate_median() == written.estimate_median()
  for rank in -1..=written.total {
    expect assumed.estimate_value_at(rank) == written.estimate_value_at(rank)
  }
}
