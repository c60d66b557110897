// Whatever limits are assumed, an estimate keeps to the firm bounds of the counts that were given.

part of proved

pub proof fn only_open_or_infinite_ends_move<T: Stepped>(bin: Span<T>, limits: Span<T>) {
  require not bin.is_empty()

  // An infinite end counts as open, if the limits stop short of it.
  spec moves_low =
    not (bin.low() is some(first) and not (reaches_minus_infinity(first) and first < limits.start))
  spec moves_high =
    not (bin.last() is some(last) and not (reaches_infinity(last) and not limits.ends_after(last)))
  spec low = if moves_low { limits.low() } else { bin.low() }
  spec high = if moves_high { limits.high() } else { bin.high() }

  claim (bin.limited_by(limits) is none) == (high is some(end) and end <= (low else T.least()))
  claim if bin.limited_by(limits) is some(span) { span.low() == low and span.high() == high }
  claim if bin.limited_by(limits) is some(span) {
    span.is_open_above() == (bin.is_open_above() and limits.is_open_above())
  }
}

// Which edges count as infinite.
pub proof fn only_floats_have_infinite_ends(
  float: F64,
  number: Int,
  byte: u8,
  money: Usd,
  day: Date,
) {
  require float == float
  claim reaches_minus_infinity(float) == (float <= -F64.max_value())
  claim reaches_infinity(float) == (float >= F64.max_value())
  claim is_finite_edge(number) and is_finite_edge(byte)
  claim is_finite_edge(money) and is_finite_edge(day)
}

spec fn is_finite_edge<T: Stepped>(value: T) -> Bool {
  not reaches_minus_infinity(value) and not reaches_infinity(value)
}

pub proof fn assumed_counts_are_within_bounds<T: Stepped>(
  counts: Counts<T>,
  limits: Span<T>,
  range: Span<T>,
) {
  require counts.assuming(limits).leaves_values()

  spec limited = counts.assuming(limits).limited_counts()

  claim if counts.assuming(limits).estimate_count_in(range) is some(estimate) {
    limited.count_in(range).allows(estimate) and counts.count_in(range).allows(estimate)
  }

  narrower_bins_pass(counts, limits, span => span.is_within(range))
  wider_bins_pass(counts, limits, span => span.overlaps(range))
  wider_bounds_allow(limited.count_in(range), counts.count_in(range))
}

pub proof fn assumed_ranks_are_within_bounds<T: Stepped>(
  counts: Counts<T>,
  limits: Span<T>,
  value: T,
) {
  require counts.assuming(limits).leaves_values(), value == value

  spec limited = counts.assuming(limits).limited_counts()

  claim if counts.assuming(limits).estimate_rank_of(value) is some(estimate) {
    limited.rank_of(value).allows(estimate) and counts.rank_of(value).allows(estimate)
  }

  narrower_bins_pass(counts, limits, span => not span.ends_after(value))
  wider_bins_pass(counts, limits, span => span.start < value)
  if limited.rank_of(value) returns inner and counts.rank_of(value) returns outer {
    wider_bounds_allow(inner, outer)
  }
}

proof fn wider_bounds_allow(inner: Bounds, outer: Bounds) {
  require outer.least <= inner.least, inner.most <= outer.most
  claim every estimate: F64 { not inner.allows(estimate) or outer.allows(estimate) }
}

pub proof fn assumed_values_are_within_bounds<T: Stepped>(
  counts: Counts<T>,
  limits: Span<T>,
  rank: Int,
) {
  require counts.assuming(limits).leaves_values()
  claim if counts.assuming(limits).estimate_value_at(rank) is some(estimate) {
    counts.value_at(rank) is some(span) and span.has(estimate)
  }

  claim if counts.assuming(limits).estimate_median() is some(estimate) {
    counts.median() is some(span) and span.has(estimate)
  }

  if counts.assuming(limits).estimate_value_at(rank) returns some(estimate) {
    limited_answers_are_narrower(counts, limits, rank, estimate)
  }

  if counts.assuming(limits).estimate_median() returns some(estimate) {
    limited_answers_are_narrower(counts, limits, rank, estimate)
  }
}

proof fn limited_answers_are_narrower<T: Stepped>(
  counts: Counts<T>,
  limits: Span<T>,
  rank: Int,
  value: T,
) {
  require counts.assuming(limits).leaves_values()

  spec limited = counts.assuming(limits).limited_counts()

  claim if limited.value_at(rank) is some(inner) and inner.has(value) {
    counts.value_at(rank) is some(span) and span.has(value)
  }

  claim if limited.median() is some(inner) and inner.has(value) {
    counts.median() is some(span) and span.has(value)
  }

  wider_bins_pass(counts, limits, span => span.start <= value)
  narrower_bins_pass(counts, limits, span => not span.ends_after(value))

  // So fewer items could be as low as the value, and more have to be below it.
  prove could_be_at_most(limited.bins, value) <= could_be_at_most(counts.bins, value)
  prove must_be_below(counts.bins, value) <= must_be_below(limited.bins, value)
  values_in_answers(counts, rank, value)
  values_in_answers(limited, rank, value)
}

pub proof fn assumed_rows_are_possible<T: Stepped>(
  counts: Counts<T>,
  limits: Span<T>,
  bands: [Span<T>],
  rows: [Int],
) {
  require counts.is_covered_by(bands), counts.assuming(limits).leaves_values()
  require counts.assuming(limits).estimate_table_in(bands) == rows
  claim rows.sum() == counts.total
  claim placed_in(counts, bands, rows).fits(counts)
  claim every at, band in bands { placed_in(counts, bands, rows).count_in(band) == rows[at] }

  limited = counts.assuming(limits).limited_counts()
  prove limited.has_room_in(bands, rows)
  prove every last in 0..bands.size {
    every first in 0..=last {
      items_within_run(counts.bins, bands[first], bands[last])
        <= items_within_run(limited.bins, bands[first], bands[last])
    }
  } by {
    (lowest, highest) = (bands[first], bands[last])
    narrower_bins_pass(counts, limits, span => is_within_run(span, lowest, highest))
  }

  prove counts.has_room_in(bands, rows)
}

spec fn items_passing<T: HasLeast>(bins: [Bin<T>], passes: fn(Span<T>) -> Bool) -> Int {
  bins.sum(bin => if passes(bin.span) { bin.count } else { 0 })
}

// Bins whose limited spans are equal get merged, so a test mustn't tell them apart, as it could by
// their wording.
spec fn treats_equal_spans_alike<T: HasLeast>(passes: fn(Span<T>) -> Bool) -> Bool {
  every a: Span<T> {
    every b: Span<T> { a != b or passes(a) == passes(b) }
  }
}

// For a test that a bin still passes once it's limited.
proof fn narrower_bins_pass<T: Stepped>(
  counts: Counts<T>,
  limits: Span<T>,
  passes: fn(Span<T>) -> Bool,
) {
  require counts.assuming(limits).leaves_values()
  require treats_equal_spans_alike(passes)
  require every bin in counts.bins {
    if passes(bin.span) and bin.span.limited_by(limits) is some(span) { passes(span) }
  }

  claim items_passing(counts.bins, passes)
    <= items_passing(counts.assuming(limits).limited_counts().bins, passes)

  limited_sums(counts, limits, passes)
}

// For a test that a bin passed already if it does once it's limited.
proof fn wider_bins_pass<T: Stepped>(
  counts: Counts<T>,
  limits: Span<T>,
  passes: fn(Span<T>) -> Bool,
) {
  require counts.assuming(limits).leaves_values()
  require treats_equal_spans_alike(passes)
  require every bin in counts.bins {
    if bin.span.limited_by(limits) is some(span) and passes(span) { passes(bin.span) }
  }

  claim items_passing(counts.assuming(limits).limited_counts().bins, passes)
    <= items_passing(counts.bins, passes)

  limited_sums(counts, limits, passes)
}

proof fn limited_sums<T: Stepped>(counts: Counts<T>, limits: Span<T>, passes: fn(Span<T>) -> Bool) {
  require counts.assuming(limits).leaves_values()
  require treats_equal_spans_alike(passes)
  claim items_passing(counts.assuming(limits).limited_counts().bins, passes)
    == counts.bins.sum(bin => if passes(bin.span.limited_by(limits) else bin.span) {
      bin.count
    } else {
      0
    })

  limited = counts.assuming(limits).limited_counts()
  written = counts.bins.map(bin => Bin {
    span: bin.span.limited_by(limits) else bin.span,
    count: bin.count,
  })

  same_statements_pass(limited.bins, written, passes)
}

proof fn same_statements_pass<T: HasLeast>(a: [Bin<T>], b: [Bin<T>], passes: fn(Span<T>) -> Bool) {
  require every span: Span<T> { stated(a, span) == stated(b, span) }
  require treats_equal_spans_alike(passes)
  decreases a.size + b.size
  claim items_passing(a, passes) == items_passing(b, passes)

  if a.size + b.size > 0 {
    span = if a.size > 0 { a[0].span } else { b[0].span }
    set_aside(a, span, passes)
    set_aside(b, span, passes)
    same_statements_pass(others(a, span), others(b, span), passes)
  }
}

spec fn others<T: HasLeast>(bins: [Bin<T>], span: Span<T>) -> [Bin<T>] {
  bins.filter(bin => bin.span != span)
}

proof fn set_aside<T: HasLeast>(bins: [Bin<T>], span: Span<T>, passes: fn(Span<T>) -> Bool) {
  require every bin in bins { bin.span != span or passes(bin.span) == passes(span) }
  claim if bins.size > 0 and bins[0].span == span { others(bins, span).size < bins.size }
  claim every other: Span<T> {
    stated(others(bins, span), other) == if other == span { 0 } else { stated(bins, other) }
  }

  claim items_passing(bins, passes)
    == items_passing(others(bins, span), passes) + if passes(span) { stated(bins, span) } else { 0 }
}
