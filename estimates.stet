// Single figures, which suppose that each bin's items are spread evenly across it. An open-ended
// bin has no width to spread them over, so an estimate that depends on where its items lie is none.

part of bins

// An estimate for `count_in`.
pub fn Counts.estimate_count_in<T: Stepped>(self, range: Span<T>) -> F64? {
  bounds = @count_in(range)
  var from_cut_bins = 0.0
  for bin in @bins { from_cut_bins += try bin.estimate_cut_by(range) }

  // Past 2^53 items, rounding alone could take the sum over the bound.
  min(F64(bounds.least) + from_cut_bins, F64(bounds.most))
}

// An estimate for `rank_of`.
pub fn Counts.estimate_rank_of<T: Stepped>(self, value: T) -> F64? fails EdgeError {
  @estimate_count_in(Span.below(value))
}

// The range's share of the bin's items if it cuts through the bin, and 0 if it doesn't.
fn Bin.estimate_cut_by<T: Stepped>(self, range: Span<T>) -> F64? {
  if @span.is_within(range) or not @span.overlaps(range) { return 0.0 }
  bin_width = try width_of(@span)
  bin_last = try @span.last()
  first = if @span.start < range.start { range.start } else { @span.start }
  last = if range.last() is some(edge) and edge < bin_last { edge } else { bin_last }
  F64(@count) * (first.width_through(last) / bin_width)
}

// Returns none for a span that's open-ended, or as good as that, with a float's infinite width.
fn width_of<T: Stepped>(span: Span<T>) -> F64? {
  width = (try span.low()).width_through(try span.last())
  if width.is_finite() { width } else { none }
}
