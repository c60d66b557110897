// Single figures, which suppose that each bin's items are spread evenly across it. An open-ended
// bin has no width to spread them over, so an estimate that depends on where its items lie is none.

part of bins

// An estimate for `count_in`.
pub fn Counts.estimate_count_in<T: Stepped>(self, range: Span<T>) -> F64? {
  claim if result is some(estimate) { @count_in(range).allows(estimate) }

  bounds = @count_in(range)
  var from_cut_bins = 0.0
  for bin in @bins { from_cut_bins += try bin.estimate_cut_by(range) }
  bounds.nearest_float(F64(bounds.least) + from_cut_bins)
}

// Past 2^53 items, rounding can take a guess outside the bounds, and there may be no float inside.
fn Bounds.nearest_float(self, guess: F64) -> F64? {
  claim if result is some(estimate) { @allows(estimate) }
  claim if @most < 1 << 53 and guess == guess { result == guess.clamp(F64(@least), F64(@most)) }

  (low, high) = (F64(@least), F64(@most))
  clamped = guess.clamp(low, high)

  // A bound may itself have been rounded outward, but by less than one step.
  for estimate in [clamped, clamped.nextafter(low), clamped.nextafter(high)] {
    if low <= estimate <= high and estimate.to_int(@least, @most) is not none { return estimate }
  }

  none
}

// The first comparison is exact up to 2^53, and the second from there on, where floats are whole.
spec fn Bounds.allows(self, estimate: F64) -> Bool {
  F64(@least) <= estimate <= F64(@most)
    and estimate.to_int() is some(whole)
    and @least <= whole <= @most
}

// An estimate for `rank_of`.
pub fn Counts.estimate_rank_of<T: Stepped>(self, value: T) -> F64? fails EdgeError {
  claim succeeds == (value == value)
  claim if succeeds and result is some(estimate) { @rank_of(value).allows(estimate) }

  below = Span.below(value)
  prove every bin in @bins {
    bin.span.is_within(below) != bin.span.ends_after(value)
      and bin.span.overlaps(below) == (bin.span.start < value)
  }

  prove @count_in(below) == @rank_of(value)
  @estimate_count_in(below)
}

// An estimate for `value_at`. It's none if there's no such item, or it falls in an open-ended bin.
pub fn Counts.estimate_value_at<T: Stepped>(self, rank: Int) -> T? {
  claim if result is some(estimate) { @value_at(rank) is some(span) and span.has(estimate) }

  span = try @value_at(rank)
  estimate = last_value_where(try span.low(), try span.last(), value => @item_reaches(rank, value))
  is_unknown = @bins.any(bin => bin.span.has(estimate) and width_of(bin.span) is none)
  if is_unknown { none } else { estimate }
}

// An estimate for `median`. If the total is even, it's halfway between the two middle items'
// estimates, rounded down to a value of the type.
pub fn Counts.estimate_median<T: Stepped>(self) -> T? {
  claim if result is some(estimate) { @median() is some(span) and span.has(estimate) }

  lower = try @estimate_value_at((@total - 1) / 2)
  upper = try @estimate_value_at(@total / 2)
  last_value_where(lower, upper, value => lower.width_through(value) <= value.width_through(upper))
}

// Whether the item at this rank is estimated to be at the value or above it. Each item is taken to
// be in the middle of its share of the room.
fn Counts.item_reaches<T: Stepped>(self, rank: Int, value: T) -> Bool {
  below = Span.below(value) catch _ { panic("a value between two edges isn't NaN") }

  // An open-ended bin that the value cuts is left out. That can only move an estimate that ends up
  // in such a bin, and the caller drops those.
  var from_cut_bins = 0.0
  for bin in @bins { from_cut_bins += bin.estimate_cut_by(below) else 0.0 }
  from_cut_bins <= F64(rank - @items_where(span => span.is_within(below))) + 0.5
}

// Bisects for the last value that passes a test, which `first` is taken to pass.
fn last_value_where<T: Stepped>(first: T, last: T, passes: fn(T) -> Bool) -> T {
  claim if first == first and last == last { result == first or first <= result <= last }

  var found = first, low = first.position(), high = last.position()
  while low < high {
    decreases high - low
    invariant first.position() <= low and high <= last.position()

    middle = max(low / 2 + high / 2, low + 1)  // `high - low` may not fit.
    value = T.at_position(middle) else panic("a Stepped type's positions have no gaps")

    if passes(value) {
      found = value
      low = middle
    } else {
      high = middle - 1
    }
  }

  found
}

// The range's share of the bin's items if it cuts through the bin, and 0 if it doesn't.
fn Bin.estimate_cut_by<T: Stepped>(self, range: Span<T>) -> F64? {
  if @span.is_within(range) or not @span.overlaps(range) { return 0.0 }
  bin_width = try width_of(@span)
  bin_last = try @span.last()
  first = if @span.start < range.start { range.start } else { @span.start }
  last = if range.last() is some(edge) and edge < bin_last { edge } else { bin_last }
  F64(@count) * (first.width_through(last) / bin_width)
}

// Returns none for a span that's open-ended, or as good as that, with a float's infinite width.
fn width_of<T: Stepped>(span: Span<T>) -> F64? {
  width = (try span.low()).width_through(try span.last())
  if width.is_finite() { width } else { none }
}
