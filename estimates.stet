// Single figures, which suppose that each bin's items are spread evenly across it. An open-ended
// bin has no width to spread them over. So there's no estimate for a range that cuts one, nor of a
// value that falls in one, unless that value is known.

part of bins

// Parts of items are counted in units, and an item has this many. Each bin's share is rounded down
// to a whole unit, so shares that add up to just an item's middle are never taken for more. In
// floats they could be, and that item's estimate would be a whole step too low.
const units_per_item: i128 = 1 << 63

// An estimate for `count_in`.
pub fn Counts.estimate_count_in<T: Stepped>(self, range: Span<T>) -> F64? {
  claim if result is some(estimate) { @count_in(range).allows(estimate) }

  bounds = @count_in(range)
  var units = bounds.least * units_per_item
  for bin in @bins { units += try bin.units_cut_by(range) }
  bounds.nearest_float(F64(units) / F64(units_per_item))
}

// Past 2^53 items, rounding can take a guess outside the bounds, and there may be no float inside.
fn Bounds.nearest_float(self, guess: F64) -> F64? {
  claim if result is some(estimate) { @allows(estimate) }
  claim if @most < 1 << 53 and guess == guess { result == guess.clamp(F64(@least), F64(@most)) }

  (low, high) = (F64(@least), F64(@most))
  clamped = guess.clamp(low, high)

  // A bound may itself have been rounded outward, but by less than one step.
  for estimate in [clamped, clamped.nextafter(low), clamped.nextafter(high)] {
    if low <= estimate <= high and estimate.to_int(@least, @most) is not none { return estimate }
  }

  none
}

// The first comparison is exact up to 2^53, and the second from there on, where floats are whole.
internal spec fn Bounds.allows(self, estimate: F64) -> Bool {
  F64(@least) <= estimate <= F64(@most)
    and estimate.to_int() is some(whole)
    and @least <= whole <= @most
}

// An estimate for `rank_of`.
pub fn Counts.estimate_rank_of<T: Stepped>(self, value: T) -> F64? fails EdgeError {
  claim succeeds == (value == value)
  claim if succeeds and result is some(estimate) { @rank_of(value).allows(estimate) }

  below = Span.below(value)
  prove every bin in @bins {
    bin.span.is_within(below) != bin.span.ends_after(value)
      and bin.span.overlaps(below) == (bin.span.start < value)
  }

  prove @count_in(below) == @rank_of(value)
  @estimate_count_in(below)
}

// An estimate for `value_at`. It's none if there's no such item, or if its value isn't known and it
// falls in an open-ended bin.
pub fn Counts.estimate_value_at<T: Stepped>(self, rank: Int) -> T? {
  claim if result is some(estimate) { @value_at(rank) is some(span) and span.has(estimate) }

  span = try @value_at(rank)
  (first, last) = (try span.low(), try span.last())
  if first == last { return first }

  estimate = last_value_where(first, last, value => @item_reaches(rank, value))
  is_unknown = @bins.any(bin => bin.span.has(estimate) and width_of(bin.span) is none)
  if is_unknown { none } else { estimate }
}

// An estimate for `median`. If the total is even, it's halfway between the two middle items'
// estimates, rounded down to a value of the type.
pub fn Counts.estimate_median<T: Stepped>(self) -> T? {
  claim if result is some(estimate) { @median() is some(span) and span.has(estimate) }

  lower = try @estimate_value_at((@total - 1) / 2)
  upper = try @estimate_value_at(@total / 2)
  proof values_in_answers(self, (@total - 1) / 2, lower)
  proof values_in_answers(self, @total / 2, upper)
  if lower == upper { return lower }

  // A value that's known may be infinite, and there's no halfway to that.
  if scale.reaches_minus_infinity(lower) or scale.reaches_infinity(upper) { return none }
  last_value_where(lower, upper, value => lower.width_through(value) <= value.width_through(upper))
}

// Whether the item at this rank is estimated to be at the value or above it. Each item is taken to
// be in the middle of its share of the room.
fn Counts.item_reaches<T: Stepped>(self, rank: Int, value: T) -> Bool {
  below = Span.below(value) catch _ { panic("a value between two edges isn't NaN") }

  // An open-ended bin that the value cuts is left out. That can only move an estimate that ends up
  // in such a bin, and the caller drops those.
  var units = @items_where(span => span.is_within(below)) * units_per_item
  for bin in @bins { units += bin.units_cut_by(below) else 0 }
  units <= rank * units_per_item + units_per_item / 2
}

// Bisects for the last value that passes a test, which `first` is taken to pass.
fn last_value_where<T: Stepped>(first: T, last: T, passes: fn(T) -> Bool) -> T {
  claim if first == first and last == last { result == first or first <= result <= last }

  var found = first, low = first.position(), high = last.position()
  while low < high {
    decreases high - low
    invariant first.position() <= low and high <= last.position()

    middle = max(low / 2 + high / 2, low + 1)  // `high - low` may not fit.
    value = T.at_position(middle) else panic("a Stepped type's positions have no gaps")

    if passes(value) {
      found = value
      low = middle
    } else {
      high = middle - 1
    }
  }

  found
}

// The range's share of the bin's items if it cuts through the bin, and 0 if it doesn't.
fn Bin.units_cut_by<T: Stepped>(self, range: Span<T>) -> i128? {
  if @span.is_within(range) or not @span.overlaps(range) { return 0 }
  bin_width = try width_of(@span)
  bin_last = try @span.last()
  first = if @span.start < range.start { range.start } else { @span.start }
  last = if range.last() is some(edge) and edge < bin_last { edge } else { bin_last }
  units_in_share(@count, first.width_through(last), bin_width)
}

// `count * part / whole` items, rounded down just once.
fn units_in_share(count: Int, part: F64, whole: F64) -> i128 {
  if part == 0.0 { return 0 }
  if part >= whole { return count * units_per_item }  // Rounded widths can be out of order.

  (part_digits, part_power) = in_binary(part)
  (whole_digits, whole_power) = in_binary(whole)

  // This is long division, since the product times `units_per_item` may not fit.
  product = count * part_digits
  items = product / whole_digits
  rest = (product - items * whole_digits) * units_per_item / whole_digits
  (items * units_per_item + rest) >> min(whole_power - part_power, 127)
}

// Splits a width into 53 binary digits, and the power of two that they're multiplied by.
fn in_binary(width: F64) -> (i128, Int) {
  (fraction, power) = width.frexp()
  digits = fraction.ldexp(53).to_int() else panic("a part of a finite width is finite")
  (digits, power - 53)
}

// Returns none for a span that's open-ended, reaches an infinity, or is too wide for an F64.
fn width_of<T: Stepped>(span: Span<T>) -> F64? {
  first = try span.low()
  if scale.reaches_minus_infinity(first) { return none }

  // This is infinite if the span reaches Infinity.
  width = first.width_through(try span.last())
  if width.is_finite() { width } else { none }
}
