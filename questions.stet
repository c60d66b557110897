// The firm answers, which assume nothing about where items lie within their bins.

part of bins

// A number of items that's known to be from `least` to `most`, and could be either.
pub data Bounds { least: Int, most: Int } where 0 <= least <= most

// The number itself, if the bounds leave only one.
pub fn Bounds.exact(self) -> Int? {
  if @least == @most { @least } else { none }
}

Bounds is Shown {
  fn text(self) -> Text {
    if @exact() is some(count) { "exactly {count}" } else { "{@least} to {@most}" }
  }
}

// How many items are in the range.
pub fn Counts.count_in(self, range: Span<T>) -> Bounds {
  claim result.least == @bins.sum(bin => if bin.span.is_within(range) { bin.count } else { 0 })
  claim result.most == @bins.sum(bin => if bin.span.overlaps(range) { bin.count } else { 0 })

  Bounds {
    least: @items_where(span => span.is_within(range)),
    most: @items_where(span => span.overlaps(range)),
  }
}

// How many items are below the value, which is its rank if ranks start from 0.
pub fn Counts.rank_of(self, value: T) -> Bounds fails EdgeError {
  // This counts the other items, since `Span.below` needs a type with a known least value.
  others = @count_in(Span.at_least(value))
  Bounds { least: @total - others.most, most: @total - others.least }
}

fn Counts.items_where(self, is_counted: fn(Span<T>) -> Bool) -> Int {
  @bins.sum(bin => if is_counted(bin.span) { bin.count } else { 0 })
}
