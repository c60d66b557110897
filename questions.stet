// The firm answers, which assume nothing about where items lie within their bins.

part of bins

// A number of items that's known to be from `least` to `most`, and could be either.
pub data Bounds { least: Int, most: Int } where 0 <= least <= most

// The number itself, if the bounds leave only one.
pub fn Bounds.exact(self) -> Int? {
  if @least == @most { @least } else { none }
}

Bounds is Shown {
  fn text(self) -> Text {
    if @exact() is some(count) { "exactly {count}" } else { "{@least} to {@most}" }
  }
}

// How many items are in the range.
pub fn Counts.count_in(self, range: Span<T>) -> Bounds {
  claim never panics
  claim result.least == @bins.sum(bin => if bin.span.is_within(range) { bin.count } else { 0 })
  claim result.most == @bins.sum(bin => if bin.span.overlaps(range) { bin.count } else { 0 })

  Bounds {
    least: @items_where(span => span.is_within(range)),
    most: @items_where(span => span.overlaps(range)),
  }
}

// How many items are below the value, which is its rank if ranks start from 0.
pub fn Counts.rank_of(self, value: T) -> Bounds fails EdgeError {
  claim never panics
  claim succeeds == (value == value)
  claim if succeeds { result.least == must_be_below(@bins, value) }
  claim if succeeds {
    result.most == @bins.sum(bin => if bin.span.start < value { bin.count } else { 0 })
  }

  // This counts the other items, since `Span.below` needs a type with a known least value.
  others = @count_in(Span.at_least(value))
  Bounds { least: @total - others.most, most: @total - others.least }
}

// The values that the item at this rank could have, or none if there's no such item. The smallest
// item has rank 0, and the largest has rank `total - 1`.
pub fn Counts.value_at(self, rank: Int) -> Span<T>? {
  claim never panics
  claim (result is not none) == (0 <= rank < @total)

  if 0 <= rank < @total { @values_between_ranks(rank, rank) } else { none }
}

// The values that the median could have, or none if there are no items. If the total is even, any
// value from the lower middle item to the upper one is a median, so this covers their average too.
pub fn Counts.median(self) -> Span<T>? {
  claim never panics
  claim (result is not none) == (@total > 0)

  if @total > 0 { @values_between_ranks((@total - 1) / 2, @total / 2) } else { none }
}

// From the lowest value that the item at `first` could have to the highest for the one at `last`.
fn Counts.values_between_ranks(self, first: Int, last: Int) -> Span<T> {
  proved require 0 <= first <= last < @total
  claim never panics
  claim every value: T {
    (result.start <= value) == (first < could_be_at_most(@bins, value))
  }

  claim every value: T {
    result.ends_after(value) == (must_be_below(@bins, value) <= last)
  }

  claim not result.is_empty()
  claim (result.low() is none) == (first < items_open_below(@bins))
  claim result.is_open_above() == (items_closed_above(@bins) <= last)
  claim has_edges_from(result, @bins)

  lowest = @span_by_start(first)
  highest = @span_by_end(last)

  // The two make a span, since the first rank is no greater than the last.
  prove highest.ends_after(lowest.start)
  lowest.worded_to_end_of(highest)
}

// The span of the item at this rank, when every item is as low as its bin allows.
fn Counts.span_by_start(self, rank: Int) -> Span<T> {
  proved require 0 <= rank < @total
  claim every value: T {
    (result.start <= value) == (rank < could_be_at_most(@bins, value))
  }

  claim must_be_below(@bins, result.start) <= rank
  claim (result.low() is none) == (rank < items_open_below(@bins))
  claim not result.is_empty() and any bin in @bins { identical(bin.span, result) }

  at = find_item(@bins, rank)

  // The bins before this one start no later, and those after it no sooner.
  proof start_bounds_the_rank(self, at, rank)
  @bins[at].span
}

// The span of the item at this rank, when every item is as high as its bin allows.
fn Counts.span_by_end(self, rank: Int) -> Span<T> {
  proved require 0 <= rank < @total
  claim every value: T {
    result.ends_after(value) == (must_be_below(@bins, value) <= rank)
  }

  claim result.is_open_above() == (items_closed_above(@bins) <= rank)
  claim not result.is_empty() and any bin in @bins { identical(bin.span, result) }

  by_end = sorted_by_end(@bins)
  at = find_item(by_end, rank)

  // The bins before this one end no later, and those after it no sooner.
  proof end_bounds_the_rank(by_end, at, rank)
  by_end[at].span
}

fn sorted_by_end<T: Ordered + Copy + Owned>(bins: [Bin<T>]) -> List<Bin<T>> {
  claim is_permutation(result, bins)
  claim every j in 0..result.size {
    every i in 0..j { not result[j].span.ends_before_end_of(result[i].span) }
  }

  // The order is one that a sort can use.
  prove is_strict_weak_order(bins, (a, b) => a.span.ends_before_end_of(b.span))
  var by_end = copy bins
  by_end.sort_with((a, b) => a.span.ends_before_end_of(b.span))
  by_end
}

// The index of the bin that holds an item, if items are numbered from 0 through the list.
fn find_item<T: Ordered + Copy + Owned>(bins: [Bin<T>], rank: Int) -> Int {
  proved require is_rank_in(bins, rank)
  claim never panics
  claim holds_item(bins, result, rank)

  var passed = 0
  for at, bin in bins {
    invariant passed == bins[..at].sum(done => done.count) and 0 <= passed <= rank

    if rank - passed < bin.count { return at }
    passed += bin.count
  }

  panic("a rank is less than the total")
}

fn Counts.items_where(self, is_counted: fn(Span<T>) -> Bool) -> Int {
  var items = 0
  for done, bin in @bins {
    invariant items == @bins[..done].sum(each => if is_counted(each.span) { each.count } else { 0 })
    invariant 0 <= items <= @bins[..done].sum(each => each.count)

    // The sum can't overflow, since it's part of the total.
    prove @bins[done + 1..].sum(later => later.count) >= 0
    prove @bins[..done].sum(each => each.count) + bin.count <= @total
    if is_counted(bin.span) { items += bin.count }
  }

  items
}

spec fn is_rank_in<T: Ordered + Copy + Owned>(bins: [Bin<T>], rank: Int) -> Bool {
  0 <= rank < bins.sum(bin => bin.count) and every bin in bins { bin.count > 0 }
}

// Whether the bin at this index holds the item, if items are numbered from 0 through the list.
spec fn holds_item<T: Ordered + Copy + Owned>(bins: [Bin<T>], at: Int, rank: Int) -> Bool {
  0 <= at < bins.size
    and bins[..at].sum(bin => bin.count) <= rank < bins[..at + 1].sum(bin => bin.count)
}

internal spec fn could_be_at_most<T: Ordered + Copy + Owned>(bins: [Bin<T>], value: T) -> Int {
  bins.sum(bin => if bin.span.start <= value { bin.count } else { 0 })
}

internal spec fn must_be_below<T: Ordered + Copy + Owned>(bins: [Bin<T>], value: T) -> Int {
  bins.sum(bin => if bin.span.ends_after(value) { 0 } else { bin.count })
}

internal spec fn items_open_below<T: Ordered + Copy + Owned>(bins: [Bin<T>]) -> Int {
  bins.sum(bin => if bin.span.low() is none { bin.count } else { 0 })
}

internal spec fn items_closed_above<T: Ordered + Copy + Owned>(bins: [Bin<T>]) -> Int {
  bins.sum(bin => if bin.span.is_open_above() { 0 } else { bin.count })
}

// Whether each of the span's edges prints as that of some bin does.
internal spec fn has_edges_from<T: Ordered + Copy + Owned>(span: Span<T>, bins: [Bin<T>]) -> Bool {
  (any bin in bins {
    bin.span.low_edge == span.low_edge and bin.span.start == span.start
  }) and any bin in bins { bin.span.high_edge() == span.high_edge() }
}
