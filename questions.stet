// The firm answers, which assume nothing about where items lie within their bins.

part of bins

// A number of items that's known to be from `least` to `most`, and could be either.
pub data Bounds { least: Int, most: Int } where 0 <= least <= most

// The number itself, if the bounds leave only one.
pub fn Bounds.exact(self) -> Int? {
  if @least == @most { @least } else { none }
}

Bounds is Shown {
  fn text(self) -> Text {
    if @exact() is some(count) { "exactly {count}" } else { "{@least} to {@most}" }
  }
}

// How many items are in the range.
pub fn Counts.count_in(self, range: Span<T>) -> Bounds {
  claim never panics
  claim result.least == @bins.sum(bin => if bin.span.is_within(range) { bin.count } else { 0 })
  claim result.most == @bins.sum(bin => if bin.span.overlaps(range) { bin.count } else { 0 })

  Bounds {
    least: @items_where(span => span.is_within(range)),
    most: @items_where(span => span.overlaps(range)),
  }
}

// How many items are below the value, which is its rank if ranks start from 0.
pub fn Counts.rank_of(self, value: T) -> Bounds fails EdgeError {
  claim never panics
  claim succeeds == (value == value)
  claim if succeeds { result.least == must_be_below(@bins, value) }
  claim if succeeds {
    result.most == @bins.sum(bin => if bin.span.start < value { bin.count } else { 0 })
  }

  // This counts the other items, since `Span.below` needs a type with a known least value.
  others = @count_in(Span.at_least(value))
  Bounds { least: @total - others.most, most: @total - others.least }
}

// The values that the item at this rank could have, or none if there's no such item. The smallest
// item has rank 0, and the largest has rank `total - 1`.
pub fn Counts.value_at(self, rank: Int) -> Span<T>? {
  claim never panics
  claim (result is not none) == (0 <= rank < @total)

  if 0 <= rank < @total { @values_between_ranks(rank, rank) } else { none }
}

// The values that the median could have, or none if there are no items. If the total is even, any
// value from the lower middle item to the upper one is a median, so this covers their average too.
pub fn Counts.median(self) -> Span<T>? {
  claim never panics
  claim (result is not none) == (@total > 0)

  if @total > 0 { @values_between_ranks((@total - 1) / 2, @total / 2) } else { none }
}

// From the lowest value that the item at `first` could have to the highest for the one at `last`.
fn Counts.values_between_ranks(self, first: Int, last: Int) -> Span<T> {
  proved require 0 <= first <= last < @total
  claim never panics
  claim every value: T {
    (result.start <= value) == (first < could_be_at_most(@bins, value))
  }

  claim every value: T {
    result.ends_after(value) == (must_be_below(@bins, value) <= last)
  }

  claim not result.is_empty()
  claim (result.low() is none) == (first < items_open_below(@bins))
  claim result.is_open_above() == (items_closed_above(@bins) <= last)
  claim has_edges_from(result, @bins)

  lowest = @span_by_start(first)
  highest = span_by_end(@bins, last)
  lowest.to_end_of(highest)
}

internal proof fn values_in_answers<T: Ordered + Copy + Owned>(
  counts: Counts<T>,
  rank: Int,
  value: T,
) {
  spec below = must_be_below(counts.bins, value)
  spec at_most = could_be_at_most(counts.bins, value)

  claim (counts.value_at(rank) is some(span) and span.has(value))
    == (0 <= rank < counts.total and below <= rank < at_most)
  claim (counts.median() is some(span) and span.has(value))
    == (counts.total > 0 and below <= counts.total / 2 and (counts.total - 1) / 2 < at_most)
}

// The span of the item at this rank, when every item is as low as its bin allows.
fn Counts.span_by_start(self, rank: Int) -> Span<T> {
  proved require 0 <= rank < @total
  claim every value: T {
    (result.start <= value) == (rank < could_be_at_most(@bins, value))
  }

  claim must_be_below(@bins, result.start) <= rank
  claim (result.low() is none) == (rank < items_open_below(@bins))
  claim any bin in @bins { identical(bin.span, result) }

  at = find_item(@bins, rank)

  // Importers with lists of text for edges need these steps.
  prove every value: T {
    (@bins[at].span.start <= value) == (rank < could_be_at_most(@bins, value))
  } by {
    prove every j in 0..@bins.size {
      every i in 0..j {
        @bins[i].span.start <= value or not (@bins[j].span.start <= value)
      }
    } by {
      // They need this lemma too, though the package's own proof doesn't.
      spans.sorted_spans_start_in_order(@bins[i].span, @bins[j].span, value)
    }

    counted_from_the_front(@bins, at, rank, span => span.start <= value)
  }

  prove every bin in @bins[at..] { bin.span.ends_after(@bins[at].span.start) }
  proof counted_from_the_front(@bins, at, rank, span => span.low() is none)
  @bins[at].span
}

// The span of the item at this rank, when every item is as high as its bin allows.
fn span_by_end<T: Ordered + Copy + Owned>(bins: [Bin<T>], rank: Int) -> Span<T> {
  proved require is_rank_in(bins, rank)
  claim every value: T {
    result.ends_after(value) == (must_be_below(bins, value) <= rank)
  }

  claim result.is_open_above() == (items_closed_above(bins) <= rank)
  claim any bin in bins { identical(bin.span, result) }

  by_end = sorted_by_end(bins)
  at = find_item(by_end, rank)

  // Importers with floats, text or tuples for edges need these steps.
  prove every value: T {
    by_end[at].span.ends_after(value) == (must_be_below(by_end, value) <= rank)
  } by {
    prove every j in 0..by_end.size {
      every i in 0..j {
        by_end[j].span.ends_after(value) or not by_end[i].span.ends_after(value)
      }
    } by {
      spans.sorted_spans_end_in_order(by_end[i].span, by_end[j].span, value)
    }

    counted_from_the_front(by_end, at, rank, span => not span.ends_after(value))
  }

  proof counted_from_the_front(by_end, at, rank, span => not span.is_open_above())
  by_end[at].span
}

fn sorted_by_end<T: Ordered + Copy + Owned>(bins: [Bin<T>]) -> List<Bin<T>> {
  claim is_permutation(result, bins)
  claim every j in 0..result.size {
    every i in 0..j { not result[j].span.ends_before_end_of(result[i].span) }
  }

  // The order is one that a sort can use. Importers with float edges need this step.
  prove is_strict_weak_order(bins, (a, b) => a.span.ends_before_end_of(b.span))
  var by_end = copy bins
  by_end.sort_with((a, b) => a.span.ends_before_end_of(b.span))
  by_end
}

// If the bins that pass a test come first, then an item's bin passes just when more items do than
// its rank.
proof fn counted_from_the_front<T: Ordered + Copy + Owned>(
  bins: [Bin<T>],
  at: Int,
  rank: Int,
  passes: fn(Span<T>) -> Bool,
) {
  require 0 <= at < bins.size, every bin in bins { bin.count > 0 }
  require bins[..at].sum(bin => bin.count) <= rank < bins[..at + 1].sum(bin => bin.count)
  require every j in 0..bins.size {
    every i in 0..j { passes(bins[i].span) or not passes(bins[j].span) }
  }

  claim passes(bins[at].span)
    == (rank < bins.sum(bin => if passes(bin.span) { bin.count } else { 0 }))
}

// The index of the bin that holds an item, if items are numbered from 0 through the list.
fn find_item<T: Ordered + Copy + Owned>(bins: [Bin<T>], rank: Int) -> Int {
  proved require is_rank_in(bins, rank)
  claim never panics
  claim 0 <= result < bins.size
  claim bins[..result].sum(bin => bin.count) <= rank < bins[..result + 1].sum(bin => bin.count)

  var passed = 0
  for at, bin in bins {
    invariant passed == bins[..at].sum(done => done.count) and 0 <= passed <= rank

    if rank - passed < bin.count { return at }
    passed += bin.count
  }

  panic("a rank is less than the total")
}

fn Counts.items_where(self, is_counted: fn(Span<T>) -> Bool) -> Int {
  var items = 0
  for done, bin in @bins {
    invariant items == @bins[..done].sum(each => if is_counted(each.span) { each.count } else { 0 })
    invariant 0 <= items <= @bins[..done].sum(each => each.count)

    // The sum can't overflow, since it's part of the total.
    prove @bins[done + 1..].sum(later => later.count) >= 0
    prove @bins[..done].sum(each => each.count) + bin.count <= @total
    if is_counted(bin.span) { items += bin.count }
  }

  items
}

spec fn is_rank_in<T: Ordered + Copy + Owned>(bins: [Bin<T>], rank: Int) -> Bool {
  0 <= rank < bins.sum(bin => bin.count) and every bin in bins { bin.count > 0 }
}

internal spec fn could_be_at_most<T: Ordered + Copy + Owned>(bins: [Bin<T>], value: T) -> Int {
  bins.sum(bin => if bin.span.start <= value { bin.count } else { 0 })
}

internal spec fn must_be_below<T: Ordered + Copy + Owned>(bins: [Bin<T>], value: T) -> Int {
  bins.sum(bin => if bin.span.ends_after(value) { 0 } else { bin.count })
}

internal spec fn items_open_below<T: Ordered + Copy + Owned>(bins: [Bin<T>]) -> Int {
  bins.sum(bin => if bin.span.low() is none { bin.count } else { 0 })
}

internal spec fn items_closed_above<T: Ordered + Copy + Owned>(bins: [Bin<T>]) -> Int {
  bins.sum(bin => if bin.span.is_open_above() { 0 } else { bin.count })
}

// Whether each of the span's edges prints as that of some bin does.
internal spec fn has_edges_from<T: Ordered + Copy + Owned>(span: Span<T>, bins: [Bin<T>]) -> Bool {
  (any bin in bins {
    bin.span.low_edge == span.low_edge and bin.span.start == span.start
  }) and any bin in bins { bin.span.high_edge() == span.high_edge() }
}
