// Grouped counts that can be added even when their bins' edges differ. Each question is answered
// with the tightest bounds that hold wherever the items lie within their bins.

pub module

part questions, estimates, limits
part bands, reaches, firm_tables, estimated_tables
part lemmas/bins, lemmas/questions, lemmas/bands, lemmas/reaches

import ./scale
import ./span as spans

pub type Span<T: Ordered + Copy + Owned> = spans.Span<T>
pub type EdgeError = spans.EdgeError
pub trait HasLeast = scale.HasLeast
pub trait Stepped = scale.Stepped

// A source's statement that `count` items lie somewhere in `span`.
pub data Bin<T: Ordered + Copy + Owned> { span: Span<T>, count: Int }

pub fn Bin.new(take span: Span<T>, count: Int) -> Bin<T> { Bin { span, count } }

// The occupied bins of one or more sources, in the order of their edges. They may overlap.
pub type Counts<T: Ordered + Copy + Owned> {
  pub readonly bins: List<Bin<T>>,
  pub readonly total: Int,
}
  claim @total == @bins.sum(bin => bin.count)
  claim every bin in @bins { bin.count > 0 and not bin.span.is_empty() }
  claim is_in_order(@bins)

Counts is Equal

// Why a list of bins was refused. `index` is a position in that list.
pub type BinError = negative_count(index: Int) | items_in_empty_span(index: Int)

BinError is Shown {
  fn text(self) -> LogLine {
    match self {
      :negative_count(index) => "the bin at index {index} has a negative count"
      :items_in_empty_span(index) => "the bin at index {index} has items, but no value fits in it"
    }
  }
}

pub data TooManyItems {}

TooManyItems is Shown {
  fn text(self) -> LogLine { "the total is too large for an Int" }
}

// A subgroup has `wanted` items in `span`, where the whole has only `held` with those same edges.
pub data NotASubgroup<T: Ordered + Copy + Owned> { span: Span<T>, wanted: Int, held: Int }

NotASubgroup<T: Ordered + Copy + Owned + Shown> is Shown {
  fn text(self) -> LogLine {
    if @held == 0 {
      return "no occupied bin has the same edges as the subgroup's {@span}"
    }

    "the subgroup has {@wanted} items in {@span}, but the whole has only {@held}"
  }
}

// Counts with no items, for a sum to start from.
pub fn Counts.new() -> Counts<T> { Counts { bins: [], total: 0 } }

// The bins may come in any order, overlap or leave gaps. Those with the same edges are added up.
pub fn Counts.of(bins: [Bin<T>]) -> Counts<T> fails BinError | TooManyItems {
  claim never panics
  claim succeeds
    == (bins.sum(bin => bin.count) <= Int.max_value()
      and every bin in bins { bin.count == 0 or bin.count > 0 and not bin.span.is_empty() })
  claim if succeeds { result.total == bins.sum(bin => bin.count) }
  claim if succeeds {
    every span: Span<T> { stated(result.bins, span) == stated(bins, span) }
  }

  for index, bin in bins {
    if bin.count < 0 { fail BinError.negative_count(index) }
    if bin.count > 0 and bin.span.is_empty() { fail BinError.items_in_empty_span(index) }
  }

  total = Int.of(bins.sum(bin => i128(bin.count))) else fail TooManyItems {}
  Counts { bins: merged(bins.filter(bin => bin.count > 0)), total }
}

// The items of both, each still in the bin that its source gave.
pub fn Counts.plus(self, other: Counts<T>) -> Counts<T> fails TooManyItems {
  claim never panics
  claim fails == (@total + other.total > Int.max_value())
  claim if succeeds { result.total == @total + other.total }
  claim if succeeds {
    every span: Span<T> {
      stated(result.bins, span) == stated(@bins, span) + stated(other.bins, span)
    }
  }

  total = @total.checked_add(other.total) else fail TooManyItems {}
  Counts { bins: merged(@bins + other.bins), total }
}

// What's left once a subgroup is taken out. Its items must have been counted in the very bins that
// it names, and not in another source's bins that overlap them, or the bounds of the rest won't
// hold.
pub fn Counts.minus(self, subgroup: Counts<T>) -> Counts<T> fails NotASubgroup<T> {
  claim never panics
  claim succeeds == every part in subgroup.bins { part.count <= stated(@bins, part.span) }
  claim if succeeds { result.total == @total - subgroup.total }
  claim if succeeds {
    every span: Span<T> {
      stated(result.bins, span) == stated(@bins, span) - stated(subgroup.bins, span)
    }
  }

  var rest = copy @bins
  for done, part in subgroup.bins {
    invariant rest.size == @bins.size
    invariant every at, bin in rest { bin.span == @bins[at].span and bin.count >= 0 }
    invariant every at, bin in rest {
      bin.count == @bins[at].count or subgroup.bins[..done].any(taken => taken.span == bin.span)
    }

    invariant rest.sum(bin => bin.count) == @total - subgroup.bins[..done].sum(bin => bin.count)
    invariant every span: Span<T> {
      stated(rest, span) == stated(@bins, span) - stated(subgroup.bins[..done], span)
    }

    at = @find_bin(part.span)
      else fail NotASubgroup { span: part.span, wanted: part.count, held: 0 }
    held = @bins[at].count
    if held < part.count {
      fail NotASubgroup { span: part.span, wanted: part.count, held }
    }

    rest[at].count -= part.count
  }

  rest.retain(bin => bin.count > 0)
  Counts { bins: rest, total: @total - subgroup.total }
}

fn Counts.find_bin(self, span: Span<T>) -> Int? {
  claim if result is some(at) {
    0 <= at < @bins.size and @bins[at].span == span and @bins[at].count == stated(@bins, span)
  } else {
    stated(@bins, span) == 0
  }

  at = @bins.partition_point(bin => bin.span.sorts_before(span))
  if @bins.get(at) is some(bin) and bin.span == span { at } else { none }
}

// Sorts occupied bins, and adds up those that have the same edges.
fn merged<T: Ordered + Copy + Owned>(take bins: List<Bin<T>>) -> List<Bin<T>> {
  proved require every bin in bins { bin.count > 0 and bin.span.has_values() }
  proved require bins.sum(bin => bin.count) <= Int.max_value()
  claim never panics
  claim every bin in result { bin.count > 0 and not bin.span.is_empty() }
  claim is_in_order(result)
  claim result.sum(bin => bin.count) == (old bins).sum(bin => bin.count)
  claim every span: Span<T> { stated(result, span) == stated(old bins, span) }

  sort_by_edges(edit bins)
  prove bins.sum(bin => bin.count) <= Int.max_value() and every bin in bins { bin.count > 0 }
  var distinct_bins = List<Bin<T>>()
  for at, bin in bins {
    invariant every kept in distinct_bins { kept.count > 0 and not kept.span.is_empty() }
    invariant is_in_order(distinct_bins)
    invariant if distinct_bins.last() is some(last) { at > 0 and last.span == bins[at - 1].span }
    invariant distinct_bins.sum(kept => kept.count) == bins[..at].sum(done => done.count)
    invariant every span: Span<T> { stated(distinct_bins, span) == stated(bins[..at], span) }

    // No bin's count can overflow, since each is part of the total.
    prove bins[at + 1..].sum(later => later.count) >= 0
    prove bins[..at].sum(done => done.count) + bin.count <= bins.sum(each => each.count)

    if edit distinct_bins.last() is some(last) and last.span == bin.span {
      last.span = last.span.in_first_wording(bin.span)
      last.count += bin.count
    } else {
      // The list stays in order.
      proof if at > 0 {
        new_span_sorts_last(distinct_bins, bins[at - 1].span, bin.span)
      }

      distinct_bins.push(bin)
    }
  }

  distinct_bins
}

fn sort_by_edges<T: Ordered + Copy + Owned>(edit bins: List<Bin<T>>) {
  claim is_permutation(bins, old bins)
  claim every at in 1..bins.size { not bins[at].span.sorts_before(bins[at - 1].span) }

  // The order is one that a sort can use.
  proof edges_can_be_sorted(bins)
  bins.sort_with((a, b) => a.span.sorts_before(b.span))
}

// How many items are in bins with exactly these edges.
pub spec fn stated<T: Ordered + Copy + Owned>(bins: [Bin<T>], span: Span<T>) -> Int {
  bins.sum(bin => if bin.span == span { bin.count } else { 0 })
}

internal spec fn is_in_order<T: Ordered + Copy + Owned>(bins: [Bin<T>]) -> Bool {
  bins.strictly_sorted((a, b) => a.span.sorts_before(b.span))
}
