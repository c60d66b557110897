// The package's promises, stated about the items themselves. This file is only here for its proofs.

part proved_dealing, proved_estimates, proved_limits, proved_printing, proved_tables, proved_types

import time { Date }
import ./bins {
  Bin, Bounds, Counts, HasLeast, Span, Stepped, are_adjoining, are_apart, bands_are_apart,
  could_be_at_most, can_be_tabulated, has_edges_from, is_in_order, items_closed_above,
  items_within_run, items_open_below, is_within_run, overlaps_run, must_be_below, stated,
  values_in_answers,
}
import ./scale { reaches_infinity, reaches_minus_infinity }

// A user reads a span by its edges, so they have to describe the values that it has.
pub proof fn low_and_high_give_the_values<T: HasLeast>(span: Span<T>, value: T) {
  require value == value
  claim span.has(value)
    == (not (span.low() is some(low) and value < low)
      and not (span.high() is some(high) and high <= value))
}

pub proof fn last_is_the_greatest_value<T: Stepped>(span: Span<T>, value: T) {
  claim if span.last() is some(last) {
    span.has(last) and not (span.has(value) and last < value)
  } else {
    span.is_empty() or span.high() is none
  }
}

// An edge reads back as it was given, and an open end as none.
pub proof fn edges_read_back<T: HasLeast>(low: T, high: T) {
  require low <= high
  claim Span.until(low, high).low() == low and Span.until(low, high).high() == high
  claim Span.at_least(low).low() == low and Span.at_least(low).high() is none
  claim Span.below(high).low() is none and Span.below(high).high() == high
}

pub proof fn inclusive_edges_read_back<T: Stepped>(low: T, last: T) {
  require low <= last
  claim Span.through(low, last).low() == low and Span.through(low, last).last() == last
  claim Span.at_most(last).low() is none and Span.at_most(last).last() == last
  claim Span.above_through(low, last).low() is not none
  claim if low < last { Span.above_through(low, last).last() == last }
  claim Span.above(low).low() is not none and Span.above(low).last() is none
  claim Span.at_least(low).last() is none
}

// A bin, and the true values of its items.
pub spec data FilledBin<T: HasLeast> { bin: Bin<T>, values: List<Value<T>> }

// This keeps a proof's numbers, which have no limit, to those that a program can hold.
pub data Value<T: HasLeast> { number: T }

pub spec data Placement<T: HasLeast> { filled_bins: List<FilledBin<T>> }

// Whether these items could be the ones that were counted.
pub spec fn Placement.fits(self, counts: Counts<T>) -> Bool {
  identical(@filled_bins.map(filled => filled.bin), counts.bins) and every filled in @filled_bins {
    filled.values.size == filled.bin.count
      and every value in filled.values { filled.bin.span.has(value.number) }
  }
}

pub spec fn Placement.count_in(self, range: Span<T>) -> Int {
  @filled_bins.sum(filled => filled.count_in(range))
}

pub spec fn FilledBin.count_in(self, range: Span<T>) -> Int {
  @values.count(value => range.has(value.number))
}

pub proof fn count_bounds_are_firm<T: HasLeast>(
  counts: Counts<T>,
  range: Span<T>,
  truth: Placement<T>,
) {
  require truth.fits(counts)
  claim counts.count_in(range).least <= truth.count_in(range) <= counts.count_in(range).most
  claim if counts.count_in(range).exact() is some(count) { count == truth.count_in(range) }
}

pub proof fn least_count_is_reached<T: HasLeast>(counts: Counts<T>, range: Span<T>) {
  spec truth = gathered_at(counts, range.end else T.least())

  claim truth.fits(counts) and truth.count_in(range) == counts.count_in(range).least

  prove every bin in counts.bins {
    range.has(gathered_value(bin.span, range.end else T.least())) == bin.span.is_within(range)
  }
}

pub proof fn most_count_is_reached<T: HasLeast>(counts: Counts<T>, range: Span<T>) {
  spec truth = gathered_at(counts, range.start)

  claim truth.fits(counts) and truth.count_in(range) == counts.count_in(range).most
}

// A bin straddles an end of the range if it has values both inside and outside it.
pub proof fn exact_unless_straddled<T: HasLeast>(counts: Counts<T>, range: Span<T>) {
  claim (counts.count_in(range).exact() is none)
    == any bin in counts.bins { bin.span.overlaps(range) and not bin.span.is_within(range) }
}

pub spec fn Placement.count_below(self, value: T) -> Int {
  @filled_bins.sum(filled => filled.values.count(other => other.number < value))
}

pub spec fn Placement.count_at_most(self, value: T) -> Int {
  @filled_bins.sum(filled => filled.values.count(other => other.number <= value))
}

// Whether the items, if they were sorted, would have the value at this index.
pub spec fn Placement.has_at_rank(self, rank: Int, value: T) -> Bool {
  @count_below(value) <= rank < @count_at_most(value)
}

// Whether no more than half of the items are on either side of the value.
pub spec fn Placement.has_median(self, value: T) -> Bool {
  size = @filled_bins.sum(filled => filled.values.size)
  2 * @count_below(value) <= size <= 2 * @count_at_most(value)
}

pub proof fn rank_bounds_are_firm<T: HasLeast>(counts: Counts<T>, value: T, truth: Placement<T>) {
  require truth.fits(counts), value == value
  claim counts.rank_of(value).least <= truth.count_below(value) <= counts.rank_of(value).most
  claim if counts.rank_of(value).exact() is some(rank) { rank == truth.count_below(value) }
}

pub proof fn rank_bounds_are_reached<T: HasLeast>(counts: Counts<T>, value: T) {
  require value == value

  spec high = gathered_at(counts, value)
  spec low = gathered_at(counts, T.least())

  claim high.fits(counts) and high.count_below(value) == counts.rank_of(value).least
  claim low.fits(counts) and low.count_below(value) == counts.rank_of(value).most

  prove every bin in counts.bins { gathered_value(bin.span, T.least()) == bin.span.start }
  prove every at, filled in low.filled_bins {
    filled.values.count(other => other.number < value)
      == if counts.bins[at].span.start < value { counts.bins[at].count } else { 0 }
  }
}

pub proof fn values_are_firm<T: HasLeast>(
  counts: Counts<T>,
  rank: Int,
  value: T,
  truth: Placement<T>,
) {
  require truth.fits(counts), value == value
  claim if counts.value_at(rank) is some(span) and truth.has_at_rank(rank, value) {
    span.has(value)
  }

  claim if counts.median() is some(span) and truth.has_median(value) { span.has(value) }

  prove must_be_below(counts.bins, value) <= truth.count_below(value)
  prove truth.count_at_most(value) <= could_be_at_most(counts.bins, value)
  prove truth.filled_bins.sum(filled => filled.values.size) == counts.total
}

pub proof fn values_are_reached<T: HasLeast>(counts: Counts<T>, rank: Int, value: T) {
  require value == value

  spec truth = gathered_at(counts, value)

  claim truth.fits(counts)
  claim if counts.value_at(rank) is some(span) and span.has(value) {
    truth.has_at_rank(rank, value)
  }

  claim if counts.median() is some(span) and span.has(value) { truth.has_median(value) }

  prove must_be_below(counts.bins, value) == truth.count_below(value)
  prove truth.count_at_most(value) == could_be_at_most(counts.bins, value)
  prove truth.filled_bins.sum(filled => filled.values.size) == counts.total
}

// An answer has no low edge just when there are enough items in bins that have none.
pub proof fn answers_open_below<T: HasLeast>(counts: Counts<T>, rank: Int) {
  spec open = items_open_below(counts.bins)

  claim if counts.value_at(rank) is some(span) { (span.low() is none) == (rank < open) }
  claim if counts.median() is some(span) { (span.low() is none) == (2 * open >= counts.total) }
}

pub proof fn answers_open_above<T: Stepped>(counts: Counts<T>, rank: Int) {
  spec closed = items_closed_above(counts.bins)

  claim if counts.value_at(rank) is some(span) { (span.last() is none) == (rank >= closed) }

  claim if counts.median() is some(span) { (span.last() is none) == (2 * closed <= counts.total) }
}

// Puts all of a bin's items at one value.
spec fn heaped<T: HasLeast>(bin: Bin<T>, value: Value<T>) -> FilledBin<T> {
  claim identical(result.bin, bin) and result.values.size == max(bin.count, 0)
  claim every other in result.values { identical(other, value) }
  claim every range: Span<T> {
    result.count_in(range) == if range.has(value.number) { max(bin.count, 0) } else { 0 }
  }

  FilledBin { bin, values: range_list(0, bin.count).map(_ => value) }
}

// Puts every item at the target if its bin allows that, and otherwise at its bin's first value.
pub spec fn gathered_at<T: HasLeast>(counts: Counts<T>, target: T) -> Placement<T> {
  claim result.fits(counts)

  filled_bins =
    counts.bins.map(bin => heaped(bin, Value { number: gathered_value(bin.span, target) }))

  Placement { filled_bins }
}

spec fn gathered_value<T: HasLeast>(span: Span<T>, target: T) -> T {
  if span.has(target) { target } else { span.start }
}

pub proof fn sums_commute<T: HasLeast>(a: Counts<T>, b: Counts<T>) {
  require a.total + b.total <= Int.max_value()
  claim a.plus(b) == b.plus(a)

  equal_if_same_statements(a.plus(b), b.plus(a))
}

pub proof fn sums_associate<T: HasLeast>(a: Counts<T>, b: Counts<T>, c: Counts<T>) {
  require a.total + b.total + c.total <= Int.max_value()
  claim a.plus(b).plus(c) == a.plus(b.plus(c))

  equal_if_same_statements(a.plus(b).plus(c), a.plus(b.plus(c)))
}

proof fn equal_if_same_statements<T: HasLeast>(a: Counts<T>, b: Counts<T>) {
  require every span: Span<T> { stated(a.bins, span) == stated(b.bins, span) }
  claim a == b

  prove every bin in a.bins { b.bins.has(bin) } by { listed_if_stated(a, bin) }
  prove every bin in b.bins { a.bins.has(bin) } by { listed_if_stated(b, bin) }

  equal_if_same_bins(a.bins, b.bins)
}

// std's `same_members_sorted` won't do for floats, where equal edges may be 0.0 and -0.0.
proof fn equal_if_same_bins<T: HasLeast>(a: [Bin<T>], b: [Bin<T>]) {
  require is_in_order(a), is_in_order(b)
  require every bin in a { b.has(bin) }, every bin in b { a.has(bin) }
  claim a == b

  if a.size > 0 and b.size > 0 {
    // Each list starts with the lowest bin.
    prove a[0] == b[0]

    // The rest have the same bins, and so are equal by induction.
    prove every at in 1..b.size { b[at] != a[0] and a.has(b[at]) }
    equal_if_same_bins(a[1..], b[1..])
  }
}

proof fn listed_if_stated<T: HasLeast>(counts: Counts<T>, bin: Bin<T>) {
  claim counts.bins.has(bin) == (bin.count > 0 and stated(counts.bins, bin.span) == bin.count)
}
