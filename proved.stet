// The package's promises, stated about the items themselves. This file is only here for its proofs.

import ./bins { Bin, Counts, Span, could_be_at_most, must_be_below, stated }

// A bin, and the true values of its items.
pub spec data FilledBin { bin: Bin<Int>, values: List<Value> }

// This keeps a proof's numbers, which have no limit, to those that a program can hold.
pub data Value { number: Int }

pub spec data Placement { filled_bins: List<FilledBin> }

// Whether these items could be the ones that were counted.
pub spec fn Placement.fits(self, counts: Counts<Int>) -> Bool {
  @filled_bins.map(filled => filled.bin) == counts.bins and every filled in @filled_bins {
    filled.values.size == filled.bin.count
      and every value in filled.values { filled.bin.span.has(value.number) }
  }
}

pub spec fn Placement.count_in(self, range: Span<Int>) -> Int {
  @filled_bins.sum(filled => filled.count_in(range))
}

pub spec fn FilledBin.count_in(self, range: Span<Int>) -> Int {
  @values.count(value => range.has(value.number))
}

pub proof fn count_bounds_are_firm(counts: Counts<Int>, range: Span<Int>, truth: Placement) {
  require truth.fits(counts)
  claim counts.count_in(range).least <= truth.count_in(range) <= counts.count_in(range).most
}

pub proof fn least_count_is_reached(counts: Counts<Int>, range: Span<Int>) {
  spec truth = gathered_at(counts, range.end else Int.min_value())

  claim truth.fits(counts) and truth.count_in(range) == counts.count_in(range).least
}

pub proof fn most_count_is_reached(counts: Counts<Int>, range: Span<Int>) {
  spec truth = gathered_at(counts, range.start)

  claim truth.fits(counts) and truth.count_in(range) == counts.count_in(range).most
}

// A bin straddles an end of the range if it has values both inside and outside it.
pub proof fn exact_unless_straddled(counts: Counts<Int>, range: Span<Int>) {
  claim (counts.count_in(range).exact() is none)
    == any bin in counts.bins { bin.span.overlaps(range) and not bin.span.is_within(range) }
}

pub spec fn Placement.count_below(self, value: Int) -> Int {
  @filled_bins.sum(filled => filled.values.count(other => other.number < value))
}

pub spec fn Placement.count_at_most(self, value: Int) -> Int {
  @filled_bins.sum(filled => filled.values.count(other => other.number <= value))
}

// Whether the items, if they were sorted, would have the value at this index.
pub spec fn Placement.has_at_rank(self, rank: Int, value: Int) -> Bool {
  @count_below(value) <= rank < @count_at_most(value)
}

// Whether no more than half of the items are on either side of the value.
pub spec fn Placement.has_median(self, value: Int) -> Bool {
  size = @filled_bins.sum(filled => filled.values.size)
  2 * @count_below(value) <= size <= 2 * @count_at_most(value)
}

pub proof fn rank_bounds_are_firm(counts: Counts<Int>, value: Int, truth: Placement) {
  require truth.fits(counts)
  claim counts.rank_of(value).least <= truth.count_below(value) <= counts.rank_of(value).most
}

pub proof fn rank_bounds_are_reached(counts: Counts<Int>, value: Int) {
  spec high = gathered_at(counts, value)
  spec low = gathered_at(counts, Int.min_value())

  claim high.fits(counts) and high.count_below(value) == counts.rank_of(value).least
  claim low.fits(counts) and low.count_below(value) == counts.rank_of(value).most
}

pub proof fn values_are_firm(counts: Counts<Int>, rank: Int, value: Int, truth: Placement) {
  require truth.fits(counts)
  claim if counts.value_at(rank) is some(span) and truth.has_at_rank(rank, value) {
    span.has(value)
  }

  claim if counts.median() is some(span) and truth.has_median(value) { span.has(value) }

  prove must_be_below(counts.bins, value) <= truth.count_below(value)
  prove truth.count_at_most(value) <= could_be_at_most(counts.bins, value)
  prove truth.filled_bins.sum(filled => filled.values.size) == counts.total
}

pub proof fn values_are_reached(counts: Counts<Int>, rank: Int, value: Int) {
  spec truth = gathered_at(counts, value)

  claim truth.fits(counts)
  claim if counts.value_at(rank) is some(span) and span.has(value) {
    truth.has_at_rank(rank, value)
  }

  claim if counts.median() is some(span) and span.has(value) { truth.has_median(value) }

  prove must_be_below(counts.bins, value) == truth.count_below(value)
  prove truth.count_at_most(value) == could_be_at_most(counts.bins, value)
  prove truth.filled_bins.sum(filled => filled.values.size) == counts.total
}

// Puts all of a bin's items at one value.
spec fn heaped(bin: Bin<Int>, value: Value) -> FilledBin {
  claim result.bin == bin and result.values.size == max(bin.count, 0)
  claim every other in result.values { other == value }
  claim every range: Span<Int> {
    result.count_in(range) == if range.has(value.number) { max(bin.count, 0) } else { 0 }
  }

  FilledBin { bin, values: range_list(0, bin.count).map(_ => value) }
}

// Puts every item at the target if its bin allows that, and otherwise at its bin's first value.
pub spec fn gathered_at(counts: Counts<Int>, target: Int) -> Placement {
  claim result.fits(counts)

  filled_bins = counts.bins.map(bin => heaped(bin, Value {
    number: if bin.span.has(target) { target } else { bin.span.start },
  }))

  Placement { filled_bins }
}

pub proof fn sums_commute(a: Counts<Int>, b: Counts<Int>) {
  require a.total + b.total <= Int.max_value()
  claim a.plus(b) == b.plus(a)

  equal_if_same_statements(a.plus(b), b.plus(a))
}

pub proof fn sums_associate(a: Counts<Int>, b: Counts<Int>, c: Counts<Int>) {
  require a.total + b.total + c.total <= Int.max_value()
  claim a.plus(b).plus(c) == a.plus(b.plus(c))

  equal_if_same_statements(a.plus(b).plus(c), a.plus(b.plus(c)))
}

proof fn equal_if_same_statements(a: Counts<Int>, b: Counts<Int>) {
  require every span: Span<Int> { stated(a.bins, span) == stated(b.bins, span) }
  claim a == b

  prove every bin in a.bins { b.bins.has(bin) } by { listed_if_stated(a, bin) }

  same_members_sorted(a.bins, b.bins, (x, y) => x.span.sorts_before(y.span))
}

proof fn listed_if_stated(counts: Counts<Int>, bin: Bin<Int>) {
  claim counts.bins.has(bin) == (bin.count > 0 and stated(counts.bins, bin.span) == bin.count)
}

pub proof fn inclusive_edges_are_kept(low: Int, high: Int, value: Int) {
  require low <= high
  claim Span.through(low, high).has(value) == (low <= value <= high)
  claim Span.above_through(low, high).has(value) == (low < value <= high)
  claim Span.at_most(high).has(value) == (value <= high)
  claim Span.above(low).has(value) == (low < value)
}
