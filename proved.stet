// The package's promises, stated about the items themselves. This file is only here for its proofs.

import ./bins { Bin, Counts, Span, stated }

// A bin, and the true values of its items.
pub spec data FilledBin { bin: Bin<Int>, values: List<Value> }

// This keeps a proof's numbers, which have no limit, to those that a program can hold.
pub data Value { number: Int }

pub spec data Placement { filled_bins: List<FilledBin> }

// Whether these items could be the ones that were counted.
pub spec fn Placement.fits(self, counts: Counts<Int>) -> Bool {
  @filled_bins.map(filled => filled.bin) == counts.bins and every filled in @filled_bins {
    filled.values.size == filled.bin.count
      and every value in filled.values { filled.bin.span.has(value.number) }
  }
}

pub spec fn Placement.count_in(self, range: Span<Int>) -> Int {
  @filled_bins.sum(filled => filled.count_in(range))
}

pub spec fn FilledBin.count_in(self, range: Span<Int>) -> Int {
  @values.count(value => range.has(value.number))
}

pub proof fn count_bounds_are_firm(counts: Counts<Int>, range: Span<Int>, truth: Placement) {
  require truth.fits(counts)
  claim counts.count_in(range).least <= truth.count_in(range) <= counts.count_in(range).most
}

pub proof fn least_count_is_reached(counts: Counts<Int>, range: Span<Int>) {
  spec truth = gathered_at(counts, range.end else Int.min_value())

  claim truth.fits(counts) and truth.count_in(range) == counts.count_in(range).least
}

pub proof fn most_count_is_reached(counts: Counts<Int>, range: Span<Int>) {
  spec truth = gathered_at(counts, range.start)

  claim truth.fits(counts) and truth.count_in(range) == counts.count_in(range).most
}

// A bin straddles an end of the range if it has values both inside and outside it.
pub proof fn exact_unless_straddled(counts: Counts<Int>, range: Span<Int>) {
  claim (counts.count_in(range).exact() is none)
    == any bin in counts.bins { bin.span.overlaps(range) and not bin.span.is_within(range) }
}

// Puts all of a bin's items at one value.
spec fn heaped(bin: Bin<Int>, value: Value) -> FilledBin {
  claim result.bin == bin and result.values.size == max(bin.count, 0)
  claim every other in result.values { other == value }
  claim every range: Span<Int> {
    result.count_in(range) == if range.has(value.number) { max(bin.count, 0) } else { 0 }
  }

  FilledBin { bin, values: range_list(0, bin.count).map(_ => value) }
}

// Puts every item at the target if its bin allows that, and otherwise at its bin's first value.
pub spec fn gathered_at(counts: Counts<Int>, target: Int) -> Placement {
  claim result.fits(counts)

  filled_bins = counts.bins.map(bin => heaped(bin, Value {
    number: if bin.span.has(target) { target } else { bin.span.start },
  }))

  Placement { filled_bins }
}

pub proof fn sums_commute(a: Counts<Int>, b: Counts<Int>) {
  require a.total + b.total <= Int.max_value()
  claim a.plus(b) == b.plus(a)

  equal_if_same_statements(a.plus(b), b.plus(a))
}

pub proof fn sums_associate(a: Counts<Int>, b: Counts<Int>, c: Counts<Int>) {
  require a.total + b.total + c.total <= Int.max_value()
  claim a.plus(b).plus(c) == a.plus(b.plus(c))

  equal_if_same_statements(a.plus(b).plus(c), a.plus(b.plus(c)))
}

proof fn equal_if_same_statements(a: Counts<Int>, b: Counts<Int>) {
  require every span: Span<Int> { stated(a.bins, span) == stated(b.bins, span) }
  claim a == b

  prove every bin in a.bins { b.bins.has(bin) } by {
    listed_if_stated(a, bin)
    listed_if_stated(b, bin)
  }

  prove every bin in b.bins { a.bins.has(bin) } by {
    listed_if_stated(a, bin)
    listed_if_stated(b, bin)
  }

  same_members_sorted(a.bins, b.bins, (x, y) => x.span.sorts_before(y.span))
}

proof fn listed_if_stated(counts: Counts<Int>, bin: Bin<Int>) {
  claim counts.bins.has(bin) == (bin.count > 0 and stated(counts.bins, bin.span) == bin.count)
}
