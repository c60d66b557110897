// Lemmas for the values at a rank, in questions.stet.
//
// Pruning can remove steps that only importers need. AGENTS.md says what to run afterward.

part of bins

// Which values the answers of `value_at` and `median` have.
internal proof fn values_in_answers<T: Ordered + Copy + Owned>(
  counts: Counts<T>,
  rank: Int,
  value: T,
) {
  spec below = must_be_below(counts.bins, value)
  spec at_most = could_be_at_most(counts.bins, value)

  claim (counts.value_at(rank) is some(span) and span.has(value))
    == (0 <= rank < counts.total and below <= rank < at_most)
  claim (counts.median() is some(span) and span.has(value))
    == (counts.total > 0 and below <= counts.total / 2 and (counts.total - 1) / 2 < at_most)
}

// What follows from the item at this rank being in the bin at `at`, as the bins are listed.
proof fn start_bounds_the_rank<T: Ordered + Copy + Owned>(counts: Counts<T>, at: Int, rank: Int) {
  spec bins = counts.bins

  require holds_item(bins, at, rank)

  claim every value: T {
    (bins[at].span.start <= value) == (rank < could_be_at_most(bins, value))
  } by {
    // The bins that start by the value come first.
    prove every j in 0..bins.size {
      every i in 0..j {
        bins[i].span.start <= value or not (bins[j].span.start <= value)
      }
    } by {
      // An earlier bin starts no later.
      spans.sorted_spans_start_in_order(bins[i].span, bins[j].span, value)
    }

    // So they hold the lowest ranks.
    counted_from_the_front(bins, at, rank, span => span.start <= value)
  }

  claim must_be_below(bins, bins[at].span.start) <= rank
  claim (bins[at].span.low() is none) == (rank < items_open_below(bins))

  // Only earlier bins can have ended by this one's start.
  prove every bin in bins[at..] { bin.span.ends_after(bins[at].span.start) } by {
    // A later bin starts no sooner, and ends after its own start.
    spans.later_span_ends_after_start(bins[at].span, bin.span)
  }

  // The bins that are open below come first.
  counted_from_the_front(bins, at, rank, span => span.low() is none)
}

// The same, for bins that are in the order of their ends.
proof fn end_bounds_the_rank<T: Ordered + Copy + Owned>(bins: [Bin<T>], at: Int, rank: Int) {
  require holds_item(bins, at, rank), every bin in bins { bin.count > 0 }
  require every j in 0..bins.size {
    every i in 0..j { not bins[j].span.ends_before_end_of(bins[i].span) }
  }

  claim every value: T {
    bins[at].span.ends_after(value) == (must_be_below(bins, value) <= rank)
  } by {
    // The bins that have ended by the value come first.
    prove every j in 0..bins.size {
      every i in 0..j {
        bins[j].span.ends_after(value) or not bins[i].span.ends_after(value)
      }
    } by {
      // An earlier bin ends no later.
      spans.sorted_spans_end_in_order(bins[i].span, bins[j].span, value)
    }

    // So they hold the lowest ranks.
    counted_from_the_front(bins, at, rank, span => not span.ends_after(value))
  }

  claim bins[at].span.is_open_above() == (items_closed_above(bins) <= rank)

  // The bins that are open above come last.
  counted_from_the_front(bins, at, rank, span => not span.is_open_above())
}

// If the bins that pass a test come first, then an item's bin passes just when more items do than
// its rank.
proof fn counted_from_the_front<T: Ordered + Copy + Owned>(
  bins: [Bin<T>],
  at: Int,
  rank: Int,
  passes: fn(Span<T>) -> Bool,
) {
  require holds_item(bins, at, rank), every bin in bins { bin.count > 0 }
  require every j in 0..bins.size {
    every i in 0..j { passes(bins[i].span) or not passes(bins[j].span) }
  }

  claim passes(bins[at].span)
    == (rank < bins.sum(bin => if passes(bin.span) { bin.count } else { 0 }))
}
