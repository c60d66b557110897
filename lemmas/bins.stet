// Lemmas for sorting and merging bins, in bins.stet.
//
// Pruning can remove steps that only importers need. AGENTS.md says what to run afterward.

part of bins

proof fn edges_can_be_sorted<T: Ordered + Copy + Owned>(bins: [Bin<T>]) {
  claim every a in bins {
    every b in bins {
      every c in bins {
        not (a.span.sorts_before(b.span) and b.span.sorts_before(a.span))
          and (not a.span.sorts_before(c.span)
            or a.span.sorts_before(b.span)
            or b.span.sorts_before(c.span))
      }
    }
  } by {
    // At most one of a and b is before the other.
    spans.sorts_before_is_total(a.span, b.span)

    // If a is before c, then so is any b that isn't after a.
    spans.sorts_before_is_transitive(b.span, a.span, c.span)
  }
}

// `span` comes next after `previous` in a sorted list, and `kept` has the distinct spans up to
// there.
proof fn new_span_sorts_last<T: Ordered + Copy + Owned>(
  kept: [Bin<T>],
  previous: Span<T>,
  span: Span<T>,
) {
  require is_in_order(kept), not span.sorts_before(previous)
  require if kept.last() is some(last) { last.span == previous and last.span != span }
  claim every bin in kept {
    bin.span.sorts_before(span) and not span.sorts_before(bin.span)
  }

  last = kept.last() else return

  // The last one kept ties with `previous`.
  spans.sorts_before_is_total(last.span, previous)

  // So the new span isn't before it.
  spans.sorts_before_is_transitive(span, last.span, previous)

  // They differ, so the new span is after it.
  spans.sorts_before_is_total(last.span, span)

  // The same goes for all the others.
  prove every bin in kept {
    bin.span.sorts_before(span) and not span.sorts_before(bin.span)
  } by {
    // Each of them is before the last one, and so before the new span.
    spans.sorts_before_is_transitive(bin.span, last.span, span)

    // It can't be after it as well.
    spans.sorts_before_is_total(bin.span, span)
  }
}
