// Lemmas for bands.stet.
//
// Pruning can remove steps that only importers need. AGENTS.md says what to run afterward.

part of bins

internal proof fn bands_are_apart<T: Ordered + Copy + Owned>(bands: [Span<T>]) {
  require are_adjoining(bands)
  claim are_apart(bands)

  // This takes the bands two at a time.
  prove every j in 0..bands.size {
    every i in 0..j { not bands[i].ends_after(bands[j].start) }
  } by {
    // That's by induction on the later one.
    pair_is_apart(bands, i, j)
  }
}

proof fn pair_is_apart<T: Ordered + Copy + Owned>(bands: [Span<T>], i: Int, j: Int) {
  require are_adjoining(bands), 0 <= i < j < bands.size
  decreases j
  claim not bands[i].ends_after(bands[j].start) and bands[i].start <= bands[j].start

  // Band j starts where the one before it ends.
  spans.adjoining_spans_are_apart(bands[j - 1], bands[j])

  // That's all there is to show, unless band i is further back.
  if i < j - 1 {
    // Band i has ended by that one's start.
    pair_is_apart(bands, i, j - 1)

    // So it has ended by band j's.
    spans.lower_values_are_before_the_end(bands[i], bands[j - 1].start, bands[j].start)

    // And it starts no later.
    spans.order_is_transitive(bands[i].start, bands[j - 1].start, bands[j].start)
  }
}

proof fn run_acts_as_range<T: Ordered + Copy + Owned>(
  span: Span<T>,
  first: Span<T>,
  last: Span<T>,
  range: Span<T>,
) {
  require not span.is_empty(), identical(range.start, first.start), identical(range.end, last.end)
  claim span.is_within(range) == is_within_run(span, first, last)

  // If the span ends no later than the range, then the range hasn't ended by its start.
  spans.starts_before_a_later_end(span, range)
}
