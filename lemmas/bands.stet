// Lemmas for bands.stet.

part of bins

internal proof fn bands_are_apart<T: Ordered + Copy + Owned>(bands: [Span<T>]) {
  require are_adjoining(bands)
  claim are_apart(bands)

  // Importers with nested lists for edges need these steps.
  prove every j in 0..bands.size {
    every i in 0..j { not bands[i].ends_after(bands[j].start) }
  } by {
    // They need this lemma too, though the package's own proof doesn't.
    pair_is_apart(bands, i, j)
  }
}

proof fn pair_is_apart<T: Ordered + Copy + Owned>(bands: [Span<T>], i: Int, j: Int) {
  require are_adjoining(bands), 0 <= i < j < bands.size
  decreases j
  claim not bands[i].ends_after(bands[j].start) and bands[i].start <= bands[j].start

  // Importers with nested lists for edges need these steps.
  spans.adjoining_spans_are_apart(bands[j - 1], bands[j])
  if i < j - 1 {
    pair_is_apart(bands, i, j - 1)
    spans.lower_values_are_before_the_end(bands[i], bands[j - 1].start, bands[j].start)
    spans.order_is_transitive(bands[i].start, bands[j - 1].start, bands[j].start)
  }
}

proof fn run_acts_as_range<T: Ordered + Copy + Owned>(
  span: Span<T>,
  first: Span<T>,
  last: Span<T>,
  range: Span<T>,
) {
  require not span.is_empty(), identical(range.start, first.start), identical(range.end, last.end)
  claim span.is_within(range) == is_within_run(span, first, last)
}
