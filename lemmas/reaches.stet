// Lemmas for reaches.stet, and for the tables that are made from reaches.
//
// Pruning can remove steps that only importers need. AGENTS.md says what to run afterward.

part of bins

// A search only looks at the bands beside its answer. The order of the rest follows.
proof fn neighbors_settle_reach<T: Ordered + Copy + Owned>(
  bin: Bin<T>,
  bands: [Span<T>],
  first: Int,
  last: Int,
) {
  spec span = bin.span

  require can_be_tabulated(bin, bands), 0 <= first <= last < bands.size
  require first == 0 or bands[first].start <= span.start
  require first + 1 == bands.size or not (bands[first + 1].start <= span.start)
  require last == first or span.ends_after(bands[last].start)
  require last + 1 == bands.size or not span.ends_after(bands[last + 1].start)

  claim every at, band in bands { (first <= at) == band.ends_after(span.start) }
  claim every at, band in bands { (at <= last) == span.ends_after(band.start) }

  // The bin starts before the first band ends.
  starts_before_end_of_band(bin, bands, first)

  // So it starts in the first band, and reaches the last.
  prove bands[first].start <= span.start and span.ends_after(bands[last].start)

  // Each other band is compared with the nearest one that the search looked at.
  prove every at, band in bands {
    (first <= at) == band.ends_after(span.start) and (at <= last) == span.ends_after(band.start)
  } by {
    // That settles which bands end after the bin starts.
    bands_ending_after_start(span, bands, first, at)

    // It also settles which start before the bin ends.
    bands_starting_before_end(span, bands, last, at)
  }
}

proof fn starts_before_end_of_band<T: Ordered + Copy + Owned>(
  bin: Bin<T>,
  bands: [Span<T>],
  at: Int,
) {
  require can_be_tabulated(bin, bands), 0 <= at < bands.size
  require at + 1 == bands.size or not (bands[at + 1].start <= bin.span.start)
  claim bands[at].ends_after(bin.span.start)

  if at + 1 < bands.size {
    // The band ends where the next one starts.
    spans.shared_edge_compares_alike(bands[at], bands[at + 1], bin.span)
  } else {
    // There's no next band, so the bin ends no later than this one does.
    spans.starts_before_a_later_end(bin.span, bands[at])
  }
}

proof fn bands_ending_after_start<T: Ordered + Copy + Owned>(
  span: Span<T>,
  bands: [Span<T>],
  first: Int,
  at: Int,
) {
  require are_adjoining(bands), 0 <= first < bands.size, 0 <= at < bands.size
  require bands[first].start <= span.start, bands[first].ends_after(span.start)
  claim (first <= at) == bands[at].ends_after(span.start)

  if at < first {
    // This band has ended by the start of the first.
    pair_is_apart(bands, at, first)

    // So it has ended by the span's.
    spans.lower_values_are_before_the_end(bands[at], bands[first].start, span.start)
  } else if at > first {
    // The first band has ended by this one's start.
    pair_is_apart(bands, first, at)

    // So this one ends later still.
    spans.later_span_ends_later(bands[first], bands[at], span)
  }
}

proof fn bands_starting_before_end<T: Ordered + Copy + Owned>(
  span: Span<T>,
  bands: [Span<T>],
  last: Int,
  at: Int,
) {
  require are_adjoining(bands), 0 <= last < bands.size, 0 <= at < bands.size
  require span.ends_after(bands[last].start)
  require last + 1 == bands.size or not span.ends_after(bands[last + 1].start)
  claim (at <= last) == span.ends_after(bands[at].start)

  if at < last {
    // This band starts before the last.
    pair_is_apart(bands, at, last)

    // So the span hasn't ended by then.
    spans.lower_values_are_before_the_end(span, bands[at].start, bands[last].start)
  } else if at > last + 1 {
    // This band starts later than the one after the last.
    pair_is_apart(bands, last + 1, at)

    // So the span has ended by then.
    spans.lower_values_are_before_the_end(span, bands[last + 1].start, bands[at].start)
  }
}

proof fn cut_if_in_several_bands<T: Ordered + Copy + Owned>(
  bin: Bin<T>,
  bands: [Span<T>],
  reach: Reach,
) {
  require can_be_tabulated(bin, bands), reach.locates(bin, bands)
  claim is_cut(bin.span, bands) == (reach.first < reach.last)
}

// What a bin's reach says of the bands from `first` through `last`.
proof fn reach_decides_run<T: Ordered + Copy + Owned>(
  bin: Bin<T>,
  bands: [Span<T>],
  reach: Reach,
  first: Int,
  last: Int,
) {
  require can_be_tabulated(bin, bands), reach.locates(bin, bands), 0 <= first <= last < bands.size
  claim is_within_run(bin.span, bands[first], bands[last])
    == (first <= reach.first and reach.last <= last)
  claim overlaps_run(bin.span, bands[first], bands[last])
    == (reach.first <= last and first <= reach.last)

  if first > 0 {
    // The run starts where the band before it ends.
    spans.shared_edge_compares_alike(bands[first - 1], bands[first], bin.span)
  }

  if last + 1 < bands.size {
    // It ends where the band after it starts.
    spans.shared_edge_compares_alike(bands[last], bands[last + 1], bin.span)
  }

  // The indexes say whether the bin starts no sooner than the run does.
  prove (first <= reach.first) == (bands[first].start <= bin.span.start)

  // They also say whether it ends no later.
  prove (reach.last <= last) == not (bands[last].end is some(end) and bin.span.ends_after(end))
}

proof fn reaches_count_the_bins<T: Ordered + Copy + Owned>(
  counts: Counts<T>,
  bands: [Span<T>],
  reaches: [Reach],
  first: Int,
  last: Int,
) {
  require counts.is_covered_by(bands), are_apart(bands), 0 <= first <= last < bands.size
  require reaches.size == counts.bins.size
  require every at, reach in reaches { reach.locates(counts.bins[at], bands) }
  claim items_within_run(counts.bins, bands[first], bands[last])
    == items_reaching(reaches, reach => first <= reach.first and reach.last <= last)
  claim items_overlapping_run(counts.bins, bands[first], bands[last])
    == items_reaching(reaches, reach => reach.first <= last and first <= reach.last)

  prove every at, reach in reaches {
    is_within_run(counts.bins[at].span, bands[first], bands[last])
        == (first <= reach.first and reach.last <= last)
      and overlaps_run(counts.bins[at].span, bands[first], bands[last])
        == (reach.first <= last and first <= reach.last)
  } by {
    reach_decides_run(counts.bins[at], bands, reach, first, last)
  }
}
