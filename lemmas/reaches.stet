// Lemmas for reaches.stet, and for the tables that are made from reaches.
//
// Pruning can remove steps that only importers need. AGENTS.md says what to run afterward.

part of bins

// A search only looks at the bands beside its answer. The order of the rest follows.
proof fn neighbors_settle_reach<T: Ordered + Copy + Owned>(
  bin: Bin<T>,
  bands: [Span<T>],
  first: Int,
  last: Int,
) {
  spec span = bin.span

  require can_be_tabulated(bin, bands), 0 <= first <= last < bands.size
  require first == 0 or bands[first].start <= span.start
  require first + 1 == bands.size or not (bands[first + 1].start <= span.start)
  require last == first or span.ends_after(bands[last].start)
  require last + 1 == bands.size or not span.ends_after(bands[last + 1].start)

  claim every at, band in bands { (first <= at) == band.ends_after(span.start) }
  claim every at, band in bands { (at <= last) == span.ends_after(band.start) }

  // The bin starts in the first band, and reaches the last.
  prove bands[first].start <= span.start
    and not span.is_empty()
    and bands[first].ends_after(span.start)
    and span.ends_after(bands[last].start)

  // Each other band is compared with the nearest one that the search looked at.
  prove every at, band in bands {
    (first <= at) == band.ends_after(span.start) and (at <= last) == span.ends_after(band.start)
  } by {
    if at < first {
      // This band has ended by the start of the first.
      pair_is_apart(bands, at, first)

      // So it has ended by the bin's.
      spans.lower_values_are_before_the_end(band, bands[first].start, span.start)
    } else if at > first {
      if at > first + 1 {
        // This band starts no sooner than the one after the first.
        pair_is_apart(bands, first + 1, at)
      }

      // So it starts after the bin does.
      spans.order_is_transitive(span.start, bands[first + 1].start, band.start)

      // It ends after that too.
      spans.lower_values_are_before_the_end(band, span.start, band.start)
    }

    if at < last {
      // This band starts before the last.
      pair_is_apart(bands, at, last)

      // So the bin hasn't ended by then.
      spans.lower_values_are_before_the_end(span, band.start, bands[last].start)
    } else if at > last + 1 {
      // This band starts later than the one after the last.
      pair_is_apart(bands, last + 1, at)

      // So the bin has ended by then.
      spans.lower_values_are_before_the_end(span, bands[last + 1].start, band.start)
    }
  }
}

proof fn cut_if_in_several_bands<T: Ordered + Copy + Owned>(
  bin: Bin<T>,
  bands: [Span<T>],
  reach: Reach,
) {
  require can_be_tabulated(bin, bands), reach.locates(bin, bands)
  claim is_cut(bin.span, bands) == (reach.first < reach.last)
}

// What a bin's reach says of the bands from `first` through `last`.
proof fn reach_decides_run<T: Ordered + Copy + Owned>(
  bin: Bin<T>,
  bands: [Span<T>],
  reach: Reach,
  first: Int,
  last: Int,
) {
  require can_be_tabulated(bin, bands), reach.locates(bin, bands), 0 <= first <= last < bands.size
  claim is_within_run(bin.span, bands[first], bands[last])
    == (first <= reach.first and reach.last <= last)
  claim overlaps_run(bin.span, bands[first], bands[last])
    == (reach.first <= last and first <= reach.last)

  if first > 0 {
    // The run starts where the band before it ends.
    spans.shared_edge_compares_alike(bands[first - 1], bands[first], bin.span)
  }

  if last + 1 < bands.size {
    // It ends where the band after it starts.
    spans.shared_edge_compares_alike(bands[last], bands[last + 1], bin.span)
  }

  // The indexes say whether the bin starts no sooner than the run does.
  prove (first <= reach.first) == (bands[first].start <= bin.span.start)

  // They also say whether it ends no later.
  prove (reach.last <= last) == not (bands[last].end is some(end) and bin.span.ends_after(end))
}

proof fn reaches_count_the_bins<T: Ordered + Copy + Owned>(
  counts: Counts<T>,
  bands: [Span<T>],
  reaches: [Reach],
  first: Int,
  last: Int,
) {
  require counts.is_covered_by(bands), are_apart(bands), 0 <= first <= last < bands.size
  require reaches.size == counts.bins.size
  require every at, reach in reaches { reach.locates(counts.bins[at], bands) }
  claim items_within_run(counts.bins, bands[first], bands[last])
    == items_reaching(reaches, reach => first <= reach.first and reach.last <= last)
  claim items_overlapping_run(counts.bins, bands[first], bands[last])
    == items_reaching(reaches, reach => reach.first <= last and first <= reach.last)

  prove every at, reach in reaches {
    is_within_run(counts.bins[at].span, bands[first], bands[last])
        == (first <= reach.first and reach.last <= last)
      and overlaps_run(counts.bins[at].span, bands[first], bands[last])
        == (reach.first <= last and first <= reach.last)
  } by {
    reach_decides_run(counts.bins[at], bands, reach, first, last)
  }
}
