// Lemmas for reaches.stet, and for the tables that are made from reaches.

part of bins

// A search only looks at the bands beside its answer. The order of the rest follows.
proof fn neighbors_settle_reach<T: Ordered + Copy + Owned>(
  bin: Bin<T>,
  bands: [Span<T>],
  first: Int,
  last: Int,
) {
  spec span = bin.span

  require can_be_tabulated(bin, bands), 0 <= first <= last < bands.size
  require first == 0 or bands[first].start <= span.start
  require first + 1 == bands.size or not (bands[first + 1].start <= span.start)
  require last == first or span.ends_after(bands[last].start)
  require last + 1 == bands.size or not span.ends_after(bands[last + 1].start)

  claim every at, band in bands { (first <= at) == band.ends_after(span.start) }
  claim every at, band in bands { (at <= last) == span.ends_after(band.start) }

  // The bin starts in the first band, and reaches the last.
  prove bands[first].start <= span.start
    and not span.is_empty()
    and bands[first].ends_after(span.start)
    and span.ends_after(bands[last].start)

  // Importers with nested lists for edges need this step, and the lemmas in it.
  prove every at, band in bands {
    (first <= at) == band.ends_after(span.start) and (at <= last) == span.ends_after(band.start)
  } by {
    if at < first {
      pair_is_apart(bands, at, first)
      spans.lower_values_are_before_the_end(band, bands[first].start, span.start)
    } else if at > first {
      if at > first + 1 { pair_is_apart(bands, first + 1, at) }
      spans.order_is_transitive(span.start, bands[first + 1].start, band.start)
      spans.lower_values_are_before_the_end(band, span.start, band.start)
    }

    if at < last {
      pair_is_apart(bands, at, last)
      spans.lower_values_are_before_the_end(span, band.start, bands[last].start)
    } else if at > last + 1 {
      pair_is_apart(bands, last + 1, at)
      spans.lower_values_are_before_the_end(span, bands[last + 1].start, band.start)
    }
  }
}

proof fn cut_if_in_several_bands<T: Ordered + Copy + Owned>(
  bin: Bin<T>,
  bands: [Span<T>],
  reach: Reach,
) {
  require can_be_tabulated(bin, bands), reach.locates(bin, bands)
  claim is_cut(bin.span, bands) == (reach.first < reach.last)
}

// What a bin's reach says of the bands from `first` through `last`.
proof fn reach_decides_run<T: Ordered + Copy + Owned>(
  bin: Bin<T>,
  bands: [Span<T>],
  reach: Reach,
  first: Int,
  last: Int,
) {
  require can_be_tabulated(bin, bands), reach.locates(bin, bands), 0 <= first <= last < bands.size
  claim is_within_run(bin.span, bands[first], bands[last])
    == (first <= reach.first and reach.last <= last)
  claim overlaps_run(bin.span, bands[first], bands[last])
    == (reach.first <= last and first <= reach.last)

  // Importers with nested lists for edges need this step.
  prove (first <= reach.first) == (bands[first].start <= bin.span.start)

  // They need this one too.
  prove (reach.last <= last) == not (bands[last].end is some(end) and bin.span.ends_after(end))
}

proof fn reaches_count_the_bins<T: Ordered + Copy + Owned>(
  counts: Counts<T>,
  bands: [Span<T>],
  reaches: [Reach],
  first: Int,
  last: Int,
) {
  require counts.is_covered_by(bands), are_apart(bands), 0 <= first <= last < bands.size
  require reaches.size == counts.bins.size
  require every at, reach in reaches { reach.locates(counts.bins[at], bands) }
  claim items_within_run(counts.bins, bands[first], bands[last])
    == items_reaching(reaches, reach => first <= reach.first and reach.last <= last)
  claim items_overlapping_run(counts.bins, bands[first], bands[last])
    == items_reaching(reaches, reach => reach.first <= last and first <= reach.last)

  prove every at, reach in reaches {
    is_within_run(counts.bins[at].span, bands[first], bands[last])
        == (first <= reach.first and reach.last <= last)
      and overlaps_run(counts.bins[at].span, bands[first], bands[last])
        == (reach.first <= last and first <= reach.last)
  } by {
    reach_decides_run(counts.bins[at], bands, reach, first, last)
  }
}
