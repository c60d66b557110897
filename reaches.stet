// Which of a table's bands each bin has values in. A table only visits those, so its time doesn't
// go with the bins times the bands.

part of bins

// A bin's items, with the indexes of the first and last bands that they could be in.
data Reach { first: Int, last: Int, count: Int }

fn Counts.reaches_in(self, bands: [Span<T>]) -> List<Reach> {
  proved require bands.size > 0
  claim result.size == @bins.size and are_among(result, bands.size)
  claim every at, reach in result {
    not fits_in(@bins[at], bands) or reach.is_of(@bins[at], bands)
  }

  // Importers with float edges can't prove the claims of a `map` here.
  var reaches = List<Reach>()
  reaches.reserve(@bins.size)
  for done, bin in @bins {
    invariant reaches.size == done

    reaches.push(bin.reach_in(bands))
  }

  reaches
}

fn Bin.reach_in(self, bands: [Span<T>]) -> Reach {
  proved require bands.size > 0
  claim 0 <= result.first <= result.last < bands.size and result.count == @count
  claim if fits_in(self, bands) { result.is_of(self, bands) }

  first = bands[1..].partition_point(band => band.start <= @span.start)
  last = first + bands[first + 1..].partition_point(band => @span.ends_after(band.start))
  proof if fits_in(self, bands) { neighbors_settle_reach(self, bands, first, last) }
  Reach { first, last, count: @count }
}

// Whether the bin has values, and these are a table's bands that have them all.
internal spec fn fits_in<T: Ordered + Copy + Owned>(bin: Bin<T>, bands: [Span<T>]) -> Bool {
  bands.size > 0
    and are_adjoining(bands)
    and are_apart(bands)
    and not bin.span.is_empty()
    and lies_in(bin.span, bands[0], bands[bands.size - 1])
}

// Whether the reaches are among this many bands, and have a total that fits.
spec fn are_among(reaches: [Reach], size: Int) -> Bool {
  reaches.sum(reach => reach.count) <= Int.max_value()
    and every reach in reaches { 0 <= reach.first <= reach.last < size and reach.count > 0 }
}

spec fn items_reaching(reaches: [Reach], passes: fn(Reach) -> Bool) -> Int {
  reaches.sum(reach => if passes(reach) { reach.count } else { 0 })
}

spec fn Reach.is_of<T: Ordered + Copy + Owned>(self, bin: Bin<T>, bands: [Span<T>]) -> Bool {
  0 <= @first <= @last < bands.size and @count == bin.count and every at, band in bands {
    (@first <= at) == band.ends_after(bin.span.start)
      and (at <= @last) == bin.span.ends_after(band.start)
  }
}

// Whether these are the bounds for the bands from `first` through `last`.
spec fn Bounds.is_for(self, reaches: [Reach], first: Int, last: Int) -> Bool {
  @least == items_reaching(reaches, reach => first <= reach.first and reach.last <= last)
    and @most == items_reaching(reaches, reach => reach.first <= last and first <= reach.last)
}

// A search only looks at the bands beside its answer. The order of the rest follows.
proof fn neighbors_settle_reach<T: Ordered + Copy + Owned>(
  bin: Bin<T>,
  bands: [Span<T>],
  first: Int,
  last: Int,
) {
  spec span = bin.span

  require fits_in(bin, bands), 0 <= first <= last < bands.size
  require first == 0 or bands[first].start <= span.start
  require first + 1 == bands.size or not (bands[first + 1].start <= span.start)
  require last == first or span.ends_after(bands[last].start)
  require last + 1 == bands.size or not span.ends_after(bands[last + 1].start)

  claim every at, band in bands { (first <= at) == band.ends_after(span.start) }
  claim every at, band in bands { (at <= last) == span.ends_after(band.start) }

  // The bin starts in the first band, and reaches the last.
  prove bands[first].start <= span.start
    and span.ends_after(span.start)
    and bands[first].ends_after(span.start)
    and span.ends_after(bands[last].start)

  // Importers with nested lists for edges need this step, and the lemmas in it.
  prove every at, band in bands {
    (first <= at) == band.ends_after(span.start) and (at <= last) == span.ends_after(band.start)
  } by {
    if at < first {
      pair_is_apart(bands, at, first)
      spans.lower_values_are_before_the_end(band, bands[first].start, span.start)
    } else if at > first {
      if at > first + 1 { pair_is_apart(bands, first + 1, at) }
      spans.order_is_transitive(span.start, bands[first + 1].start, band.start)
      spans.lower_values_are_before_the_end(band, span.start, band.start)
    }

    if at < last {
      pair_is_apart(bands, at, last)
      spans.lower_values_are_before_the_end(span, band.start, bands[last].start)
    } else if at > last + 1 {
      pair_is_apart(bands, last + 1, at)
      spans.lower_values_are_before_the_end(span, bands[last + 1].start, band.start)
    }
  }
}

proof fn cut_if_in_several_bands<T: Ordered + Copy + Owned>(
  bin: Bin<T>,
  bands: [Span<T>],
  reach: Reach,
) {
  require fits_in(bin, bands), reach.is_of(bin, bands)
  claim is_cut(bin.span, bands) == (reach.first < reach.last)
}

// What a bin's reach says of the bands from `first` through `last`.
proof fn reach_meets_bands<T: Ordered + Copy + Owned>(
  bin: Bin<T>,
  bands: [Span<T>],
  reach: Reach,
  first: Int,
  last: Int,
) {
  require fits_in(bin, bands), reach.is_of(bin, bands), 0 <= first <= last < bands.size
  claim lies_in(bin.span, bands[first], bands[last])
    == (first <= reach.first and reach.last <= last)
  claim meets(bin.span, bands[first], bands[last]) == (reach.first <= last and first <= reach.last)

  // Importers with nested lists for edges need this step.
  prove (first <= reach.first) == (bands[first].start <= bin.span.start)

  // They need this one too.
  prove (reach.last <= last) == not (bands[last].end is some(end) and bin.span.ends_after(end))
}

proof fn reaches_count_the_bins<T: Ordered + Copy + Owned>(
  counts: Counts<T>,
  bands: [Span<T>],
  reaches: [Reach],
  first: Int,
  last: Int,
) {
  require counts.is_covered_by(bands), are_apart(bands), 0 <= first <= last < bands.size
  require reaches.size == counts.bins.size
  require every at, reach in reaches { reach.is_of(counts.bins[at], bands) }
  claim items_in(counts.bins, bands[first], bands[last])
    == items_reaching(reaches, reach => first <= reach.first and reach.last <= last)
  claim items_meeting(counts.bins, bands[first], bands[last])
    == items_reaching(reaches, reach => reach.first <= last and first <= reach.last)

  prove every at, reach in reaches {
    lies_in(counts.bins[at].span, bands[first], bands[last])
        == (first <= reach.first and reach.last <= last)
      and meets(counts.bins[at].span, bands[first], bands[last])
        == (reach.first <= last and first <= reach.last)
  } by {
    reach_meets_bands(counts.bins[at], bands, reach, first, last)
  }
}
