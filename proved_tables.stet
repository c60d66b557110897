// What a firm table says of the items themselves.

part of proved

// The items in these bands, counted one band at a time.
pub spec fn Placement.count_in_bands(self, bands: [Span<T>]) -> Int {
  bands.sum(band => @count_in(band))
}

// A row is what asking about its band would give.
pub proof fn rows_are_counts<T: HasLeast>(counts: Counts<T>, bands: [Span<T>], at: Int) {
  require counts.is_covered_by(bands), 0 <= at < bands.size

  spec row = counts.table_in(bands)[at]

  claim row.count == counts.count_in(bands[at])
  claim row.running_total == counts.count_in(bands[0].to_end_of(bands[at]))

  bands_are_apart(bands)
  count_of_bands(counts, bands[at], bands[at], bands[at])
  count_of_bands(counts, bands[0], bands[at], bands[0].to_end_of(bands[at]))
}

proof fn count_of_bands<T: HasLeast>(
  counts: Counts<T>,
  first: Span<T>,
  last: Span<T>,
  range: Span<T>,
) {
  require range.start == first.start, range.end == last.end, not range.is_empty()
  claim counts.count_in(range).agree_with_bins(counts.bins, first, last)

  prove every bin in counts.bins {
    bin.span.is_within(range) == is_within_run(bin.span, first, last)
      and bin.span.overlaps(range) == overlaps_run(bin.span, first, last)
  }
}

pub proof fn no_item_drops_out<T: HasLeast>(
  counts: Counts<T>,
  bands: [Span<T>],
  truth: Placement<T>,
) {
  require truth.fits(counts), counts.is_covered_by(bands)
  claim truth.count_in_bands(bands) == counts.total

  bands_add_up(bands, bands.size - 1, truth)
  all = bands[0].to_end_of(bands[bands.size - 1])
  prove every bin in counts.bins { bin.span.is_within(all) and bin.span.overlaps(all) }
}

pub proof fn row_bounds_are_firm<T: HasLeast>(
  counts: Counts<T>,
  bands: [Span<T>],
  at: Int,
  truth: Placement<T>,
) {
  require truth.fits(counts), counts.is_covered_by(bands), 0 <= at < bands.size

  spec row = counts.table_in(bands)[at]

  claim row.count.least <= truth.count_in(bands[at]) <= row.count.most
  claim row.running_total.least <= truth.count_in_bands(bands[..at + 1]) <= row.running_total.most

  rows_are_counts(counts, bands, at)
  bands_add_up(bands, at, truth)
  count_bounds_are_firm(counts, bands[at], truth)
  count_bounds_are_firm(counts, bands[0].to_end_of(bands[at]), truth)
}

pub proof fn row_bounds_are_reached<T: HasLeast>(counts: Counts<T>, bands: [Span<T>], at: Int) {
  require counts.is_covered_by(bands), 0 <= at < bands.size

  spec row = counts.table_in(bands)[at]
  spec fewest = gathered_at(counts, bands[at].end else T.least())
  spec fullest = gathered_at(counts, bands[at].start)

  claim fewest.fits(counts) and fewest.count_in(bands[at]) == row.count.least
  claim fullest.fits(counts) and fullest.count_in(bands[at]) == row.count.most

  rows_are_counts(counts, bands, at)
  least_count_is_reached(counts, bands[at])
  most_count_is_reached(counts, bands[at])
}

pub proof fn running_bounds_are_reached<T: HasLeast>(counts: Counts<T>, bands: [Span<T>], at: Int) {
  require counts.is_covered_by(bands), 0 <= at < bands.size

  spec row = counts.table_in(bands)[at]
  spec fewest = gathered_at(counts, bands[at].end else T.least())
  spec fullest = gathered_at(counts, bands[0].start)

  claim fewest.fits(counts) and fewest.count_in_bands(bands[..at + 1]) == row.running_total.least
  claim fullest.fits(counts) and fullest.count_in_bands(bands[..at + 1]) == row.running_total.most

  rows_are_counts(counts, bands, at)
  bands_add_up(bands, at, fewest)
  bands_add_up(bands, at, fullest)
  least_count_is_reached(counts, bands[0].to_end_of(bands[at]))
  most_count_is_reached(counts, bands[0].to_end_of(bands[at]))
}

// Adjoining bands count each item in the span that they make up just once.
proof fn bands_add_up<T: HasLeast>(bands: [Span<T>], last: Int, truth: Placement<T>) {
  require are_adjoining(bands), 0 <= last < bands.size
  claim bands[0].start <= bands[last].start and bands[last].ends_after(bands[0].start)
  claim truth.count_in_bands(bands[..last + 1]) == truth.count_in(bands[0].to_end_of(bands[last]))

  if last > 0 {
    bands_add_up(bands, last - 1, truth)
    spans_add_up(
      bands[0].to_end_of(bands[last - 1]),
      bands[last],
      bands[0].to_end_of(bands[last]),
      truth,
    )
  }
}

proof fn spans_add_up<T: HasLeast>(a: Span<T>, b: Span<T>, both: Span<T>, truth: Placement<T>) {
  require a.end is some(end) and end == b.start, both.start == a.start, both.end == b.end
  claim truth.count_in(both) == truth.count_in(a) + truth.count_in(b)

  prove every filled in truth.filled_bins {
    filled.count_in(both) == filled.count_in(a) + filled.count_in(b)
  }
}
