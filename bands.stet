// The bands that a caller chooses for a table, which both kinds of table check in the same way.

part of bins

// Why a list of bands was refused. `index` is a position in that list, and `span` is a bin's.
pub type BandError<T: Ordered + Copy + Owned> =
  | no_bands
  | empty_band(index: Int)
  | misplaced_band(index: Int)
  | bin_not_covered(span: Span<T>)

BandError<T: Ordered + Copy + Owned + Shown> is Shown {
  fn text(self) -> LogLine {
    match self {
      :no_bands => "a table needs at least one band"
      :empty_band(index) => "the band at index {index} is empty"
      :misplaced_band(index) => "the band at index {index} doesn't begin where the one before ends"
      :bin_not_covered(span) => "the bin {span} has a value that's in no band"
    }
  }
}

fn Counts.check_bands(self, bands: [Span<T>]) fails BandError<T> {
  claim never panics
  claim succeeds == @is_covered_by(bands)
  claim if succeeds { are_apart(bands) }

  if bands.is_empty() { fail :no_bands }
  for index, band in bands {
    // The bands so far adjoin. The prover doesn't always find this for itself.
    invariant are_adjoining(bands[..index])

    if band.is_empty() { fail :empty_band(index) }
    if index > 0 and bands[index - 1].end != band.start { fail :misplaced_band(index) }
  }

  // Importers with nested lists for edges need this step.
  proof bands_are_apart(bands)
  covered = bands[0].to_end_of(bands[bands.size - 1])
  for bin in @bins {
    // They need this one too.
    proof within_if_it_lies_in(bin.span, bands[0], bands[bands.size - 1], covered)
    if not bin.span.is_within(covered) { fail :bin_not_covered(bin.span) }
  }
}

// Whether these are bands that a table of the counts can have.
internal spec fn Counts.is_covered_by(self, bands: [Span<T>]) -> Bool {
  bands.size > 0
    and are_adjoining(bands)
    and every bin in @bins { lies_in(bin.span, bands[0], bands[bands.size - 1]) }
}

internal spec fn are_adjoining<T: Ordered + Copy + Owned>(bands: [Span<T>]) -> Bool {
  (every band in bands { band.ends_after(band.start) })
    and every at in 1..bands.size { bands[at - 1].end is some(end) and end == bands[at].start }
}

internal spec fn are_apart<T: Ordered + Copy + Owned>(bands: [Span<T>]) -> Bool {
  every j in 0..bands.size {
    every i in 0..j { not bands[i].ends_after(bands[j].start) }
  }
}

// Whether the bin has values, and these are a table's bands that have them all.
internal spec fn fits_in<T: Ordered + Copy + Owned>(bin: Bin<T>, bands: [Span<T>]) -> Bool {
  bands.size > 0
    and are_adjoining(bands)
    and are_apart(bands)
    and not bin.span.is_empty()
    and lies_in(bin.span, bands[0], bands[bands.size - 1])
}

// Whether the span starts no sooner than one band, and ends no later than another.
internal spec fn lies_in<T: Ordered + Copy + Owned>(
  span: Span<T>,
  first: Span<T>,
  last: Span<T>,
) -> Bool {
  first.start <= span.start and not (last.end is some(end) and span.ends_after(end))
}

// Whether the span ends after one band starts, and starts before another ends.
internal spec fn meets<T: Ordered + Copy + Owned>(
  span: Span<T>,
  first: Span<T>,
  last: Span<T>,
) -> Bool {
  span.ends_after(first.start) and last.ends_after(span.start)
}

internal spec fn items_in<T: Ordered + Copy + Owned>(
  bins: [Bin<T>],
  first: Span<T>,
  last: Span<T>,
) -> Int {
  bins.sum(bin => if lies_in(bin.span, first, last) { bin.count } else { 0 })
}

spec fn items_meeting<T: Ordered + Copy + Owned>(
  bins: [Bin<T>],
  first: Span<T>,
  last: Span<T>,
) -> Int {
  bins.sum(bin => if meets(bin.span, first, last) { bin.count } else { 0 })
}
