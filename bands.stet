// The bands that a caller chooses for a table, which both kinds of table check in the same way.
//
// A "run" is some consecutive bands, and is given by its `first` and `last`.

part of bins

// Why a list of bands was refused. `index` is a position in that list, and `span` is a bin's.
pub type BandError<T: Ordered + Copy + Owned> =
  | no_bands
  | empty_band(index: Int)
  | misplaced_band(index: Int)
  | bin_not_covered(span: Span<T>)

BandError<T: Ordered + Copy + Owned + Shown> is Shown {
  fn text(self) -> LogLine {
    match self {
      :no_bands => "a table needs at least one band"
      :empty_band(index) => "the band at index {index} is empty"
      :misplaced_band(index) => "the band at index {index} doesn't begin where the one before ends"
      :bin_not_covered(span) => "the bin {span} has a value that's in no band"
    }
  }
}

fn Counts.check_bands(self, bands: [Span<T>]) fails BandError<T> {
  claim never panics
  claim succeeds == @is_covered_by(bands)
  claim if succeeds { are_apart(bands) }

  if bands.is_empty() { fail :no_bands }
  for index, band in bands {
    // The bands so far adjoin. The prover doesn't always find this for itself.
    invariant are_adjoining(bands[..index])

    if band.is_empty() { fail :empty_band(index) }
    if index > 0 and bands[index - 1].end != band.start { fail :misplaced_band(index) }
  }

  // Adjoining bands are in order, so together they make one span.
  proof bands_are_apart(bands)
  covered = bands[0].to_end_of(bands[bands.size - 1])
  for bin in @bins {
    // That span has the bin just when the run of all the bands does.
    proof run_acts_as_range(bin.span, bands[0], bands[bands.size - 1], covered)
    if not bin.span.is_within(covered) { fail :bin_not_covered(bin.span) }
  }
}

// Whether these are bands that a table of the counts can have.
internal spec fn Counts.is_covered_by(self, bands: [Span<T>]) -> Bool {
  bands.size > 0
    and are_adjoining(bands)
    and every bin in @bins { is_within_run(bin.span, bands[0], bands[bands.size - 1]) }
}

// Whether each band has values, and begins just where the one before ends.
internal spec fn are_adjoining<T: Ordered + Copy + Owned>(bands: [Span<T>]) -> Bool {
  (every band in bands { not band.is_empty() })
    and every at in 1..bands.size { bands[at - 1].end is some(end) and end == bands[at].start }
}

// Whether each band has ended by the start of every later one.
internal spec fn are_apart<T: Ordered + Copy + Owned>(bands: [Span<T>]) -> Bool {
  every j in 0..bands.size {
    every i in 0..j { not bands[i].ends_after(bands[j].start) }
  }
}

// Whether the bin has values, and these are a table's bands that have them all.
internal spec fn can_be_tabulated<T: Ordered + Copy + Owned>(
  bin: Bin<T>,
  bands: [Span<T>],
) -> Bool {
  bands.size > 0
    and are_adjoining(bands)
    and are_apart(bands)
    and not bin.span.is_empty()
    and is_within_run(bin.span, bands[0], bands[bands.size - 1])
}

// Whether the span starts no sooner than the run does, and ends no later.
internal spec fn is_within_run<T: Ordered + Copy + Owned>(
  span: Span<T>,
  first: Span<T>,
  last: Span<T>,
) -> Bool {
  first.start <= span.start and not (last.end is some(end) and span.ends_after(end))
}

// Whether the span ends after the run starts, and starts before it ends.
internal spec fn overlaps_run<T: Ordered + Copy + Owned>(
  span: Span<T>,
  first: Span<T>,
  last: Span<T>,
) -> Bool {
  span.ends_after(first.start) and last.ends_after(span.start)
}

internal spec fn items_within_run<T: Ordered + Copy + Owned>(
  bins: [Bin<T>],
  first: Span<T>,
  last: Span<T>,
) -> Int {
  bins.sum(bin => if is_within_run(bin.span, first, last) { bin.count } else { 0 })
}

spec fn items_overlapping_run<T: Ordered + Copy + Owned>(
  bins: [Bin<T>],
  first: Span<T>,
  last: Span<T>,
) -> Int {
  bins.sum(bin => if overlaps_run(bin.span, first, last) { bin.count } else { 0 })
}
