// Whole tables, in bands that the caller chooses.

part of bins

// `running_total` is for the items in this band and all earlier ones.
pub data TableRow<T: Ordered + Copy + Owned> { band: Span<T>, count: Bounds, running_total: Bounds }

// Why a list of bands was refused. `index` is a position in that list, and `span` is a bin's.
pub type BandError<T: Ordered + Copy + Owned> =
  | no_bands
  | empty_band(index: Int)
  | misplaced_band(index: Int)
  | bin_not_covered(span: Span<T>)

BandError<T: Ordered + Copy + Owned + Shown> is Shown {
  fn text(self) -> LogLine {
    match self {
      :no_bands => "a table needs at least one band"
      :empty_band(index) => "the band at index {index} is empty"
      :misplaced_band(index) => "the band at index {index} doesn't begin where the one before ends"
      :bin_not_covered(span) => "the bin {span} has a value that's in no band"
    }
  }
}

// A row for each band. The bands go lowest first, each begins just where the one before ends, and
// together they have every value of every occupied bin.
pub fn Counts.table_in(self, bands: [Span<T>]) -> List<TableRow<T>> fails BandError<T> {
  @check_bands(bands)
  bands.map(band => {
    TableRow { band, count: @count_in(band), running_total: @count_in(bands[0].to_end_of(band)) }
  })
}

// A whole number of items for each band, or none if a band's edge cuts a bin that has no width.
// It's the running totals that are rounded, so the rows add up to the total.
pub fn Counts.estimate_table_in<T: Stepped>(self, bands: [Span<T>]) -> List<Int>?
    fails BandError<T> {
  @check_bands(bands)
  @estimated_rows(bands)
}

fn Counts.estimated_rows<T: Stepped>(self, bands: [Span<T>]) -> List<Int>? {
  ranges = bands.map(band => bands[0].to_end_of(band))
  var units = List.filled(ranges.size, i128(0))
  for bin in @bins {
    shares = try bin.running_units(ranges)
    for at, share in shares { units[at] += share }
  }

  totals = units.map(sum => nearest_whole(sum))
  List.filled_by(totals.size, at => if at == 0 { totals[0] } else { totals[at] - totals[at - 1] })
}

// The bin's share of each of these ranges, which start together and each end after the last.
fn Bin.running_units<T: Stepped>(self, ranges: [Span<T>]) -> List<i128>? {
  all = @count * units_per_item
  var shares = List<i128>(), share = i128(0)
  for range in ranges {
    if @span.is_within(range) {
      share = all
    } else if @span.overlaps(range) {
      // A user's type may round its widths out of order. If that let a share shrink, a row could be
      // negative.
      share = (try @units_cut_by(range)).clamp(share, all)
    }

    shares.push(share)
  }

  shares
}

// A half goes down, since `item_reaches` puts an item whose middle is on an edge above that edge.
fn nearest_whole(units: i128) -> Int { Int((units + units_per_item / 2 - 1) / units_per_item) }

fn Counts.check_bands(self, bands: [Span<T>]) fails BandError<T> {
  if bands.is_empty() { fail :no_bands }
  for index, band in bands {
    if band.is_empty() { fail :empty_band(index) }
    if index > 0 and bands[index - 1].end != band.start { fail :misplaced_band(index) }
  }

  covered = bands[0].to_end_of(bands[bands.size - 1])
  for bin in @bins {
    if not bin.span.is_within(covered) { fail :bin_not_covered(bin.span) }
  }
}
