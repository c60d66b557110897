// Whole tables, in bands that the caller chooses.

part of bins

// `running_total` is for the items in this band and all earlier ones.
pub data TableRow<T: Ordered + Copy + Owned> { band: Span<T>, count: Bounds, running_total: Bounds }

// Why a list of bands was refused. `index` is a position in that list, and `span` is a bin's.
pub type BandError<T: Ordered + Copy + Owned> =
  | no_bands
  | empty_band(index: Int)
  | misplaced_band(index: Int)
  | bin_not_covered(span: Span<T>)

BandError<T: Ordered + Copy + Owned + Shown> is Shown {
  fn text(self) -> LogLine {
    match self {
      :no_bands => "a table needs at least one band"
      :empty_band(index) => "the band at index {index} is empty"
      :misplaced_band(index) => "the band at index {index} doesn't begin where the one before ends"
      :bin_not_covered(span) => "the bin {span} has a value that's in no band"
    }
  }
}

// A row for each band. The bands go lowest first, each begins just where the one before ends, and
// together they have every value of every occupied bin.
pub fn Counts.table_in(self, bands: [Span<T>]) -> List<TableRow<T>> fails BandError<T> {
  claim never panics
  claim succeeds == @is_covered_by(bands)
  claim if succeeds {
    result.size == bands.size and every at, row in result {
      row.band == bands[at]
        and row.count == @count_in(bands[at])
        and row.running_total == @count_in(bands[0].to_end_of(bands[at]))
    }
  }

  @check_bands(bands)
  bands.map(band => {
    TableRow { band, count: @count_in(band), running_total: @count_in(bands[0].to_end_of(band)) }
  })
}

// A whole number of items for each band, or none if a band's edge cuts a bin that has no width.
// It's the running totals that are rounded, so the rows add up to the total.
pub fn Counts.estimate_table_in<T: Stepped>(self, bands: [Span<T>]) -> List<Int>?
    fails BandError<T> {
  claim succeeds == @is_covered_by(bands)
  claim if succeeds {
    (result is none) == any bin in @bins { stops_table(bin.span, bands) }
  }

  claim if succeeds and result is some(rows) { @has_room_in(bands, rows) }

  @check_bands(bands)
  @estimated_rows(bands)
}

fn Counts.estimated_rows<T: Stepped>(self, bands: [Span<T>]) -> List<Int>? {
  proved require @is_covered_by(bands), are_apart(bands)
  claim (result is none) == any bin in @bins { stops_table(bin.span, bands) }
  claim if result is some(rows) { @has_room_in(bands, rows) }

  // This has the units in no band, in the first, in the first two, and so on.
  var units = List.filled(bands.size + 1, i128(0))
  for done, bin in @bins {
    invariant units.size == bands.size + 1 and units[0] == 0
    invariant units[bands.size] == @bins[..done].sum(each => each.count) * units_per_item
    invariant every last in 0..bands.size {
      every first in 0..=last {
        items_in(@bins[..done], bands[first], bands[last]) * units_per_item
          <= units[last + 1] - units[first]
      }
    }

    add_to_each(edit units, try bin.running_units(bands))
  }

  rounded_rows(units)
}

fn add_to_each(edit sums: [i128], amounts: [i128]) {
  proved require sums.size == amounts.size
  claim every at, sum in sums { sum == (old sums)[at] + amounts[at] }

  for at, amount in amounts { sums[at] += amount }
}

// The bin's units in no band, in the first, in the first two, and so on.
fn Bin.running_units<T: Stepped>(self, bands: [Span<T>]) -> List<i128>? {
  proved require @count > 0, not @span.is_empty()
  proved require bands.size > 0,
    are_adjoining(bands),
    are_apart(bands),
    lies_in(@span, bands[0], bands[bands.size - 1])
  claim (result is none) == stops_table(@span, bands)
  claim if result is some(shares) {
    shares.size == bands.size + 1
      and shares[0] == 0
      and shares[bands.size] == @count * units_per_item
  }

  claim if result is some(shares) {
    every last in 0..bands.size {
      every first in 0..=last {
        shares[last + 1] - shares[first]
          >= if lies_in(@span, bands[first], bands[last]) { @count * units_per_item } else { 0 }
      }
    }
  }

  all = @count * units_per_item
  var share = i128(0), shares: List<i128> = [0]
  for done, band in bands {
    invariant shares.size == done + 1
      and shares[0] == 0
      and shares[done] == share
      and 0 <= share <= all
    invariant every j in 0..=done {
      every i in 0..=j { shares[i] <= shares[j] }
    }

    invariant every at in 0..done {
      (bands[at].ends_after(@span.start) or shares[at + 1] == 0)
        and (not lies_in(@span, bands[0], bands[at]) or shares[at + 1] == all)
    }

    range = bands[0].to_end_of(band)
    if @span.is_within(range) {
      share = all
    } else if @span.overlaps(range) {
      // A user's type may round its widths out of order. If that let a share shrink, a row could be
      // negative.
      share = (try @units_cut_by(range)).clamp(share, all)
    }

    shares.push(share)
  }

  shares
}

// Rounds the running totals, and takes each from the next.
fn rounded_rows(units: [i128]) -> List<Int> {
  proved require units.size > 0, every sum in units { sum >= 0 }
  claim result.size == units.size - 1

  // Each run of rows is less than one item from its units.
  claim every end in 0..units.size {
    every start in 0..=end {
      -units_per_item
        < result[start..end].sum() * units_per_item - (units[end] - units[start])
        < units_per_item
    }
  }

  totals = units.map(sum => nearest_whole(sum))
  rows = List.filled_by(totals.size - 1, at => totals[at + 1] - totals[at])
  prove every end in 0..totals.size { rows[..end].sum() == totals[end] - totals[0] }
  rows
}

// A half goes down, since `item_reaches` puts an item whose middle is on an edge above that edge.
fn nearest_whole(units: i128) -> Int {
  proved require units >= 0
  claim -units_per_item / 2 < units - result * units_per_item <= units_per_item / 2

  Int((units + units_per_item / 2 - 1) / units_per_item)
}

fn Counts.check_bands(self, bands: [Span<T>]) fails BandError<T> {
  claim never panics
  claim succeeds == @is_covered_by(bands)
  claim if succeeds { are_apart(bands) }

  if bands.is_empty() { fail :no_bands }
  for index, band in bands {
    // The bands so far are in order. The prover doesn't always find this for itself.
    invariant are_adjoining(bands[..index]) and are_apart(bands[..index])

    if band.is_empty() { fail :empty_band(index) }
    if index > 0 and bands[index - 1].end != band.start { fail :misplaced_band(index) }
  }

  covered = bands[0].to_end_of(bands[bands.size - 1])
  for bin in @bins {
    if not bin.span.is_within(covered) { fail :bin_not_covered(bin.span) }
  }
}

// Whether these are bands that a table of the counts can have.
internal spec fn Counts.is_covered_by(self, bands: [Span<T>]) -> Bool {
  bands.size > 0
    and are_adjoining(bands)
    and every bin in @bins { lies_in(bin.span, bands[0], bands[bands.size - 1]) }
}

internal spec fn are_adjoining<T: Ordered + Copy + Owned>(bands: [Span<T>]) -> Bool {
  (every band in bands { band.ends_after(band.start) })
    and every at in 1..bands.size { bands[at - 1].end is some(end) and end == bands[at].start }
}

internal spec fn are_apart<T: Ordered + Copy + Owned>(bands: [Span<T>]) -> Bool {
  every j in 0..bands.size {
    every i in 0..j { not bands[i].ends_after(bands[j].start) }
  }
}

// Whether the span starts no sooner than one band, and ends no later than another.
internal spec fn lies_in<T: Ordered + Copy + Owned>(
  span: Span<T>,
  first: Span<T>,
  last: Span<T>,
) -> Bool {
  first.start <= span.start and not (last.end is some(end) and span.ends_after(end))
}

// Whether the rows add up to the total, and each run of bands has as many items as must be in it.
// proved_estimates.stet shows that some placement of the items then gives these rows.
internal spec fn Counts.has_room_in(self, bands: [Span<T>], rows: [Int]) -> Bool {
  rows.size == bands.size and rows.sum() == @total and every last in 0..bands.size {
    every first in 0..=last {
      items_in(@bins, bands[first], bands[last]) <= rows[first..last + 1].sum()
    }
  }
}

internal spec fn items_in<T: Ordered + Copy + Owned>(
  bins: [Bin<T>],
  first: Span<T>,
  last: Span<T>,
) -> Int {
  bins.sum(bin => if lies_in(bin.span, first, last) { bin.count } else { 0 })
}

// Whether the span has no width, and has values on both sides of a band's edge.
spec fn stops_table<T: Stepped>(span: Span<T>, bands: [Span<T>]) -> Bool {
  width_of(span) is none and any band in bands {
    band.end is some(edge) and span.start < edge and span.ends_after(edge)
  }
}
