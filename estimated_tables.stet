// Tables of whole numbers, which suppose that each bin's items are spread evenly across it.

part of bins

// A whole number of items for each band, or none if a band's edge cuts a bin that has no width.
// It's the running totals that are rounded, so the rows add up to the total.
pub fn Counts.estimate_table_in<T: Stepped>(self, bands: [Span<T>]) -> List<Int>?
    fails BandError<T> {
  claim succeeds == @is_covered_by(bands)
  claim if succeeds {
    (result is none) == any bin in @bins { stops_table(bin.span, bands) }
  }

  claim if succeeds and result is some(rows) { @has_room_in(bands, rows) }

  @check_bands(bands)
  @estimated_rows(bands)
}

fn Counts.estimated_rows<T: Stepped>(self, bands: [Span<T>]) -> List<Int>? {
  proved require @is_covered_by(bands), are_apart(bands)
  claim (result is none) == any bin in @bins { stops_table(bin.span, bands) }
  claim if result is some(rows) { @has_room_in(bands, rows) }

  var band_units = List.filled(bands.size, i128(0))
  for done, bin in @bins {
    invariant band_units.sum() == @bins[..done].sum(each => each.count) * units_per_item
    invariant every last in 0..bands.size {
      every first in 0..=last {
        items_within_run(@bins[..done], bands[first], bands[last]) * units_per_item
          <= band_units[first..last + 1].sum()
      }
    }

    reach = bin.reach_in(bands)
    proof cut_if_in_several_bands(bin, bands, reach)
    shares = try bin.units_in_each(bands[reach.first..=reach.last])
    add_shares(edit band_units, reach.first, shares)
  }

  running_units = running_sums(band_units)
  rows = rounded_rows(running_units)
  prove running_units[0] == 0 and running_units[bands.size] == @total * units_per_item
  prove every last in 0..bands.size {
    every first in 0..=last {
      items_within_run(@bins, bands[first], bands[last]) <= rows[first..last + 1].sum()
    }
  } by {
    prove running_units[last + 1] - running_units[first] == band_units[first..last + 1].sum()
  }

  rows
}

// Adds one share to each band, starting with the band at `first`.
fn add_shares(edit band_units: [i128], first: Int, shares: [i128]) {
  proved require 0 <= first <= band_units.size - shares.size, every share in shares { share >= 0 }
  claim every at, units in band_units { units >= (old band_units)[at] }
  claim band_units.sum() == (old band_units).sum() + shares.sum()
  claim every end in 0..=band_units.size {
    every start in 0..=end {
      band_units[start..end].sum() - (old band_units)[start..end].sum()
        >= if start <= first and first + shares.size <= end { shares.sum() } else { 0 }
    }
  }

  for at, share in shares { band_units[first + at] += share }
}

// The bin's units in each of the bands, which are just those that it has values in.
fn Bin.units_in_each<T: Stepped>(self, bands: [Span<T>]) -> List<i128>? {
  proved require @count > 0, bands.size > 0
  proved require every band in bands { @span.overlaps(band) }, can_be_tabulated(self, bands)
  claim (result is none) == (bands.size > 1 and width_of(@span) is none)
  claim if result is some(shares) {
    shares.size == bands.size
      and shares.sum() == @count * units_per_item
      and every share in shares { share >= 0 }
  }

  all = @count * units_per_item
  var given = i128(0), shares = List<i128>()
  for done, band in bands[..bands.size - 1] {
    invariant shares.size == done and shares.sum() == given and 0 <= given <= all

    // A bin with no width gets no further than the first edge that cuts it.
    invariant done == 0 or width_of(@span) is not none

    // A user's type may round its widths out of order. If that let the running share shrink, a row
    // could be negative.
    so_far = (try @units_cut_by(bands[0].to_end_of(band))).clamp(given, all)
    shares.push(so_far - given)
    given = so_far
  }

  shares.push(all - given)
  shares
}

// The sum of none of the amounts, of the first, of the first two, and so on.
fn running_sums(amounts: [i128]) -> List<i128> {
  claim result.size == amounts.size + 1 and every end, sum in result { sum == amounts[..end].sum() }

  var sums: List<i128> = [0]
  for at, amount in amounts { sums.push(sums[at] + amount) }
  sums
}

// Rounds the running totals, and takes each from the next.
fn rounded_rows(running_units: [i128]) -> List<Int> {
  proved require running_units.size > 0, every sum in running_units { sum >= 0 }
  claim result.size == running_units.size - 1

  // Each run of rows is less than one item from its units.
  claim every end in 0..running_units.size {
    every start in 0..=end {
      -units_per_item
        < result[start..end].sum() * units_per_item - (running_units[end] - running_units[start])
        < units_per_item
    }
  }

  totals = running_units.map(sum => nearest_whole(sum))
  rows = List.filled_by(totals.size - 1, at => totals[at + 1] - totals[at])
  prove every end in 0..totals.size { rows[..end].sum() == totals[end] - totals[0] }
  rows
}

// A half goes down, since `item_reaches` puts an item whose middle is on an edge above that edge.
fn nearest_whole(units: i128) -> Int {
  proved require units >= 0
  claim -units_per_item / 2 < units - result * units_per_item <= units_per_item / 2

  Int((units + units_per_item / 2 - 1) / units_per_item)
}

// Whether the rows add up to the total, and each run of bands has as many items as must be in it.
// proved_estimates.stet shows that some placement of the items then gives these rows.
internal spec fn Counts.has_room_in(self, bands: [Span<T>], rows: [Int]) -> Bool {
  rows.size == bands.size and rows.sum() == @total and every last in 0..bands.size {
    every first in 0..=last {
      items_within_run(@bins, bands[first], bands[last]) <= rows[first..last + 1].sum()
    }
  }
}

spec fn stops_table<T: Stepped>(span: Span<T>, bands: [Span<T>]) -> Bool {
  width_of(span) is none and is_cut(span, bands)
}

// Whether the span has values on both sides of a band's edge.
spec fn is_cut<T: Ordered + Copy + Owned>(span: Span<T>, bands: [Span<T>]) -> Bool {
  any band in bands {
    band.end is some(edge) and span.start < edge and span.ends_after(edge)
  }
}
