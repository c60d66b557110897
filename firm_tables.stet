// Tables of firm bounds, which assume nothing about where items lie within their bins.

part of bins

// `running_total` is for the items in this band and all earlier ones.
pub data TableRow<T: Ordered + Copy + Owned> { band: Span<T>, count: Bounds, running_total: Bounds }

// A row for each band. The bands go lowest first, each begins just where the one before ends, and
// together they have every value of every occupied bin.
pub fn Counts.table_in(self, bands: [Span<T>]) -> List<TableRow<T>> fails BandError<T> {
  claim never panics
  claim succeeds == @is_covered_by(bands)
  claim if succeeds {
    result.size == bands.size and every at, row in result {
      row.band == bands[at]
        and row.count.agree_with_bins(@bins, bands[at], bands[at])
        and row.running_total.agree_with_bins(@bins, bands[0], bands[at])
    }
  }

  @check_bands(bands)
  reaches = @reaches_in(bands)
  rows = firm_rows(reaches, bands)
  prove every at, band in bands {
    rows[at].count.agree_with_bins(@bins, band, band)
      and rows[at].running_total.agree_with_bins(@bins, bands[0], band)
  } by {
    reaches_count_the_bins(self, bands, reaches, at, at)
    reaches_count_the_bins(self, bands, reaches, 0, at)
  }

  rows
}

fn firm_rows<T: Ordered + Copy + Owned>(reaches: [Reach], bands: [Span<T>]) -> List<TableRow<T>> {
  proved require are_among(reaches, bands.size)
  claim result.size == bands.size
  claim every at, row in result {
    identical(row.band, bands[at]) and row.has_bounds_at(reaches, at)
  }

  tallies = tally_by_band(reaches, bands)
  var rows = List<TableRow<T>>(), started = 0, ended = 0
  for done, tally in tallies {
    invariant started == items_reaching(reaches, reach => reach.first < done)
    invariant ended == items_reaching(reaches, reach => reach.last < done)
    invariant rows.size == done
    invariant every at, row in rows {
      identical(row.band, bands[at]) and row.has_bounds_at(reaches, at)
    }

    // The bounds are in order, and can't overflow, since each is part of the total.
    prove started + tally.starting == items_reaching(reaches, reach => reach.first <= done)
    prove ended + tally.ending == items_reaching(reaches, reach => reach.last <= done)
    prove 0 <= ended <= ended + tally.ending <= started + tally.starting
    prove started + tally.starting <= reaches.sum(reach => reach.count)

    // A band could have the items of any bin that has started, unless that ended in an earlier one.
    started += tally.starting
    count = Bounds { least: tally.inside, most: started - ended }
    ended += tally.ending
    running_total = Bounds { least: ended, most: started }
    rows.push(TableRow { band: bands[done], count, running_total })
  }

  rows
}

// The items of the bins that start in a band, those that end in it, and those that do both.
data Tally { starting: Int = 0, ending: Int = 0, inside: Int = 0 }

fn tally_by_band<T: Ordered + Copy + Owned>(reaches: [Reach], bands: [Span<T>]) -> List<Tally> {
  proved require are_among(reaches, bands.size)
  claim result.size == bands.size and every at, tally in result { tally.has_sums_at(reaches, at) }

  var tallies = bands.map(_ => Tally {})
  for done, reach in reaches {
    invariant tallies.size == bands.size
      and every at, tally in tallies { tally.has_sums_at(reaches[..done], at) }

    // No tally can overflow, since each is part of the total.
    spec so_far = reaches[..done].sum(each => each.count)

    // The items so far, with this bin's, are part of it.
    prove so_far + reach.count <= reaches.sum(each => each.count)

    // A tally has only some of those so far.
    prove 0 <= tallies[reach.first].starting <= so_far
      and 0 <= tallies[reach.first].inside <= so_far

    // That goes for the band where the bin ends, too.
    prove 0 <= tallies[reach.last].ending <= so_far

    tallies[reach.first].starting += reach.count
    tallies[reach.last].ending += reach.count
    if reach.first == reach.last { tallies[reach.first].inside += reach.count }
  }

  tallies
}

// Whether these are the items that must be in a run of bands, and those that could be.
// proved_tables.stet shows that they're what `count_in` gives for it.
internal spec fn Bounds.agree_with_bins<T: Ordered + Copy + Owned>(
  self,
  bins: [Bin<T>],
  first: Span<T>,
  last: Span<T>,
) -> Bool {
  @least == items_within_run(bins, first, last)
    and @most == items_overlapping_run(bins, first, last)
}

// The same as `agree_with_bins`, in terms of the bins' reaches and the bands' indexes.
spec fn Bounds.agree_with_reaches(self, reaches: [Reach], first: Int, last: Int) -> Bool {
  @least == items_reaching(reaches, reach => first <= reach.first and reach.last <= last)
    and @most == items_reaching(reaches, reach => reach.first <= last and first <= reach.last)
}

// Whether the row has both pairs of bounds for the band at this index.
spec fn TableRow.has_bounds_at(self, reaches: [Reach], at: Int) -> Bool {
  @count.agree_with_reaches(reaches, at, at) and @running_total.agree_with_reaches(reaches, 0, at)
}

// Whether the tally has added up all of these reaches for the band at this index.
spec fn Tally.has_sums_at(self, reaches: [Reach], at: Int) -> Bool {
  @starting == items_reaching(reaches, reach => reach.first == at)
    and @ending == items_reaching(reaches, reach => reach.last == at)
    and @inside == items_reaching(reaches, reach => reach.first == at and reach.last == at)
}
