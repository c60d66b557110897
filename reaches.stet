// Which of a table's bands each bin has values in. A firm table needs only the first and the last,
// so its time goes with the bins plus the bands. An estimated one visits each of them, so its time
// goes with the bins times the bands if most bins meet most bands.

part of bins

// A bin's items, with the indexes of the first and last bands that they could be in.
data Reach { first: Int, last: Int, count: Int }

fn Counts.reaches_in(self, bands: [Span<T>]) -> List<Reach> {
  proved require bands.size > 0
  claim result.size == @bins.size and are_among(result, bands.size)
  claim every at, reach in result {
    not can_be_tabulated(@bins[at], bands) or reach.locates(@bins[at], bands)
  }

  // Importers with float edges can't prove the claims of a `map` here.
  var reaches = List<Reach>()
  reaches.reserve(@bins.size)
  for done, bin in @bins {
    invariant reaches.size == done

    reaches.push(bin.reach_in(bands))
  }

  reaches
}

fn Bin.reach_in(self, bands: [Span<T>]) -> Reach {
  proved require bands.size > 0
  claim 0 <= result.first <= result.last < bands.size and result.count == @count
  claim if can_be_tabulated(self, bands) { result.locates(self, bands) }

  first = bands[1..].partition_point(band => band.start <= @span.start)
  last = first + bands[first + 1..].partition_point(band => @span.ends_after(band.start))
  proof if can_be_tabulated(self, bands) { neighbors_settle_reach(self, bands, first, last) }
  Reach { first, last, count: @count }
}

// Whether the reaches are among this many bands, and have a total that fits.
spec fn are_among(reaches: [Reach], size: Int) -> Bool {
  reaches.sum(reach => reach.count) <= Int.max_value()
    and every reach in reaches { 0 <= reach.first <= reach.last < size and reach.count > 0 }
}

spec fn items_reaching(reaches: [Reach], passes: fn(Reach) -> Bool) -> Int {
  reaches.sum(reach => if passes(reach) { reach.count } else { 0 })
}

// Whether the reach has the bin's count, and just the bands that the bin has values in.
spec fn Reach.locates<T: Ordered + Copy + Owned>(self, bin: Bin<T>, bands: [Span<T>]) -> Bool {
  0 <= @first <= @last < bands.size and @count == bin.count and every at, band in bands {
    (@first <= at) == band.ends_after(bin.span.start)
      and (at <= @last) == bin.span.ends_after(band.start)
  }
}
