// Whole tables, in bands that the caller chooses.

part of bins

// `running_total` is for the items in this band and all earlier ones.
pub data TableRow<T: Ordered + Copy + Owned> { band: Span<T>, count: Bounds, running_total: Bounds }

// Why a list of bands was refused. `index` is a position in that list, and `span` is a bin's.
pub type BandError<T: Ordered + Copy + Owned> =
  | no_bands
  | empty_band(index: Int)
  | misplaced_band(index: Int)
  | bin_not_covered(span: Span<T>)

BandError<T: Ordered + Copy + Owned + Shown> is Shown {
  fn text(self) -> LogLine {
    match self {
      :no_bands => "a table needs at least one band"
      :empty_band(index) => "the band at index {index} is empty"
      :misplaced_band(index) => "the band at index {index} doesn't begin where the one before ends"
      :bin_not_covered(span) => "the bin {span} has a value that's in no band"
    }
  }
}

// A row for each band. The bands go lowest first, each begins just where the one before ends, and
// together they have every value of every occupied bin.
pub fn Counts.table_in(self, bands: [Span<T>]) -> List<TableRow<T>> fails BandError<T> {
  claim never panics
  claim succeeds == @is_covered_by(bands)
  claim if succeeds {
    result.size == bands.size and every at, row in result {
      row.band == bands[at]
        and row.count.are_of(@bins, bands[at], bands[at])
        and row.running_total.are_of(@bins, bands[0], bands[at])
    }
  }

  @check_bands(bands)
  reaches = @reaches_in(bands)
  rows = firm_rows(reaches, bands)
  prove every at, band in bands {
    rows[at].count.are_of(@bins, band, band)
      and rows[at].running_total.are_of(@bins, bands[0], band)
  } by {
    reaches_count_the_bins(self, bands, reaches, at, at)
    reaches_count_the_bins(self, bands, reaches, 0, at)
  }

  rows
}

fn firm_rows<T: Ordered + Copy + Owned>(reaches: [Reach], bands: [Span<T>]) -> List<TableRow<T>> {
  proved require are_among(reaches, bands.size)
  claim result.size == bands.size
  claim every at, row in result { identical(row.band, bands[at]) and row.is_for(reaches, at) }

  tallies = tally_by_band(reaches, bands)
  var rows = List<TableRow<T>>(), started = 0, ended = 0
  for done, tally in tallies {
    invariant started == items_reaching(reaches, reach => reach.first < done)
    invariant ended == items_reaching(reaches, reach => reach.last < done)
    invariant rows.size == done
    invariant every at, row in rows { identical(row.band, bands[at]) and row.is_for(reaches, at) }

    // The bounds are in order, and can't overflow, since each is part of the total.
    prove started + tally.starting == items_reaching(reaches, reach => reach.first <= done)
    prove ended + tally.ending == items_reaching(reaches, reach => reach.last <= done)
    prove 0 <= ended <= ended + tally.ending <= started + tally.starting
    prove started + tally.starting <= reaches.sum(reach => reach.count)

    // A band could have the items of any bin that has started, unless that ended in an earlier one.
    started += tally.starting
    count = Bounds { least: tally.inside, most: started - ended }
    ended += tally.ending
    running_total = Bounds { least: ended, most: started }
    rows.push(TableRow { band: bands[done], count, running_total })
  }

  rows
}

// The items of the bins that start in a band, those that end in it, and those that do both.
data Tally { starting: Int = 0, ending: Int = 0, inside: Int = 0 }

fn tally_by_band<T: Ordered + Copy + Owned>(reaches: [Reach], bands: [Span<T>]) -> List<Tally> {
  proved require are_among(reaches, bands.size)
  claim result.size == bands.size and every at, tally in result { tally.is_for(reaches, at) }

  var tallies = bands.map(_ => Tally {})
  for done, reach in reaches {
    invariant tallies.size == bands.size
      and every at, tally in tallies { tally.is_for(reaches[..done], at) }

    // No tally can overflow, since each is part of the total.
    spec so_far = reaches[..done].sum(each => each.count)
    prove so_far + reach.count <= reaches.sum(each => each.count)
    prove 0 <= tallies[reach.first].starting <= so_far
      and 0 <= tallies[reach.first].inside <= so_far
    prove 0 <= tallies[reach.last].ending <= so_far

    tallies[reach.first].starting += reach.count
    tallies[reach.last].ending += reach.count
    if reach.first == reach.last { tallies[reach.first].inside += reach.count }
  }

  tallies
}

// A whole number of items for each band, or none if a band's edge cuts a bin that has no width.
// It's the running totals that are rounded, so the rows add up to the total.
pub fn Counts.estimate_table_in<T: Stepped>(self, bands: [Span<T>]) -> List<Int>?
    fails BandError<T> {
  claim succeeds == @is_covered_by(bands)
  claim if succeeds {
    (result is none) == any bin in @bins { stops_table(bin.span, bands) }
  }

  claim if succeeds and result is some(rows) { @has_room_in(bands, rows) }

  @check_bands(bands)
  @estimated_rows(bands)
}

fn Counts.estimated_rows<T: Stepped>(self, bands: [Span<T>]) -> List<Int>? {
  proved require @is_covered_by(bands), are_apart(bands)
  claim (result is none) == any bin in @bins { stops_table(bin.span, bands) }
  claim if result is some(rows) { @has_room_in(bands, rows) }

  // This has the units in each band.
  var units = List.filled(bands.size, i128(0))
  for done, bin in @bins {
    invariant units.sum() == @bins[..done].sum(each => each.count) * units_per_item
    invariant every last in 0..bands.size {
      every first in 0..=last {
        items_in(@bins[..done], bands[first], bands[last]) * units_per_item
          <= units[first..last + 1].sum()
      }
    }

    reach = bin.reach_in(bands)
    proof cut_if_in_several_bands(bin, bands, reach)
    add_from(edit units, reach.first, try bin.units_in_each(bands[reach.first..=reach.last]))
  }

  sums = running_sums(units)
  rows = rounded_rows(sums)
  prove sums[0] == 0 and sums[bands.size] == @total * units_per_item
  prove every last in 0..bands.size {
    every first in 0..=last {
      items_in(@bins, bands[first], bands[last]) <= rows[first..last + 1].sum()
    }
  } by {
    prove sums[last + 1] - sums[first] == units[first..last + 1].sum()
  }

  rows
}

fn add_from(edit sums: [i128], first: Int, amounts: [i128]) {
  proved require 0 <= first <= sums.size - amounts.size, every amount in amounts { amount >= 0 }
  claim every at, sum in sums { sum >= (old sums)[at] }
  claim sums.sum() == (old sums).sum() + amounts.sum()
  claim every end in 0..=sums.size {
    every start in 0..=end {
      sums[start..end].sum() - (old sums)[start..end].sum()
        >= if start <= first and first + amounts.size <= end { amounts.sum() } else { 0 }
    }
  }

  for at, amount in amounts { sums[first + at] += amount }
}

// The bin's units in each of the bands, which are just those that it has values in.
fn Bin.units_in_each<T: Stepped>(self, bands: [Span<T>]) -> List<i128>? {
  proved require @count > 0, bands.size > 0
  proved require every band in bands { @span.overlaps(band) }, fits_in(self, bands)
  claim (result is none) == (bands.size > 1 and width_of(@span) is none)
  claim if result is some(shares) {
    shares.size == bands.size
      and shares.sum() == @count * units_per_item
      and every share in shares { share >= 0 }
  }

  all = @count * units_per_item
  var given = i128(0), shares = List<i128>()
  for done, band in bands[..bands.size - 1] {
    invariant shares.size == done and shares.sum() == given and 0 <= given <= all
    invariant done == 0 or width_of(@span) is not none

    // A user's type may round its widths out of order. If that let the running share shrink, a row
    // could be negative.
    so_far = (try @units_cut_by(bands[0].to_end_of(band))).clamp(given, all)
    shares.push(so_far - given)
    given = so_far
  }

  shares.push(all - given)
  shares
}

// The sum of none of the amounts, of the first, of the first two, and so on.
fn running_sums(amounts: [i128]) -> List<i128> {
  claim result.size == amounts.size + 1 and every end, sum in result { sum == amounts[..end].sum() }

  var sums: List<i128> = [0]
  for at, amount in amounts { sums.push(sums[at] + amount) }
  sums
}

// Rounds the running totals, and takes each from the next.
fn rounded_rows(units: [i128]) -> List<Int> {
  proved require units.size > 0, every sum in units { sum >= 0 }
  claim result.size == units.size - 1

  // Each run of rows is less than one item from its units.
  claim every end in 0..units.size {
    every start in 0..=end {
      -units_per_item
        < result[start..end].sum() * units_per_item - (units[end] - units[start])
        < units_per_item
    }
  }

  totals = units.map(sum => nearest_whole(sum))
  rows = List.filled_by(totals.size - 1, at => totals[at + 1] - totals[at])
  prove every end in 0..totals.size { rows[..end].sum() == totals[end] - totals[0] }
  rows
}

// A half goes down, since `item_reaches` puts an item whose middle is on an edge above that edge.
fn nearest_whole(units: i128) -> Int {
  proved require units >= 0
  claim -units_per_item / 2 < units - result * units_per_item <= units_per_item / 2

  Int((units + units_per_item / 2 - 1) / units_per_item)
}

fn Counts.check_bands(self, bands: [Span<T>]) fails BandError<T> {
  claim never panics
  claim succeeds == @is_covered_by(bands)
  claim if succeeds { are_apart(bands) }

  if bands.is_empty() { fail :no_bands }
  for index, band in bands {
    // The bands so far adjoin. The prover doesn't always find this for itself.
    invariant are_adjoining(bands[..index])

    if band.is_empty() { fail :empty_band(index) }
    if index > 0 and bands[index - 1].end != band.start { fail :misplaced_band(index) }
  }

  // Importers with nested lists for edges need this step.
  proof bands_are_apart(bands)
  covered = bands[0].to_end_of(bands[bands.size - 1])
  for bin in @bins {
    // They need this one too.
    proof within_if_it_lies_in(bin.span, bands[0], bands[bands.size - 1], covered)
    if not bin.span.is_within(covered) { fail :bin_not_covered(bin.span) }
  }
}

// Whether these are bands that a table of the counts can have.
internal spec fn Counts.is_covered_by(self, bands: [Span<T>]) -> Bool {
  bands.size > 0
    and are_adjoining(bands)
    and every bin in @bins { lies_in(bin.span, bands[0], bands[bands.size - 1]) }
}

internal spec fn are_adjoining<T: Ordered + Copy + Owned>(bands: [Span<T>]) -> Bool {
  (every band in bands { band.ends_after(band.start) })
    and every at in 1..bands.size { bands[at - 1].end is some(end) and end == bands[at].start }
}

internal spec fn are_apart<T: Ordered + Copy + Owned>(bands: [Span<T>]) -> Bool {
  every j in 0..bands.size {
    every i in 0..j { not bands[i].ends_after(bands[j].start) }
  }
}

// Whether the span starts no sooner than one band, and ends no later than another.
internal spec fn lies_in<T: Ordered + Copy + Owned>(
  span: Span<T>,
  first: Span<T>,
  last: Span<T>,
) -> Bool {
  first.start <= span.start and not (last.end is some(end) and span.ends_after(end))
}

spec fn Tally.is_for(self, reaches: [Reach], at: Int) -> Bool {
  @starting == items_reaching(reaches, reach => reach.first == at)
    and @ending == items_reaching(reaches, reach => reach.last == at)
    and @inside == items_reaching(reaches, reach => reach.first == at and reach.last == at)
}

spec fn TableRow.is_for(self, reaches: [Reach], at: Int) -> Bool {
  @count.is_for(reaches, at, at) and @running_total.is_for(reaches, 0, at)
}

internal proof fn bands_are_apart<T: Ordered + Copy + Owned>(bands: [Span<T>]) {
  require are_adjoining(bands)
  claim are_apart(bands)

  // Importers with nested lists for edges need these steps.
  prove every j in 0..bands.size {
    every i in 0..j { not bands[i].ends_after(bands[j].start) }
  } by {
    // They need this lemma too, though the package's own proof doesn't.
    pair_is_apart(bands, i, j)
  }
}

proof fn pair_is_apart<T: Ordered + Copy + Owned>(bands: [Span<T>], i: Int, j: Int) {
  require are_adjoining(bands), 0 <= i < j < bands.size
  decreases j
  claim not bands[i].ends_after(bands[j].start) and bands[i].start <= bands[j].start

  // Importers with nested lists for edges need these steps.
  spans.adjoining_spans_are_apart(bands[j - 1], bands[j])
  if i < j - 1 {
    pair_is_apart(bands, i, j - 1)
    spans.lower_values_are_before_the_end(bands[i], bands[j - 1].start, bands[j].start)
    spans.order_is_transitive(bands[i].start, bands[j - 1].start, bands[j].start)
  }
}

internal proof fn within_if_it_lies_in<T: Ordered + Copy + Owned>(
  span: Span<T>,
  first: Span<T>,
  last: Span<T>,
  range: Span<T>,
) {
  require span.ends_after(span.start),
    identical(range.start, first.start),
    identical(range.end, last.end)
  claim span.is_within(range) == lies_in(span, first, last)
}

// Whether the rows add up to the total, and each run of bands has as many items as must be in it.
// proved_estimates.stet shows that some placement of the items then gives these rows.
internal spec fn Counts.has_room_in(self, bands: [Span<T>], rows: [Int]) -> Bool {
  rows.size == bands.size and rows.sum() == @total and every last in 0..bands.size {
    every first in 0..=last {
      items_in(@bins, bands[first], bands[last]) <= rows[first..last + 1].sum()
    }
  }
}

internal spec fn items_in<T: Ordered + Copy + Owned>(
  bins: [Bin<T>],
  first: Span<T>,
  last: Span<T>,
) -> Int {
  bins.sum(bin => if lies_in(bin.span, first, last) { bin.count } else { 0 })
}

// Whether these are the items that must be in a run of bands, and those that could be.
// proved_tables.stet shows that they're what `count_in` gives for it.
internal spec fn Bounds.are_of<T: Ordered + Copy + Owned>(
  self,
  bins: [Bin<T>],
  first: Span<T>,
  last: Span<T>,
) -> Bool {
  @least == items_in(bins, first, last) and @most == items_meeting(bins, first, last)
}

spec fn items_meeting<T: Ordered + Copy + Owned>(
  bins: [Bin<T>],
  first: Span<T>,
  last: Span<T>,
) -> Int {
  bins.sum(bin => if meets(bin.span, first, last) { bin.count } else { 0 })
}

// Whether the span ends after one band starts, and starts before another ends.
internal spec fn meets<T: Ordered + Copy + Owned>(
  span: Span<T>,
  first: Span<T>,
  last: Span<T>,
) -> Bool {
  span.ends_after(first.start) and last.ends_after(span.start)
}

spec fn stops_table<T: Stepped>(span: Span<T>, bands: [Span<T>]) -> Bool {
  width_of(span) is none and is_cut(span, bands)
}

// Whether the span has values on both sides of a band's edge.
spec fn is_cut<T: Ordered + Copy + Owned>(span: Span<T>, bands: [Span<T>]) -> Bool {
  any band in bands {
    band.end is some(edge) and span.start < edge and span.ends_after(edge)
  }
}
