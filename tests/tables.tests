import bins { BandError, Bin, Counts, Span, TableRow }
import ../samples { bands_at, surveys }

fn printed<T: Ordered + Copy + Owned + Shown>(rows: [TableRow<T>]) -> List<Text> {
  rows.map(row => "{row.band} | {row.count} | {row.running_total}")
}

test "the surveys by decade" {
  bands = [Span.below(20), Span.through(20, 29), Span.through(30, 39), Span.at_least(40)]
  expect printed(surveys().table_in(bands)) == [
    "under 20 | 10 to 24 | 10 to 24",
    "20 through 29 | 40 to 84 | 64 to 94",
    "30 through 39 | 30 to 60 | exactly 124",
    "40 and over | exactly 26 | exactly 150",
  ]
}

test "the surveys in bands that cut their open bins" {
  bands = bands_at([18, 35, 65])
  expect printed(surveys().table_in(bands)) == [
    "under 18 | 0 to 10 | 0 to 10",
    "18 to under 35 | 54 to 124 | 64 to 124",
    "35 to under 65 | 0 to 86 | 124 to 150",
    "65 and over | 0 to 26 | exactly 150",
  ]
}

test "a table of floats" {
  counts = Counts.of([Bin(Span.until(0.0, 10.0), 7), Bin(Span.at_least(5.0), 9)])
  bands = [Span.until(0.0, 2.5), Span.until(2.5, 10.0), Span.at_least(10.0)]
  expect printed(counts.table_in(bands)) == [
    "0 to under 2.5 | 0 to 7 | 0 to 7",
    "2.5 to under 10 | 0 to 16 | 7 to 16",
    "10 and over | 0 to 9 | exactly 16",
  ]
}

test "a table of text, with items and without" {
  names = Counts.of([Bin(Span<Text>.until("a", "m"), 5), Bin(Span<Text>.until("h", "t"), 3)])
  bands = [Span<Text>.until("a", "h"), Span<Text>.until("h", "t"), Span<Text>.at_least("t")]
  expect printed(names.table_in(bands)) == [
    "a to under h | 0 to 5 | 0 to 5",
    "h to under t | 3 to 8 | exactly 8",
    "t and over | exactly 0 | exactly 8",
  ]
  expect printed(Counts<Text>.new().table_in(bands))
    == bands.map(band => "{band} | exactly 0 | exactly 0")
}

test "a table of tuples, which have only an order" {
  versions = Counts.of([Bin(Span.until((1, 0), (2, 0)), 4), Bin(Span.at_least((1, 5)), 1)])
  rows = versions.table_in([Span.until((1, 0), (1, 5)), Span.at_least((1, 5))])
  expect rows.map(row => "{row.count} | {row.running_total}")
    == ["0 to 4 | 0 to 4", "1 to 5 | exactly 5"]
}

test "bands that reach the ends of a type cover its open bins, and no band can follow them" {
  pixels = Counts.of([Bin(Span<u8>.below(128), 1), Bin(Span<u8>.at_least(128), 2)])
  bands = [Span<u8>.until(0, 128), Span<u8>.through(128, 255)]
  expect pixels.table_in(bands).map(row => row.count.exact()) == [1, 2]
  expect pixels.table_in(bands + [Span<u8>.above(255)]) fails :empty_band(2)
  expect pixels.table_in(bands + [Span<u8>.at_least(255)]) fails :misplaced_band(2)
}

// Both tables have to refuse the bands in the same way.
fn band_error_for(bands: [Span<Int>]) -> BandError<Int>? {
  counts = surveys()
  var firm: BandError<Int>? = none, estimated: BandError<Int>? = none
  _ = counts.table_in(bands) catch e { firm = e }
  _ = counts.estimate_table_in(bands) catch e { estimated = e }
  expect firm == estimated
  firm
}

test "a table needs a band" { expect band_error_for([]) == :no_bands }

test "a band that leaves a gap, overlaps, is out of order or is empty is refused by its index" {
  young = Span.below(20)
  expect band_error_for([young, Span.at_least(21)]) == :misplaced_band(1)
  expect band_error_for([young, Span.through(20, 30), Span.at_least(30)]) == :misplaced_band(2)
  expect band_error_for([Span.at_least(20), young]) == :misplaced_band(1)
  expect band_error_for([young, Span.until(20, 20), Span.at_least(20)]) == :empty_band(1)
  expect band_error_for([Span.until(20, 20), Span.at_least(20)]) == :empty_band(0)
}

test "the first bin with a value in no band is named" {
  expect band_error_for([Span.until(0, 40), Span.until(40, 120)])
    == :bin_not_covered(Span.below(20))
  expect band_error_for([Span.below(39)]) == :bin_not_covered(Span.until(25, 40))
}

test "the first bad band is reported, before any bin" {
  bands = [Span.until(0, 10), Span.until(11, 20), Span.until(20, 20)]
  expect band_error_for(bands) == :misplaced_band(1)
}

test "a refusal says what's at fault" {
  errors: List<BandError<Int>> = [
    :no_bands,
    :empty_band(1),
    :misplaced_band(2),
    :bin_not_covered(Span.below(20)),
  ]
  expect errors.map(error => "{error}") == [
    "a table needs at least one band",
    "the band at index 1 is empty",
    "the band at index 2 doesn't begin where the one before ends",
    `the bin "under 20" has a value that's in no band`,
  ]
}
