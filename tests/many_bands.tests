// A table's time goes with the bins plus the bands. If it went with their product, these tests
// would take minutes, and run out of time.

import bins { Bin, Counts, Span }

// The edges are seconds.
fn year_by_the_minute() -> Counts<Int> {
  Counts.of(List.filled_by(525_600, i => Bin(Span.until(60 * i, 60 * i + 60), 1 + i % 7)))
}

fn hours_from(start: Int, count: Int) -> List<Span<Int>> {
  List.filled_by(count, j => Span.until(start + 3600 * j, start + 3600 * j + 3600))
}

test "a year by the minute, in hourly bands" {
  (counts, bands) = (year_by_the_minute(), hours_from(0, 8760))
  expect counts.total == 2_102_395

  rows = counts.table_in(bands).map(row => row.count.exact() else panic("no band cuts a bin"))
  expect rows[..3] == [234, 243, 238] and rows.last() == 238
  expect counts.estimate_table_in(bands) == rows
}

test "the same year, in bands that cut its bins" {
  counts = year_by_the_minute()
  bands = [Span.below(1830)] + hours_from(1830, 8759) + [Span.at_least(31_534_230)]

  firm = counts.table_in(bands)
  expect "{firm[0].count}" == "115 to 118"
  expect "{firm[1].count} | {firm[1].running_total}" == "239 to 249 | 357 to 364"

  rows = counts.estimate_table_in(bands) else panic("no bin is open-ended")
  expect rows[..3] == [116, 244, 236] and rows.last() == 119
}
