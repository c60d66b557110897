// Combines two surveys that group ages differently, and asks what can be known of them together.

import bins { Bin, Counts, Span }
import unicode

fn main() {
  by_decade = Counts.of([
    Bin(Span.below(20), 10),
    Bin(Span.until(20, 30), 40),
    Bin(Span.until(30, 40), 30),
    Bin(Span.at_least(40), 20),
  ])

  by_life_stage = Counts.of([
    Bin(Span.through(18, 24), 14),
    Bin(Span.through(25, 39), 30),
    Bin(Span.at_least(40), 6),
  ])

  everyone = by_decade.plus(by_life_stage)
  report("Both surveys", everyone)

  // These people were counted in the second survey, in bins with the same edges.
  students = Counts.of([Bin(Span.through(18, 24), 7), Bin(Span.through(25, 39), 3)])
  report("Without the students", everyone.minus(students))

  bands = [Span.below(18), Span.through(18, 34), Span.through(35, 64), Span.at_least(65)]
  print_table(everyone, bands, Span.until(0, 90))
  print_rainfall()
}

fn report(title: Str, ages: Counts<Int>) {
  Console.print("{title}: {ages.total} people")
  for range in [Span.below(18), Span.through(20, 29), Span.at_least(40)] {
    Console.print("  {range}: {ages.count_in(range)} ({describe(ages.estimate_count_in(range))})")
  }

  if ages.median() is some(median) {
    Console.print("  median age: {median} ({describe(ages.estimate_median())})")
  }
}

fn print_table(ages: Counts<Int>, bands: [Span<Int>], limits: Span<Int>) {
  estimates = ages.assuming(limits).estimate_table_in(bands)
  var lines: List<List<Text>> = [["Band", "Count", "Running total", "Estimate"]]
  for at, row in ages.table_in(bands) {
    estimate = if estimates is some(rows) { "{rows[at]}" } else { "none" }
    lines.push(["{row.band}", "{row.count}", "{row.running_total}", estimate])
  }

  Console.print("Both surveys, with estimates that assume ages of {limits}:")
  for line in unicode.format_table(lines, []).lines() { Console.print("  {line}") }
}

// This source includes each class's high edge, and its classes print as it wrote them.
fn print_rainfall() {
  days = Counts.of([
    Bin(Span.above_through(0.0, 10.0), 3),
    Bin(Span.above_through(10.0, 25.0), 5),
    Bin(Span.above(25.0), 1),
  ])

  Console.print("Wet days, by millimeters of rain:")
  for bin in days.bins { Console.print("  {bin.span}: {bin.count}") }
  if days.median() is some(median) { Console.print("  median: {median}") }
}

fn describe<T: Shown>(estimate: T?) -> Text {
  if estimate is some(figure) { "estimate {figure}" } else { "no estimate" }
}
