// Combines two surveys that group ages differently, and asks what can be known of them together.

import bins { Bin, Counts, Span }

fn main() {
  by_decade = Counts.of([
    Bin(Span.below(20), 10),
    Bin(Span.until(20, 30), 40),
    Bin(Span.until(30, 40), 30),
    Bin(Span.at_least(40), 20),
  ])

  by_life_stage = Counts.of([
    Bin(Span.through(18, 24), 14),
    Bin(Span.through(25, 39), 30),
    Bin(Span.at_least(40), 6),
  ])

  everyone = by_decade.plus(by_life_stage)
  report("Both surveys", everyone)

  // These people were counted in the second survey, in bins with the same edges.
  students = Counts.of([Bin(Span.through(18, 24), 7), Bin(Span.through(25, 39), 3)])
  report("Without the students", everyone.minus(students))
}

fn report(title: Str, ages: Counts<Int>) {
  Console.print("{title}: {ages.total} people")
  for range in [Span.below(18), Span.through(20, 29), Span.at_least(40)] {
    Console.print("  {range}: {ages.count_in(range)} ({describe(ages.estimate_count_in(range))})")
  }

  if ages.median() is some(median) {
    Console.print("  median age: {median} ({describe(ages.estimate_median())})")
  }
}

fn describe<T: Shown>(estimate: T?) -> Text {
  if estimate is some(figure) { "estimate {figure}" } else { "no estimate" }
}
