// Bins over types other than Int, as a user would write them.

import bins { Bin, Bounds, Counts, HasLeast, OutsideLimits, Span, Stepped }
import time { Date }

test "names" {
  names = Counts.of([Bin(Span<Text>.below("m"), 6), Bin(Span<Text>.at_least("m"), 3)])
  expect names.count_in(Span<Text>.until("", "m")).exact() == 6
  expect names.rank_of("smith") == Bounds { least: 6, most: 9 }
  expect names.median() == Span<Text>.below("m")
}

fn day(month: Int, number: Int) -> Date { Date.of(2027, month, number) else panic("that's a date") }

test "a month, and a week that runs past its end" {
  sales = Counts.of([
    Bin(Span.through(day(3, 1), day(3, 31)), 310),
    Bin(Span.through(day(3, 29), day(4, 4)), 70),
  ])

  april = Span.through(day(4, 1), day(4, 30))
  expect sales.count_in(april) == Bounds { least: 0, most: 70 }
  expect sales.estimate_count_in(april) == 40.0
  expect sales.estimate_value_at(185) == day(3, 19)
}

test "a table of a month, and of a bin that's open from its last days" {
  (march, late) = (Span.through(day(3, 1), day(3, 31)), Span.at_least(day(3, 29)))
  sales = Counts.of([Bin(march, 310), Bin(late, 70)])
  bands = [march, Span.at_least(day(4, 1))]
  expect sales.table_in(bands).map(row => "{row.count}") == ["310 to 380", "0 to 70"]
  expect sales.estimate_table_in(bands) is none
  expect sales.assuming(Span.at_most(day(4, 4))).estimate_table_in(bands) == [340, 40]

  var named = ""
  too_early = sales.assuming(Span.at_most(day(3, 28)))
  _ = too_early.estimate_table_in(bands) catch OutsideLimits(e) { named = "{e.span}" }
  expect named == "2027-03-29 and over"
}

type Usd = Decimal(2)

test "money" {
  prices = Counts.of([Bin(Span<Usd>.through(0, 9.99), 5), Bin(Span<Usd>.through(10, 19.99), 2)])
  expect prices.count_in(Span<Usd>.below(10)).exact() == 5
  expect prices.estimate_median() == Usd(7)
}

test "a table of money" {
  prices = Counts.of([Bin(Span<Usd>.through(0, 9.99), 5), Bin(Span<Usd>.at_least(10), 2)])
  bands = [Span<Usd>.below(5), Span<Usd>.until(5, 20), Span<Usd>.at_least(20)]
  expect prices.table_in(bands).map(row => "{row.band} | {row.count} | {row.running_total}") == [
    "under 5.00 | 0 to 5 | 0 to 5",
    "5.00 to under 20.00 | 0 to 7 | 5 to 7",
    "20.00 and over | 0 to 2 | exactly 7",
  ]
  expect prices.assuming(Span<Usd>.below(30)).estimate_table_in(bands) == [2, 4, 1]
}

test "Bools" {
  answers = Counts.of([Bin(Span.below(true), 3), Bin(Span.at_least(false), 2)])
  expect answers.count_in(Span.until(false, true)) == Bounds { least: 3, most: 5 }
  expect answers.count_in(Span.at_least(true)) == Bounds { least: 0, most: 2 }
  expect answers.median() is some(median) and "{median}" == "under true"
}

test "floats in bins that include their high edge" {
  seconds = Counts.of([Bin(Span.at_most(0.1), 7), Bin(Span.above_through(0.1, 0.5), 2)])
  expect seconds.count_in(Span.above(0.1)).exact() == 2
  expect seconds.count_in(Span.at_least(0.1)) == Bounds { least: 2, most: 9 }
}

test "bytes, in bins that reach both ends of the type" {
  pixels = Counts.of([Bin(Span<u8>.below(128), 1), Bin(Span<u8>.through(128, 255), 128)])
  expect pixels.count_in(Span<u8>.through(0, 127)).exact() == 1
  expect pixels.estimate_value_at(128) == 255
}

test "tuples, which have only an order" {
  versions = Counts.of([Bin(Span.until((1, 0), (2, 0)), 4), Bin(Span.at_least((1, 5)), 1)])
  expect versions.rank_of((2, 0)) == Bounds { least: 4, most: 5 }
  expect versions.median() == Span.until((1, 0), (2, 0))
}

type Age = Int where 0 <= it <= 120

Age is HasLeast, Stepped {
  fn least() -> Age { 0 }
  fn position(self) -> i128 { self }
  fn at_position(position: i128) -> Age? { Age.of(position) }
  fn width_through(self, last: Age) -> F64 { @steps_through(last) }
}

test "a user's own type" {
  ages = Counts.of([Bin(Span<Age>.below(18), 2), Bin(Span<Age>.through(18, 24), 7)])
  expect ages.count_in(Span<Age>.through(0, 17)).exact() == 2
  expect ages.estimate_median() == 20
}

data Serial { number: i128 }
Serial is Ordered

Serial is HasLeast, Stepped {
  fn least() -> Serial { Serial { number: i128.min_value() } }
  fn position(self) -> i128 { @number }
  fn at_position(position: i128) -> Serial? { Serial { number: position } }
  fn width_through(self, last: Serial) -> F64 { @steps_through(last) }
}

test "a user's type that has every position" {
  (least, greatest) = (Serial.least(), Serial { number: i128.max_value() })
  serials = Counts.of([Bin(Span.through(least, greatest), 2)])
  expect serials.median() is some(span) and span.last() == greatest
  expect serials.estimate_rank_of(Serial { number: 0 }) == 1.0
  expect serials.estimate_value_at(0) is some(lower)
    and F64(lower.number) / F64(least.number) > 0.49
  expect serials.estimate_median() is some(median) and median.number.abs() < 1 << 80
}
