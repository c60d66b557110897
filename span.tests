test "a span has its low edge and not its high one" {
  twenties = Span.until(20, 30)
  expect [19, 20, 29, 30].filter(age => twenties.has(age)) == [20, 29]
  expect twenties.low() == 20 and twenties.high() == 30
}

test "an open end reaches the end of the type" {
  expect Span.below(18).has(Int.min_value()) and Span.below(18).low() is none
  expect Span.at_least(65).has(Int.max_value()) and Span.at_least(65).high() is none
  expect Span.below(0.0).has(-F64.infinity())
}

test "nothing lies below a type's least value" {
  expect Span<Text>.below("").is_empty()
  expect Span<Text>.below("m").is_within(Span<Text>.at_least(""))
  expect Span.below(0).is_within(Span.at_least(Int.min_value()))
}

test "spans that only touch don't overlap" {
  expect not Span.until(10, 20).overlaps(Span.until(20, 30))
  expect Span.until(10, 21).overlaps(Span.until(20, 30))
  expect not Span.until(10, 20).overlaps(Span.until(15, 15))
}

test "edges that are reversed or NaN are refused" {
  expect Span.until(30, 20) fails :reversed
  expect Span.until(F64.nan(), 1.0) fails :not_a_number
  expect Span.below(F64.nan()) fails :not_a_number
  expect Span.at_least(F64.nan()) fails :not_a_number
  expect Span.until((1, 0.0), (2, F64.nan())) fails :not_a_number
}

expect "{Span.until(18, 25)}" == "18 to under 25"
expect "{Span.below(18)}" == "under 18"
expect "{Span.at_least(65)}" == "65 and over"

test "a span is the same however its edges are written" {
  expect Span.through(18, 24) == Span.until(18, 25)
  expect Span.above_through(17, 24) == Span.until(18, 25)
  expect Span.at_most(17) == Span.below(18) and Span.above(64) == Span.at_least(65)
}

test "each form has just its own values, even at the ends of the type" (a: u8, b: u8) {
  (low, high) = (min(a, b), max(a, b))
  for number in 0..=255 {
    value = u8(number)
    expect Span.through(low, high).has(value) == (low <= value <= high)
    expect Span.above_through(low, high).has(value) == (low < value <= high)
    expect Span.at_most(a).has(value) == (value <= a)
    expect Span.above(a).has(value) == (value > a)
  }
}

test "inclusive edges that are reversed or NaN are refused" {
  expect Span.through(25, 24) fails :reversed
  expect Span.at_most(F64.nan()) fails :not_a_number
  expect Span.above(F64.nan()) fails :not_a_number
}

expect Span.until(18, 25).last() == 24
expect Span.until(18, 18).last() is none and Span.at_least(18).last() is none
expect Span<u8>.below(18).is_within(Span<u8>.until(0, 18))

test "a span that ends at its type's greatest value isn't taken for an open one" {
  brightest = Span<u8>.through(192, 255)
  expect brightest.last() == 255 and brightest != Span<u8>.at_least(192)
  expect "{brightest}" == "192 through 255"
}

fn read(span: Span<u8>) -> (u8?, u8?, u8?, Text) {
  (span.low(), span.last(), span.high(), "{span}")
}

test "each form reads and prints by its own edges, even at the ends of the type" {
  expect read(Span.until(0, 255)) == (0, 254, 255, "0 to under 255")
  expect read(Span.through(0, 255)) == (0, 255, none, "0 through 255")
  expect read(Span.above_through(254, 255)) == (255, 255, none, "over 254 through 255")
  expect read(Span.at_least(0)) == (0, none, none, "0 and over")
  expect read(Span.above(254)) == (255, none, none, "over 254")
  expect read(Span.above(255)) == (255, none, 255, "over 255")
  expect read(Span.above_through(255, 255)) == (255, none, 255, "over 255 through 255")
  expect read(Span.below(0)) == (none, none, 0, "under 0")
  expect read(Span.at_most(0)) == (none, 0, 1, "0 and under")
  expect read(Span.at_most(255)) == (none, 255, none, "255 and under")
}

expect "{EdgeError.reversed}" == "a span's low edge is above its high edge"
expect "{EdgeError.not_a_number}" == "NaN has no place in the order of values"

// The first parts alone would put these in order.
expect Span.until((0, F64.nan()), (1, 0.0)) fails :not_a_number
