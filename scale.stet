// What a span can ask of its values' type, beyond their order.

import time { Date, DayNumber }

// A type whose least value is known. A span that's open below starts there. Otherwise a bin of u8s
// under 18 would seem to reach outside the range from 0 to 18, and its bounds would be too wide.
pub trait HasLeast: Ordered + Copy + Owned {
  least() -> Self uses nothing
    claim result == result and every value: Self { not (value < result) }
}

// A type whose values are numbered in order, with no gaps. That lets a span end just past a value.
// The bounds would be wrong otherwise, so each type has to prove these claims. A NaN has no number.
pub trait Stepped: HasLeast {
  position(self) -> i128 uses nothing

  // Undoes `position`, and returns none past either end of the type.
  at_position(position: i128) -> Self? uses nothing
    // Each value has a position of its own, which leads back to it.
    claim every value: Self {
      if value == value { (result == value) == (value.position() == position) }
    }
    // Lower values have lower positions.
    claim if result is some(found) {
      found == found and every value: Self {
        if value == value { (value < found) == (value.position() < position) }
      }
    }
    // No position between two values is skipped.
    claim if result is none {
      (every value: Self { value != value or value.position() < position })
        or (every value: Self { value != value or value.position() > position })
    }

  // How much room the values from this one through `last` take up, which only estimates ask. It has
  // no default, since positions don't show whether a type's values are evenly spaced.
  width_through(self, last: Self) -> F64 uses nothing
}

// The number of values from this one through `last`, which is the width if they're evenly spaced.
pub fn Stepped.steps_through(self, last: Self) -> F64 {
  steps =
    last.position().checked_sub(@position()) else return F64(last.position()) - F64(@position())
  F64(steps) + 1.0
}

pub Text is HasLeast {
  fn least() -> Text { "" }
}

pub Char is HasLeast {
  fn least() -> Char { Char(u8(0)) }
}

pub Bool is HasLeast {
  fn least() -> Bool { false }
}

pub i128 is HasLeast {
  fn least() -> i128 { i128.min_value() }
}

pub Int is HasLeast, Stepped {
  fn least() -> Int { Int.min_value() }
  fn position(self) -> i128 { self }
  fn at_position(position: i128) -> Int? { Int.of(position) }
  fn width_through(self, last: Int) -> F64 { @steps_through(last) }
}

pub i8 is HasLeast, Stepped {
  fn least() -> i8 { i8.min_value() }
  fn position(self) -> i128 { self }
  fn at_position(position: i128) -> i8? { i8.of(position) }
  fn width_through(self, last: i8) -> F64 { @steps_through(last) }
}

pub i16 is HasLeast, Stepped {
  fn least() -> i16 { i16.min_value() }
  fn position(self) -> i128 { self }
  fn at_position(position: i128) -> i16? { i16.of(position) }
  fn width_through(self, last: i16) -> F64 { @steps_through(last) }
}

pub i32 is HasLeast, Stepped {
  fn least() -> i32 { i32.min_value() }
  fn position(self) -> i128 { self }
  fn at_position(position: i128) -> i32? { i32.of(position) }
  fn width_through(self, last: i32) -> F64 { @steps_through(last) }
}

pub u8 is HasLeast, Stepped {
  fn least() -> u8 { 0 }
  fn position(self) -> i128 { self }
  fn at_position(position: i128) -> u8? { u8.of(position) }
  fn width_through(self, last: u8) -> F64 { @steps_through(last) }
}

pub u16 is HasLeast, Stepped {
  fn least() -> u16 { 0 }
  fn position(self) -> i128 { self }
  fn at_position(position: i128) -> u16? { u16.of(position) }
  fn width_through(self, last: u16) -> F64 { @steps_through(last) }
}

pub u32 is HasLeast, Stepped {
  fn least() -> u32 { 0 }
  fn position(self) -> i128 { self }
  fn at_position(position: i128) -> u32? { u32.of(position) }
  fn width_through(self, last: u32) -> F64 { @steps_through(last) }
}

pub u64 is HasLeast, Stepped {
  fn least() -> u64 { 0 }
  fn position(self) -> i128 { self }
  fn at_position(position: i128) -> u64? { u64.of(position) }
  fn width_through(self, last: u64) -> F64 { @steps_through(last) }
}

every Decimal is HasLeast {
  fn least() -> Self { Self.units(Int.min_value()) }
}

every Decimal is Stepped {
  fn position(self) -> i128 { @units }
  fn at_position(position: i128) -> Self? { Self.units(try Int.of(position)) }
  fn width_through(self, last: Self) -> F64 { @steps_through(last) }
}

pub Date is HasLeast, Stepped {
  fn least() -> Date { Date { year: 0, month: 1, day: 1 } }
  fn position(self) -> i128 { @day_number() }
  fn at_position(position: i128) -> Date? { Date.from_day_number(try DayNumber.of(position)) }
  fn width_through(self, last: Date) -> F64 { @steps_through(last) }
}

pub Moment is HasLeast, Stepped {
  fn least() -> Moment { Moment.epoch() - (1 << 59) * 1us }
  fn position(self) -> i128 { @micros() }
  fn at_position(position: i128) -> Moment? { Moment.checked_from_micros(try Int.of(position)) }
  fn width_through(self, last: Moment) -> F64 { @steps_through(last) }
}

pub Duration is HasLeast, Stepped {
  fn least() -> Duration { -(1 << 60) * 1us }
  fn position(self) -> i128 { @micros() }
  fn at_position(position: i128) -> Duration? { Duration.checked_from_micros(try Int.of(position)) }
  fn width_through(self, last: Duration) -> F64 { @steps_through(last) }
}

// A float's bits count up from zero to infinity. Zero and minus zero share a position.
pub F64 is HasLeast, Stepped {
  fn least() -> F64 { -F64.infinity() }

  fn position(self) -> i128 {
    i128(@abs().bits()) * if self < 0.0 { -1 } else { 1 }
  }

  fn at_position(position: i128) -> F64? {
    limit = i128(F64.infinity().bits())
    if position < -limit or position > limit { return none }
    bits = u64(position.abs())
    if position < 0 { -F64.from_bits(bits) } else { F64.from_bits(bits) }
  }

  fn width_through(self, last: F64) -> F64 { last.nextafter(F64.infinity()) - self }
}

pub F32 is HasLeast, Stepped {
  fn least() -> F32 { -F32.infinity() }

  fn position(self) -> i128 {
    i128(@abs().bits()) * if self < 0.0 { -1 } else { 1 }
  }

  fn at_position(position: i128) -> F32? {
    limit = i128(F32.infinity().bits())
    if position < -limit or position > limit { return none }
    bits = u32(position.abs())
    if position < 0 { -F32.from_bits(bits) } else { F32.from_bits(bits) }
  }

  fn width_through(self, last: F32) -> F64 { F64(last.nextafter(F32.infinity())) - F64(self) }
}

// Whether values from `first` on reach -Infinity, as they do from the least finite float too. This
// goes by a float's positions and widths, so that it also finds them in a user's type of floats.
internal fn reaches_minus_infinity<T: Stepped>(first: T) -> Bool {
  least = T.least()
  bottom = least.position()
  is_at_end = (bottom == -f64_top - 1 or bottom == -f32_top - 1) and first.position() <= bottom + 1
  is_at_end and not least.width_through(least).is_finite()
}

// Whether values through `last` reach Infinity, as they do through the greatest finite float too.
internal fn reaches_infinity<T: Stepped>(last: T) -> Bool {
  at = last.position()
  is_at_end = f64_top <= at <= f64_top + 1 or f32_top <= at <= f32_top + 1
  is_at_end and not last.width_through(last).is_finite()
}

// The positions of the greatest finite floats.
const f64_top: i128 = F64.max_value().position()
const f32_top: i128 = F32.max_value().position()
