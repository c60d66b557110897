type Usd = Decimal(2)

// Whether a value's position leads back to it, and its neighbors are on the right sides of it.
fn is_numbered_in_order<T: Stepped>(value: T) -> Bool {
  at = value.position()
  if T.at_position(at + 1) is some(next) and not (value < next) { return false }
  if T.at_position(at) != value { return false }
  if T.at_position(at - 1) is some(previous) { previous < value } else { value == T.least() }
}

fn is_sound_at<T: Stepped>(value: T) -> Bool {
  is_numbered_in_order(value) and is_numbered_in_order(T.least())
}

test "signed integers are numbered in order" (a: Int, b: i8, c: i16, d: i32) {
  expect is_sound_at(a) and is_sound_at(b) and is_sound_at(c) and is_sound_at(d)
}

test "unsigned integers are numbered in order" (a: u8, b: u16, c: u32, d: u64) {
  expect is_sound_at(a) and is_sound_at(b) and is_sound_at(c) and is_sound_at(d)
}

test "money and times are numbered in order" (a: Usd, b: Date, c: Moment, d: Duration) {
  expect is_sound_at(a) and is_sound_at(b) and is_sound_at(c) and is_sound_at(d)
}

test "floats are numbered in order, with none skipped" (a: F64, b: F32) {
  expect (a.is_nan() or is_sound_at(a)) and (b.is_nan() or is_sound_at(b))
  if a < F64.infinity() {
    expect F64.at_position(a.position() + 1) == a.nextafter(F64.infinity())
  }
}

test "floats have one zero, and end at infinity" {
  expect is_sound_at(each(0.0, -0.0, F64.infinity()))
  expect F64.at_position(F64.infinity().position() + 1) is none
}

expect F64.at_position(i128.min_value()) is none and F32.at_position(i128.min_value()) is none

fn has_unit_steps<T: Stepped>() -> Bool {
  first = T.least()
  last = T.at_position(first.position() + 99) else return false
  first.width_through(first) == 1.0 and first.width_through(last) == 100.0
}

test "each value of an evenly spaced type takes up one unit of room" {
  expect has_unit_steps<Int>() and has_unit_steps<i8>()
  expect has_unit_steps<i16>() and has_unit_steps<i32>()
  expect has_unit_steps<u8>() and has_unit_steps<u16>()
  expect has_unit_steps<u32>() and has_unit_steps<u64>()
  expect has_unit_steps<Usd>() and has_unit_steps<Date>()
  expect has_unit_steps<Moment>() and has_unit_steps<Duration>()
}
