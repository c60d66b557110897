// What a span can ask of its values' type, beyond their order.

// A type whose least value is known. A span that's open below starts there. Otherwise a bin of u8s
// under 18 would seem to reach outside the range from 0 to 18, and its bounds would be too wide.
pub trait HasLeast: Ordered + Copy + Owned {
  least() -> Self uses nothing
    claim result == result and every value: Self { not (value < result) }
}

pub Int is HasLeast {
  fn least() -> Int { Int.min_value() }
}

pub F64 is HasLeast {
  fn least() -> F64 { -F64.infinity() }
}

pub Text is HasLeast {
  fn least() -> Text { "" }
}
