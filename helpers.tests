// Checks that the tests share.

// The message that a call fails with.
pub fn refusal_of<R: Owned, E: Shown>(call: fn() -> R fails E) -> Text {
  _ = call() catch e { return "{e}" }
  "nothing was refused"
}

pub fn is_near(estimate: F64?, expected: F64, tolerance: F64) -> Bool {
  estimate is some(value) and (value - expected).abs() < tolerance
}
