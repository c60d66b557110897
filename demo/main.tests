import system { FakeLog, FakeStdout }

test "the demo reports on both surveys, with and without the students" {
  var stdout = FakeStdout.new()
  code = with Console = edit stdout, Log = FakeLog.new() { main() }
  expect code == 0
  expect stdout.out.utf8_lossy().lines() == [
    "Both surveys: 150 people",
    "  under 18: 0 to 10 (no estimate)",
    "  20 to under 30: 40 to 84 (estimate 60)",
    "  40 and over: exactly 26 (estimate 26)",
    "  median age: 25 to under 40 (estimate 30)",
    "Without the students: 140 people",
    "  under 18: 0 to 10 (no estimate)",
    "  20 to under 30: 40 to 74 (estimate 54)",
    "  40 and over: exactly 26 (estimate 26)",
    "  median age: 25 to under 40 (estimate 30)",
  ]
}
