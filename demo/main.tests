import system { FakeLog, FakeStdout }

test "the demo reports on both surveys, with and without the students, and prints two tables" {
  var stdout = FakeStdout.new()
  code = with Console = edit stdout, Log = FakeLog.new() { main() }
  expect code == 0
  expect stdout.out.utf8_lossy().lines() == [
    "Both surveys: 150 people",
    "  under 18: 0 to 10 (no estimate)",
    "  20 through 29: 40 to 84 (estimate 60)",
    "  40 and over: exactly 26 (estimate 26)",
    "  median age: 25 through 39 (estimate 30)",
    "Without the students: 140 people",
    "  under 18: 0 to 10 (no estimate)",
    "  20 through 29: 40 to 74 (estimate 54)",
    "  40 and over: exactly 26 (estimate 26)",
    "  median age: 25 through 39 (estimate 30)",
    "Both surveys, with estimates that assume ages of 0 to under 90:",
    "  Band           Count      Running total  Estimate",
    "  under 18       0 to 10    0 to 10        9",
    "  18 through 34  54 to 124  64 to 124      90",
    "  35 through 64  0 to 86    124 to 150     38",
    "  65 and over    0 to 26    exactly 150    13",
    "Wet days, by millimeters of rain:",
    "  over 0 through 10: 3",
    "  over 10 through 25: 5",
    "  over 25: 1",
    "  median: over 10 through 25",
  ]
}
