#!/bin/sh
# A user's type of floats is numbered soundly by its bits, but half of those numbers are below 1.5.
# So its estimates can't go by positions, and it has to say how wide a run of its values is.
set -eu

. test/support/new_importer.sh

# Takes the line for `width_through`.
run_with() {
  cat > src/main.stet <<END
import local/bins { Bin, Counts, HasLeast, Span, Stepped }

type Meters = F64 where it >= 0.0

Meters is HasLeast, Stepped {
  fn least() -> Meters { 0.0 }
  fn position(self) -> i128 { F64.position(self) }
  fn at_position(position: i128) -> Meters? { Meters.of(try F64.at_position(position)) }
  $1
}

fn main() {
  depths = Counts.of([Bin(Span<Meters>.until(0.0, 10.0), 101)])
  median = depths.estimate_median() else panic("the bin has both edges")
  shallow = depths.estimate_rank_of(1.0) else panic("the bin has both edges")
  Console.print("median {median.to_fixed(2)}, and {shallow.to_fixed(2)} under 1 m")
}
END
  stet run > report.txt 2>&1
}

run_with 'fn width_through(self, last: Meters) -> F64 { F64.width_through(self, last) }' ||
  stop "A type with widths was refused."
grep -qx 'median 5.00, and 10.10 under 1 m' report.txt || stop "Its estimates are wrong."

if run_with ''; then stop "A type got estimates without saying how its values are spaced."; fi
grep -q 'error:.*width_through' report.txt || stop "A type was refused, but not for its widths."
