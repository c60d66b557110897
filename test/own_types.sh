#!/bin/sh
# Adds the package to a new project, whose `stet prove` has to accept a type of its own that's
# numbered soundly, and refuse each that isn't.
set -eu

. test/support/new_importer.sh

# Takes the bodies of `least`, `position` and `at_position`.
prove_with() {
  cat > src/main.stet <<END
import local/bins { Bin, Counts, HasLeast, Span, Stepped }

type Age = Int where 0 <= it <= 120

Age is HasLeast, Stepped {
  fn least() -> Age { $1 }
  fn position(self) -> i128 { $2 }
  fn at_position(position: i128) -> Age? { $3 }
  fn width_through(self, last: Age) -> F64 { @steps_through(last) }
}

fn main() {
  ages = Counts.of([Bin(Span<Age>.through(18, 24), 7)])
  Console.print("{ages.count_in(Span<Age>.at_most(30))}")
}
END
  stet prove > report.txt 2>&1
}

# Takes a description of the fault, and then the three bodies.
expect_refused() {
  fault=$1
  shift
  if prove_with "$@"; then stop "A type was accepted although $fault."; fi
  grep -q 'scale.stet:[0-9]*: this claim is false' report.txt ||
    stop "A type was refused, but not because $fault."
}

prove_with 0 self 'Age.of(position)' || stop "A sound type was refused."

expect_refused "it has a value below its least" 1 self 'Age.of(position)'
expect_refused "it's numbered backward" 0 '-i128(self)' \
  'if position > -200 { Age.of(-position) } else { none }'
expect_refused "it skips the odd positions" 0 'i128(self) * 2' \
  'if position % 2 == 0 { Age.of(position / 2) } else { none }'
expect_refused "two values share a position" 0 'min(self, 100)' \
  'if position <= 100 { Age.of(position) } else { none }'
expect_refused "its last position leads nowhere" 0 self \
  'if position < 120 { Age.of(position) } else { none }'
expect_refused "a position past its end has a value" 0 self 'Age.of(min(position, 120))'
