#!/bin/sh
# A program that forbids panics has to be released with the calls that README.md says never panic.
set -eu

. test/support/new_importer.sh

cat > src/main.stet <<'END'
must not panic

import local/bins { Bin, Counts, Span }

fn main() {
  counts = Counts.of([Bin(Span.until(0, 10), 2), Bin(Span.at_least(5), 1)])
  Console.print("{counts.count_in(Span.until(0, 10))}")
}
END

expect_released
expect_output '2 to 3'

# The same goes for every call in that promise. slow/never_panics.sh passes the other types.
calls=${1:-'ask_stepped<Int>(1, 2)'}
cat > src/main.stet <<END
must not panic

import local/bins { Bin, Counts, HasLeast, Span, Stepped }
import time { Date }

fn ask<T: HasLeast>(low: T, high: T) {
  bands = [Span<T>.below(low), Span<T>.until(low, high), Span<T>.at_least(high)]
  counts = Counts.of([Bin(bands[0], 2), Bin(bands[1], 1)])
  rest = counts.plus(counts).minus(counts) catch _ { return }
  _ = (rest.count_in(bands[1]), rest.rank_of(low), rest.value_at(0), rest.median())
  _ = rest.table_in(bands) catch _ { return }
}

// Those calls need spans, however they're written.
fn ask_stepped<T: Stepped>(low: T, high: T) {
  _ = (Span<T>.through(low, high), Span<T>.at_most(high))
  _ = (Span<T>.above_through(low, high), Span<T>.above(low))
  ask(low, high)
}

type Usd = Decimal(2)

fn main() {
  $calls
}
END

expect_released
