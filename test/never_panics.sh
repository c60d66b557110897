#!/bin/sh
# A program that forbids panics has to be released with the calls that README.md says never panic.
set -eu

package=$PWD
work=$(mktemp -d)
trap 'rm -rf "$work"' EXIT
stet new "$work/user" tool empty > /dev/null
cd "$work/user"
stet add "$package" local/bins > /dev/null

cat > src/main.stet <<'END'
must not panic

import local/bins { Bin, Counts, Span }

fn main() {
  counts = Counts.of([Bin(Span.until(0, 10), 2), Bin(Span.at_least(5), 1)])
  Console.print("{counts.count_in(Span.until(0, 10))}")
}
END

stet release > report.txt 2>&1 || { cat report.txt; exit 1; }
[ "$(out/main)" = '2 to 3' ] || { echo "It printed $(out/main)."; exit 1; }

# The same goes for every call in that promise. slow/never_panics.sh passes the other types.
calls=${1:-'ask_stepped<Int>(1, 2)'}
cat > src/main.stet <<END
must not panic

import local/bins { Bin, Counts, HasLeast, Span, Stepped }
import time { Date }

fn ask<T: HasLeast>(low: T, high: T) {
  bands = [Span<T>.below(low), Span<T>.until(low, high), Span<T>.at_least(high)]
  counts = Counts.of([Bin(bands[0], 2), Bin(bands[1], 1)])
  rest = counts.plus(counts).minus(counts) catch _ { return }
  _ = (rest.count_in(bands[1]), rest.rank_of(low), rest.value_at(0), rest.median())
  _ = rest.table_in(bands) catch _ { return }
}

// Those calls need spans, however they're written.
fn ask_stepped<T: Stepped>(low: T, high: T) {
  _ = (Span<T>.through(low, high), Span<T>.at_most(high))
  _ = (Span<T>.above_through(low, high), Span<T>.above(low))
  ask(low, high)
}

type Usd = Decimal(2)

fn main() {
  $calls
}
END

stet release > report.txt 2>&1 || { cat report.txt; exit 1; }
