#!/bin/sh
# An importer's `stet prove` proves some of the package's claims again, for its own types and with
# none of the proofs that are saved here. This checks that it passes for each kind of edge.
set -eu

package=$PWD
work=$(mktemp -d)
trap 'rm -rf "$work"' EXIT
stet new "$work/user" tool empty > /dev/null
cd "$work/user"
stet add "$package" local/bins > /dev/null

cat > src/main.stet <<'END'
import local/bins { Bin, Counts, Span, Stepped }

type Mills = Decimal(3)

fn use_ordered<T: Ordered + Copy + Owned>(low: T, high: T) {
  counts = Counts.of([Bin(Span.until(low, high), 7), Bin(Span.at_least(high), 1)])
  rest = counts.plus(counts).minus(counts) catch _ { panic("a sum has each of its sources") }
  _ = (rest.rank_of(low), rest.value_at(0), rest.median())
}

fn use_stepped<T: Stepped>(low: T, high: T) {
  use_ordered(low, high)
  counts = Counts.of([Bin(Span.through(low, high), 7), Bin(Span.above(high), 1)])
  _ = (counts.estimate_median(), counts.estimate_rank_of(low))
  _ = (Span.at_most(high), Span.above_through(low, high))
}

fn main() {
  use_stepped<i8>(1, 2)
  use_stepped<F64>(1.0, 2.0)
  use_stepped<F32>(1.0, 2.0)
  use_stepped<Mills>(1, 2)
  use_stepped(1s, 2s)
  use_ordered<Text>("a", "b")
  use_ordered((1, 0.0), (2, 0.0))
}
END

stet prove
