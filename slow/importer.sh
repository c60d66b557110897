#!/bin/sh
# If an importer has a Stepped type of its own, or claims that rest on the package's, its
# `stet prove` proves some of the package's claims again, for all the edges that it uses and with
# none of the proofs that are saved here. This checks that it passes for each kind of edge.
set -eu

package=$PWD
work=$(mktemp -d)
trap 'rm -rf "$work"' EXIT
stet new "$work/user" tool empty > /dev/null
cd "$work/user"
stet add "$package" local/bins > /dev/null

cat > generic.txt <<'END'
import local/bins { Bin, Counts, HasLeast, Span, Stepped }

type Mills = Decimal(3)
type Age = Int where 0 <= it <= 120

Age is HasLeast, Stepped {
  fn least() -> Age { 0 }
  fn position(self) -> i128 { self }
  fn at_position(position: i128) -> Age? { Age.of(position) }
  fn width_through(self, last: Age) -> F64 { @steps_through(last) }
}

type Meters = F64 where it >= 0.0

Meters is HasLeast, Stepped {
  fn least() -> Meters { 0.0 }
  fn position(self) -> i128 { F64.position(self) }
  fn at_position(position: i128) -> Meters? { Meters.of(try F64.at_position(position)) }
  fn width_through(self, last: Meters) -> F64 { F64.width_through(self, last) }
}

data Topic { words: List<Text>, page: Int }
Topic is Ordered

fn median_of<T: Ordered + Copy + Owned>(counts: Counts<T>) -> Span<T>? {
  claim (result is not none) == (counts.total > 0)
  counts.median()
}

fn rows_in<T: Ordered + Copy + Owned>(counts: Counts<T>, bands: [Span<T>]) -> Int {
  claim if succeeds { result == bands.size }
  counts.table_in(bands).size
}

fn use_ordered<T: Ordered + Copy + Owned>(low: T, high: T) {
  counts = Counts.of([Bin(Span.until(low, high), 7), Bin(Span.at_least(high), 1)])
  rest = counts.plus(counts).minus(counts) catch _ { panic("a sum has each of its sources") }
  _ = (rest.rank_of(low), rest.value_at(0), median_of(rest))
  _ = rows_in(rest, [Span.at_least(low)]) catch _ { panic("the band has both bins") }
}

fn use_stepped<T: Stepped>(low: T, high: T) {
  use_ordered(low, high)
  counts = Counts.of([Bin(Span.through(low, high), 7), Bin(Span.above(high), 1)])
  _ = (counts.estimate_median(), counts.estimate_rank_of(low))
  _ = (Span.at_most(high), Span.above_through(low, high))
  assumed = counts.assuming(Span.through(low, high))
  bands = [Span.at_least(low)]
  _ = (counts.estimate_table_in(bands), assumed.estimate_table_in(bands)) catch _ {}
  _ = (assumed.estimate_count_in(bands[0]), assumed.estimate_rank_of(low)) catch _ {}
  _ = (assumed.estimate_value_at(0), assumed.estimate_median()) catch _ {}
}
END

prove_with() {
  echo "Proving with $1"
  { cat generic.txt; echo "fn main() { $1 }"; } > src/main.stet
  stet prove > report.txt 2>&1 || { cat report.txt; exit 1; }
  grep '^Proved' report.txt || { echo "It had no claims to prove."; exit 1; }
}

prove_with 'use_stepped<Age>(1, 2); use_stepped<Mills>(1, 2); use_stepped(1s, 2s)'
prove_with 'use_stepped<F64>(1.0, 2.0); use_stepped<F32>(1.0, 2.0)'
prove_with 'use_stepped<Meters>(1.0, 2.0)'

# This leaves `use_stepped` unused, so it's proved from the trait's claims alone.
prove_with 'use_ordered<Text>("a", "b")'
prove_with 'use_ordered((1, 0.0), (2, 0.0))'
prove_with 'use_ordered<List<List<Int>>>([[1]], [[5]])'
prove_with 'use_ordered(Topic { words: ["a"], page: 1 }, Topic { words: ["m"], page: 1 })'
