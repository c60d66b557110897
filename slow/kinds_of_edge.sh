#!/bin/sh
# If an importer has a Stepped type of its own, or claims that rest on the package's, its
# `stet prove` proves some of the package's claims again, for all the edges that it uses and with
# none of the proofs that are saved here. This checks that it passes for each kind of edge, and that
# the program is released. It takes minutes, so run it by hand, from the package's folder.
set -eu

. test/support/new_importer.sh

cat > generic.txt <<'END'
import local/bins { Bin, Counts, HasLeast, Span, Stepped }

type Mills = Decimal(3)
type Age = Int where 0 <= it <= 120

Age is HasLeast, Stepped {
  fn least() -> Age { 0 }
  fn position(self) -> i128 { self }
  fn at_position(position: i128) -> Age? { Age.of(position) }
  fn width_through(self, last: Age) -> F64 { @steps_through(last) }
}

type Meters = F64 where it >= 0.0

Meters is HasLeast, Stepped {
  fn least() -> Meters { 0.0 }
  fn position(self) -> i128 { F64.position(self) }
  fn at_position(position: i128) -> Meters? { Meters.of(try F64.at_position(position)) }
  fn width_through(self, last: Meters) -> F64 { F64.width_through(self, last) }
}

data Topic { words: List<Text>, page: Int }
Topic is Ordered

fn use_stepped<T: Stepped>(low: T, high: T) {
  use_ordered(low, high)
  counts = Counts.of([Bin(Span.through(low, high), 7), Bin(Span.above(high), 1)])
  _ = (counts.estimate_median(), counts.estimate_rank_of(low))
  _ = (Span.at_most(high), Span.above_through(low, high))
  assumed = counts.assuming(Span.through(low, high))
  bands = [Span.at_least(low)]
  _ = (counts.estimate_table_in(bands), assumed.estimate_table_in(bands)) catch _ {}
  _ = (assumed.estimate_count_in(bands[0]), assumed.estimate_rank_of(low)) catch _ {}
  _ = (assumed.estimate_value_at(0), assumed.estimate_median()) catch _ {}
}
END

# Takes the body of `main`. It's proved first, since `stet prove` gives up sooner than a release.
release_with() {
  echo "Releasing with $1"
  { cat generic.txt; firm_calls; echo "fn main() { $1 }"; } > src/main.stet
  expect_proved
  expect_released
}

release_with 'use_stepped<Age>(1, 2); use_stepped<Mills>(1, 2); use_stepped(1s, 2s)'
release_with 'use_stepped<F64>(1.0, 2.0); use_stepped<F32>(1.0, 2.0)'
release_with 'use_stepped<Meters>(1.0, 2.0)'

# This leaves `use_stepped` unused, so it's proved from the trait's claims alone.
release_with 'use_ordered<Text>("a", "b")'
release_with 'use_ordered((1, 0.0), (2, 0.0))'
release_with 'use_ordered<List<Text>>(["a"], ["m"])'
release_with 'use_ordered<List<List<Int>>>([[1]], [[5]])'
release_with 'use_ordered<(List<Text>, Text)>((["a"], "a"), (["m"], "a"))'
release_with 'use_ordered(Topic { words: ["a"], page: 1 }, Topic { words: ["m"], page: 1 })'
