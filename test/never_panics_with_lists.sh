#!/bin/sh
# A program that forbids panics proves the package's claims again for its edges. These, with
# lists for edges, are the ones whose release is most easily lost.
set -eu

. test/support/new_importer.sh

# Nested lists of text make the proofs of a value and a median hardest.
cat > src/main.stet <<'END'
must not panic

import local/bins { Bin, Counts, Span }

fn main() {
  counts = Counts.of([Bin(Span<List<List<Text>>>.until([["a"]], [["m"]]), 2)])
  if counts.value_at(0) is some(lowest) and counts.median() is some(median) {
    Console.print("{lowest}; {median}")
  }
}
END

expect_released
expect_output '[["a"]] to under [["m"]]; [["a"]] to under [["m"]]'

# With lists of floats it's refused for `Counts.of`, but it can still ask about counts. This takes
# the type of an edge, and a value of it.
release_with() {
  cat > src/main.stet <<END
must not panic

import local/bins { Counts, Span }

fn main() {
  counts = Counts<$1>.new()
  rows = counts.table_in([Span<$1>.at_least($2)])
  Console.print("{counts.median() is none}; {rows.size}")
}
END
  expect_released
  expect_output 'true; 1'
}

release_with 'List<F64>' '[1.0]'
release_with '[F64; 2]' '[1.0, 1.0]'
