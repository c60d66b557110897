#!/bin/sh
# A program that has a claim of its own may prove some of the package's claims again, for the
# edges that it uses and with none of the proofs that are saved here. This checks that such
# a program is released with lists for edges.
set -eu

. test/support/new_importer.sh

# Takes a bin's span, a statement that prints something of its counts, and what that has to print.
release_with() {
  cat > src/main.stet <<END
import local/bins { Bin, Counts, Span }

fn larger(a: Int, b: Int) -> Int {
  claim result >= a
  max(a, b)
}

fn main() {
  counts = Counts.of([Bin($1, larger(1, 2))])
  $2
}
END
  expect_released
  expect_output "$3"
}

print_median='if counts.median() is some(median) { Console.print("{median}") }'
floats='Span<List<F64>>.until([1.0], [5.0])'

release_with 'Span<List<Text>>.until(["a"], ["m"])' "$print_median" '["a"] to under ["m"]'
release_with "$floats" "$print_median" '[1] to under [5]'
release_with 'Span<List<F32>>.until([1.0], [5.0])' "$print_median" '[1] to under [5]'
release_with "$floats" "Console.print(\"{counts.count_in($floats)}\")" 'exactly 2'

# A program that forbids panics proves those claims too. Nested lists of text make them hardest.
cat > src/main.stet <<'END'
must not panic

import local/bins { Bin, Counts, Span }

fn main() {
  counts = Counts.of([Bin(Span<List<List<Text>>>.until([["a"]], [["m"]]), 2)])
  if counts.value_at(0) is some(lowest) and counts.median() is some(median) {
    Console.print("{lowest}; {median}")
  }
}
END

expect_released
expect_output '[["a"]] to under [["m"]]; [["a"]] to under [["m"]]'
