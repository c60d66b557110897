#!/bin/sh
# A program that has a claim of its own may prove some of the package's claims again, for the
# edges that it uses and with none of the proofs that are saved here. This checks that such
# a program is released with lists for edges.
set -eu

. test/support/new_importer.sh

# Takes a bin's span, a statement that prints something of its counts, and what that has to print.
release_with() {
  cat > src/main.stet <<END
import local/bins { Bin, Counts, Span }

fn larger(a: Int, b: Int) -> Int {
  claim result >= a
  max(a, b)
}

fn main() {
  counts = Counts.of([Bin($1, larger(1, 2))])
  $2
}
END
  expect_released
  expect_output "$3"
}

print_median='if counts.median() is some(median) { Console.print("{median}") }'
floats='Span<List<F64>>.until([1.0], [5.0])'

release_with 'Span<List<Text>>.until(["a"], ["m"])' "$print_median" '["a"] to under ["m"]'
release_with "$floats" "$print_median" '[1] to under [5]'
release_with 'Span<List<F32>>.until([1.0], [5.0])' "$print_median" '[1] to under [5]'
release_with "$floats" "Console.print(\"{counts.count_in($floats)}\")" 'exactly 2'
