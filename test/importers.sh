#!/bin/sh
# A program that has a claim of its own may prove some of the package's claims again, for the
# edges that it uses and with none of the proofs that are saved here. This checks that they
# pass. slow/importer.sh tries more kinds of edge, and the estimates.
set -eu

package=$PWD
work=$(mktemp -d)
trap 'rm -rf "$work"' EXIT
stet new "$work/user" tool empty > /dev/null
cd "$work/user"
stet add "$package" local/bins > /dev/null

# Takes a bin's span, a statement that prints something of its counts, and what that has to print.
expect_released() {
  cat > src/main.stet <<END
import local/bins { Bin, Counts, Span }

fn larger(a: Int, b: Int) -> Int {
  claim result >= a
  max(a, b)
}

fn main() {
  counts = Counts.of([Bin($1, larger(1, 2))])
  $2
}
END
  stet release > report.txt 2>&1 || { cat report.txt; exit 1; }
  [ "$(out/main)" = "$3" ] || { echo "It printed $(out/main)."; exit 1; }
}

print_median='if counts.median() is some(median) { Console.print("{median}") }'
floats='Span<List<F64>>.until([1.0], [5.0])'

expect_released 'Span<List<Text>>.until(["a"], ["m"])' "$print_median" '["a"] to under ["m"]'
expect_released "$floats" "$print_median" '[1] to under [5]'
expect_released 'Span<List<F32>>.until([1.0], [5.0])' "$print_median" '[1] to under [5]'
expect_released "$floats" "Console.print(\"{counts.count_in($floats)}\")" 'exactly 2'

# Any firm call has to pass too, with floats and with lists of text, under claims that rest on it.
cat > src/main.stet <<'END'
import local/bins { Bin, Counts, Span }

fn median_of<T: Ordered + Copy + Owned>(counts: Counts<T>) -> Span<T>? {
  claim (result is not none) == (counts.total > 0)
  counts.median()
}

fn rows_in<T: Ordered + Copy + Owned>(counts: Counts<T>, bands: [Span<T>]) -> Int {
  claim if succeeds { result == bands.size }
  counts.table_in(bands).size
}

fn ask<T: Ordered + Copy + Owned>(low: T, high: T) {
  counts = Counts.of([Bin(Span.until(low, high), 2), Bin(Span.at_least(high), 1)])
  rest = counts.plus(counts).minus(counts) catch _ { panic("a sum has each of its sources") }
  _ = (rest.count_in(Span.at_least(low)), rest.rank_of(low), rest.value_at(0), median_of(rest))
  _ = rows_in(rest, [Span.at_least(low)]) catch _ { panic("the band has both bins") }
}

fn main() {
  ask<F64>(1.0, 2.0)
  ask<List<Text>>(["a"], ["m"])
}
END

stet prove > report.txt 2>&1 || { cat report.txt; exit 1; }
