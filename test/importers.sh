#!/bin/sh
# A program that has a claim of its own proves some of the package's claims again, for the edges
# that it uses and with none of the proofs that are saved here. This checks that they pass.
set -eu

package=$PWD
work=$(mktemp -d)
trap 'rm -rf "$work"' EXIT
stet new "$work/user" tool empty > /dev/null
cd "$work/user"
stet add "$package" local/bins > /dev/null

cat > src/main.stet <<'END'
import local/bins { Bin, Counts, Span }

fn larger(a: Int, b: Int) -> Int {
  claim result >= a
  max(a, b)
}

fn main() {
  counts = Counts.of([Bin(Span<List<Text>>.until(["a"], ["m"]), larger(1, 2))])
  if counts.median() is some(median) { Console.print("{median}") }
}
END

stet release > report.txt 2>&1 || { cat report.txt; exit 1; }
[ "$(out/main)" = '["a"] to under ["m"]' ] || { echo "It printed $(out/main)."; exit 1; }
