#!/bin/sh
# A program that forbids panics has to be released with the calls that README.md says never panic.
set -eu

package=$PWD
work=$(mktemp -d)
trap 'rm -rf "$work"' EXIT
stet new "$work/user" tool empty > /dev/null
cd "$work/user"
stet add "$package" local/bins > /dev/null

cat > src/main.stet <<'END'
must not panic

import local/bins { Bin, Counts, Span }

fn main() {
  counts = Counts.of([Bin(Span.until(0, 10), 2), Bin(Span.at_least(5), 1)])
  Console.print("{counts.count_in(Span.until(0, 10))}")
}
END

stet release > report.txt 2>&1 || { cat report.txt; exit 1; }
[ "$(out/main)" = '2 to 3' ] || { echo "It printed $(out/main)."; exit 1; }
