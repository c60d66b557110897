# Each script in test/ and slow/ sources this, from the package's folder. It moves to a new tool
# project that has the package, and removes that when the script ends.

package=$PWD
work=$(mktemp -d)
trap 'rm -rf "$work"' EXIT
stet new "$work/user" tool empty > /dev/null
cd "$work/user"
stet add "$package" local/bins > /dev/null

# Fails with this message, and with what the last command wrote to report.txt.
stop() {
  echo "$1"
  cat report.txt
  exit 1
}

expect_proved() {
  stet prove > report.txt 2>&1 || stop "Its claims weren't proved."
  grep -q '^Proved' report.txt || stop "It had no claims to prove."
}

expect_released() {
  stet release > report.txt 2>&1 || stop "It wasn't released."
}

# Takes what the released program has to print.
expect_output() {
  [ "$(out/main)" = "$1" ] || stop "It printed $(out/main)."
}

# Prints the source of `use_ordered`, which makes every firm call, with claims that rest on the
# package's. The program has to import Bin, Counts and Span.
firm_calls() {
  cat <<'END'
fn median_of<T: Ordered + Copy + Owned>(counts: Counts<T>) -> Span<T>? {
  claim (result is not none) == (counts.total > 0)
  counts.median()
}

fn rows_in<T: Ordered + Copy + Owned>(counts: Counts<T>, bands: [Span<T>]) -> Int {
  claim if succeeds { result == bands.size }
  counts.table_in(bands).size
}

fn use_ordered<T: Ordered + Copy + Owned>(low: T, high: T) {
  counts = Counts.of([Bin(Span.until(low, high), 2), Bin(Span.at_least(high), 1)])
  rest = counts.plus(counts).minus(counts) catch _ { panic("a sum has each of its sources") }
  _ = (rest.count_in(Span.at_least(low)), rest.rank_of(low), rest.value_at(0), median_of(rest))
  _ = rows_in(rest, [Span.at_least(low)]) catch _ { panic("the band has both bins") }
}
END
}
