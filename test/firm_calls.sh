#!/bin/sh
# An importer's proofs have to pass for every firm call, with floats and with lists of text.
# slow/kinds_of_edge.sh tries more kinds of edge, and the estimates.
set -eu

. test/support/new_importer.sh

cat > src/main.stet <<END
import local/bins { Bin, Counts, Span }

$(firm_calls)

fn main() {
  use_ordered<F64>(1.0, 2.0)
  use_ordered<List<Text>>(["a"], ["m"])
}
END

expect_proved
