# Notes

## Open questions
- **May a subgroup with other edges be subtracted?** The spec's first line says that counts can be "subtracted even when their bin edges differ", and its body asks for "matching edges". We follow the body. The whole may be a sum of any edges, but each occupied bin of the subgroup has to be one of its bins.
- **What makes a subgroup "known"?** We take the caller's word that its items were counted in the very bins that it names. If they may have come from another source's overlapping bin, the remainder's bounds don't hold, and the counts can't show that.
- **Is a rank asked of a value, or a value of a rank?** Both are answered.
- **What is the median of an even number of items?** Not every ordered type has an average, so any value from the lower middle item to the upper one counts. The bounds then hold under each of the usual conventions.
- **Which estimate is wanted when the two middle items are in different bins?** The spec names no method. We go halfway between the two items' estimates, so that the median agrees with `estimate_value_at`. The textbook formula for grouped data would give the edge of a bin.
- **Should a count that no F64 can hold have an estimate?** For exactly 2^53 + 1 items, every F64 is outside the bounds. We keep rule 7, and give none.

## Rules that must always hold
1. No item is lost or made up. A total is the exact sum of its sources, in any order of addition.
2. A sum keeps what each source said. No bin is split, widened or merged with one that has other edges.
3. Subtracting takes items only from bins with the same edges, and never more than they hold.
4. Wherever the items really lie in their bins, the true count, rank or median is within its bounds.
5. The bounds are the tightest there are. Some placement of the items reaches each.
6. A count is called exact when no occupied bin straddles an end of the range, and only then.
7. An estimate is given only when it's asked for, and is never outside the firm bounds.
8. A span's `low()`, `last()`, `high()` and text describe the values that it has.
9. A `Stepped` type's values are numbered in order, with no gaps.

## Other rules
- A bin with no items is the same as no bin. It isn't listed, and a subgroup's needn't match anything.
- A span is kept and printed in half-open form, so `through(18, 24)` equals `until(18, 25)` and prints as "18 to under 25". With floats, an included high edge prints as the next float up.
- An open end isn't the same edge as a type's least or greatest value. For u8, `below(18)` and `until(0, 18)` give the same bounds, but they're different bins, and only the second has estimates.
- In the answer for a rank or a median, an open end counts as beyond every edge, even one at the type's least or greatest value. With an item each in u8's `at_least(0)` and `through(100, 255)`, the lower is in `through(0, 255)` and the higher in `at_least(100)`.
- Bins are listed by their low edges, with the open ones first, and then by their high edges.
- A span with no low edge prints as "any value" if it reaches the type's greatest value, as u8's `at_most(255)` does.
- A range may be empty, as `until(5, 5)` is, and then holds exactly 0 items.
- A bin of floats whose width is infinite as an F64 has no estimates, like an open-ended one.
- Past 2^53 items, an estimated count or rank is moved to the nearest F64 within its bounds.
- An estimated value is rounded down to a value of the type, so a median of Ints is whole. Use F64 edges to get a fraction.
