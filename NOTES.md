# Notes

## Open questions
- **May a subgroup with other edges be subtracted?** The spec's first line says that counts can be "subtracted even when their bin edges differ", and its body asks for "matching edges". We follow the body. The whole may be a sum of any edges, but each occupied bin of the subgroup has to be one of its bins.
- **What makes a subgroup "known"?** We take the caller's word that its items were counted in the very bins that it names. If they may have come from another source's overlapping bin, the remainder's bounds don't hold, and the counts can't show that. Say one source has 5 infants in `until(0, 10)`, and another 5 seven-year-olds in `until(5, 20)`. Take out the seven-year-olds as `until(0, 10)`, and the rest has "exactly 0" under 5. We could refuse whenever another bin overlaps, but then a source couldn't be taken back out of a sum.
- **Is a rank asked of a value, or a value of a rank?** Both are answered.
- **What is the median of an even number of items?** Not every ordered type has an average, so any value from the lower middle item to the upper one counts. The bounds then hold under each of the usual conventions.
- **Which estimate is wanted when the two middle items are in different bins?** The spec names no method. We go halfway between the two items' estimates, so that the median agrees with `estimate_value_at`. The textbook formula for grouped data would give the edge of a bin.
- **Should an even total's estimated median be rounded just once?** We round each middle item down first, so 100 ages in `until(20, 30)` give 24, and 101 give 25. The textbook formula gives 25 for both, but it treats a whole number as a stretch up to the next one, and would put the median of one 2 and one 5 at 4.
- **Should an open-ended bin always stop an estimated value?** We give none wherever one has the value, even if it can't matter. With 100 items at 70 and one in `at_least(65)`, the median is firmly 70, and has no estimate. We could give one whenever every placement of the open bin's items agrees.
- **Does "any ordered type" need every form of span?** Tuples and lists have only `until` and `at_least`, and Text, Char and Bool also have `below`. For the other forms, a user wraps the value in a type of their own. Char and Bool could be made `Stepped`.
- **Should a user's type be checked at run time too?** Only `stet prove` and `stet release` check it. Under `stet run`, a type from 0 whose `least` says 1 finds "exactly 0" of `below(18)`'s items at 0. The cost of a check would fall on every span.
- **Should a span print as it was written?** We print the half-open form, so `through(1s, 2s)` is "1s to under 2.000001s". That's true, but odd in a report.
- **Should a count that no F64 can hold have an estimate?** For exactly 2^53 + 1 items, every F64 is outside the bounds. We keep rule 7, and give none.

## Rules that must always hold
1. No item is lost or made up. A total is the exact sum of its sources, in any order of addition.
2. A sum keeps what each source said. No bin is split, widened or merged with one that has other edges.
3. Subtracting takes items only from bins with the same edges, and never more than they hold.
4. Wherever the items really lie in their bins, the true count, rank or median is within its bounds.
5. The bounds are the tightest there are. Some placement of the items reaches each.
6. A count is called exact when no occupied bin straddles an end of the range, and only then.
7. An estimate is given only when it's asked for, and is never outside the firm bounds.
8. A span's `low()`, `last()`, `high()` and text describe the values that it has.
9. A `Stepped` type's values are numbered in order, with no gaps. It says how they're spaced, and that's never assumed.

## Other rules
- A bin with no items is the same as no bin. It isn't listed, and a subgroup's needn't match anything.
- A span is kept and printed in half-open form, so `through(18, 24)` equals `until(18, 25)` and prints as "18 to under 25". With floats, an included high edge prints as the next float up.
- An open end isn't the same edge as a type's least or greatest value. For u8, `below(18)` and `until(0, 18)` give the same bounds, but they're different bins, and only the second has estimates.
- In the answer for a rank or a median, an open end counts as beyond every edge, even one at the type's least or greatest value. With an item each in u8's `at_least(0)` and `through(100, 255)`, the lower is in `through(0, 255)` and the higher in `at_least(100)`.
- Bins are listed by their low edges, with the open ones first, and then by their high edges.
- A span with no low edge prints as "any value" if it reaches the type's greatest value, as u8's `at_most(255)` does.
- A range may be empty, as `until(5, 5)` is, and then holds exactly 0 items.
- A bin of floats has no estimates, like an open-ended one, if its width is infinite as an F64, or it has its type's greatest finite value.
- Past 2^53 items, an estimated count or rank is moved to the nearest F64 within its bounds.
- An estimated value is rounded down to a value of the type, so a median of Ints is whole. Use F64 edges to get a fraction.
- An item that falls exactly on a value is estimated there. But widths are F64s, so with floats, or a bin of over 2^53 values, an estimate can be off by a rounding error in its bin's width.
