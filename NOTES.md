# Notes

## Open questions
- **May a subgroup with other edges be subtracted?** The spec's first line says that counts can be "subtracted even when their bin edges differ", and its body asks for "matching edges". We follow the body. The whole may be a sum of any edges, but each occupied bin of the subgroup has to be one of its bins.
- **What makes a subgroup "known"?** We take the caller's word that its items were counted in the very bins that it names. If they may have come from another source's overlapping bin, the remainder's bounds don't hold, and the counts can't show that.
- **Is a rank asked of a value, or a value of a rank?** Both are answered.
- **What is the median of an even number of items?** Not every ordered type has an average, so any value from the lower middle item to the upper one counts. The bounds then hold under each of the usual conventions.

## Rules that must always hold
1. No item is lost or made up. A total is the exact sum of its sources, in any order of addition.
2. A sum keeps what each source said. No bin is split, widened or merged with one that has other edges.
3. Subtracting takes items only from bins with the same edges, and never more than they hold.
4. Wherever the items really lie in their bins, the true count, rank or median is within its bounds.
5. The bounds are the tightest there are. Some placement of the items reaches each.
6. A count is called exact when no occupied bin straddles an end of the range, and only then.
7. An estimate is given only when it's asked for, and is never outside the firm bounds.
