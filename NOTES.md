# Notes

## Open questions
None.

## Rules that must always hold
1. No item is lost or made up. A total is the exact sum of its sources, in any order of addition.
2. A sum keeps what each source said. No bin is split, widened or merged with one that has other edges.
3. Subtracting takes items only from bins with the same edges, and never more than they hold.
4. Wherever the items really lie in their bins, the true count, rank or median is within its bounds.
5. The bounds are the tightest there are. Some placement of the items reaches each.
6. A count is called exact when no occupied bin straddles an end of the range, and only then.
7. An estimate is given only when it's asked for, and is never outside the firm bounds.
8. A span's `low()`, `last()`, `high()` and text describe exactly the values that it has, and its text shows no edge that nobody wrote.
9. A `Stepped` type's values are numbered in order, with no gaps. It says how they're spaced, and that's never assumed.
10. An estimated table's rows add up to exactly the total, and some one placement of the items gives all of those rows at once.
11. A table row's bounds, and its running total's, are firm, and some placement reaches each.
12. Assumed limits change only estimates, which stay within the firm bounds. Nothing that rests on them is offered as firm.
13. How a span's edges were written changes only its text. `through(18, 24)` equals `until(18, 25)`, and they're the same bin.
14. No estimate spreads items over an endless bin, whether it's open or reaches a float's infinity.

## Other rules
### Printing
- A span prints its edges as they were written, even if it's empty or reaches an end of its type, as u8's "over 255" and "255 and under" do.
- A firm value or median prints each edge as the bin that it came from does, so it may be "over a to under b". Where bins share an edge, the low one comes from the bin that has that rank in the listed order, and the high one from the bin that has it in the order of their high edges, with ties as listed.
- If sources wrote one bin in several ways, it prints as one of them did, whatever the order of addition. "a to under b" goes before "a through b", "over a to under b" and "over a through b", in that order. "a and over" goes before "over a", and "under b" before "b and under".
- After a subtraction, a bin prints as it did in the whole, even if that wording came from the subgroup. A refused subgroup's bin prints as the subgroup has it.

### Tables
- Bands are listed lowest first, and each begins just where the one before ends. Both tables refuse, in this order: no bands; the first band that's empty or begins elsewhere, by its index; the first listed bin that has a value in no band.
- A firm row has its band, the bounds on its count, and the bounds on the items in that band and all earlier ones. That's for any ordered type.
- An estimated row is the estimated count up to its band's end, rounded to the nearest whole number with a half going down, less the same for the band before. So the rows agree with the estimated values at each rank, and joining two bands adds their rows. That works for any total.
- There's no estimated table if a band's edge cuts a bin that has no width.
- As in every estimate, each bin's share is first rounded down to 2^-63 of an item. So a count that's over a half by less than that for each bin that's cut can go down too. Rounding it up would disagree with `estimate_value_at`.
- If a user's type gives widths that are out of order, a bin's share up to one edge is never less than up to the edge before. That keeps rule 10.

### Assumed limits
- Any estimate may be given one span of limits. A bin's open end then takes that span's edge, if it has one there, and the estimate is what it would be if the source had written that edge. An edge that a source gave stands, unless it's infinite.
- An infinite end only moves inward, so limits that reach an infinity themselves never add it to a bin that left it out.
- If that leaves a bin with no value, every estimate is refused, even of a NaN or of a rank that no item has. The refusal names the first such bin, as its source gave it. A table checks its bands first, against the sources' bins.
- Limits are read by their edges, so they may be an empty span. Nothing is above a type's greatest value, so u8's `above(255)` has the edges of `until(255, 255)`.

### Settled rules and limits
- Spans stay equal whatever their wording, at the price that neither a span nor anything that holds one can be the key of a Map or a Set.
- A subgroup needs matching edges. The whole may be a sum of any edges, but each occupied bin of the subgroup has to be one of its bins.
- A subgroup is taken on the caller's word that its items were counted in the very bins that it names. If they came from another source's overlapping bin, the remainder's bounds don't hold, and the counts can't show that. Say one source has 5 infants in `until(0, 10)`, and another 5 seven-year-olds in `until(5, 20)`. Take out the seven-year-olds as `until(0, 10)`, and the rest has "exactly 0" under 5.
- Both the rank of a value and the value at a rank are answered.
- The median of an even number of items is any value from the lower middle item to the upper one.
- Its estimate is halfway between those two items' estimates, even if they're in different bins.
- Each middle item is rounded down first, so 100 ages in `until(20, 30)` have an estimated median of 24, and 101 have 25.
- A firm value or median with both edges and just one value is its own estimate, even if that's an infinity, unless the limits are refused. Otherwise there's no estimated value wherever a bin that's left open has that value.
- There's no estimated median if the middle items differ, and one of them is at a float's infinite end.
- Tuples and lists have only the spans `until` and `at_least`, and Text, Char and Bool also have `below`. For the other forms, a user wraps the value in a type of their own.
- Only `stet prove` and `stet release` check a user's type. Under `stet run`, a type from 0 whose `least` says 1 finds "exactly 0" of `below(18)`'s items at 0.
- An estimated count or rank is an F64, so there's none if no F64 is within its bounds, as for exactly 2^53 + 1 items.

### Bins, spans and estimates
- A bin with no items is the same as no bin. It isn't listed, and a subgroup's needn't match anything.
- An open end isn't the same edge as a type's least or greatest value. For u8, `below(18)` and `until(0, 18)` give the same bounds, but they're different bins, and only the second has estimates.
- In the answer for a rank or a median, an open end counts as beyond every edge, even one at the type's least or greatest value. With an item each in u8's `at_least(0)` and `through(100, 255)`, the lower is in `through(0, 255)` and the higher in `at_least(100)`.
- Bins are listed by their low edges, with the open ones first, and then by their high edges.
- A range may be empty, as `until(5, 5)` is, and then holds exactly 0 items.
- A user's type counts as a float if it has F64's or F32's positions and widths. One that numbers its floats in another way doesn't.
- A bin between two finite floats has no estimates if its width is too large for an F64, and limits don't change that.
- Past 2^53 items, an estimated count or rank is moved to the nearest F64 within its bounds.
- An estimated value is rounded down to a value of the type, so a median of Ints is whole. Use F64 edges to get a fraction.
- An item that falls exactly on a value is estimated there. But widths are F64s, so with floats, or a bin of over 2^53 values, an estimate can be off by a rounding error in its bin's width.
