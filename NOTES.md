# Notes

## Open questions
None.

## Rules that must always hold
1. No item is lost or made up. A total is the exact sum of its sources, in any order of addition.
2. A sum keeps what each source said. No bin is split, widened or merged with one that has other edges.
3. Subtracting takes items only from bins with the same edges, and never more than they hold.
4. Wherever the items really lie in their bins, the true count, rank, value, median, table row or running total is within its bounds, and some placement of the items reaches each bound.
5. A count is called exact when no occupied bin straddles an end of the range, and only then.
6. An estimate is given only when it's asked for, and is never outside the firm bounds. Assumed limits change only estimates, and nothing that rests on them is offered as firm.
7. An estimated table's rows add up to exactly the total, and some one placement of the items gives all of those rows at once.
8. No estimate spreads items over an endless bin, whether it's open or reaches a float's infinity.
9. A span's `low()`, `last()`, `high()` and text describe exactly the values that it has. How its edges were written changes only its text, which shows no edge that nobody wrote.
10. A `Stepped` type's values are numbered in order, with no gaps. It says how they're spaced, and that's never assumed.

## Other rules
### Bins and spans
- A bin with no items is the same as no bin. It isn't listed, and a subgroup's needn't match anything.
- Bins are listed by their low edges, with the open ones first, and then by their high edges.
- A range may be empty, as `until(5, 5)` is, and then holds exactly 0 items.
- An open end isn't the same edge as a type's least or greatest value. For u8, `below(18)` and `until(0, 18)` give the same bounds, but they're different bins, and only the second has estimates.
- In the answer for a rank or a median, an open end counts as beyond every edge. With an item each in u8's `at_least(0)` and `through(100, 255)`, the lower is in `through(0, 255)` and the higher in `at_least(100)`.

### Printing
- A span keeps its wording even if it's empty or reaches an end of its type, as u8's "over 255" and "255 and under" do.
- Where bins share an edge of a firm value or median, the low one is worded by the bin that has that rank in the listed order. The high one is worded by the bin that has it in the order of their high edges, with ties as listed.
- If sources wrote one bin in several ways, the order of addition doesn't choose among them. "a to under b" goes before "a through b", "over a to under b" and "over a through b", in that order. "a and over" goes before "over a", and "under b" before "b and under".
- After a subtraction, a bin prints as it did in the whole, even if that wording came from the subgroup. A refused subgroup's bin prints as the subgroup has it.

### Estimates
- A bin between two finite floats has no estimates if its width is too large for an F64, and limits don't change that.
- Past 2^53 items, an estimated count or rank is moved to the nearest F64 within its bounds.
- Any estimated value is rounded down to a value of the type, and an item that falls exactly on a value is estimated there. But widths are F64s, so with floats, or a bin of over 2^53 values, an estimate can be off by a rounding error in its bin's width.
- A known value is its own estimate even if it's an infinity. But there's no estimated median if the middle items differ, and one of them is at a float's infinite end.
- Each bin's share is first rounded down to 2^-63 of an item. So in a table, a count that's over a half by less than that for each bin that's cut can go down too. Rounding it up would disagree with `estimate_value_at`.
- If a user's type gives widths that are out of order, a bin's share up to one band's edge is never less than up to the edge before. That keeps rule 7.

### Assumed limits
- An infinite end only moves inward, so limits that reach an infinity themselves never add it to a bin that left it out.
- Limits that leave a bin with no value are refused even for an estimate of a NaN, of a rank that no item has, or of a value that's known. The refusal names that bin as its source gave it.
- Limits are read by their edges, so they may be an empty span. Nothing is above a type's greatest value, so u8's `above(255)` has the edges of `until(255, 255)`.
