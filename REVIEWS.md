# Reviews

## 2027-01-08, at 7eb1cd4

I found one bug, of speed, and no wrong firm answer, lost item or panic.

### What I tried
All of it was through programs that import the package.
- 30,000 random sums of i8 bins against a separate model in exact fractions, with all seven wordings, many tied edges, the type's ends, and counts up to 10^18. Listed bins, counts, values, medians, both tables, estimates with and without limits, and all of their text agreed.
- 40,000 random sums each of F64, F32, Int and u64, with infinities, subnormals, minus zero and the types' ends. No estimate panicked, and each estimated table agreed with `estimate_value_at`.
- Printing Durations and Moments to the microsecond, floats, Decimals, Dates, tuples and odd text, and some refusals.
- An importer's `stet prove` with a ranged Int, a float type and a year-and-month record of its own, and with Date, Moment, lists, tuples, Char, Bool and i128. All passed.
- Times for up to two million bins that don't overlap, changing the number of bands.

### Bug: a table of many bands takes minutes, and the firm one is far slower than README.md says
**Input.** Counts by the minute, as Int seconds: `Bin(Span.until(60 * i, 60 * i + 60), 1 + i % 7)` for each i from 0 to under n. The bands are k equal spans from `Span.until` that cover just those bins, so no band cuts a bin. The caller was built by `stet build`, and ran alone on 4 cores.

**Right answer.** These rows, in seconds. Each is just the sum of a run of neighboring bins, and `Counts.of` sorts and adds up all of them in 0.2 s or less. README.md says that time goes with bins times bands, but also that with two million bins the firm table takes under a second for 20 bands, and about 8 seconds for 1,000.

**What it did.** The totals were right, where it finished.

| Bins (n) | Bands (k) | `table_in` | `estimate_table_in` |
|-|-|-|-|
| 2,000,000 | 20 | 1.3 s | 0.3 s |
| 2,000,000 | 1,000 | 62 s | 14 s |
| 525,600, a year | 8,760, its hours | 48 s | 34 s |

For two years by the hour, 1,051,200 bins in 17,520 bands, I stopped the pair of tables unfinished after five and a half minutes.

### For the owner to decide
README.md or NOTES.md names each of these gaps. I saw each, and it could hurt a user.
1. **A subtraction can leave a wrong "exactly", with no warning.** Take 5 infants in `until(0, 10)` and 5 seven-year-olds in `until(5, 20)`, and subtract the seven-year-olds as `until(0, 10)`. The rest has "exactly 0" under 5, where there are 5. Should `minus` refuse a bin that another one overlaps, unless the caller vouches for it?
2. **Some importers stopped compiling,** though the last ticket said that none would. `bins.group_by(bin => bin.span)` ran with Int edges at 1d41242, and is now refused, as is a Set of spans. This is the open question in NOTES.md.
3. **A mistake in a user's own type gives wrong firm answers under `stet run`,** and `stet build` accepts it too. If a type from 0 says that its `least` is 1, then 5 items in `below(18)` have "exactly 0" in `until(0, 1)`, where it's 0 to 5.
4. **With floats, a rounding error can move a whole item in an estimated table.** Cut 5 items in `above_through(10.0, 25.0)` into `at_most(17.5)` and `above(17.5)`. The rows are 3 and 2, though a half is to go down, as it does for the same table in half-open form, which has 2 and 3. Such errors also show in print: 101 items in `until(-10.0, 10.0)` have an estimated median of 8.881784197001252e-16.
5. **An estimated median can be far from the textbook's.** With 5 items in `until(0.0, 10.0)` and 5 in `until(10.0, 1000.0)`, it's 59 and not 10.
6. **A median that's known can have no estimate.** With 100 items at 70 and one in `at_least(65)`, it's firmly "70 through 70", and `estimate_median` is none.

## 2027-01-08, a second review, at 333f71f

I found one new bug, which stops some importers from releasing, and no wrong answer, lost item or panic. The code hasn't changed since the review above, so its bug and its questions are still open.

### What I tried
I looked where that review didn't, through programs that import the package.
- 32,000 random chains of `plus` and `minus` against a separate model in exact fractions, with edges of F64, F32, Date, Moment, Duration, u64, `Decimal(2)` and `Decimal(18)`. Refused subgroups, counts, values, medians, their estimates, and estimated medians and tables under limits all agreed, the floats' estimates to within rounding.
- Times for two million bins of Int, F64, Date, Moment and Text, shuffled, and for numbers and dates also overlapping, and with tied edges. Sums, subtraction and firm answers took at most 0.7 s, or 2.6 s with text, and estimated medians at most 12 s. That's near what README.md says.
- Importers' `stet prove` or `stet release` with some twenty kinds of edge, among them a ranged Decimal, distinct types, records, arrays and nested lists. A distinct Text with a wrong `least` was refused, as was `below` on a ranged type that has no `least` of its own.
- The same importers before and after the last ticket, with spans in constants, lists and their own claims.
- The package's `stet release`, an importer's `stet prove deps`, and the tests as JavaScript and as Wasm. All passed.
- Printing minus zero in either order of addition, Moments outside the years 0 to 9999, and std's other ordered types.

### Bug: a program whose edges are lists of text can no longer be released
**Input.** Make a project with `stet new user tool empty`, add the package, and run `stet release` with this as src/main.stet. Its one claim has nothing to do with bins.

```stet
import local/bins { Bin, Counts, Span }

fn larger(a: Int, b: Int) -> Int {
  claim result >= a
  max(a, b)
}

fn main() {
  counts = Counts.of([Bin(Span<List<Text>>.until(["a"], ["m"]), larger(1, 2))])
  if counts.median() is some(median) { Console.print("{median}") }
}
```

**Right answer.** It's released. SPEC.md allows bins over any ordered type, NOTES.md names lists among them, and the last ticket was to change only the printed text. With the package as it was before that ticket, at 1d41242, this program is released.

**What it did.** `release: FAILED: 4 claims aren't proved`, all of them the package's: questions.stet:89, 105 and 110, and span.stet:23. `stet prove --fresh --thorough` fails in the same way. `stet run` prints the right median, and `stet build` works.
- `value_at` fails too, and so does `table_in`, on span.stet:23 alone. A program that only calls `count_in` is released.
- So do edges of `List<List<Int>>`, or of an ordered record that holds a `List<Text>`. Both were released at 1d41242. `List<Int>`, `List<F64>` and `(Text, Text)` still pass.
- Without its claim, the program is released. But `stet prove` also failed for one that had no claim, and used README.md's `Age` type for other bins.

### For the owner to decide
I saw each of these too. None gives a wrong number.

7. **A class that ends at infinity gets no estimate, even with limits.** Histograms of latency often write their last class that way. Take 2 items in `above_through(0.0, 10.0)` and 8 in `above_through(10.0, F64.infinity())`. With the limits `until(0.0, 60.0)`, the estimated median is none, where `above(10.0)` gives 28.75. Nor can that class be subtracted from `above(10.0)`, though they have the same values. Should an infinite edge count as an open end?
8. **Adding a source and taking it out again can reword your bins.** Start with 14 in `through(18, 24)`, add 4 in `until(18, 25)` and subtract them. What's left prints as "18 to under 25", which its only source never wrote. NOTES.md allows that, but it's the retyping of labels that the last ticket was to end.
9. **A program that says `must not panic` can't release with the calls that README.md says never panic.** With Int edges, `stet prove` says that `of`, `plus`, `minus`, `count_in` and `median` "may panic". It did at 1d41242 as well, and it may be a limit of the toolchain. Should README.md warn of it?
