# bins

This package adds up counts that were grouped in different ways. One survey may group ages by decade, and another as 18 through 24, so that nobody knows just how many of all those people are in their twenties. A sum keeps each source's bins as they were given. When you ask about a range, a rank, the median or a whole table, you get the tightest bounds that hold wherever the items lie within their bins. Those are called firm answers. You can also ask for an estimate, which is a single figure within them.

The firm answers are proved right for the common types of edge. Estimates are proved to stay within them, but just where they fall is only tested. [What's proved](#whats-proved-and-whats-only-tested) has each promise.

## A first program

Make a project and add the package to it, where DIR is the full path of this folder:

```sh
stet new ages tool empty
cd ages
stet add DIR local/bins
```

Put this in src/main.stet:

```stet
import local/bins { Bin, Counts, Span }

fn main() {
  by_decade = Counts.of([
    Bin(Span.below(20), 10),
    Bin(Span.until(20, 30), 40),
    Bin(Span.until(30, 40), 30),
    Bin(Span.at_least(40), 20),
  ])

  by_life_stage = Counts.of([
    Bin(Span.through(18, 24), 14),
    Bin(Span.through(25, 39), 30),
    Bin(Span.at_least(40), 6),
  ])

  everyone = by_decade.plus(by_life_stage)
  Console.print("People: {everyone.total}")
  Console.print("Without the second survey: {everyone.minus(by_life_stage).total}")
  Console.print("40 and over: {everyone.count_in(Span.at_least(40))}")
  if everyone.median() is some(median) { Console.print("Median age: {median}") }

  twenties = Span.through(20, 29)
  Console.print("{twenties}: {everyone.count_in(twenties)}")
  if everyone.estimate_count_in(twenties) is some(estimate) {
    Console.print("{twenties}, estimated: {estimate}")
  }

  bands = [Span.below(18), Span.through(18, 34), Span.through(35, 64), Span.at_least(65)]
  for row in everyone.table_in(bands) {
    Console.print("{row.band}: {row.count}, and {row.running_total} so far")
  }

  // These bands cut the open-ended bins, so an estimate needs a guess at how far those go.
  if everyone.assuming(Span.until(0, 90)).estimate_table_in(bands) is some(rows) {
    Console.print("Those bands, estimated: {rows}")
  }
}
```

Then `stet run` prints:

```text
People: 150
Without the second survey: 100
40 and over: exactly 26
Median age: 25 through 39
20 through 29: 40 to 84
20 through 29, estimated: 60
under 18: 0 to 10, and 0 to 10 so far
18 through 34: 54 to 124, and 64 to 124 so far
35 through 64: 0 to 86, and 124 to 150 so far
65 and over: 0 to 26, and exactly 150 so far
Those bands, estimated: [9, 90, 38, 13]
```

[demo/main.stet](demo/main.stet) is a longer program, which also has bins of floats.

## Spans

A `Span` is a bin's edges, a range to ask about, or the values that an answer could have.

| Span | Has each x where | Prints as | Its type has to be |
|-|-|-|-|
| `until(a, b)` | a ≤ x < b | a to under b | ordered |
| `at_least(a)` | a ≤ x | a and over | ordered |
| `below(b)` | x < b | under b | `HasLeast` |
| `through(a, b)` | a ≤ x ≤ b | a through b | `Stepped` |
| `above_through(a, b)` | a < x ≤ b | over a through b | `Stepped` |
| `at_most(b)` | x ≤ b | b and under | `Stepped` |
| `above(a)` | a < x | over a | `Stepped` |

They fail on reversed edges or a NaN. Read a span with `low()`, `last()`, `high()` (the first value past it) and `has(x)`.

A span prints its edges as they were written, whether it's a bin, a band or part of a refusal. The answer of `value_at` or `median` prints each edge as the bin that it came from does, so it may also be "over a to under b", or "any value" if it's open at both ends.

Wording changes only the text. `through(18, 24)` equals `until(18, 25)`, and a sum makes them one bin, which prints as one of its sources wrote it. Because of that, **a span can't be the key of a Map or a Set,** and nor can anything that holds one. Use `(span.low(), span.last(), span.high())`, without `last()` if the type isn't `Stepped`.

Integers of up to 64 bits, floats, Decimals, Date, Moment and Duration have both traits. Text, Char, Bool and i128 are `HasLeast`. For text, name the type, as in `Span<Text>.below("m")`. Tight bounds depend on where a type's values start and which comes next, so a type of your own says that:

```stet
import local/bins { HasLeast, Stepped }

type Age = Int where 0 <= it <= 120

Age is HasLeast, Stepped {
  fn least() -> Age { 0 }
  fn position(self) -> i128 { self }
  fn at_position(position: i128) -> Age? { Age.of(position) }
  fn width_through(self, last: Age) -> F64 { @steps_through(last) }
}
```

`width_through` is the room that a run of values takes up, which only estimates use. `steps_through` counts the values, so it's right if they're evenly spaced. Floats aren't, so a type of floats says `F64.width_through(self, last)`.

Your project's `stet prove` and `stet release` check the other three lines. They refuse a type if `least` isn't its least value, or if its positions are out of order, skip a number or don't lead back to their values. `stet run` and `stet build` don't check that.

## Counts

| Call | What it gives |
|-|-|
| `Counts.of(bins)`, `Counts<T>.new()` | Counts from bins in any order, or with no items. Bins may overlap or leave gaps. A negative count fails, as do items in an empty span. |
| `total`, `bins` | The number of items, and the occupied bins in order. |
| `plus(other)` | The sum. Like `of`, it fails if the total doesn't fit in an Int. |
| `minus(subgroup)` | The rest. It fails unless each of the subgroup's bins has the same edges as one that's at least as full. |
| `count_in(range)` | `Bounds` on the number of items in the range, with `least`, `most` and `exact()`. |
| `rank_of(value)` | `Bounds` on the number of items below the value. |
| `value_at(rank)` | The span of values that the item at that rank could have. Ranks start from 0. |
| `median()` | The span of values that the median could have. For an even total, that covers both middle items. |

**A subgroup's items must have been counted in the very bins that it names.** If they might have come from another source's overlapping bin, the bounds of the rest don't hold, and `minus` can't tell.

For a `Stepped` type, `estimate_count_in` and `estimate_rank_of` give an F64, and `estimate_value_at` and `estimate_median` give a value of the type. They suppose that each bin's items are spread evenly across it, so they return none if the range cuts an open-ended bin, or if the value falls in one, unless you [assume limits](#assumed-limits). But a firm value or median that has both edges and just one value is always its own estimate. Past 2^53 items, a count also has no estimate if no F64 lies within its bounds.

For estimates alone, a bin of floats is open below if it reaches -Infinity, and open above if it reaches Infinity. That's so whether the infinity is included or not, and so also if the bin has the least or greatest finite float. It goes for a type of your own too, but only if that has F64's or F32's `position` and `width_through`.

Each item is estimated at the middle of its share of the room, and the median of an even total is halfway between the two middle items. That's the textbook formula for grouped data, except in two cases:

- The middle items are in different bins. With 5 items in `until(0.0, 10.0)` and 5 in `until(10.0, 1000.0)`, they're at 9 and 109, so the estimate is 59 where that formula gives 10.
- The values aren't floats. Each middle item is rounded down, and then so is the point between them, so the median can be a step lower. With 100 items in `until(20, 30)`, they're at 24 and 25, so the estimate is 24 where that formula gives 25.

Time depends on the number of bins, and not of items. With two million bins of numbers, a sum or a firm answer takes under half a second, and with text up to about two. An estimated median takes from half a second, if the bins are apart, to 15 seconds if most overlap. Each `plus` copies all the bins, so add thousands of sources in one call, with `Counts.of(sources.flat_map(source => source.bins))`.

## Tables

Bands are a list of spans, lowest first, each beginning just where the one before ends. They needn't match any bin's edges. This is the table from the example above, with the limits 0 to under 90 for its estimates:

| Band | Count | Running total | Estimate |
|-|-|-|-|
| under 18 | 0 to 10 | 0 to 10 | 9 |
| 18 through 34 | 54 to 124 | 64 to 124 | 90 |
| 35 through 64 | 0 to 86 | 124 to 150 | 38 |
| 65 and over | 0 to 26 | exactly 150 | 13 |

`table_in(bands)` is for any ordered type. It gives a `TableRow` for each band, with its `band`, and `Bounds` on its `count` and its `running_total`, which is the items in that band and all earlier ones.

`estimate_table_in(bands)` is for a `Stepped` type, and gives an Int for each band. The estimated count up to each band's end is rounded to the nearest whole number, with a half going down, though a rounding error in floats can send it up. A row is that number less the one before. So the rows add up to the total, however large, they agree with `estimate_value_at`, and joining two bands adds their rows. It returns none if a band's edge cuts a bin that has no width, such as an open-ended one.

Both fail with a `BandError`, for the first of these that applies:

1. `no_bands`, if the list is empty.
2. `empty_band(index)` or `misplaced_band(index)`, for the first band that's empty, or doesn't begin where the one before ends.
3. `bin_not_covered(span)`, for the first bin with a value that's in no band, since its items could drop out of the table.

A firm table's time goes with about the bins plus the bands, however they overlap. So does an estimated one's, plus some 40 nanoseconds each time that a band's edge cuts a bin. These times were measured with Int edges, in a program from `stet build`. With assumed limits, an estimated table took at most about 0.15 s longer than is shown.

| Bins | Bands | How they lie | Firm | Estimated |
|-|-|-|-|-|
| 525,600 | 8,760 | A year by the minute, in hours that cut bins | 0.03 s | 0.04 s |
| 2,000,000 | 20 | The bins are apart | 0.03 s | 0.05 s |
| 2,000,000 | 1,000 | The bins are apart | 0.1 s | 0.1 s |
| 2,000,000 | 20 | The bins overlap, and each meets four fifths of the bands | 0.04 s | 1.5 s |
| 2,000,000 | 1,000 | The same | 0.1 s | 70 s |

## Assumed limits

`counts.assuming(limits)` takes a span that says how far open ends are supposed to go. What it returns has the five estimates and nothing else: `estimate_table_in`, `estimate_count_in`, `estimate_rank_of`, `estimate_value_at` and `estimate_median`. The counts themselves don't change.

- A bin that's open below is taken to have the span's low edge, and one that's open above its high edge. Each estimate is what it would be if the source had written that edge.
- A float's infinite end is one of those. Any other edge that a source gave stands, even beyond the limits. Where the limits are themselves open, that end of a bin stays open.
- If that leaves a bin with no value, every estimate fails with `OutsideLimits`, whose `span` is the first such bin. A table checks its bands before that, against the bins as their sources gave them.

## Which edges can be released

If your program has a claim or a `Stepped` type of its own, `stet release` proves some of the package's claims again for your edges. Such programs are checked to release with these kinds of edge:

- Int, u8, F64, F32, `Decimal(2)`, `Decimal(3)`, Date, Duration and Text.
- A `Stepped` type of your own that's a range of Ints or of F64s.
- The tuple `(Int, F64)`, and a record that holds a list of text and an Int.
- `List<Text>`, `List<F64>`, `List<F32>` and `List<List<Int>>`.

Other kinds compile and run, but may not be released, since the prover may not find those proofs for them. `List<List<F64>>` is one that isn't.

A program that says `must not panic` is checked to release with Int, u8, F64, `Decimal(2)`, Date and Text, and may be refused with other edges. It can make spans in all seven ways, and use [the calls that never panic](#panics), but it's refused for the estimates.

## What's proved, and what's only tested

Each bullet below is proved for bins of Int, u8, F64, `Decimal(2)`, Date and Text, wherever the type has the call. Other types, including your own, run the same code, but their answers are only tested. The paragraph after each list says what isn't proved.

### Adding and subtracting

- A sum's total, and its count for each pair of edges, are exactly its sources' added up. Swapping or regrouping the sources gives an equal sum. It's refused only if the total doesn't fit.
- Subtracting takes exactly the subgroup's counts from the bins with the same edges. It's refused exactly when those don't hold enough.

The order in which bins are listed is only tested. So are the details in any call's failure, such as which band or bin it names.

### Counts, ranks and medians

- Wherever the items lie in their bins, the true count, rank, value at a rank and median are within the answer.
- Some placement of the items reaches each bound of a count or a rank, and each value in the span from `value_at` or `median`.
- A count is exact if, and only if, no occupied bin has values both inside and outside the range. An exact count or rank is the true one.
- A value or a median is open below just when bins that are open below hold enough items to include that rank. The same goes for above, counting from the top.

The firm answers for i8, u64, F32 and a user's type are only tested, against a model of all placements with bins at each type's least and greatest values. That test also runs for Int, u8, F64, `Decimal(2)` and Date.

### Estimates

- If there's an estimated value or median, it's within the firm span. Without limits, there is one whenever that span has both edges and just one value.
- An estimated count or rank is checked against its firm bounds on every call, and moved inside them if it's outside. It's proved that none outside them is returned, and that below 2^53 items the check never turns a number into none.

Where an estimate falls within its bounds is only tested, as is when else there is none. Those for Ints are compared with a model that has no rounding. Tests also show that no estimate spreads items over a bin that reaches an infinity, and that its estimates are those of a bin that's written as open.

### Both kinds of table

- Both tables are refused exactly when there are no bands, a band is empty or out of place, or a bin has a value in no band.
- Wherever the items lie, each is in just one band, and each row's true count and running total are within its bounds. Some placement reaches each of those bounds.
- An estimated table's rows add up to exactly the total, and some one placement of the items in their sources' bins gives all of them at once. That holds with limits or without.
- Without limits, an estimated table is none exactly when a band's edge cuts a bin that has no width.

Which bins have no width, such as the open-ended ones, is only tested. So is which of the possible tables is estimated, that it agrees with `estimate_value_at`, and that joining two bands adds their rows. Tests also show that a table is quick with many bins and many bands, if most bins meet few of them.

### Estimates with limits

- Limits move only a bin's open ends, and a float's infinite ones, to their own edges. An estimate refuses them exactly when a bin is left with no value.
- With limits, an estimate is still within the firm answer that the sources' own bins give. For a count or a rank, that rests on the check on every call that's described above.

It's only tested that an estimate with limits is the one that the sources would have given by writing those edges, and that a value which is known is still its own estimate.

### Spans and their text

- Each way of writing a span has just the values in the table above, and it's refused only for reversed edges or a NaN.
- A span's `low()`, `last()` and `high()` describe the values that it has. An included edge reads back as it was given, as does the high edge of `until` or `below`, and an open end reads as none.
- The edges that a span prints describe exactly the values that it has. A new span keeps the edges that you wrote, and the answer of `value_at` or `median` takes each from one of the bins.
- Two spans of a `Stepped` type are equal just when their `low()`, `last()` and `high()` are, whatever their wording.

The words of a span's text are only tested, as is all other printing. So is that sums, subtraction and tables keep a source's wording, and which wording is shown where sources differ.

### Types of edge

- For every type that comes with the traits, and not just those six, `least` is its least value, and a `Stepped` one's positions are in order, with no gaps. Of the Decimals, that's only proved here for `Decimal(2)`.

For a type of your own, your project's `stet prove` checks those same two things, and tests here show that it refuses an unsound one. The widths of the types that come with the traits are only tested, and nothing checks a `width_through` of your own.

### Panics

- `of`, `plus`, `minus`, `count_in`, `rank_of`, `value_at`, `median` and `table_in` never panic.

For any other call, the promises above hold if it returns. Making or reading a span, and estimating, aren't proved here never to panic. They keep any checks, as for overflow, that the compiler can't rule out.

## Changing the package

From this folder, `stet prove --thorough` checks the proofs, and `stet test --thorough --scripts` runs the tests. Releasing a program with each kind of edge takes minutes, so run `slow/kinds_of_edge.sh` and `slow/never_panics.sh` by hand. [AGENTS.md](AGENTS.md) says where things are, and what to know before you prune a proof.
