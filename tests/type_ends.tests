// Compares the answers with a model of all placements, for many types and each form of span, with
// edges at and next to each type's least and greatest values.
//
// The model works on places from 0 to 8, which stand for nine values of a type: its three least,
// three neighbors in the middle, and its three greatest. Places -1 and 9 are beyond the type, and
// only an open end reaches them.

import bins { Bin, Bounds, Counts, HasLeast, Span, Stepped }
import time { Date }

// The places that can be edges. Both neighbors of each are places too, so the nine values behave as
// the whole type does.
table Landmark | place: Int {
  least        | 0
  second       | 1
  middle       | 4
  second_last  | 7
  greatest     | 8
}

type Form =
  | until(Landmark, Landmark)
  | through(Landmark, Landmark)
  | above_through(Landmark, Landmark)
  | at_least(Landmark)
  | above(Landmark)
  | below(Landmark)
  | at_most(Landmark)

// The bin of each item.
type Items = List<Form> where it.size <= 3

fn in_order(a: Landmark, b: Landmark) -> (Int, Int) {
  (min(a.place, b.place), max(a.place, b.place))
}

fn Form.holds(self, place: Int) -> Bool {
  match self {
    :until(a, b) => in_order(a, b).0 <= place < in_order(a, b).1
    :through(a, b) => in_order(a, b).0 <= place <= in_order(a, b).1
    :above_through(a, b) => in_order(a, b).0 < place <= in_order(a, b).1
    :at_least(edge) => place >= edge.place
    :above(edge) => place > edge.place
    :below(edge) => place < edge.place
    :at_most(edge) => place <= edge.place
  }
}

fn Form.span<T: Stepped>(self, values: [T]) -> Span<T> {
  match self {
    :until(a, b) => Span<T>.until(values[in_order(a, b).0], values[in_order(a, b).1])
    :through(a, b) => Span<T>.through(values[in_order(a, b).0], values[in_order(a, b).1])
    :above_through(a, b) =>
      Span<T>.above_through(values[in_order(a, b).0], values[in_order(a, b).1])
    :at_least(edge) => Span<T>.at_least(values[edge.place])
    :above(edge) => Span<T>.above(values[edge.place])
    :below(edge) => Span<T>.below(values[edge.place])
    :at_most(edge) => Span<T>.at_most(values[edge.place])
  }
}

fn places(first: Int, last: Int) -> List<Int> { List.filled_by(last - first + 1, at => first + at) }

fn Form.is_empty(self) -> Bool { not places(0, 8).any(place => @holds(place)) }

// The lowest and highest places that a bin reaches.
fn Form.ends(self) -> (Int, Int) {
  reached = places(-1, 9).filter(place => @holds(place))
  (reached[0], reached[reached.size - 1])
}

// The text of a span that has one form's low edge and another's high edge.
fn expected_text<T: Shown>(lower: Form, upper: Form, values: [T]) -> Text {
  (low, if_open_above) = match lower {
    :until(a, b) | :through(a, b) => ("{values[in_order(a, b).0]}", " and over")
    :above_through(a, b) => ("over {values[in_order(a, b).0]}", "")
    :at_least(edge) => ("{values[edge.place]}", " and over")
    :above(edge) => ("over {values[edge.place]}", "")
    :below(_) | :at_most(_) => ("", "")
  }

  (high, is_included) = match upper {
    :until(a, b) => (in_order(a, b).1, false)
    :through(a, b) | :above_through(a, b) => (in_order(a, b).1, true)
    :below(edge) => (edge.place, false)
    :at_most(edge) => (edge.place, true)
    :at_least(_) | :above(_) => return if low == "" { "any value" } else { low + if_open_above }
  }

  match (low, is_included) {
    ("", false) => "under {values[high]}"
    ("", true) => "{values[high]} and under"
    (_, false) => "{low} to under {values[high]}"
    (_, true) => "{low} through {values[high]}"
  }
}

table precedence(form: Form) -> Int {
  :until(_, _) or :at_least(_) or :below(_)  => 0
  :through(_, _) or :above(_) or :at_most(_) => 1
  :above_through(_, _)                       => 2
}

// The bin of each item as it's listed, where forms with the same ends are one bin.
fn listed(items: [Form]) -> List<Form> {
  preferred = items.sorted_by(precedence)
  items
    .map(item => preferred.filter(other => other.ends() == item.ends())[0])
    .sorted_by(item => item.ends())
}

// Each way to put the items at these places, sorted.
fn placements(items: [Form], allowed: [Int]) -> List<List<Int>> {
  var found: List<List<Int>> = [[]]
  for item in items {
    choices = allowed.filter(place => item.holds(place))
    found = found.flat_map(placed => choices.map(place => placed + [place]))
  }

  found.map(placed => placed.sorted())
}

// The places that an item or a median can take, and how far open ends let it reach. `lower` and
// `upper` are the bins that its edges come from.
data Reach { places: List<Int>, lowest: Int, highest: Int, lower: Form, upper: Form }

data Model {
  items: List<Form>,
  bins: List<Form>,
  range: Form,
  count: Bounds,
  ranks: List<Bounds>,  // One for each place.
  at_ranks: List<Reach>,
  median: Reach?,
}

fn extremes(counts: [Int]) -> Bounds {
  Bounds { least: counts.sorted()[0], most: counts.sorted()[counts.size - 1] }
}

fn reach(items: [Form], real: [List<Int>], extended: [List<Int>], first: Int, last: Int) -> Reach {
  Reach {
    places: places(0, 8)
      .filter(place => real.any(placed => placed[first] <= place <= placed[last])),
    lowest: extended.map(placed => placed[first]).min() else panic("there's a placement"),
    highest: extended.map(placed => placed[last]).max() else panic("there's a placement"),
    lower: listed(items)[first],
    upper: listed(items).sorted_by(item => item.ends().1)[last],
  }
}

fn model_of(forms: [Form], range: Form) -> Model {
  items = forms.filter(form => not form.is_empty())
  real = placements(items, places(0, 8))
  extended = placements(items, places(-1, 9))
  size = items.size
  var bins = listed(items)
  bins.dedup()
  Model {
    items,
    bins,
    range,
    count: extremes(real.map(placed => Int(placed.count(place => range.holds(place))))),
    ranks: places(0, 8)
      .map(at => extremes(real.map(placed => Int(placed.count(place => place < at))))),
    at_ranks: List.filled_by(size, rank => reach(items, real, extended, rank, rank)),
    median: if size > 0 { reach(items, real, extended, (size - 1) / 2, size / 2) } else { none },
  }
}

fn check_span<T: Stepped + Shown>(answer: Span<T>?, expected: Reach?, values: [T]) {
  expect (answer is none) == (expected is none)
  span = answer else return
  Reach { places: reached, lowest, highest, lower, upper } = expected else return
  expect places(0, 8).filter(place => span.has(values[place])) == reached
  expect span.low() == values.get(lowest)
  expect span.last() == values.get(highest)
  expect span.high() == values.get(highest + 1)
  expect lower.ends().0 == lowest and upper.ends().1 == highest
  expect "{span}" == expected_text(lower, upper, values)
}

fn Model.check<T: Stepped + Shown>(self, values: [T]) {
  counts = Counts.of(@items.map(item => Bin(item.span(values), 1)))
  expect counts.count_in(@range.span(values)) == @count
  expect @range.span(values).is_empty() == @range.is_empty()
  expect "{@range.span(values)}" == expected_text(@range, @range, values)
  expect counts.bins.map(bin => "{bin.span}") == @bins.map(bin => expected_text(bin, bin, values))
  for place, value in values { expect counts.rank_of(value) == @ranks[place] }
  for rank, expected in @at_ranks { check_span(counts.value_at(rank), expected, values) }
  check_span(counts.median(), @median, values)
}

const bytes: List<u8> = [0, 1, 2, 126, 127, 128, 253, 254, 255]

test "integers agree with all placements" (items: Items, range: Form) {
  model = model_of(items, range)
  model.check(bytes)
  model.check<i8>([-128, -127, -126, -1, 0, 1, 125, 126, 127])
  (low, high, top) = (Int.min_value(), Int.max_value(), u64.max_value())
  model.check<Int>([low, low + 1, low + 2, -1, 0, 1, high - 2, high - 1, high])
  model.check<u64>([0, 1, 2, top / 2 - 1, top / 2, top / 2 + 1, top - 2, top - 1, top])
}

test "floats agree with all placements" (items: Items, range: Form) {
  model = model_of(items, range)
  (end, top) = (F64.infinity(), F64.max_value())
  near = top.nextafter(0.0)
  for middle in [0.0, -0.0, 0.1] {
    (under, over) = (middle.nextafter(-end), middle.nextafter(end))
    model.check<F64>([-end, -top, -near, under, middle, over, near, top, end])
  }

  (end32, top32, tiny) = (F32.infinity(), F32.max_value(), F32.from_bits(1))
  near32 = top32.nextafter(0.0)
  model.check<F32>([-end32, -top32, -near32, -tiny, 0.0, tiny, near32, top32, end32])
}

type Usd = Decimal(2)
type Stars = Int where 1 <= it <= 9

Stars is HasLeast, Stepped {
  fn least() -> Stars { 1 }
  fn position(self) -> i128 { self }
  fn at_position(position: i128) -> Stars? { Stars.of(position) }
  fn width_through(self, last: Stars) -> F64 { @steps_through(last) }
}

test "money, dates and a user's type agree with all placements" (items: Items, range: Form) {
  model = model_of(items, range)
  model.check<Stars>([1, 2, 3, 4, 5, 6, 7, 8, 9])
  (low, high) = (Int.min_value(), Int.max_value())
  cents = [low, low + 1, low + 2, -1, 0, 1, high - 2, high - 1, high]
  model.check(cents.map(units => Usd.units(units)))
  days = "0000-01-01 0000-01-02 0000-01-03 2028-02-28 2028-02-29 2028-03-01 9999-12-29 9999-12-30 9999-12-31"
  model.check(days.words().map(day => Date.parse(day) else panic("that's a date")))
}

fn all_forms() -> List<Form> {
  var forms = List<Form>()
  for a in Landmark.all {
    forms.extend([:at_least(a), :above(a), :below(a), :at_most(a)])
    for b in Landmark.all.filter(b => a.place <= b.place) {
      forms.extend([:until(a, b), :through(a, b), :above_through(a, b)])
    }
  }

  forms
}

test "every pair of bins of bytes agrees with all placements" {
  forms = all_forms()
  for at, first in forms {
    for second in forms[at..] { model_of([first, second], second).check(bytes) }
  }
}
