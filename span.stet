// Runs of consecutive values, which serve as bins, as the ranges asked about, and as answers.

import ./scale { HasLeast, Stepped, reaches_infinity, reaches_minus_infinity }

// The values from `start` up to but not including `end`, or from `start` on if there's no end.
//
// Every span is kept in this half-open form, since comparing edges then says exactly whether two
// spans share a value. With other forms, that depends on whether any value lies between two edges.
// The edges as they were written are kept beside it, for printing.
pub type Span<T: Ordered + Copy + Owned> {
  internal readonly start: T,
  internal readonly end: T?,
  internal readonly low_edge: LowEdge<T> = :at_start,
  // A high edge that was included. If it's T's greatest value, there's no `end`.
  ceiling: T? = none,
} where start == start and (end is none or end is some(edge) and edge == edge and start <= edge)
  claim if @low_edge is :open {
    every value: T { not (value < @start) }
  }
  claim if @end is none and @ceiling is some(last) {
    last == last and every value: T { not (last < value) }
  }
  claim @is_worded_truly()

// How a span's low edge was written. If it's open, the span starts at T's least value.
internal type LowEdge<T: Ordered + Copy + Owned> = open | at_start | over(T)

// Spans are equal however their edges were written, but an open end isn't an edge.
Span<T> is Equal {
  fn equals(self, other: Self) -> Bool {
    @start == other.start
      and @end == other.end
      and @is_open_below() == other.is_open_below()
      and @has_high_edge() == other.has_high_edge()
  }
}

pub type EdgeError = reversed | not_a_number

EdgeError is Shown {
  fn text(self) -> LogLine {
    match self {
      :reversed => "a span's low edge is above its high edge"
      :not_a_number => "NaN has no place in the order of values"
    }
  }
}

// The values from `low` up to but not including `high`. It's empty if they're equal.
pub fn Span.until(low: T, high: T) -> Span<T> fails EdgeError {
  claim succeeds == (not is_nan(low) and not is_nan(high) and low <= high)
  claim if succeeds {
    every value: T { result.has(value) == (low <= value < high) }
  }

  check_edges(low, high)
  Span { start: low, end: high }
}

// `low` and all the values above it.
pub fn Span.at_least(low: T) -> Span<T> fails EdgeError {
  claim fails == is_nan(low)
  claim if succeeds {
    every value: T { result.has(value) == (low <= value) }
  }

  if is_nan(low) { fail :not_a_number }
  Span { start: low, end: none }
}

// All the values below `high`.
pub fn Span.below<T: HasLeast>(high: T) -> Span<T> fails EdgeError {
  claim fails == is_nan(high)
  claim if succeeds {
    every value: T { result.has(value) == (value < high) }
  }

  Span { ..Span.until(T.least(), high), low_edge: :open }
}

// The values from `first` to `last`, including both.
pub fn Span.through<T: Stepped>(first: T, last: T) -> Span<T> fails EdgeError {
  claim succeeds == (not is_nan(first) and not is_nan(last) and first <= last)
  claim if succeeds {
    every value: T { result.has(value) == (first <= value <= last) }
  }

  check_edges(first, last)
  Span { start: first, end: next_value(last), ceiling: last }
}

// `last` and all the values below it.
pub fn Span.at_most<T: Stepped>(last: T) -> Span<T> fails EdgeError {
  claim fails == is_nan(last)
  claim if succeeds {
    every value: T { result.has(value) == (value <= last) }
  }

  Span { ..Span.through(T.least(), last), low_edge: :open }
}

// All the values above `low`.
pub fn Span.above<T: Stepped>(low: T) -> Span<T> fails EdgeError {
  claim fails == is_nan(low)
  claim if succeeds {
    every value: T { result.has(value) == (low < value) }
  }

  Span.at_least(low).without_start()
}

// The values above `low`, up to and including `last`.
pub fn Span.above_through<T: Stepped>(low: T, last: T) -> Span<T> fails EdgeError {
  claim succeeds == (not is_nan(low) and not is_nan(last) and low <= last)
  claim if succeeds {
    every value: T { result.has(value) == (low < value <= last) }
  }

  Span.through(low, last).without_start()
}

fn Span.without_start<T: Stepped>(self) -> Span<T> {
  proved require @low_edge is :at_start, @has_values()

  // Nothing is above a type's greatest value, so that leaves an empty span.
  start = next_value(@start) else return Span { ..self, end: @start, low_edge: :over(@start) }
  Span { ..self, start, low_edge: :over(@start) }
}

// From this span's low edge to the other's high edge.
internal fn Span.to_end_of(self, other: Span<T>) -> Span<T> {
  require other.ends_after(@start)

  // Assumed limits may be empty. Their wording is dropped, since u8's "over 255" starts at 255.
  Span {
    start: @start,
    end: other.end,
    low_edge: if @low_edge is :over(_) and @is_empty() { :at_start } else { @low_edge },
    ceiling: if other.is_empty() { none } else { other.ceiling },
  }
}

// Chooses between two wordings of one span, so that the order of a sum doesn't change its text. It
// takes both edges from the same one, so the result can be found in some source.
internal fn Span.in_first_wording(self, other: Span<T>) -> Span<T> {
  require self == other
  proved require @has_values()
  claim result == self

  if @wording_order() <= other.wording_order() { return self }
  Span { ..self, low_edge: other.low_edge, ceiling: other.ceiling }
}

// Half-open form comes first.
fn Span.wording_order(self) -> (Bool, Bool) { (@low_edge is :over(_), @ceiling is not none) }

// Gives each open end that edge of `limits`, and returns none if no value would be left. A float's
// infinite end moves too, but only inward, so that the span gains no value.
internal fn Span.limited_by<T: Stepped>(self, limits: Span<T>) -> Span<T>? {
  moves_low = @is_open_below() or (@start < limits.start and reaches_minus_infinity(@start))
  moves_high = not @has_high_edge()
    or (is_lower(limits.end, @end) and @last() is some(last) and reaches_infinity(last))
  lower = if moves_low { limits } else { self }
  upper = if moves_high { limits } else { self }
  if upper.ends_after(lower.start) { lower.to_end_of(upper) } else { none }
}

fn next_value<T: Stepped>(value: T) -> T? {
  proved require value == value
  claim every other: T { (value < other) == (result is some(next) and next <= other) }
  claim if result is some(next) { value < next }

  // Importers need this step for code that's generic.
  prove T.at_position(value.position()) == value
  T.at_position(try value.position().checked_add(1))
}

fn check_edges<T: Ordered>(low: T, high: T) fails EdgeError {
  if is_nan(low) or is_nan(high) { fail :not_a_number }
  if high < low { fail :reversed }
}

// This also finds a NaN inside a tuple or a record.
fn is_nan<T: Ordered>(value: T) -> Bool { value != value }

// The span's first value, or none if it's open below.
pub fn Span.low(self) -> T? {
  if @is_open_below() { none } else { @start }
}

// The first value past the span, or none if there isn't one, as when it's open above.
pub fn Span.high(self) -> T? { @end }

// The span's greatest value, or none if it's open above or empty.
pub fn Span.last<T: Stepped>(self) -> T? {
  claim (result is none) == (@is_empty() or @is_open_above())

  end = @end else return @ceiling
  if @is_empty() { none } else { T.at_position(end.position() - 1) }
}

pub fn Span.has(self, value: T) -> Bool { @start <= value and @ends_after(value) }

pub fn Span.is_empty(self) -> Bool {
  claim result == every value: T { not @has(value) }

  not @has(@start)
}

// Whether some value is in both spans.
pub fn Span.overlaps(self, other: Span<T>) -> Bool {
  claim result == any value: T { @has(value) and other.has(value) }

  later_start = if @start < other.start { other.start } else { @start }
  @has(later_start) and other.has(later_start)
}

// Whether all of this span's values are in `other`.
pub fn Span.is_within(self, other: Span<T>) -> Bool {
  claim result == every value: T {
    if @has(value) { other.has(value) }
  }

  if other.end is some(end) and @has(end) { return false }
  @is_empty() or other.has(@start)
}

internal fn Span.ends_after(self, value: T) -> Bool {
  end = @end else return true
  value < end
}

fn Span.is_open_below(self) -> Bool { @low_edge is :open }

fn Span.has_high_edge(self) -> Bool { @end is not none or @ceiling is not none }

internal spec fn Span.is_open_above(self) -> Bool { @end is none and @ceiling is none }

// The opposite of `is_empty`, for a `proved require`. If one of those calls code, an importer only
// supposes that it returns, and is then refused under `must not panic`. Even `<` here does that.
internal spec fn Span.has_values(self) -> Bool { @end != @start }

// An open end counts as above an edge at the type's greatest value.
internal fn Span.ends_before_end_of(self, other: Span<T>) -> Bool {
  if @end != other.end { return is_lower(@end, other.end) }
  @has_high_edge() and not other.has_high_edge()
}

// Compares high edges, where none is above every value.
fn is_lower<T: Ordered>(a: T?, b: T?) -> Bool {
  first = a else return false
  second = b else return true
  first < second
}

// The order that bins are listed in, with those that are open below first. Only equal spans tie.
internal fn Span.sorts_before(self, other: Span<T>) -> Bool {
  if @start != other.start { return @start < other.start }
  if @is_open_below() != other.is_open_below() { return @is_open_below() }
  @ends_before_end_of(other)
}

internal proof fn sorts_before_is_total<T: Ordered + Copy + Owned>(a: Span<T>, b: Span<T>) {
  claim not (a.sorts_before(b) and b.sorts_before(a))
  claim (a == b) == (not a.sorts_before(b) and not b.sorts_before(a))
}

internal proof fn sorts_before_is_transitive<T: Ordered + Copy + Owned>(
  a: Span<T>,
  b: Span<T>,
  c: Span<T>,
) {
  claim if a.sorts_before(b) and not c.sorts_before(b) { a.sorts_before(c) }
  claim if not b.sorts_before(a) and b.sorts_before(c) { a.sorts_before(c) }
}

// With nested lists for edges, an importer's prover only finds facts about order in a small lemma,
// such as the next five.
internal proof fn order_is_transitive<T: Ordered + Copy + Owned>(a: T, b: T, c: T) {
  claim if a <= b and b <= c { a <= c }
}

internal proof fn lower_values_are_before_the_end<T: Ordered + Copy + Owned>(
  span: Span<T>,
  lower: T,
  value: T,
) {
  claim if lower <= value and span.ends_after(value) { span.ends_after(lower) }
}

internal proof fn adjoining_spans_are_apart<T: Ordered + Copy + Owned>(a: Span<T>, b: Span<T>) {
  claim if a.end is some(end) and end == b.start {
    not a.ends_after(b.start) and a.start <= b.start
  }
}

internal proof fn sorted_spans_start_in_order<T: Ordered + Copy + Owned>(
  a: Span<T>,
  b: Span<T>,
  value: T,
) {
  claim if a.sorts_before(b) and b.start <= value { a.start <= value }
}

internal proof fn sorted_spans_end_in_order<T: Ordered + Copy + Owned>(
  a: Span<T>,
  b: Span<T>,
  value: T,
) {
  claim if not b.ends_before_end_of(a) and a.ends_after(value) { b.ends_after(value) }
}

Span<T: Ordered + Copy + Owned + Shown> is Shown {
  fn text(self) -> Text {
    match (@low_edge, @high_edge()) {
      (:at_start, :under(high)) => "{@start} to under {high}"
      (:at_start, :through(last)) => "{@start} through {last}"
      (:at_start, :open) => "{@start} and over"
      (:over(low), :under(high)) => "over {low} to under {high}"
      (:over(low), :through(last)) => "over {low} through {last}"
      (:over(low), :open) => "over {low}"
      (:open, :under(high)) => "under {high}"
      (:open, :through(last)) => "{last} and under"
      (:open, :open) => "any value"
    }
  }
}

internal type HighEdge<T: Ordered + Copy + Owned> = open | under(T) | through(T)

// How the span's high edge was written.
internal fn Span.high_edge(self) -> HighEdge<T> {
  if @ceiling is some(last) { return :through(last) }

  // A span that's over T's greatest value has an `end` that nobody wrote, to make it empty.
  if @low_edge is :over(low) and low == @start { return :open }
  if @end is some(high) { :under(high) } else { :open }
}

// Whether each written edge agrees with `start` or `end`. Importers prove this again for their own
// types, and taking the edges apart lets them do that without knowing how those are ordered.
spec fn Span.is_worded_truly(self) -> Bool {
  if not @ends_after(@start) { return @is_described_by_its_text() }
  not (@low_edge is :over(low) and not is_just_past(@start, low))
    and not (@ceiling is some(last) and not is_just_past(@end, last))
}

// Whether `next` is the first value above `value`, or is none because there isn't one.
spec fn is_just_past<T: Ordered + Copy + Owned>(next: T?, value: T) -> Bool {
  opaque

  value == value and every other: T { (value < other) == (next is some(first) and first <= other) }
}

// Whether the edges that are printed describe exactly the values that it has.
internal spec fn Span.is_described_by_its_text(self) -> Bool {
  opaque

  every value: T {
    if value == value { @has(value) == @is_within_written_edges(value) }
  }
}

spec fn Span.is_within_written_edges(self, value: T) -> Bool {
  passes_low = match @low_edge {
    :open => true
    :at_start => @start <= value
    :over(low) => low < value
  }

  passes_high = match @high_edge() {
    :open => true
    :under(high) => value < high
    :through(last) => value <= last
  }

  passes_low and passes_high
}
