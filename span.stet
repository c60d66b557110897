// Runs of consecutive values, which serve as bins, as the ranges asked about, and as answers.

part span/wording, span/printing, span/order, span/limits, lemmas/span

import ./scale { HasLeast, Stepped, reaches_infinity, reaches_minus_infinity }

// The values from `start` up to but not including `end`, or from `start` on if there's no end.
//
// Every span is kept in this half-open form, since comparing edges then says exactly whether two
// spans share a value. With other forms, that depends on whether any value lies between two edges.
// The edges as they were written are kept beside it, for printing.
pub type Span<T: Ordered + Copy + Owned> {
  internal readonly start: T,
  internal readonly end: T?,
  internal readonly low_edge: LowEdge<T> = :at_start,
  // A high edge that was included. If it's T's greatest value, there's no `end`.
  ceiling: T? = none,
} where start == start and (end is none or end is some(edge) and edge == edge and start <= edge)
  claim if @low_edge is :open {
    every value: T { not (value < @start) }
  }
  claim if @end is none and @ceiling is some(last) {
    last == last and every value: T { not (last < value) }
  }
  claim @is_worded_truly()

// Spans are equal however their edges were written, but an open end isn't an edge.
Span<T> is Equal {
  fn equals(self, other: Self) -> Bool {
    @start == other.start
      and @end == other.end
      and @is_open_below() == other.is_open_below()
      and @has_high_edge() == other.has_high_edge()
  }
}

pub type EdgeError = reversed | not_a_number

EdgeError is Shown {
  fn text(self) -> LogLine {
    match self {
      :reversed => "a span's low edge is above its high edge"
      :not_a_number => "NaN has no place in the order of values"
    }
  }
}

// The values from `low` up to but not including `high`. It's empty if they're equal.
pub fn Span.until(low: T, high: T) -> Span<T> fails EdgeError {
  claim succeeds == (not is_nan(low) and not is_nan(high) and low <= high)
  claim if succeeds {
    every value: T { result.has(value) == (low <= value < high) }
  }

  check_edges(low, high)
  Span { start: low, end: high }
}

// `low` and all the values above it.
pub fn Span.at_least(low: T) -> Span<T> fails EdgeError {
  claim fails == is_nan(low)
  claim if succeeds {
    every value: T { result.has(value) == (low <= value) }
  }

  if is_nan(low) { fail :not_a_number }
  Span { start: low, end: none }
}

// All the values below `high`.
pub fn Span.below<T: HasLeast>(high: T) -> Span<T> fails EdgeError {
  claim fails == is_nan(high)
  claim if succeeds {
    every value: T { result.has(value) == (value < high) }
  }

  Span { ..Span.until(T.least(), high), low_edge: :open }
}

// The values from `first` to `last`, including both.
pub fn Span.through<T: Stepped>(first: T, last: T) -> Span<T> fails EdgeError {
  claim succeeds == (not is_nan(first) and not is_nan(last) and first <= last)
  claim if succeeds {
    every value: T { result.has(value) == (first <= value <= last) }
  }

  check_edges(first, last)
  Span { start: first, end: next_value(last), ceiling: last }
}

// `last` and all the values below it.
pub fn Span.at_most<T: Stepped>(last: T) -> Span<T> fails EdgeError {
  claim fails == is_nan(last)
  claim if succeeds {
    every value: T { result.has(value) == (value <= last) }
  }

  Span { ..Span.through(T.least(), last), low_edge: :open }
}

// All the values above `low`.
pub fn Span.above<T: Stepped>(low: T) -> Span<T> fails EdgeError {
  claim fails == is_nan(low)
  claim if succeeds {
    every value: T { result.has(value) == (low < value) }
  }

  Span.at_least(low).without_start()
}

// The values above `low`, up to and including `last`.
pub fn Span.above_through<T: Stepped>(low: T, last: T) -> Span<T> fails EdgeError {
  claim succeeds == (not is_nan(low) and not is_nan(last) and low <= last)
  claim if succeeds {
    every value: T { result.has(value) == (low < value <= last) }
  }

  Span.through(low, last).without_start()
}

fn Span.without_start<T: Stepped>(self) -> Span<T> {
  proved require @low_edge is :at_start, @has_values()

  // Nothing is above a type's greatest value, so that leaves an empty span.
  start = next_value(@start) else return Span { ..self, end: @start, low_edge: :over(@start) }
  Span { ..self, start, low_edge: :over(@start) }
}

// From this span's low edge to the other's high edge, whatever their wording.
internal fn Span.to_end_of(self, other: Span<T>) -> Span<T> {
  require other.ends_after(@start)

  Span {
    start: @start,
    end: other.end,
    low_edge: if @is_open_below() { :open } else { :at_start },
    ceiling: if other.end is none { other.ceiling } else { none },
  }
}

fn next_value<T: Stepped>(value: T) -> T? {
  proved require value == value
  claim every other: T { (value < other) == (result is some(next) and next <= other) }
  claim if result is some(next) { value < next }

  // The value has a place in its type's numbering.
  proof position_leads_back(value)
  T.at_position(try value.position().checked_add(1))
}

fn check_edges<T: Ordered>(low: T, high: T) fails EdgeError {
  if is_nan(low) or is_nan(high) { fail :not_a_number }
  if high < low { fail :reversed }
}

// This also finds a NaN inside a tuple or a record.
fn is_nan<T: Ordered>(value: T) -> Bool { value != value }

// The span's first value, or none if it's open below.
pub fn Span.low(self) -> T? {
  if @is_open_below() { none } else { @start }
}

// The first value past the span, or none if there isn't one, as when it's open above.
pub fn Span.high(self) -> T? { @end }

// The span's greatest value, or none if it's open above or empty.
pub fn Span.last<T: Stepped>(self) -> T? {
  claim (result is none) == (@is_empty() or @is_open_above())

  end = @end else return @ceiling

  // Unless the span is empty, the position before its end has a value.
  proof some_value_is_just_below(@start, end)
  if @is_empty() { none } else { T.at_position(end.position() - 1) }
}

pub fn Span.has(self, value: T) -> Bool { @start <= value and @ends_after(value) }

pub fn Span.is_empty(self) -> Bool {
  claim result == every value: T { not @has(value) }

  not @has(@start)
}

// Stands for `not is_empty()` in the only two places where an importer's proofs can't use that:
// - Span's own claims, since the claim on `is_empty` rests on those.
// - A `proved require`. If one calls code, an importer only supposes that it returns, and is then
//   refused under `must not panic`. Even `<` here does that.
internal spec fn Span.has_values(self) -> Bool { @end != @start }

// Whether some value is in both spans.
pub fn Span.overlaps(self, other: Span<T>) -> Bool {
  claim result == any value: T { @has(value) and other.has(value) }

  later_start = if @start < other.start { other.start } else { @start }
  @has(later_start) and other.has(later_start)
}

// Whether all of this span's values are in `other`.
pub fn Span.is_within(self, other: Span<T>) -> Bool {
  claim result == every value: T {
    if @has(value) { other.has(value) }
  }

  if other.end is some(end) and @has(end) { return false }
  @is_empty() or other.has(@start)
}

internal fn Span.ends_after(self, value: T) -> Bool {
  end = @end else return true
  value < end
}

fn Span.is_open_below(self) -> Bool { @low_edge is :open }

fn Span.has_high_edge(self) -> Bool { @end is not none or @ceiling is not none }

internal spec fn Span.is_open_above(self) -> Bool { @end is none and @ceiling is none }
