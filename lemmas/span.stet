// Lemmas about the order of spans and their edges. With nested lists for edges, an importer's
// prover only finds such facts in lemmas as small as these.
//
// Pruning can remove steps that only importers need. AGENTS.md says what to run afterward.

part of span

internal proof fn sorts_before_is_total<T: Ordered + Copy + Owned>(a: Span<T>, b: Span<T>) {
  claim not (a.sorts_before(b) and b.sorts_before(a))
  claim (a == b) == (not a.sorts_before(b) and not b.sorts_before(a))
}

internal proof fn sorts_before_is_transitive<T: Ordered + Copy + Owned>(
  a: Span<T>,
  b: Span<T>,
  c: Span<T>,
) {
  claim if a.sorts_before(b) and not c.sorts_before(b) { a.sorts_before(c) }
  claim if not b.sorts_before(a) and b.sorts_before(c) { a.sorts_before(c) }
}

internal proof fn order_is_transitive<T: Ordered + Copy + Owned>(a: T, b: T, c: T) {
  claim if a <= b and b <= c { a <= c }
}

internal proof fn lower_values_are_before_the_end<T: Ordered + Copy + Owned>(
  span: Span<T>,
  lower: T,
  value: T,
) {
  claim if lower <= value and span.ends_after(value) { span.ends_after(lower) }
}

// A span that has values, and ends no later than another, starts before that one ends.
internal proof fn starts_before_a_later_end<T: Ordered + Copy + Owned>(
  span: Span<T>,
  other: Span<T>,
) {
  require not span.is_empty()
  claim other.ends_after(span.start) or (other.end is some(end) and span.ends_after(end))

  if other.end is some(end) {
    // If the other has ended by the span's start, then the span goes on past that end.
    lower_values_are_before_the_end(span, end, span.start)
  }
}

// If `a` has ended by the start of `b`, then `b` ends after any start that `a` does.
internal proof fn later_span_ends_later<T: Ordered + Copy + Owned>(
  a: Span<T>,
  b: Span<T>,
  span: Span<T>,
) {
  require not a.ends_after(b.start), not b.is_empty(), a.ends_after(span.start)
  claim b.ends_after(span.start)

  // The span starts sooner than `b` does, or `a` would have ended by then too.
  lower_values_are_before_the_end(a, b.start, span.start)

  // And `b` ends after its own start.
  lower_values_are_before_the_end(b, span.start, b.start)
}

internal proof fn adjoining_spans_are_apart<T: Ordered + Copy + Owned>(a: Span<T>, b: Span<T>) {
  claim if a.end is some(end) and end == b.start {
    not a.ends_after(b.start) and a.start <= b.start
  }
}

// Where `a` ends just as `b` starts, another span compares alike with either edge.
internal proof fn shared_edge_compares_alike<T: Ordered + Copy + Owned>(
  a: Span<T>,
  b: Span<T>,
  span: Span<T>,
) {
  claim if a.end is some(end) and end == b.start {
    a.ends_after(span.start) != (b.start <= span.start)
      and span.ends_after(end) == span.ends_after(b.start)
  }
}

internal proof fn sorted_spans_start_in_order<T: Ordered + Copy + Owned>(
  a: Span<T>,
  b: Span<T>,
  value: T,
) {
  claim if a.sorts_before(b) and b.start <= value { a.start <= value }
}

internal proof fn sorted_spans_end_in_order<T: Ordered + Copy + Owned>(
  a: Span<T>,
  b: Span<T>,
  value: T,
) {
  claim if not b.ends_before_end_of(a) and a.ends_after(value) { b.ends_after(value) }
}

internal proof fn later_span_ends_after_start<T: Ordered + Copy + Owned>(a: Span<T>, b: Span<T>) {
  claim if a.sorts_before(b) and not b.is_empty() { b.ends_after(a.start) }

  // The later span starts no sooner.
  sorted_spans_start_in_order(a, b, b.start)

  // It ends after its own start, and so after any value below that.
  lower_values_are_before_the_end(b, a.start, b.start)
}

// Only an empty span is "over" its own start, and no written edge is a NaN.
proof fn wording_is_plain<T: Ordered + Copy + Owned>(span: Span<T>) {
  require span.has_values()
  claim not (span.low_edge is :over(low) and low == span.start)
  claim if span.ceiling is some(last) { last == last }

  if span.low_edge is :over(low) {
    // The span starts just past that edge.
    next_value_differs(span.start, low)
  }
}

proof fn next_value_differs<T: Ordered + Copy + Owned>(next: T, value: T) {
  require next == next, is_just_past(next, value)
  claim value < next and value != next by {
    // Its rule holds for `next` itself.
    unfold is_just_past(next, value)
  }
}

proof fn some_value_is_just_below<T: Stepped>(start: T, end: T) {
  require start == start, end == end
  claim if start < end {
    start.position() < end.position() and T.at_position(end.position() - 1) is not none
  }

  // The start has a place in the numbering.
  position_leads_back(start)

  // So does the end, and none between them is skipped.
  position_leads_back(end)
}

// In an importer's generic code, this is only known from the claims on `Stepped`.
proof fn position_leads_back<T: Stepped>(value: T) {
  require value == value
  claim T.at_position(value.position()) == value
}
