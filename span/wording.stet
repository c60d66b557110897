// How a span's edges were written, which changes only its text.

part of span

// How a span's low edge was written. If it's open, the span starts at T's least value.
internal type LowEdge<T: Ordered + Copy + Owned> = open | at_start | over(T)

internal type HighEdge<T: Ordered + Copy + Owned> = open | under(T) | through(T)

// How the span's high edge was written.
internal fn Span.high_edge(self) -> HighEdge<T> {
  if @ceiling is some(last) { return :through(last) }

  // A span that's over T's greatest value has an `end` that nobody wrote, to make it empty.
  if @low_edge is :over(low) and low == @start { return :open }
  if @end is some(high) { :under(high) } else { :open }
}

// The same span as `to_end_of`, with each edge worded as it was there. An empty span's wording
// could be untrue of the result, since u8's "over 255" starts at 255.
internal fn Span.worded_to_end_of(self, other: Span<T>) -> Span<T> {
  // As a `proved require`, this would refuse an importer that forbids panics and has lists or
  // records of floats for edges, even if it used `has_values`.
  require other.ends_after(@start), not @is_empty(), not other.is_empty()
  claim result.high_edge() == other.high_edge()

  // This span's low edge can't hide a high one.
  proof wording_is_plain(self)

  // Nor did the other's.
  proof wording_is_plain(other)
  Span { start: @start, end: other.end, low_edge: @low_edge, ceiling: other.ceiling }
}

// Chooses between two wordings of one span, so that the order of a sum doesn't change its text. It
// takes both edges from the same one, so the result can be found in some source.
internal fn Span.in_first_wording(self, other: Span<T>) -> Span<T> {
  require self == other
  proved require @has_values()
  claim result == self

  if @wording_order() <= other.wording_order() { return self }
  Span { ..self, low_edge: other.low_edge, ceiling: other.ceiling }
}

// Half-open form comes first.
fn Span.wording_order(self) -> (Bool, Bool) { (@low_edge is :over(_), @ceiling is not none) }

// Whether each written edge agrees with `start` or `end`. Importers prove this again for their own
// types, and taking the edges apart lets them do that without knowing how those are ordered.
spec fn Span.is_worded_truly(self) -> Bool {
  if not @has_values() { return @is_described_by_its_text() }
  not (@low_edge is :over(low) and not is_just_past(@start, low))
    and not (@ceiling is some(last) and not is_just_past(@end, last))
}

// Whether `next` is the first value above `value`, or is none because there isn't one.
spec fn is_just_past<T: Ordered + Copy + Owned>(next: T?, value: T) -> Bool {
  opaque

  value == value and every other: T { (value < other) == (next is some(first) and first <= other) }
}

// Whether the edges that are printed describe exactly the values that it has.
internal spec fn Span.is_described_by_its_text(self) -> Bool {
  opaque

  every value: T {
    if value == value { @has(value) == @is_within_written_edges(value) }
  }
}

spec fn Span.is_within_written_edges(self, value: T) -> Bool {
  passes_low = match @low_edge {
    :open => true
    :at_start => @start <= value
    :over(low) => low < value
  }

  passes_high = match @high_edge() {
    :open => true
    :under(high) => value < high
    :through(last) => value <= last
  }

  passes_low and passes_high
}
