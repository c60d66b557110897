// A span's text is made of its `low_edge` and `high_edge()`, so these have to be ones that somebody
// wrote, and have to describe its values.

part of proved

pub proof fn text_describes_the_values<T: HasLeast>(span: Span<T>) {
  claim span.is_described_by_its_text()
}

pub proof fn edges_are_kept_as_written<T: HasLeast>(low: T, high: T) {
  require low <= high
  claim prints_from(Span.until(low, high), low)
    and Span.until(low, high).high_edge() == :under(high)
  claim prints_from(Span.at_least(low), low) and Span.at_least(low).high_edge() == :open
  claim Span.below(high).low_edge == :open and Span.below(high).high_edge() == :under(high)
}

pub proof fn inclusive_edges_are_kept_as_written<T: Stepped>(low: T, last: T) {
  require low <= last
  claim prints_from(Span.through(low, last), low)
  claim Span.through(low, last).high_edge() == :through(last)
  claim Span.above_through(low, last).low_edge == :over(low)
  claim Span.above_through(low, last).high_edge() == :through(last)
  claim Span.above(low).low_edge == :over(low) and Span.above(low).high_edge() == :open
  claim Span.at_most(last).low_edge == :open and Span.at_most(last).high_edge() == :through(last)
}

spec fn prints_from<T: HasLeast>(span: Span<T>, low: T) -> Bool {
  span.low_edge == :at_start and span.start == low
}

pub proof fn answers_print_edges_of_bins<T: HasLeast>(counts: Counts<T>, rank: Int) {
  claim if counts.value_at(rank) is some(span) { has_edges_from(span, counts.bins) }
  claim if counts.median() is some(span) { has_edges_from(span, counts.bins) }
}

// Wording plays no part in `==`, so what a span reads as can stand in for it as a key.
pub proof fn equal_if_they_read_alike<T: Stepped>(a: Span<T>, b: Span<T>) {
  claim (a == b) == (a.low() == b.low() and a.last() == b.last() and a.high() == b.high())
}
