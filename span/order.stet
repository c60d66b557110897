// The two orders that bins are sorted in: by both edges, and by their high edges alone.

part of span

// The order that bins are listed in, with those that are open below first. Only equal spans tie.
internal fn Span.sorts_before(self, other: Span<T>) -> Bool {
  if @start != other.start { return @start < other.start }
  if @is_open_below() != other.is_open_below() { return @is_open_below() }
  @ends_before_end_of(other)
}

// An open end counts as above an edge at the type's greatest value.
internal fn Span.ends_before_end_of(self, other: Span<T>) -> Bool {
  if @end != other.end { return is_lower(@end, other.end) }
  @has_high_edge() and not other.has_high_edge()
}

// Compares high edges, where none is above every value.
fn is_lower<T: Ordered>(a: T?, b: T?) -> Bool {
  first = a else return false
  second = b else return true
  first < second
}
