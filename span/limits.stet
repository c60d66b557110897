// What assumed limits do to one bin's span.

part of span

// Gives each open end that edge of `limits`, and returns none if no value would be left. A float's
// infinite end moves too, but only inward, so that the span gains no value.
internal fn Span.limited_by<T: Stepped>(self, limits: Span<T>) -> Span<T>? {
  moves_low = @is_open_below() or (@start < limits.start and reaches_minus_infinity(@start))
  moves_high = not @has_high_edge()
    or (is_lower(limits.end, @end) and @last() is some(last) and reaches_infinity(last))
  lower = if moves_low { limits } else { self }
  upper = if moves_high { limits } else { self }
  if upper.ends_after(lower.start) { lower.to_end_of(upper) } else { none }
}
