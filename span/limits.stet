// What assumed limits do to one bin's span.

part of span

// Gives each open end that edge of `limits`, and returns none if no value would be left. A float's
// infinite end moves too, but only inward, so that the span gains no value.
internal fn Span.limited_by<T: Stepped>(self, limits: Span<T>) -> Span<T>? {
  moves_low = @is_open_below() or (@start < limits.start and reaches_minus_infinity(@start))
  moves_high = not @has_high_edge()
    or (is_lower(limits.end, @end) and @last() is some(last) and reaches_infinity(last))
  lower = if moves_low { limits } else { self }
  upper = if moves_high { limits } else { self }
  if not upper.ends_after(lower.start) { return none }

  // The result is never printed, so it takes the edges without their wording. That of empty limits
  // could be untrue of it, since u8's "over 255" starts at 255.
  Span {
    start: lower.start,
    end: upper.end,
    low_edge: if lower.is_open_below() { :open } else { :at_start },
    ceiling: if upper.end is none { upper.ceiling } else { none },
  }
}
