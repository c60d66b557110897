// The words for each way of writing a span's edges.

part of span

Span<T: Ordered + Copy + Owned + Shown> is Shown {
  fn text(self) -> Text {
    match (@low_edge, @high_edge()) {
      (:at_start, :under(high)) => "{@start} to under {high}"
      (:at_start, :through(last)) => "{@start} through {last}"
      (:at_start, :open) => "{@start} and over"
      (:over(low), :under(high)) => "over {low} to under {high}"
      (:over(low), :through(last)) => "over {low} through {last}"
      (:over(low), :open) => "over {low}"
      (:open, :under(high)) => "under {high}"
      (:open, :through(last)) => "{last} and under"
      (:open, :open) => "any value"
    }
  }
}
