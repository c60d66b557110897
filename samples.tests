// Data that the tests share.

import ./bins { Bin, Counts, Span }

pub fn by_decade() -> Counts<Int> {
  Counts.of([
    Bin(Span.below(20), 10),
    Bin(Span.until(20, 30), 40),
    Bin(Span.until(30, 40), 30),
    Bin(Span.at_least(40), 20),
  ])
}

pub fn by_life_stage() -> Counts<Int> {
  Counts.of([Bin(Span.until(18, 25), 14), Bin(Span.until(25, 40), 30), Bin(Span.at_least(40), 6)])
}

pub fn surveys() -> Counts<Int> { by_decade().plus(by_life_stage()) }

// Bands that have every Int, and are divided at these edges, which may come in any order.
pub fn bands_at(edges: [Int]) -> List<Span<Int>> {
  cuts = Set.of(edges).keys().sorted()
  inner = List.filled_by(cuts.size - 1, at => Span.until(cuts[at], cuts[at + 1]))
  [Span.below(cuts[0])] + inner + [Span.at_least(cuts[cuts.size - 1])]
}

// With so few edges, generated spans often touch, overlap and repeat.
pub type Edge = Int where 1 <= it <= 5
pub type Shape = closed(Edge, Edge) | below(Edge) | at_least(Edge)
pub type SmallCount = Int where 0 <= it <= 9
pub type Row = (Shape, SmallCount)

pub fn span_of(shape: Shape) -> Span<Int> {
  match shape {
    :closed(a, b) => Span<Int>.until(min(a, b), max(a, b) + 1)
    :below(edge) => Span<Int>.below(edge)
    :at_least(edge) => Span<Int>.at_least(edge)
  }
}

pub fn counts_of(rows: [Row]) -> Counts<Int> {
  Counts.of(rows.map(((shape, count)) => Bin(span_of(shape), count)))
}

pub type Cut = Int where 0 <= it <= 7
pub type Cuts = List<Cut> where 1 <= it.size <= 5
