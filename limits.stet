// Estimates that suppose how far the open-ended bins go.

part of bins

// Counts, with a guess at their limits. It gives only estimates, so that nothing which rests on the
// guess can be taken for firm.
pub type Assumed<T: Stepped> { counts: Counts<T>, limits: Span<T> }

// The limits leave no value in the occupied bin that a source gave as `span`.
pub data OutsideLimits<T: Ordered + Copy + Owned> { span: Span<T> }

OutsideLimits<T: Ordered + Copy + Owned + Shown> is Shown {
  fn text(self) -> LogLine { "the assumed limits leave no value in the bin {@span}" }
}

// For estimates in which each open or infinite end of a bin is taken to have that edge of `limits`.
// Any other edge that a source gave stands, even beyond them.
pub fn Counts.assuming<T: Stepped>(take self, take limits: Span<T>) -> Assumed<T> {
  Assumed { counts: self, limits }
}

pub fn Assumed.estimate_count_in(self, range: Span<T>) -> F64? fails OutsideLimits<T> {
  claim succeeds == @leaves_values()
  claim if succeeds and result is some(estimate) {
    @limited_counts().count_in(range).allows(estimate)
  }

  @limited_counts().estimate_count_in(range)
}

pub fn Assumed.estimate_rank_of(self, value: T) -> F64? fails OutsideLimits<T> | EdgeError {
  claim succeeds == (@leaves_values() and value == value)
  claim if succeeds and result is some(estimate) {
    @limited_counts().rank_of(value).allows(estimate)
  }

  @limited_counts().estimate_rank_of(value)
}

pub fn Assumed.estimate_value_at(self, rank: Int) -> T? fails OutsideLimits<T> {
  claim succeeds == @leaves_values()

  @limited_counts().estimate_value_at(rank)
}

pub fn Assumed.estimate_median(self) -> T? fails OutsideLimits<T> {
  claim succeeds == @leaves_values()

  @limited_counts().estimate_median()
}

// The bands have to cover the bins as their sources gave them, and that's checked first.
pub fn Assumed.estimate_table_in(self, bands: [Span<T>]) -> List<Int>?
    fails BandError<T> | OutsideLimits<T> {
  claim succeeds == (@counts.is_covered_by(bands) and @leaves_values())
  claim if succeeds and result is some(rows) { @limited_counts().has_room_in(bands, rows) }

  @counts.check_bands(bands)
  @limited_counts().estimated_rows(bands)
}

// The counts as they'd be if the sources had written the limits for their open or infinite ends.
internal fn Assumed.limited_counts(self) -> Counts<T> fails OutsideLimits<T> {
  claim never panics
  claim succeeds == @leaves_values()
  claim if succeeds { result.total == @counts.total }
  claim if succeeds {
    every span: Span<T> {
      stated(result.bins, span)
        == @counts.bins.sum(bin => if bin.span.limited_by(@limits) == span { bin.count } else { 0 })
    }
  }

  var limited = List<Bin<T>>()
  for done, bin in @counts.bins {
    // Each bin is left with a value.
    invariant every kept in limited { kept.count > 0 and not kept.span.is_empty() }

    // Each keeps its items.
    invariant limited.sum(kept => kept.count) == @counts.bins[..done].sum(each => each.count)
    invariant every span: Span<T> {
      stated(limited, span)
        == @counts.bins[..done].sum(each => if each.span.limited_by(@limits) == span {
          each.count
        } else {
          0
        })
    }

    span = bin.span.limited_by(@limits) else fail OutsideLimits { span: bin.span }
    limited.push(Bin { span, count: bin.count })
  }

  Counts { bins: merged(limited), total: @counts.total }
}

internal spec fn Assumed.leaves_values(self) -> Bool {
  every bin in @counts.bins { bin.span.limited_by(@limits) is not none }
}
