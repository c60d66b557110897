// What the estimates say of the items themselves.

part of proved

// If the firm answer has both edges and just one value, that's the estimate.
pub proof fn known_values_are_estimated<T: Stepped>(counts: Counts<T>, rank: Int, value: T) {
  claim if is_just(counts.value_at(rank), value) { counts.estimate_value_at(rank) == value }
  claim if is_just(counts.median(), value) { counts.estimate_median() == value }

  if is_just(counts.median(), value) {
    // Both middle items have that value.
    (lower, upper) = ((counts.total - 1) / 2, counts.total / 2)
    middle_item_is_known(counts, lower, value)
    middle_item_is_known(counts, upper, value)
  }
}

proof fn middle_item_is_known<T: Stepped>(counts: Counts<T>, rank: Int, value: T) {
  require is_just(counts.median(), value), (counts.total - 1) / 2 <= rank <= counts.total / 2
  claim is_just(counts.value_at(rank), value)

  prove counts.total > 0 and 0 <= rank < counts.total

  if counts.median() is some(median) and counts.value_at(rank) is some(span) {
    prove span.low() is not none
    prove not span.is_open_above() and not span.is_empty()
    values_in_answers(counts, rank, span.start)
    last_is_the_greatest_value(median, span.start)
    prove span.start == value
    if span.last() is some(last) {
      values_in_answers(counts, rank, last)
      last_is_the_greatest_value(median, last)
    }
  }
}

pub spec fn is_just<T: Stepped>(answer: Span<T>?, value: T) -> Bool {
  answer is some(span) and span.low() == value and span.last() == value
}

pub proof fn estimated_rows_are_possible<T: Stepped>(
  counts: Counts<T>,
  bands: [Span<T>],
  rows: [Int],
) {
  require counts.is_covered_by(bands), counts.estimate_table_in(bands) == rows
  claim rows.sum() == counts.total
  claim placed_in(counts, bands, rows).fits(counts)
  claim every at, band in bands { placed_in(counts, bands, rows).count_in(band) == rows[at] }
}

// A placement of the items that gives these rows.
pub spec fn placed_in<T: HasLeast>(
  counts: Counts<T>,
  bands: [Span<T>],
  rows: [Int],
) -> Placement<T> {
  require counts.is_covered_by(bands), counts.has_room_in(bands, rows)
  claim result.fits(counts)
  claim every at, band in bands { result.count_in(band) == rows[at] }

  proof bands_are_apart(bands)

  groups = counts.bins.map(bin => group_of(bin, bands))
  proof groups_have_room(counts, bands, rows)
  hands = dealt(groups, rows)
  filled_bins = range_list(0, hands.size).map(at => filled_from(counts.bins[at], bands, hands[at]))
  prove every at, band in bands {
    filled_bins.sum(filled => filled.count_in(band)) == hands.sum(hand => hand.count_of(at))
  } by {
    prove every index, filled in filled_bins { filled.count_in(band) == hands[index].count_of(at) }
  }

  Placement { filled_bins }
}

// The bands that a bin's items may go in.
spec fn group_of<T: HasLeast>(bin: Bin<T>, bands: [Span<T>]) -> Group {
  Group {
    first: bands.find_where(band => band.ends_after(bin.span.start)) else bands.size,
    last: bands.find_where(band => not (band.end is some(end) and bin.span.ends_after(end)))
      else bands.size,
    count: bin.count,
  }
}

proof fn group_is_in_bands<T: HasLeast>(bin: Bin<T>, bands: [Span<T>]) {
  require can_be_tabulated(bin, bands)

  spec group = group_of(bin, bands)

  claim 0 <= group.first <= group.last < bands.size
  claim every last in group.last..bands.size {
    every first in 0..=group.first { is_within_run(bin.span, bands[first], bands[last]) }
  }

  claim every at in group.first..=group.last {
    bin.span.has(gathered_value(bin.span, bands[at].start))
      and bands[at].has(gathered_value(bin.span, bands[at].start))
  }
}

proof fn groups_have_room<T: HasLeast>(counts: Counts<T>, bands: [Span<T>], rows: [Int]) {
  require counts.is_covered_by(bands), are_apart(bands), counts.has_room_in(bands, rows)

  spec groups = counts.bins.map(bin => group_of(bin, bands))

  claim has_room(groups, rows)

  prove every group in groups {
    0 <= group.first <= group.last < rows.size and group.count >= 0
  } by {
    prove every bin in counts.bins {
      0 <= group_of(bin, bands).first <= group_of(bin, bands).last < bands.size
    }
  }

  prove every last in 0..rows.size {
    every first in 0..=last { confined(groups, first, last) <= rows[first..last + 1].sum() }
  } by {
    prove every bin in counts.bins {
      if first <= group_of(bin, bands).first and group_of(bin, bands).last <= last {
        is_within_run(bin.span, bands[first], bands[last])
      }
    } by {
      group_is_in_bands(bin, bands)
    }

    prove confined(groups, first, last) <= items_within_run(counts.bins, bands[first], bands[last])
  }
}

// Puts each of a bin's items at the first value that the bin shares with its band.
spec fn filled_from<T: HasLeast>(bin: Bin<T>, bands: [Span<T>], hand: [Int]) -> FilledBin<T> {
  require can_be_tabulated(bin, bands)
  require every row in hand {
    group_of(bin, bands).first <= row <= group_of(bin, bands).last
  }

  claim identical(result.bin, bin) and result.values.size == hand.size
  claim every value in result.values { bin.span.has(value.number) }
  claim every at, band in bands { result.count_in(band) == hand.count_of(at) }

  proof group_is_in_bands(bin, bands)

  values = hand.map(row => Value { number: gathered_value(bin.span, bands[row].start) })
  prove every at, band in bands {
    values.count(value => band.has(value.number)) == hand.count_of(at)
  } by {
    prove every index, value in values { band.has(value.number) == (hand[index] == at) } by {
      // Without this, the search for Dates is too long.
      only_one_band_has(bands, hand[index], at, value.number)
    }
  }

  FilledBin { bin, values }
}

proof fn only_one_band_has<T: HasLeast>(bands: [Span<T>], row: Int, at: Int, value: T) {
  require are_apart(bands), 0 <= row < bands.size, 0 <= at < bands.size, bands[row].has(value)
  claim bands[at].has(value) == (row == at)
}
