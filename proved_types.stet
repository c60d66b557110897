// Generic code is only proved for the types that it's used with. So this file uses each function
// and law that has a claim with several types, and a new one belongs here too.

part of proved

pub type Usd = Decimal(2)

// Any arguments for those functions and laws.
pub data Given<T: HasLeast> {
  counts: Counts<T>,
  range: Span<T>,
  bands: List<Span<T>>,
  rank: Int,
  value: T,
}

pub fn for_ints(given: Given<Int>) { use_stepped(given) }
pub fn for_bytes(given: Given<u8>) { use_stepped(given) }
pub fn for_floats(given: Given<F64>) { use_stepped(given) }
pub fn for_money(given: Given<Usd>) { use_stepped(given) }
pub fn for_dates(given: Given<Date>) { use_stepped(given) }
pub fn for_text(given: Given<Text>) { use_ordered(given) }

fn use_ordered<T: HasLeast>(given: Given<T>) {
  Given { counts, range, bands, rank, value } = given
  _ = (Span.until(value, value), Span.at_least(value), Span.below(value))
  _ = Counts.of(counts.bins).plus(counts).minus(counts)
  _ = (counts.count_in(range), counts.rank_of(value), counts.value_at(rank), counts.median())
  _ = counts.table_in(bands)

  // These steps are here to have the laws proved for T.
  proof if value == value {
    truth = gathered_at(counts, value)
    low_and_high_give_the_values(range, value)
    edges_read_back(value, value)
    edges_are_kept_as_written(value, value)
    text_describes_the_values(range)
    count_bounds_are_firm(counts, range, truth)
    least_count_is_reached(counts, range)
    most_count_is_reached(counts, range)
    exact_unless_straddled(counts, range)
    rank_bounds_are_firm(counts, value, truth)
    rank_bounds_are_reached(counts, value)
    values_are_firm(counts, rank, value, truth)
    values_are_reached(counts, rank, value)
    answers_open_below(counts, rank)
    answers_print_edges_of_bins(counts, rank)
    if counts.is_covered_by(bands) and 0 <= rank < bands.size {
      rows_are_counts(counts, bands, rank)
      no_item_drops_out(counts, bands, truth)
      row_bounds_are_firm(counts, bands, rank, truth)
      row_bounds_are_reached(counts, bands, rank)
      running_bounds_are_reached(counts, bands, rank)
    }

    if 3 * counts.total <= Int.max_value() {
      sums_commute(counts, counts)
      sums_associate(counts, counts, counts)
    }
  }
}

fn use_stepped<T: Stepped>(given: Given<T>) {
  use_ordered(given)
  Given { counts, range, bands, rank, value } = given
  _ = (Span.through(value, value), Span.above_through(value, value))
  _ = (Span.at_most(value), Span.above(value), range.last())
  _ = (counts.estimate_count_in(range), counts.estimate_rank_of(value))
  _ = (counts.estimate_value_at(rank), counts.estimate_median())
  assumed = counts.assuming(range)
  _ = (counts.estimate_table_in(bands), assumed.estimate_table_in(bands))
  _ = (assumed.estimate_count_in(range), assumed.estimate_rank_of(value))
  _ = (assumed.estimate_value_at(rank), assumed.estimate_median())

  // These steps are here to have the laws proved for T.
  proof if value == value {
    last_is_the_greatest_value(range, value)
    inclusive_edges_read_back(value, value)
    inclusive_edges_are_kept_as_written(value, value)
    equal_if_they_read_alike(range, range)
    answers_open_above(counts, rank)
    known_values_are_estimated(counts, rank, value)
    if counts.is_covered_by(bands) and counts.estimate_table_in(bands) is some(rows) {
      estimated_rows_are_possible(counts, bands, rows)
    }

    if not range.is_empty() { only_open_or_infinite_ends_move(range, range) }
    if counts.assuming(range).leaves_values() {
      assumed_counts_are_within_bounds(counts, range, range)
      assumed_ranks_are_within_bounds(counts, range, value)
      assumed_values_are_within_bounds(counts, range, rank)
      if counts.is_covered_by(bands)
          and counts.assuming(range).estimate_table_in(bands) is some(rows) {
        assumed_rows_are_possible(counts, range, bands, rows)
      }
    }
  }
}
