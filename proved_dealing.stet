// Items can be dealt into rows of given sizes if each run of rows has room for the items that have
// to go in it. This is Hall's theorem, for items that may each go in a run of consecutive rows.

part of proved

// `count` items, each of which may go in any row from `first` through `last`.
spec data Group { first: Int, last: Int, count: Int }

spec fn confined(groups: [Group], first: Int, last: Int) -> Int {
  groups.sum(group => if first <= group.first and group.last <= last { group.count } else { 0 })
}

spec fn has_room(groups: [Group], rows: [Int]) -> Bool {
  (every group in groups {
    0 <= group.first <= group.last < rows.size and group.count >= 0
  })
    and (every row in rows { row >= 0 })
    and rows.sum() == groups.sum(group => group.count)
    and every last in 0..rows.size {
      every first in 0..=last { confined(groups, first, last) <= rows[first..last + 1].sum() }
    }
}

// Lists the row of each item, group by group. The first row with room takes an item from the group
// that ends soonest, of those that may go there.
spec fn dealt(groups: [Group], rows: [Int]) -> [List<Int>] {
  require has_room(groups, rows)
  decreases rows.sum()
  claim result.size == groups.size
  claim every at, hand in result {
    hand.size == groups[at].count
      and every row in hand { groups[at].first <= row <= groups[at].last }
  }

  claim every at, size in rows { result.sum(hand => hand.count_of(at)) == size }

  row = rows.find_where(size => size > 0) else {
    prove rows.sum() == 0
    prove every group in groups { group.count == 0 }
    return groups.map(_ => [])
  }

  proof some_item_may_go(groups, rows, row)
  at = most_urgent(groups, row)
  proof room_is_left(groups, rows, row, at)
  rest = dealt(without_one(groups, at), rows.with_item_at(row, rows[row] - 1))
  rest.with_item_at(at, rest[at] + [row])
}

spec fn without_one(groups: [Group], at: Int) -> [Group] {
  require 0 <= at < groups.size

  groups.with_item_at(at, Group { ..groups[at], count: groups[at].count - 1 })
}

spec fn Group.has_begun(self, row: Int) -> Bool { @count > 0 and @first <= row }

// The index of the group that ends soonest of those that have begun, or -1 if none has.
spec fn most_urgent(groups: [Group], row: Int) -> Int {
  claim -1 <= result < groups.size
  claim if result >= 0 { groups[result].has_begun(row) }
  claim every group in groups {
    if group.has_begun(row) { result >= 0 and groups[result].last <= group.last }
  }

  newest = groups.last() else return -1
  best = most_urgent(groups[..groups.size - 1], row)
  if newest.has_begun(row) and (best < 0 or newest.last < groups[best].last) {
    groups.size - 1
  } else {
    best
  }
}

spec fn is_first_with_room(rows: [Int], row: Int) -> Bool {
  0 <= row < rows.size and rows[row] > 0 and every at in 0..row { rows[at] == 0 }
}

proof fn some_item_may_go(groups: [Group], rows: [Int], row: Int) {
  require has_room(groups, rows), is_first_with_room(rows, row)
  claim most_urgent(groups, row) >= 0 and row <= groups[most_urgent(groups, row)].last

  at = most_urgent(groups, row)
  prove rows[..row].sum() == 0
  if at < 0 {
    // All the items would have to fit in the later rows.
    prove confined(groups, row + 1, rows.size - 1) == groups.sum(group => group.count)
  } else if groups[at].last < row {
    // This group would have to fit in the earlier rows.
    prove confined(groups, 0, row - 1) >= groups[at].count
  }
}

proof fn room_is_left(groups: [Group], rows: [Int], row: Int, at: Int) {
  require has_room(groups, rows), is_first_with_room(rows, row)
  require at == most_urgent(groups, row), at >= 0, row <= groups[at].last
  claim has_room(without_one(groups, at), rows.with_item_at(row, rows[row] - 1))

  prove every last in 0..rows.size {
    every first in 0..=last {
      confined(without_one(groups, at), first, last)
        <= rows.with_item_at(row, rows[row] - 1)[first..last + 1].sum()
    }
  } by {
    room_is_left_in(groups, rows, row, at, first, last)
  }
}

proof fn room_is_left_in(groups: [Group], rows: [Int], row: Int, at: Int, first: Int, last: Int) {
  require has_room(groups, rows), is_first_with_room(rows, row), 0 <= first <= last < rows.size
  require at == most_urgent(groups, row), at >= 0, row <= groups[at].last
  claim confined(without_one(groups, at), first, last)
    <= rows.with_item_at(row, rows[row] - 1)[first..last + 1].sum()

  rest = without_one(groups, at)
  if first <= row <= last {
    if groups[at].last <= last {
      // The item came out of the run from row 0, which has no more room than this one.
      prove confined(rest, 0, last) == confined(groups, 0, last) - 1
      prove confined(rest, first, last) <= confined(rest, 0, last)
      prove rows[..first].sum() == 0
    } else {
      // No group that has begun ends in this run.
      prove confined(groups, first, last) == confined(groups, row + 1, last)

      // So its items all fit after the row.
      prove confined(groups, row + 1, last) <= rows[row + 1..last + 1].sum()
      prove rows[first..row].sum() == 0
    }
  }
}
