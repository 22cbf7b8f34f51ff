// Why crossing the heavy branches of two hierarchies gives every heavy place, with all its items.

part of places

spec fn Column.is_copy_of(self, by_first: [Size], branch: Branch) -> Bool {
  branch.start < branch.end <= by_first.size
    and @first_depth == branch.depth
    and is_permutation(@items, by_first[branch.start..branch.end])
}

// `items` has each item once.
spec fn are_all_items(items: [Size], count: Int) -> Bool {
  are_different_items(items, count) and every item in 0..count { items.has(item) }
}

proof fn column_is_whole<First: Key + Copy + Owned>(
  firsts: Paths<First>,
  by_first: [Size],
  branch: Branch,
  column: Column,
) {
  require are_all_items(by_first, firsts.item_count()), firsts.is_whole(by_first, branch)
  require column.is_copy_of(by_first, branch)
  claim column.is_whole(firsts)
}

proof fn heavy_column_is_listed<First: Key + Copy + Owned>(
  firsts: Paths<First>,
  weights: [Int],
  labels: [Size],
  by_first: [Size],
  branches: [Branch],
  columns: [Column],
  first: [First],
) {
  require weights.size == firsts.item_count(), are_all_items(by_first, weights.size)
  require columns.size == branches.size
  require every at, column in columns { column.is_copy_of(by_first, branches[at]) }
  claim weight_where(weights, item => firsts.lies_in(item, first))
    == firsts.weight_in(by_first, weights, first)
  claim if any branch in branches { firsts.stands_for(by_first, labels, branch, first) } {
    any column in columns { column.stands_for(firsts, labels, first) }
  }

  sum_of_members(by_first, weights.size, item => if firsts.lies_in(item, first) {
    weights.get(item) else 0
  } else {
    0
  })

  if branches.find_where(branch => firsts.stands_for(by_first, labels, branch, first)) is some(at) {
    permutation_has_same_items(columns[at].items, by_first[branches[at].start..branches[at].end])
    prove columns[at].stands_for(firsts, labels, first)
  }
}

spec fn Place.is_cut(self, column: Column, branch: Branch) -> Bool {
  branch.start < branch.end <= column.items.size
    and @first_depth == column.first_depth
    and @second_depth == branch.depth
    and @group.members == column.items[branch.start..branch.end]
}

spec fn are_cuts(places: [Place], column: Column, branches: [Branch]) -> Bool {
  places.size == branches.size and every at, place in places { place.is_cut(column, branches[at]) }
}

// Until the places are sorted, an id is the position of a place with the same members.
spec fn are_ids_positions(places: [Place]) -> Bool {
  every place in places {
    place.group.members_id < places.size
      and places[place.group.members_id].group.members == place.group.members
  }
}

proof fn ids_stay_right(unsorted: [Place], places: [Place]) {
  require are_ids_positions(unsorted), places.size == unsorted.size
  require every place in places { unsorted.has(place) }
  claim are_ids_right(places.map(place => place.group))
}

proof fn place_is_whole<First: Key + Copy + Owned, Second: Key + Copy + Owned>(
  firsts: Paths<First>,
  seconds: Paths<Second>,
  column: Column,
  branch: Branch,
  place: Place,
) {
  require are_different_items(column.items, firsts.item_count()), column.is_whole(firsts)
  require seconds.is_whole(column.items, branch), place.is_cut(column, branch)
  claim place.is_whole(firsts, seconds)
}

// The place stands for the part of a column that lies in `second`.
spec fn Place.covers<Second: Key + Copy + Owned>(
  self,
  column: Column,
  seconds: Paths<Second>,
  labels: [Size],
  second: [Second],
) -> Bool {
  @first_depth == column.first_depth
    and @second_depth >= second.size
    and (@second_depth == second.size or are_alike(labels, @group.members))
    and (every item in @group.members { column.items.has(item) })
    and every item in column.items {
      if seconds.lies_in(item, second) { @group.members.has(item) }
    }
}

spec fn has_places_of<Second: Key + Copy + Owned>(
  places: [Place],
  column: Column,
  seconds: Paths<Second>,
  weights: [Int],
  labels: [Size],
  threshold: Int,
) -> Bool {
  opaque
  every second: List<Second> {
    if seconds.weight_in(column.items, weights, second) >= threshold {
      any place in places { place.covers(column, seconds, labels, second) }
    }
  }
}

proof fn column_is_done<Second: Key + Copy + Owned>(
  seconds: Paths<Second>,
  weights: [Int],
  labels: [Size],
  threshold: Int,
  column: Column,
  branches: [Branch],
  places: [Place],
) {
  require places.size == branches.size,
    every at, place in places { place.is_cut(column, branches[at]) }
  require every second: List<Second> {
    if seconds.weight_in(column.items, weights, second) >= threshold {
      any branch in branches { seconds.stands_for(column.items, labels, branch, second) }
    }
  }

  claim has_places_of(places, column, seconds, weights, labels, threshold)
}

proof fn more_places<Second: Key + Copy + Owned>(
  fewer: [Place],
  more: [Place],
  seconds: Paths<Second>,
  weights: [Int],
  labels: [Size],
  threshold: Int,
  columns: [Column],
) {
  require every place in fewer { more.has(place) }
  require every column in columns {
    has_places_of(fewer, column, seconds, weights, labels, threshold)
  }

  claim every column in columns {
    has_places_of(more, column, seconds, weights, labels, threshold)
  }
}

proof fn heavy_places_are_listed<First: Key + Copy + Owned, Second: Key + Copy + Owned>(
  firsts: Paths<First>,
  seconds: Paths<Second>,
  weights: [Int],
  labels: [Size],
  threshold: Int,
  columns: [Column],
  places: [Place],
) {
  require firsts.item_count() == weights.size, every weight in weights { weight >= 0 }
  require has_heavy_columns(columns, firsts, weights, labels, threshold)
  require every column in columns {
    are_different_items(column.items, weights.size)
      and has_places_of(places, column, seconds, weights, labels, threshold)
  }

  claim has_heavy_places(places, firsts, seconds, weights, labels, threshold)

  prove every first: List<First> {
    every second: List<Second> {
      if weight_where(
        weights,
        item => firsts.lies_in(item, first) and seconds.lies_in(item, second),
      ) >= threshold {
        any place in places { place.stands_for(firsts, seconds, labels, first, second) }
      }
    }
  } by {
    both =
      weight_where(weights, item => firsts.lies_in(item, first) and seconds.lies_in(item, second))
    if columns.first_where(column => column.stands_for(firsts, labels, first)) is some(column) {
      sum_of_members(column.items, weights.size, item => if seconds.lies_in(item, second) {
        weights.get(item) else 0
      } else {
        0
      })

      prove both <= seconds.weight_in(column.items, weights, second)
      if places.first_where(place => place.covers(column, seconds, labels, second)) is some(place) {
        prove place.stands_for(firsts, seconds, labels, first, second)
      }
    }
  }
}
