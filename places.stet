// Lists the places that could be reported, in the order of their turns. A place is a branch of the
// first hierarchy crossed with a branch of the second.
//
// A place that has just the same items as a deeper one is left out, unless they have different
// labels. The caller gives labels that tell items apart wherever such a place could be reported.

part lemmas/places

import ./groups { Group, are_ids_right }
import ./items {
  are_alike, are_different_items, are_weights, sum_of_members, weight_of, weight_where,
}
import ./paths { Branch, Paths }

// The items in one branch of the first hierarchy, sorted by their second paths. So each place in
// that branch is a slice of them, and needs no list of its own. A column that `is_repeat` shares
// the list of the one before it.
pub data Column { first_depth: Size, items: Frozen<List<Size>>, is_repeat: Bool }

// The group has the items that lie in the place. There's at least one. Places that differ only by
// steps at which no paths fork have the same `members_id`.
pub data Place { first_depth: Size, second_depth: Size, group: Group }

// Returns a column for each branch of the first hierarchy that weighs at least `threshold`.
internal fn heavy_columns<First: Key + Copy + Owned, Second: Key + Copy + Owned>(
  firsts: Paths<First>,
  seconds: Paths<Second>,
  weights: [Int],
  labels: [Size],
  threshold: Int,
) -> List<Column> {
  proved require threshold >= 1 and firsts.item_count() == seconds.item_count() == weights.size
  proved require are_weights(weights)
  claim never panics
  claim every column in result { column.is_sorted(seconds) and column.is_whole(firsts) }
  claim has_heavy_columns(result, firsts, weights, labels, threshold)
  claim are_repeats_right(result)

  by_second = seconds.sorted_items()
  var second_rank = List<Size>.filled(weights.size, 0)
  for rank, item in by_second {
    invariant every earlier in 0..rank { second_rank[by_second[earlier]] == earlier }

    second_rank[item] = rank
  }

  prove every item in 0..weights.size {
    second_rank[item] < by_second.size and by_second[second_rank[item]] == item
  }

  by_first = firsts.sorted_items()
  var columns = List<Column>()
  branches = firsts.heavy_branches(by_first, weights, labels, threshold)
  for at, branch in branches {
    invariant columns.size == at and are_repeats_right(columns)
    invariant every column in columns { column.is_sorted(seconds) }

    if is_repeat_at(branches, at) {
      columns.push(Column { ..columns[at - 1], first_depth: branch.depth, is_repeat: true })
    } else {
      var items = copy by_first[branch.start..branch.end]
      items.sort_by_int(item => second_rank[item])
      columns.push(Column { first_depth: branch.depth, items: Frozen.of(items), is_repeat: false })
    }
  }

  prove every at, column in columns { column.is_whole(firsts) } by {
    column_is_whole(firsts, by_first, branches[at], column)
  }

  prove every first: List<First> {
    if weight_where(weights, item => firsts.lies_in(item, first)) >= threshold {
      any column in columns { column.stands_for(firsts, labels, first) }
    }
  } by {
    heavy_column_is_listed(firsts, weights, labels, by_first, branches, columns, first)
  }

  columns
}

// The branch has just the items of the one before it.
fn is_repeat_at(branches: [Branch], at: Size) -> Bool {
  proved require at < branches.size

  at > 0
    and branches[at].start == branches[at - 1].start
    and branches[at].end == branches[at - 1].end
}

// Returns the places that weigh at least `threshold`, each one before all those that contain it.
// Only the claims read `_firsts`.
internal fn heavy_places<First: Key + Copy + Owned, Second: Key + Copy + Owned>(
  columns: [Column],
  _firsts: Paths<First>,
  seconds: Paths<Second>,
  weights: [Int],
  labels: [Size],
  threshold: Int,
) -> List<Place> {
  from columns
  proved require threshold >= 1 and _firsts.item_count() == seconds.item_count() == weights.size
  proved require are_weights(weights)
  proved require every column in columns { column.is_sorted(seconds) and column.is_whole(_firsts) }
  proved require has_heavy_columns(columns, _firsts, weights, labels, threshold)
  proved require are_repeats_right(columns)
  claim never panics
  claim every place in result { place.is_group(weights) and place.is_whole(_firsts, seconds) }
  claim has_heavy_places(result, _firsts, seconds, weights, labels, threshold)
  claim result.sorted((a, b) => a.goes_before(b))
  claim are_ids_right(result.map(place => place.group))

  var places = List<Place>(), branches = List<Branch>()
  for _at, column in columns {
    invariant every place in places { place.is_group(weights) and place.is_whole(_firsts, seconds) }
    invariant every done in columns[.._at] {
      has_places_of(places, done, seconds, weights, labels, threshold)
    }

    // A repeated column takes its branches and its ids from the one before it.
    invariant are_ids_positions(places) and branches.size <= places.size
    invariant if _at > 0 {
      seconds.are_heavy_branches(branches, columns[_at - 1].items, weights, labels, threshold)
        and are_cuts(places[places.size - branches.size..], columns[_at - 1], branches)
    }

    spec before = places
    if not column.is_repeat {
      branches = seconds.heavy_branches(column.items, weights, labels, threshold)
    }

    for next, branch in branches {
      invariant places.size == before.size + next and places[..before.size] == before
      invariant every done in 0..next { places[before.size + done].is_cut(column, branches[done]) }

      members_id = if column.is_repeat {
        places[places.size - branches.size].group.members_id
      } else if is_repeat_at(branches, next) {
        places[places.size - 1].group.members_id
      } else {
        places.size
      }

      members = column.items[branch.start..branch.end]
      place = Place {
        first_depth: column.first_depth,
        second_depth: branch.depth,
        group: Group { members, total: branch.total, members_id },
      }

      proof place_is_whole(_firsts, seconds, column, branch, place)
      places.push(place)
    }

    proof column_is_done(
      seconds,
      weights,
      labels,
      threshold,
      column,
      branches,
      places[before.size..],
    )
  }

  // The place with more steps in all goes first, and on a tie, the one with the longer first path.
  // Places that tie on both share no items, so their order doesn't change what they're charged.
  spec unsorted = places
  places.sort_by_int(place => -place.first_depth)
  places.sort_by_int(place => -(place.first_depth + place.second_depth))
  proof ids_stay_right(unsorted, places)
  proof more_places(unsorted, places, seconds, weights, labels, threshold, columns)
  proof heavy_places_are_listed(_firsts, seconds, weights, labels, threshold, columns, places)
  places
}

internal fn Place.paths<First: Key + Copy + Owned, Second: Key + Copy + Owned>(
  self,
  firsts: Paths<First>,
  seconds: Paths<Second>,
) -> (List<First>, List<Second>) {
  proved require @group.members.size > 0
    and @group.members[0] < firsts.item_count() == seconds.item_count()
  proved require @is_whole(firsts, seconds)
  claim never panics
  claim result.0 == @first(firsts) and result.1 == @second(seconds)

  (firsts.prefix(@group.members[0], @first_depth), seconds.prefix(@group.members[0], @second_depth))
}

// The claims above are written in these terms.

pub spec fn are_repeats_right(columns: [Column]) -> Bool {
  every at, column in columns {
    if column.is_repeat { at > 0 and column.items[..] == columns[at - 1].items[..] }
  }
}

pub spec fn Column.is_sorted<Second: Key + Copy + Owned>(self, seconds: Paths<Second>) -> Bool {
  are_different_items(@items, seconds.item_count()) and seconds.is_sorted(@items)
}

pub spec fn Place.is_group(self, weights: [Int]) -> Bool {
  @group.members.size > 0
    and are_different_items(@group.members, weights.size)
    and @group.total == weight_of(weights, @group.members)
}

// The start of the first path that a column's items share.
pub spec fn Column.first<First: Key + Copy + Owned>(self, firsts: Paths<First>) -> [First] {
  firsts.path(@items.first() else 0).first_items(@first_depth)
}

// The column has just the items that lie in its branch of the first hierarchy.
pub spec fn Column.is_whole<First: Key + Copy + Owned>(self, firsts: Paths<First>) -> Bool {
  @first(firsts).size == @first_depth and every item in 0..firsts.item_count() {
    @items.has(item) == firsts.lies_in(item, @first(firsts))
  }
}

// The column has every item that lies in `first`. It's as deep as that, or is deeper and has items
// that are all alike.
pub spec fn Column.stands_for<First: Key + Copy + Owned>(
  self,
  firsts: Paths<First>,
  labels: [Size],
  first: [First],
) -> Bool {
  @first_depth >= first.size
    and (@first_depth == first.size or are_alike(labels, @items))
    and every item in 0..firsts.item_count() {
      if firsts.lies_in(item, first) { @items.has(item) }
    }
}

pub spec fn has_heavy_columns<First: Key + Copy + Owned>(
  columns: [Column],
  firsts: Paths<First>,
  weights: [Int],
  labels: [Size],
  threshold: Int,
) -> Bool {
  every first: List<First> {
    if weight_where(weights, item => firsts.lies_in(item, first)) >= threshold {
      any column in columns { column.stands_for(firsts, labels, first) }
    }
  }
}

pub spec fn Place.first<First: Key + Copy + Owned>(self, firsts: Paths<First>) -> [First] {
  firsts.path(@group.members.first() else 0).first_items(@first_depth)
}

pub spec fn Place.second<Second: Key + Copy + Owned>(self, seconds: Paths<Second>) -> [Second] {
  seconds.path(@group.members.first() else 0).first_items(@second_depth)
}

// The members are just the items that lie in both of the place's paths.
pub spec fn Place.is_whole<First: Key + Copy + Owned, Second: Key + Copy + Owned>(
  self,
  firsts: Paths<First>,
  seconds: Paths<Second>,
) -> Bool {
  @first(firsts).size == @first_depth
    and @second(seconds).size == @second_depth
    and every item in 0..firsts.item_count() {
      @group.members.has(item)
        == (firsts.lies_in(item, @first(firsts)) and seconds.lies_in(item, @second(seconds)))
    }
}

// The place has every item that lies in both `first` and `second`. It's as deep as they are, or is
// deeper and has items that are all alike.
pub spec fn Place.stands_for<First: Key + Copy + Owned, Second: Key + Copy + Owned>(
  self,
  firsts: Paths<First>,
  seconds: Paths<Second>,
  labels: [Size],
  first: [First],
  second: [Second],
) -> Bool {
  @first_depth >= first.size
    and @second_depth >= second.size
    and ((@first_depth, @second_depth) == (first.size, second.size)
      or are_alike(labels, @group.members))
    and every item in 0..firsts.item_count() {
      if firsts.lies_in(item, first) and seconds.lies_in(item, second) { @group.members.has(item) }
    }
}

pub spec fn has_heavy_places<First: Key + Copy + Owned, Second: Key + Copy + Owned>(
  places: [Place],
  firsts: Paths<First>,
  seconds: Paths<Second>,
  weights: [Int],
  labels: [Size],
  threshold: Int,
) -> Bool {
  every first: List<First> {
    every second: List<Second> {
      if weight_where(
        weights,
        item => firsts.lies_in(item, first) and seconds.lies_in(item, second),
      ) >= threshold {
        any place in places { place.stands_for(firsts, seconds, labels, first, second) }
      }
    }
  }
}

pub spec fn Place.goes_before(self, other: Place) -> Bool {
  (steps, other_steps) = (@first_depth + @second_depth, other.first_depth + other.second_depth)
  steps > other_steps or (steps == other_steps and @first_depth > other.first_depth)
}
