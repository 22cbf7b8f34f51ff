// Lists the places that could be reported, in the order of their turns. A place is a branch of the
// first hierarchy crossed with a branch of the second.

import ./items { are_different_items, weight_of }
import ./paths { Paths }

// The items in one branch of the first hierarchy, sorted by their second paths. So each place in
// that branch is a slice of them, and needs no list of its own.
pub data Column { first_depth: Size, items: List<Size> }

// `members` are the items that lie in the place. There's at least one.
pub data Place { first_depth: Size, second_depth: Size, total: Int, members: [Size] }

// Returns a column for each branch of the first hierarchy that weighs at least `threshold`.
pub fn heavy_columns<First: Key + Copy + Owned, Second: Key + Copy + Owned>(
  firsts: Paths<First>,
  seconds: Paths<Second>,
  weights: [Int],
  threshold: Int,
) -> List<Column> {
  proved require threshold >= 1 and firsts.item_count() == seconds.item_count() == weights.size
  claim every column in result { column.is_sorted(seconds) }

  by_second = seconds.sorted_items()
  var second_rank = List<Size>.filled(weights.size, 0)
  for rank, item in by_second {
    invariant second_rank.size == weights.size
    invariant every earlier in 0..rank { second_rank[by_second[earlier]] == earlier }

    second_rank[item] = rank
  }

  prove every item in 0..weights.size {
    second_rank[item] < by_second.size and by_second[second_rank[item]] == item
  }

  by_first = firsts.sorted_items()
  var columns = List<Column>()
  for branch in firsts.heavy_branches(by_first, weights, threshold) {
    invariant every column in columns { column.is_sorted(seconds) }

    var items = copy by_first[branch.start..branch.end]
    items.sort_by_int(item => second_rank[item])
    columns.push(Column { first_depth: branch.depth, items })
  }

  columns
}

// Returns the places that weigh at least `threshold`, each one before all those that contain it.
pub fn heavy_places<Second: Key + Copy + Owned>(
  columns: [Column],
  seconds: Paths<Second>,
  weights: [Int],
  threshold: Int,
) -> List<Place> {
  from columns
  proved require threshold >= 1 and seconds.item_count() == weights.size
  proved require every column in columns { column.is_sorted(seconds) }
  claim every place in result { place.is_group(weights) }

  var places = List<Place>()
  for column in columns {
    invariant every place in places { place.is_group(weights) }

    for branch in seconds.heavy_branches(column.items, weights, threshold) {
      places.push(Place {
        first_depth: column.first_depth,
        second_depth: branch.depth,
        total: branch.total,
        members: column.items[branch.start..branch.end],
      })
    }
  }

  // The place with more steps in all goes first, and on a tie, the one with the longer first path.
  // Places that tie on both share no items, so their order doesn't change what they're charged.
  places.sort_by_int(place => -place.first_depth)
  places.sort_by_int(place => -(place.first_depth + place.second_depth))
  places
}

// The claims above are written in these terms.

pub spec fn Column.is_sorted<Second: Key + Copy + Owned>(self, seconds: Paths<Second>) -> Bool {
  are_different_items(@items, seconds.item_count()) and seconds.is_sorted(@items)
}

pub spec fn Place.is_group(self, weights: [Int]) -> Bool {
  are_different_items(@members, weights.size) and @total == weight_of(weights, @members)
}
