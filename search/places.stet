// Lists the places that could be reported, in the order of their turns. A place is a branch of the
// first hierarchy crossed with a branch of the second.

import ./items { are_different_items, weight_of }
import ./paths { Paths }

// The items in one branch of the first hierarchy, sorted by their second paths. So each place in
// that branch is a slice of them, and needs no list of its own.
pub data Column { first_depth: Size, items: List<Size> }

// `members` are the items that lie in the place. There's at least one.
pub data Place { first_depth: Size, second_depth: Size, total: Int, members: [Size] }

// Returns a column for each branch of the first hierarchy that weighs at least `threshold`.
pub fn heavy_columns<First: Key + Copy + Owned, Second: Key + Copy + Owned>(
  firsts: Paths<First>,
  seconds: Paths<Second>,
  weights: [Int],
  threshold: Int,
) -> List<Column> {
  claim every column in result { are_different_items(column.items, firsts.item_count()) }

  var second_rank = List<Size>.filled(weights.size, 0)
  for rank, item in seconds.sorted_items() { second_rank[item] = rank }

  by_first = firsts.sorted_items()
  var columns = List<Column>()
  for branch in firsts.heavy_branches(by_first, weights, threshold) {
    var items = copy by_first[branch.start..branch.end]
    items.sort_by_int(item => second_rank[item])
    columns.push(Column { first_depth: branch.depth, items })
  }

  columns
}

// Returns the places that weigh at least `threshold`, each one before all those that contain it.
pub fn heavy_places<Second: Key + Copy + Owned>(
  columns: [Column],
  seconds: Paths<Second>,
  weights: [Int],
  threshold: Int,
) -> List<Place> {
  from columns
  proved require every column in columns { are_different_items(column.items, weights.size) }
  claim every place in result { place.is_group(weights) }

  var places = List<Place>()
  for column in columns {
    invariant every place in places { place.is_group(weights) }

    for branch in seconds.heavy_branches(column.items, weights, threshold) {
      places.push(Place {
        first_depth: column.first_depth,
        second_depth: branch.depth,
        total: branch.total,
        members: column.items[branch.start..branch.end],
      })
    }
  }

  // The place with more steps in all goes first, and on a tie, the one with the longer first path.
  // Places that tie on both share no items, so their order doesn't change what they're charged.
  places.sort_by_int(place => -place.first_depth)
  places.sort_by_int(place => -(place.first_depth + place.second_depth))
  places
}

pub spec fn Place.is_group(self, weights: [Int]) -> Bool {
  are_different_items(@members, weights.size) and @total == weight_of(weights, @members)
}
