// How two right reports compare. This module has only proofs, and they're all about rules.stet.

import ../rules {
  Pair, Row, are_the_spots, contains, goes_before, have_one_path, is_too_long, unexplained_weight,
}

// The position of a place that none of the others goes before.
spec fn earliest<First: Exact, Second: Exact>(places: [Pair<First, Second>]) -> Int {
  require places.size > 0
  decreases places.size
  claim 0 <= result < places.size
    and every place in places { not goes_before(place, places[result]) }

  last = places.size - 1
  if last == 0 { return 0 }
  best = earliest(places[..last])
  if goes_before(places[last], places[best]) { last } else { best }
}

// Each spot has an item. So its paths are no longer than a List can be, and it's one of the places
// that `are_the_spots` ranges over. An importer's prover doesn't take that for granted.
proof fn spots_have_items<First: Key + Owned, Second: Key + Owned>(
  rows: [Row<First, Second>],
  threshold: Int,
  reported: [Pair<First, Second>],
) {
  require threshold >= 1, are_the_spots(rows, threshold, reported)
  claim every place in reported {
    any row in rows { contains(place, row.place) }
  }
}

// The rules allow only one set of places, whatever order the items are in.
pub proof fn spots_are_unique<First: Key + Owned, Second: Key + Owned>(
  rows: [Row<First, Second>],
  shuffled: [Row<First, Second>],
  threshold: Int,
  a: [Pair<First, Second>],
  b: [Pair<First, Second>],
) {
  require threshold >= 1, is_permutation(rows, shuffled)
  require are_the_spots(rows, threshold, a), are_the_spots(shuffled, threshold, b)
  claim (every place in a { b.has(place) }) and (every place in b { a.has(place) })
  claim a.size == b.size

  // Both lists have only places that the rules speak of.
  spots_have_items(rows, threshold, a)
  spots_have_items(shuffled, threshold, b)

  // The first place that they differed on would have the same unexplained weight in both.
  disputed = (a + b).filter(place => a.has(place) != b.has(place))
  if disputed.size > 0 {
    place = disputed[earliest(disputed)]

    weights_agree(rows, shuffled, a, b, place)
    prove a.has(place) == b.has(place)
  }

  pigeonhole(a, place => place, b)
  pigeonhole(b, place => place, a)
}

// A place's unexplained weight depends only on the reported places that go before it.
pub proof fn weights_agree<First: Key + Owned, Second: Key + Owned>(
  rows: [Row<First, Second>],
  shuffled: [Row<First, Second>],
  a: [Pair<First, Second>],
  b: [Pair<First, Second>],
  place: Pair<First, Second>,
) {
  require is_permutation(rows, shuffled)
  require every other in a {
    if goes_before(other, place) { b.has(other) }
  }

  require every other in b {
    if goes_before(other, place) { a.has(other) }
  }

  claim unexplained_weight(rows, a, place) == unexplained_weight(shuffled, b, place)

  prove every row in rows { row.is_unexplained(a, place) == row.is_unexplained(b, place) }
}

pub proof fn one_is_too_long<First: Key + Owned, Second: Key + Owned>(
  rows: [Row<First, Second>],
  threshold: Int,
  max_lines: Int,
  reported: [Pair<First, Second>],
) {
  require threshold >= 1, are_the_spots(rows, threshold, reported), reported.size > max_lines
  claim is_too_long(rows, threshold, max_lines)

  prove every other: List<Pair<First, Second>> {
    if are_the_spots(rows, threshold, other) { other.size > max_lines }
  } by {
    spots_are_unique(rows, rows, threshold, reported, other)
  }
}

// An item at `inner` would be charged to `place`.
spec fn belongs_to<First: Exact, Second: Exact>(
  inner: Pair<First, Second>,
  reported: [Pair<First, Second>],
  place: Pair<First, Second>,
) -> Bool {
  contains(place, inner)
    and every other in reported { not (goes_before(other, place) and contains(other, inner)) }
}

// With one path, a higher threshold never gives more spots. Each of its spots has one of the lower
// threshold's to itself, since otherwise all its weight would be unexplained there too.
proof fn higher_is_shorter<First: Key + Owned, Second: Key + Owned>(
  rows: [Row<First, Second>],
  low: Int,
  high: Int,
  at_low: [Pair<First, Second>],
  at_high: [Pair<First, Second>],
) {
  require have_one_path(rows), every row in rows { row.weight >= 0 }
  require 1 <= low <= high, are_the_spots(rows, low, at_low), are_the_spots(rows, high, at_high)
  claim at_high.size <= at_low.size

  // The lower threshold's rules apply to each of these places.
  spots_have_items(rows, high, at_high)

  prove every place in at_high {
    any inner in at_low { belongs_to(inner, at_high, place) }
  } by {
    prove every row in rows {
      if row.is_unexplained(at_high, place) { row.is_unexplained(at_low, place) }
    }
  }

  pigeonhole_in_range(at_high, place => position_inside(at_low, at_high, place), 0, at_low.size)
}

// The position of one of the lower threshold's spots that belongs to `place`.
spec fn position_inside<First: Exact, Second: Exact>(
  at_low: [Pair<First, Second>],
  at_high: [Pair<First, Second>],
  place: Pair<First, Second>,
) -> Int {
  at_low.find_where(inner => belongs_to(inner, at_high, place)) else -1
}

pub proof fn lower_is_too_long<First: Key + Owned, Second: Key + Owned>(
  rows: [Row<First, Second>],
  threshold: Int,
  max_lines: Int,
  reported: [Pair<First, Second>],
) {
  require have_one_path(rows), every row in rows { row.weight >= 0 }
  require threshold >= 1, are_the_spots(rows, threshold, reported), reported.size > max_lines
  claim every lower in 1..threshold + 1 { is_too_long(rows, lower, max_lines) } by {
    prove every other: List<Pair<First, Second>> {
      if are_the_spots(rows, lower, other) { other.size > max_lines }
    } by {
      higher_is_shorter(rows, lower, threshold, other, reported)
    }
  }
}

pub proof fn spots_have_one_path<First: Key + Owned, Second: Key + Owned>(
  rows: [Row<First, Second>],
  threshold: Int,
  reported: [Pair<First, Second>],
) {
  require have_one_path(rows), threshold >= 1, are_the_spots(rows, threshold, reported)
  claim every place in reported { place.0.size == 0 }
}
