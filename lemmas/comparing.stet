// How two right reports compare. This module has only proofs, and they're all about rules.stet.

import ../rules {
  Pair, Row, are_the_rises, are_the_spots, contains, goes_before, has_too_many_rises, is_too_long,
  unexplained_expected, unexplained_weight,
}

// The position of a place that none of the others goes before.
spec fn earliest<First: Exact, Second: Exact>(places: [Pair<First, Second>]) -> Int {
  require places.size > 0
  decreases places.size
  claim 0 <= result < places.size
    and every place in places { not goes_before(place, places[result]) }

  last = places.size - 1
  if last == 0 { return 0 }
  best = earliest(places[..last])
  if goes_before(places[last], places[best]) { last } else { best }
}

// Each spot has an item. So its paths are no longer than a List can be, and it's one of the places
// that `are_the_rises` ranges over. An importer's prover doesn't take that for granted.
pub proof fn spots_have_items<First: Key + Owned, Second: Key + Owned>(
  rows: [Row<First, Second>],
  threshold: Int,
  least_rise: Int,
  reported: [Pair<First, Second>],
) {
  require threshold >= 1, are_the_rises(rows, threshold, least_rise, reported)
  claim every place in reported {
    any row in rows { contains(place, row.place) }
  }
}

// The rules allow only one set of places, whatever order the items are in.
pub proof fn spots_are_unique<First: Key + Owned, Second: Key + Owned>(
  rows: [Row<First, Second>],
  shuffled: [Row<First, Second>],
  threshold: Int,
  least_rise: Int,
  a: [Pair<First, Second>],
  b: [Pair<First, Second>],
) {
  require threshold >= 1, is_permutation(rows, shuffled)
  require are_the_rises(rows, threshold, least_rise, a),
    are_the_rises(shuffled, threshold, least_rise, b)
  claim (every place in a { b.has(place) }) and (every place in b { a.has(place) })
  claim a.size == b.size

  // Both lists have only places that the rules speak of.
  spots_have_items(rows, threshold, least_rise, a)
  spots_have_items(shuffled, threshold, least_rise, b)

  // The first place that they differed on would have the same unexplained weights in both.
  disputed = (a + b).filter(place => a.has(place) != b.has(place))
  if disputed.size > 0 {
    place = disputed[earliest(disputed)]

    weights_agree(rows, shuffled, a, b, place)
    prove a.has(place) == b.has(place)
  }

  pigeonhole(a, place => place, b)
  pigeonhole(b, place => place, a)
}

// A place's unexplained weights depend only on the reported places that go before it.
pub proof fn weights_agree<First: Key + Owned, Second: Key + Owned>(
  rows: [Row<First, Second>],
  shuffled: [Row<First, Second>],
  a: [Pair<First, Second>],
  b: [Pair<First, Second>],
  place: Pair<First, Second>,
) {
  require is_permutation(rows, shuffled)
  require every other in a {
    if goes_before(other, place) { b.has(other) }
  }

  require every other in b {
    if goes_before(other, place) { a.has(other) }
  }

  claim unexplained_weight(rows, a, place) == unexplained_weight(shuffled, b, place)
  claim unexplained_expected(rows, a, place) == unexplained_expected(shuffled, b, place)

  prove every row in rows { row.is_unexplained(a, place) == row.is_unexplained(b, place) }
}

pub proof fn one_is_too_long<First: Key + Owned, Second: Key + Owned>(
  rows: [Row<First, Second>],
  threshold: Int,
  least_rise: Int,
  max_lines: Int,
  reported: [Pair<First, Second>],
) {
  require threshold >= 1,
    are_the_rises(rows, threshold, least_rise, reported),
    reported.size > max_lines
  claim has_too_many_rises(rows, threshold, least_rise, max_lines)

  prove every other: List<Pair<First, Second>> {
    if are_the_rises(rows, threshold, least_rise, other) { other.size > max_lines }
  } by {
    spots_are_unique(rows, rows, threshold, least_rise, reported, other)
  }
}

// With nothing expected, the rules for a baseline are the rules for none, whatever the least rise.
pub proof fn rises_are_spots<First: Key + Owned, Second: Key + Owned>(
  rows: [Row<First, Second>],
  threshold: Int,
  least_rise: Int,
  reported: [Pair<First, Second>],
) {
  require threshold >= 1, every row in rows { row.expected == 0 }
  claim are_the_rises(rows, threshold, least_rise, reported)
    == are_the_spots(rows, threshold, reported)
}

pub proof fn too_many_rises_are_too_long<First: Key + Owned, Second: Key + Owned>(
  rows: [Row<First, Second>],
  max_lines: Int,
) {
  require every row in rows { row.expected == 0 }
  claim every threshold: Int {
    if threshold >= 1 and has_too_many_rises(rows, threshold, 0, max_lines) {
      is_too_long(rows, threshold, max_lines)
    }
  }
}
