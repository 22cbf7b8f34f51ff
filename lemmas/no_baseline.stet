// Why the rules for no baseline are those for a baseline of zeros, and allow only one report. This
// module has only proofs, and they're all about rules.stet.

import ../rules {
  Pair, Row, are_the_first_round, are_the_spots, goes_before, has_too_many_rises, is_too_long,
  unexplained_expected, unexplained_weight,
}
import ./comparing { turns_are_unique }
import ./one_round { first_turns_are_all, is_one_round_enough }

// With nothing expected, the rules for a baseline are the rules for none, whatever the least rise.
pub proof fn rises_are_spots<First: Key + Owned, Second: Key + Owned>(
  rows: [Row<First, Second>],
  threshold: Int,
  least_rise: Int,
  reported: [Pair<First, Second>],
) {
  require threshold >= 1, every row in rows { row.expected == 0 }
  claim are_the_first_round(rows, threshold, least_rise, reported)
    == are_the_spots(rows, threshold, reported)
}

pub proof fn too_many_rises_are_too_long<First: Key + Owned, Second: Key + Owned>(
  rows: [Row<First, Second>],
  max_lines: Int,
) {
  require every row in rows { row.expected == 0 and row.weight >= 0 }
  claim every threshold: Int {
    if threshold >= 1 and has_too_many_rises(rows, threshold, 0, max_lines) {
      is_too_long(rows, threshold, max_lines)
    }
  } by {
    prove every reported: List<Pair<First, Second>> {
      if are_the_spots(rows, threshold, reported) { reported.size > max_lines }
    } by {
      passed = reported.map(place => (0, place))
      first_turns_are_all(rows, threshold, 0, passed, reported)
    }
  }
}

// The rules allow only one set of places, whatever order the items are in.
pub proof fn spots_are_unique<First: Key + Owned, Second: Key + Owned>(
  rows: [Row<First, Second>],
  shuffled: [Row<First, Second>],
  threshold: Int,
  least_rise: Int,
  a: [Pair<First, Second>],
  b: [Pair<First, Second>],
) {
  require threshold >= 1,
    is_permutation(rows, shuffled),
    is_one_round_enough(rows),
    is_one_round_enough(shuffled)
  require are_the_first_round(rows, threshold, least_rise, a),
    are_the_first_round(shuffled, threshold, least_rise, b)
  claim (every place in a { b.has(place) }) and (every place in b { a.has(place) })
  claim a.size == b.size

  (in_a, in_b) = (a.map(place => (0, place)), b.map(place => (0, place)))
  first_turns_are_all(rows, threshold, least_rise, in_a, a)
  first_turns_are_all(shuffled, threshold, least_rise, in_b, b)
  turns_are_unique(rows, shuffled, threshold, least_rise, in_a, in_b)
  prove every at, place in a { b.has(place) } by { prove in_b.has(in_a[at]) }
  prove every at, place in b { a.has(place) } by { prove in_a.has(in_b[at]) }
}

// A place's unexplained weights depend only on the reported places that go before it.
pub proof fn weights_agree<First: Key + Owned, Second: Key + Owned>(
  rows: [Row<First, Second>],
  shuffled: [Row<First, Second>],
  a: [Pair<First, Second>],
  b: [Pair<First, Second>],
  place: Pair<First, Second>,
) {
  require is_permutation(rows, shuffled)
  require every other in a {
    if goes_before(other, place) { b.has(other) }
  }

  require every other in b {
    if goes_before(other, place) { a.has(other) }
  }

  claim unexplained_weight(rows, a, place) == unexplained_weight(shuffled, b, place)
  claim unexplained_expected(rows, a, place) == unexplained_expected(shuffled, b, place)

  prove every row in rows { row.is_unexplained(a, place) == row.is_unexplained(b, place) }
}
