// How two right reports compare. This module has only proofs, and they're all about rules.stet.

import ../items { max_list_size }
import ../rules {
  Pair, Row, Turn, are_listed_by_turn, are_the_passed_turns, are_the_rises_of_all_rounds,
  comes_before, contains, expected_at, goes_before, has_too_many_rises, own_expected, own_weight,
  stands_out, stands_out_at, weight_at,
}

// The position of a turn that none of the others comes before.
pub spec fn earliest<First: Exact, Second: Exact>(turns: [Turn<First, Second>]) -> Int {
  require turns.size > 0
  decreases turns.size
  claim 0 <= result < turns.size and every turn in turns { not comes_before(turn, turns[result]) }

  last = turns.size - 1
  if last == 0 { return 0 }
  best = earliest(turns[..last])
  if comes_before(turns[last], turns[best]) { last } else { best }
}

// Each spot has an item. So its paths are no longer than a List can be, and its turn is one of
// those that `are_the_passed_turns` ranges over. An importer's prover doesn't take that for
// granted.
pub proof fn turns_have_items<First: Key + Owned, Second: Key + Owned>(
  rows: [Row<First, Second>],
  threshold: Int,
  least_rise: Int,
  passed: [Turn<First, Second>],
) {
  require threshold >= 1, are_the_passed_turns(rows, threshold, least_rise, passed)
  claim every turn in passed {
    any row in rows { contains(turn.1, row.place) }
  }
}

// Nor does it take for granted that a lemma's rounds fit in an Int.
pub spec fn have_int_rounds<First: Exact, Second: Exact>(turns: [Turn<First, Second>]) -> Bool {
  every turn in turns { turn.0 < 1 << 63 }
}

// The rules allow only one set of turns, whatever order the items are in.
pub proof fn turns_are_unique<First: Key + Owned, Second: Key + Owned>(
  rows: [Row<First, Second>],
  shuffled: [Row<First, Second>],
  threshold: Int,
  least_rise: Int,
  a: [Turn<First, Second>],
  b: [Turn<First, Second>],
) {
  require threshold >= 1, is_permutation(rows, shuffled), have_int_rounds(a), have_int_rounds(b)
  require are_the_passed_turns(rows, threshold, least_rise, a),
    are_the_passed_turns(shuffled, threshold, least_rise, b)
  claim (every turn in a { b.has(turn) }) and (every turn in b { a.has(turn) })
  claim a.size == b.size

  // The first turn that they differed on would have the same weights left in both.
  disputed = (a + b).filter(turn => a.has(turn) != b.has(turn))
  if disputed.size > 0 {
    turn = disputed[earliest(disputed)]
    if a.find_where(other => other == turn) is some(at) {
      turn_is_shared(rows, shuffled, threshold, least_rise, a, b, at)
    } else if b.find_where(other => other == turn) is some(at) {
      turn_is_shared(shuffled, rows, threshold, least_rise, b, a, at)
    }

    // So they can't differ on it.
    prove a.has(turn) == b.has(turn)
  }

  pigeonhole(a, turn => turn, b)
  pigeonhole(b, turn => turn, a)
}

proof fn turn_is_shared<First: Key + Owned, Second: Key + Owned>(
  rows: [Row<First, Second>],
  shuffled: [Row<First, Second>],
  threshold: Int,
  least_rise: Int,
  a: [Turn<First, Second>],
  b: [Turn<First, Second>],
  at: Int,
) {
  require threshold >= 1, is_permutation(rows, shuffled), 0 <= at < a.size, have_int_rounds(a)
  require are_the_passed_turns(rows, threshold, least_rise, a),
    are_the_passed_turns(shuffled, threshold, least_rise, b)
  require every other in a {
    if comes_before(other, a[at]) { b.has(other) }
  }

  require every other in b {
    if comes_before(other, a[at]) { a.has(other) }
  }

  claim b.has(a[at])

  turns_agree(rows, shuffled, a, b, a[at])

  // It's one of the turns that the rules speak of.
  turns_have_items(rows, threshold, least_rise, a)
}

// What's left at a turn depends only on the passed turns that come before it.
proof fn turns_agree<First: Key + Owned, Second: Key + Owned>(
  rows: [Row<First, Second>],
  shuffled: [Row<First, Second>],
  a: [Turn<First, Second>],
  b: [Turn<First, Second>],
  turn: Turn<First, Second>,
) {
  require is_permutation(rows, shuffled)
  require every other in a {
    if comes_before(other, turn) { b.has(other) }
  }

  require every other in b {
    if comes_before(other, turn) { a.has(other) }
  }

  claim weight_at(rows, a, turn) == weight_at(shuffled, b, turn)
  claim expected_at(rows, a, turn) == expected_at(shuffled, b, turn)

  prove every row in rows { row.is_left(a, turn) == row.is_left(b, turn) }
}

// Two places that tie for a turn and share an item are the same place.
pub proof fn ties_are_apart<First: Exact, Second: Exact>(
  a: Pair<First, Second>,
  b: Pair<First, Second>,
  inner: Pair<First, Second>,
) {
  claim if contains(a, inner) and contains(b, inner) {
    goes_before(a, b) or goes_before(b, a) or identical(a, b)
  }
}

// The items that go to a spot are those that were left at its turn.
pub proof fn own_was_left<First: Key + Owned, Second: Key + Owned>(
  rows: [Row<First, Second>],
  reported: [Pair<First, Second>],
  passed: [Turn<First, Second>],
  at: Int,
) {
  require are_listed_by_turn(reported, passed),
    passed.all_distinct(turn => turn.1),
    0 <= at < passed.size
  claim own_weight(rows, reported, reported[at]) == weight_at(rows, passed, passed[at])
  claim own_expected(rows, reported, reported[at]) == expected_at(rows, passed, passed[at])

  prove every row in rows {
    row.goes_to(reported, reported[at]) == row.is_left(passed, passed[at])
  } by {
    // A spot that took the item sooner had an earlier turn, and not just a tie.
    if reported.find_where(place => contains(place, row.place)) is some(first) {
      ties_are_apart(reported[first], reported[at], row.place)
      prove (first == at) == row.is_left(passed, passed[at])
      prove (first == at) == (reported[first] == reported[at])
    }
  }
}

// The rules allow only one set of spots and weights, whatever order the items are in.
pub proof fn rises_are_unique<First: Key + Owned, Second: Key + Owned>(
  rows: [Row<First, Second>],
  shuffled: [Row<First, Second>],
  threshold: Int,
  least_rise: Int,
  a: [Pair<First, Second>],
  b: [Pair<First, Second>],
) {
  require threshold >= 1, is_permutation(rows, shuffled)
  require are_the_rises_of_all_rounds(rows, threshold, least_rise, a),
    are_the_rises_of_all_rounds(shuffled, threshold, least_rise, b)
  claim are_the_same_spots(rows, shuffled, a, b)

  prove every in_a: List<Turn<First, Second>> {
    every in_b: List<Turn<First, Second>> {
      if are_the_passed_turns(rows, threshold, least_rise, in_a)
          and are_listed_by_turn(a, in_a)
          and are_the_passed_turns(shuffled, threshold, least_rise, in_b)
          and are_listed_by_turn(b, in_b) {
        are_the_same_spots(rows, shuffled, a, b)
      }
    }
  } by {
    turns_are_unique(rows, shuffled, threshold, least_rise, in_a, in_b)
    prove every at, place in a {
      b.has(place)
        and own_weight(rows, a, place) == own_weight(shuffled, b, place)
        and own_expected(rows, a, place) == own_expected(shuffled, b, place)
    } by {
      if in_b.find_where(turn => turn == in_a[at]) is some(other) {
        own_was_left(rows, a, in_a, at)
        own_was_left(shuffled, b, in_b, other)
        turns_agree(rows, shuffled, in_a, in_b, in_a[at])
      }
    }
  }
}

pub spec fn are_the_same_spots<First: Key + Owned, Second: Key + Owned>(
  rows: [Row<First, Second>],
  shuffled: [Row<First, Second>],
  a: [Pair<First, Second>],
  b: [Pair<First, Second>],
) -> Bool {
  a.size == b.size and every place in a {
    b.has(place)
      and own_weight(rows, a, place) == own_weight(shuffled, b, place)
      and own_expected(rows, a, place) == own_expected(shuffled, b, place)
  }
}

// A spot leaves no items for a later one inside it.
pub proof fn inner_spots_come_first<First: Key + Owned, Second: Key + Owned>(
  rows: [Row<First, Second>],
  threshold: Int,
  least_rise: Int,
  reported: [Pair<First, Second>],
) {
  require threshold >= 1, are_the_rises_of_all_rounds(rows, threshold, least_rise, reported)
  claim every at, place in reported {
    every earlier in 0..at { not contains(reported[earlier], place) }
  }
}

// The item lies in `place`, and in none of the `reported` places.
pub spec fn remains_in<First: Key + Owned, Second: Key + Owned>(
  row: Row<First, Second>,
  reported: [Pair<First, Second>],
  place: Pair<First, Second>,
) -> Bool {
  contains(place, row.place) and every other in reported { not contains(other, row.place) }
}

// What's in the remainder is what would be left for a round after the last.
pub proof fn remainder_has_no_rise<First: Key + Owned, Second: Key + Owned>(
  rows: [Row<First, Second>],
  threshold: Int,
  least_rise: Int,
  reported: [Pair<First, Second>],
  place: Pair<First, Second>,
) {
  require threshold >= 1,
    reported.size <= max_list_size,
    are_the_rises_of_all_rounds(rows, threshold, least_rise, reported)

  spec weight = rows.sum(row => if remains_in(row, reported, place) { row.weight } else { 0 })
  spec expected = rows.sum(row => if remains_in(row, reported, place) { row.expected } else { 0 })
  claim not stands_out(weight, expected, threshold, least_rise)

  prove every passed: List<Turn<First, Second>> {
    if are_the_passed_turns(rows, threshold, least_rise, passed)
        and are_listed_by_turn(reported, passed) {
      not stands_out(weight, expected, threshold, least_rise)
    }
  } by {
    turn: Turn<First, Second> = (passed.size, place)
    prove every row in rows {
      row.is_left(passed, turn) == remains_in(row, reported, place)
    }
  }
}

pub proof fn one_is_too_long<First: Key + Owned, Second: Key + Owned>(
  rows: [Row<First, Second>],
  threshold: Int,
  least_rise: Int,
  max_lines: Int,
  passed: [Turn<First, Second>],
) {
  require threshold >= 1,
    are_the_passed_turns(rows, threshold, least_rise, passed),
    passed.size > max_lines
  require have_int_rounds(passed)
  claim has_too_many_rises(rows, threshold, least_rise, max_lines)

  prove every other: List<Turn<First, Second>> {
    if are_the_passed_turns(rows, threshold, least_rise, other) { other.size > max_lines }
  } by {
    turns_are_unique(rows, rows, threshold, least_rise, passed, other)
  }
}
