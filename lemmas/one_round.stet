// Why one round is enough with one path, or with nothing expected. This module has only proofs, and
// they're all about rules.stet.

import ../rules {
  Pair, Row, Turn, are_listed_by_turn, are_the_passed_turns, are_the_first_round,
  are_the_rises_of_all_rounds, are_the_spots, comes_before, contains, expected_at, goes_before,
  has_too_many_rises, have_one_path, is_too_long, own_expected, own_weight, passes_its_turn,
  stands_out_at, unexplained_expected, unexplained_weight, weight_at,
}
import ./comparing { earliest, own_was_left, turns_are_unique, turns_have_items }

pub spec fn is_one_round_enough<First: Owned, Second: Owned>(rows: [Row<First, Second>]) -> Bool {
  have_one_path(rows) or every row in rows { row.expected == 0 and row.weight >= 0 }
}

// At its next turn, a place has just the items that failed its first, or none. With nothing
// expected it may have some of them, which weigh no more.
pub proof fn second_turn_fails<First: Key + Owned, Second: Key + Owned>(
  rows: [Row<First, Second>],
  threshold: Int,
  least_rise: Int,
  passed: [Turn<First, Second>],
  turn: Turn<First, Second>,
) {
  require threshold >= 1, is_one_round_enough(rows), turn.0 > 0
  require every other in passed {
    other.0 == 0 or (other.0 > 0 and not comes_before(other, turn))
  }

  require passed.has((0, turn.1))
    or not stands_out_at(rows, threshold, least_rise, passed, (0, turn.1))
  claim not stands_out_at(rows, threshold, least_rise, passed, turn)

  first: Turn<First, Second> = (0, turn.1)
  prove every row in rows {
    if row.is_left(passed, turn) { row.is_left(passed, first) and not passed.has(first) }
  }

  if rows.find_where(row => row.is_left(passed, turn)) is some(found) {
    // With one path, a later spot that took any of the place's items would have taken them all.
    if have_one_path(rows) {
      prove every row in rows {
        if row.is_left(passed, first) { row.is_left(passed, turn) }
      }

      prove weight_at(rows, passed, turn) == weight_at(rows, passed, first)
    }
  }
}

spec fn are_first_turns<First: Key + Owned, Second: Key + Owned>(
  passed: [Turn<First, Second>],
  reported: [Pair<First, Second>],
) -> Bool {
  passed.size == reported.size
    and every at, turn in passed { turn.0 == 0 and turn.1 == reported[at] }
}

// The terms for all rounds say of the first what the terms for one round do.
proof fn first_turn_is_the_same<First: Key + Owned, Second: Key + Owned>(
  rows: [Row<First, Second>],
  passed: [Turn<First, Second>],
  reported: [Pair<First, Second>],
  place: Pair<First, Second>,
) {
  require are_first_turns(passed, reported)
  claim passed.has((0, place)) == reported.has(place)
  claim weight_at(rows, passed, (0, place)) == unexplained_weight(rows, reported, place)
  claim expected_at(rows, passed, (0, place)) == unexplained_expected(rows, reported, place)
}

pub proof fn passed_turns_are_first<First: Key + Owned, Second: Key + Owned>(
  rows: [Row<First, Second>],
  threshold: Int,
  least_rise: Int,
  passed: [Turn<First, Second>],
  reported: [Pair<First, Second>],
) {
  require threshold >= 1,
    is_one_round_enough(rows),
    are_the_passed_turns(rows, threshold, least_rise, passed)
  require passed.size == reported.size, every at, turn in passed { turn.1 == reported[at] }
  claim every turn in passed { turn.0 == 0 }
  claim are_the_first_round(rows, threshold, least_rise, reported)

  turns_have_items(rows, threshold, least_rise, passed)
  later = passed.filter(turn => turn.0 > 0)
  if later.size > 0 {
    second_turn_fails(rows, threshold, least_rise, passed, later[earliest(later)])
  }

  prove every at, place in reported {
    passes_its_turn(rows, threshold, least_rise, reported, place)
  } by {
    first_turn_is_the_same(rows, passed, reported, place)
    prove passed[at] == (0, place)
  }

  prove every place: Pair<First, Second> {
    reported.has(place) or not passes_its_turn(rows, threshold, least_rise, reported, place)
  } by {
    first_turn_is_the_same(rows, passed, reported, place)
  }
}

proof fn first_turns_are_all<First: Key + Owned, Second: Key + Owned>(
  rows: [Row<First, Second>],
  threshold: Int,
  least_rise: Int,
  passed: [Turn<First, Second>],
  reported: [Pair<First, Second>],
) {
  require threshold >= 1, is_one_round_enough(rows), are_first_turns(passed, reported)
  require are_the_first_round(rows, threshold, least_rise, reported)
  claim are_the_passed_turns(rows, threshold, least_rise, passed)

  prove every at, turn in passed { stands_out_at(rows, threshold, least_rise, passed, turn) } by {
    first_turn_is_the_same(rows, passed, reported, reported[at])
  }

  prove every turn: Turn<First, Second> {
    turn.0 < 0 or passed.has(turn) or not stands_out_at(rows, threshold, least_rise, passed, turn)
  } by {
    first_turn_is_the_same(rows, passed, reported, turn.1)
    if turn.0 > 0 { second_turn_fails(rows, threshold, least_rise, passed, turn) }
  }
}

// A right report is its first round.
pub proof fn rises_come_in_one_round<First: Key + Owned, Second: Key + Owned>(
  rows: [Row<First, Second>],
  threshold: Int,
  least_rise: Int,
  reported: [Pair<First, Second>],
) {
  require threshold >= 1,
    is_one_round_enough(rows),
    are_the_rises_of_all_rounds(rows, threshold, least_rise, reported)
  claim is_one_round(rows, threshold, least_rise, reported)

  prove every passed: List<Turn<First, Second>> {
    if are_the_passed_turns(rows, threshold, least_rise, passed)
        and are_listed_by_turn(reported, passed) {
      is_one_round(rows, threshold, least_rise, reported)
    }
  } by {
    passed_turns_are_first(rows, threshold, least_rise, passed, reported)
    prove every at, place in reported {
      own_weight(rows, reported, place) == unexplained_weight(rows, reported, place)
        and own_expected(rows, reported, place) == unexplained_expected(rows, reported, place)
    } by {
      own_was_left(rows, reported, passed, at)
      first_turn_is_the_same(rows, passed, reported, place)
    }
  }
}

pub spec fn is_one_round<First: Key + Owned, Second: Key + Owned>(
  rows: [Row<First, Second>],
  threshold: Int,
  least_rise: Int,
  reported: [Pair<First, Second>],
) -> Bool {
  are_the_first_round(rows, threshold, least_rise, reported)
    and reported.sorted((a, b) => goes_before(a, b))
    and every place in reported {
      own_weight(rows, reported, place) == unexplained_weight(rows, reported, place)
        and own_expected(rows, reported, place) == unexplained_expected(rows, reported, place)
    }
}

// Each spot has an item. So its paths are no longer than a List can be, and it's one of the places
// that `are_the_first_round` ranges over. An importer's prover doesn't take that for granted.
pub proof fn spots_have_items<First: Key + Owned, Second: Key + Owned>(
  rows: [Row<First, Second>],
  threshold: Int,
  least_rise: Int,
  reported: [Pair<First, Second>],
) {
  require threshold >= 1, are_the_first_round(rows, threshold, least_rise, reported)
  claim every place in reported {
    any row in rows { contains(place, row.place) }
  }
}

// The rules allow only one set of places, whatever order the items are in.
pub proof fn spots_are_unique<First: Key + Owned, Second: Key + Owned>(
  rows: [Row<First, Second>],
  shuffled: [Row<First, Second>],
  threshold: Int,
  least_rise: Int,
  a: [Pair<First, Second>],
  b: [Pair<First, Second>],
) {
  require threshold >= 1,
    is_permutation(rows, shuffled),
    is_one_round_enough(rows),
    is_one_round_enough(shuffled)
  require are_the_first_round(rows, threshold, least_rise, a),
    are_the_first_round(shuffled, threshold, least_rise, b)
  claim (every place in a { b.has(place) }) and (every place in b { a.has(place) })
  claim a.size == b.size

  (in_a, in_b) = (a.map(place => (0, place)), b.map(place => (0, place)))
  first_turns_are_all(rows, threshold, least_rise, in_a, a)
  first_turns_are_all(shuffled, threshold, least_rise, in_b, b)
  turns_are_unique(rows, shuffled, threshold, least_rise, in_a, in_b)
  prove every at, place in a { b.has(place) } by { prove in_b.has(in_a[at]) }
  prove every at, place in b { a.has(place) } by { prove in_a.has(in_b[at]) }
}

// A place's unexplained weights depend only on the reported places that go before it.
pub proof fn weights_agree<First: Key + Owned, Second: Key + Owned>(
  rows: [Row<First, Second>],
  shuffled: [Row<First, Second>],
  a: [Pair<First, Second>],
  b: [Pair<First, Second>],
  place: Pair<First, Second>,
) {
  require is_permutation(rows, shuffled)
  require every other in a {
    if goes_before(other, place) { b.has(other) }
  }

  require every other in b {
    if goes_before(other, place) { a.has(other) }
  }

  claim unexplained_weight(rows, a, place) == unexplained_weight(shuffled, b, place)
  claim unexplained_expected(rows, a, place) == unexplained_expected(shuffled, b, place)

  prove every row in rows { row.is_unexplained(a, place) == row.is_unexplained(b, place) }
}

// With nothing expected, the rules for a baseline are the rules for none, whatever the least rise.
pub proof fn rises_are_spots<First: Key + Owned, Second: Key + Owned>(
  rows: [Row<First, Second>],
  threshold: Int,
  least_rise: Int,
  reported: [Pair<First, Second>],
) {
  require threshold >= 1, every row in rows { row.expected == 0 }
  claim are_the_first_round(rows, threshold, least_rise, reported)
    == are_the_spots(rows, threshold, reported)
}

pub proof fn too_many_rises_are_too_long<First: Key + Owned, Second: Key + Owned>(
  rows: [Row<First, Second>],
  max_lines: Int,
) {
  require every row in rows { row.expected == 0 and row.weight >= 0 }
  claim every threshold: Int {
    if threshold >= 1 and has_too_many_rises(rows, threshold, 0, max_lines) {
      is_too_long(rows, threshold, max_lines)
    }
  } by {
    prove every reported: List<Pair<First, Second>> {
      if are_the_spots(rows, threshold, reported) { reported.size > max_lines }
    } by {
      passed = reported.map(place => (0, place))
      first_turns_are_all(rows, threshold, 0, passed, reported)
    }
  }
}
