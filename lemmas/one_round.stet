// Why one round is enough with one path, or with nothing expected. This module has only proofs, and
// they're all about rules.stet.

import ../rules {
  Pair, Row, Turn, are_listed_by_turn, are_the_passed_turns, are_the_first_round,
  are_the_rises_of_all_rounds, comes_before, contains, expected_at, goes_before, have_one_path,
  own_expected, own_weight, passes_its_turn, stands_out_at, unexplained_expected,
  unexplained_weight, weight_at,
}
import ./comparing { earliest, own_was_left, turns_have_items }

pub spec fn is_one_round_enough<First: Owned, Second: Owned>(rows: [Row<First, Second>]) -> Bool {
  have_one_path(rows) or every row in rows { row.expected == 0 and row.weight >= 0 }
}

// At its next turn, a place has just the items that failed its first, or none. With nothing
// expected it may have some of them, which weigh no more.
pub proof fn second_turn_fails<First: Key + Owned, Second: Key + Owned>(
  rows: [Row<First, Second>],
  threshold: Int,
  least_rise: Int,
  passed: [Turn<First, Second>],
  turn: Turn<First, Second>,
) {
  require threshold >= 1, is_one_round_enough(rows), turn.0 > 0
  require every other in passed {
    other.0 == 0 or (other.0 > 0 and not comes_before(other, turn))
  }

  require passed.has((0, turn.1))
    or not stands_out_at(rows, threshold, least_rise, passed, (0, turn.1))
  claim not stands_out_at(rows, threshold, least_rise, passed, turn)

  first: Turn<First, Second> = (0, turn.1)
  prove every row in rows {
    if row.is_left(passed, turn) { row.is_left(passed, first) and not passed.has(first) }
  }

  if rows.find_where(row => row.is_left(passed, turn)) is some(found) {
    // With one path, a later spot that took any of the place's items would have taken them all.
    if have_one_path(rows) {
      prove every row in rows {
        if row.is_left(passed, first) { row.is_left(passed, turn) }
      }

      prove weight_at(rows, passed, turn) == weight_at(rows, passed, first)
    }
  }
}

pub spec fn are_first_turns<First: Key + Owned, Second: Key + Owned>(
  passed: [Turn<First, Second>],
  reported: [Pair<First, Second>],
) -> Bool {
  passed.size == reported.size
    and every at, turn in passed { turn.0 == 0 and turn.1 == reported[at] }
}

// The terms for all rounds say of the first what the terms for one round do.
proof fn first_turn_is_the_same<First: Key + Owned, Second: Key + Owned>(
  rows: [Row<First, Second>],
  passed: [Turn<First, Second>],
  reported: [Pair<First, Second>],
  place: Pair<First, Second>,
) {
  require are_first_turns(passed, reported)
  claim passed.has((0, place)) == reported.has(place)
  claim weight_at(rows, passed, (0, place)) == unexplained_weight(rows, reported, place)
  claim expected_at(rows, passed, (0, place)) == unexplained_expected(rows, reported, place)
}

pub proof fn passed_turns_are_first<First: Key + Owned, Second: Key + Owned>(
  rows: [Row<First, Second>],
  threshold: Int,
  least_rise: Int,
  passed: [Turn<First, Second>],
  reported: [Pair<First, Second>],
) {
  require threshold >= 1,
    is_one_round_enough(rows),
    are_the_passed_turns(rows, threshold, least_rise, passed)
  require passed.size == reported.size, every at, turn in passed { turn.1 == reported[at] }
  claim every turn in passed { turn.0 == 0 }
  claim are_the_first_round(rows, threshold, least_rise, reported)

  turns_have_items(rows, threshold, least_rise, passed)
  later = passed.filter(turn => turn.0 > 0)
  if later.size > 0 {
    second_turn_fails(rows, threshold, least_rise, passed, later[earliest(later)])
  }

  prove every at, place in reported {
    passes_its_turn(rows, threshold, least_rise, reported, place)
  } by {
    first_turn_is_the_same(rows, passed, reported, place)
    prove passed[at] == (0, place)
  }

  prove every place: Pair<First, Second> {
    reported.has(place) or not passes_its_turn(rows, threshold, least_rise, reported, place)
  } by {
    first_turn_is_the_same(rows, passed, reported, place)
  }
}

pub proof fn first_turns_are_all<First: Key + Owned, Second: Key + Owned>(
  rows: [Row<First, Second>],
  threshold: Int,
  least_rise: Int,
  passed: [Turn<First, Second>],
  reported: [Pair<First, Second>],
) {
  require threshold >= 1, is_one_round_enough(rows), are_first_turns(passed, reported)
  require are_the_first_round(rows, threshold, least_rise, reported)
  claim are_the_passed_turns(rows, threshold, least_rise, passed)

  prove every at, turn in passed { stands_out_at(rows, threshold, least_rise, passed, turn) } by {
    first_turn_is_the_same(rows, passed, reported, reported[at])
  }

  prove every turn: Turn<First, Second> {
    turn.0 < 0 or passed.has(turn) or not stands_out_at(rows, threshold, least_rise, passed, turn)
  } by {
    first_turn_is_the_same(rows, passed, reported, turn.1)
    if turn.0 > 0 { second_turn_fails(rows, threshold, least_rise, passed, turn) }
  }
}

// A right report is its first round.
pub proof fn rises_come_in_one_round<First: Key + Owned, Second: Key + Owned>(
  rows: [Row<First, Second>],
  threshold: Int,
  least_rise: Int,
  reported: [Pair<First, Second>],
) {
  require threshold >= 1,
    is_one_round_enough(rows),
    are_the_rises_of_all_rounds(rows, threshold, least_rise, reported)
  claim is_one_round(rows, threshold, least_rise, reported)

  prove every passed: List<Turn<First, Second>> {
    if are_the_passed_turns(rows, threshold, least_rise, passed)
        and are_listed_by_turn(reported, passed) {
      is_one_round(rows, threshold, least_rise, reported)
    }
  } by {
    passed_turns_are_first(rows, threshold, least_rise, passed, reported)
    prove every at, place in reported {
      own_weight(rows, reported, place) == unexplained_weight(rows, reported, place)
        and own_expected(rows, reported, place) == unexplained_expected(rows, reported, place)
    } by {
      own_was_left(rows, reported, passed, at)
      first_turn_is_the_same(rows, passed, reported, place)
    }
  }
}

pub spec fn is_one_round<First: Key + Owned, Second: Key + Owned>(
  rows: [Row<First, Second>],
  threshold: Int,
  least_rise: Int,
  reported: [Pair<First, Second>],
) -> Bool {
  are_the_first_round(rows, threshold, least_rise, reported)
    and reported.sorted((a, b) => goes_before(a, b))
    and every place in reported {
      own_weight(rows, reported, place) == unexplained_weight(rows, reported, place)
        and own_expected(rows, reported, place) == unexplained_expected(rows, reported, place)
    }
}
