// Why charging the candidate places in turn gives the report that rules.stet describes. This module
// has only proofs.

import ../rules {
  Pair, Row, Turn, are_charged_to_the_first, are_listed_by_turn, are_the_passed_turns,
  are_the_rises_of_all_rounds, comes_before, contains, expected_at, goes_before, has_too_many_rises,
  have_one_path, own_expected, own_weight, stands_out_at, total_expected, total_weight, weight_at,
}
import ../charges { Charges, weight_charged, weight_if_charged }
import ../charging { charge, keeps_to_rounds, lines_stand_out, misses_nothing }
import ../groups { Group, are_groups_of }
import ./comparing { one_is_too_long, own_was_left, ties_are_apart }
import ./one_round { is_one_round_enough, second_turn_fails }
import ./one_path { lower_is_too_long }
import ../items {
  are_different_items, max_list_size, sum_by_position, sum_of_members, weight_of, weight_where,
}
import ../paths { Paths }
import ../places { Place, has_heavy_places }
import ../trial { Trial }

// The groups have the items of the places in `names`, in the order of their turns. Each place that
// weighs at least `lowest` has one that stands for it.
pub spec fn are_candidates<First: Key + Copy + Owned, Second: Key + Copy + Owned>(
  rows: [Row<First, Second>],
  weights: [Int],
  lowest: Int,
  groups: [Group],
  names: [Pair<First, Second>],
) -> Bool {
  opaque
  are_named(rows, weights, groups, names) and every place: Pair<First, Second> {
    if total_weight(rows, place) >= lowest {
      any name in names { stands_for(rows, name, place) }
    }
  }
}

spec fn are_named<First: Key + Copy + Owned, Second: Key + Copy + Owned>(
  rows: [Row<First, Second>],
  weights: [Int],
  groups: [Group],
  names: [Pair<First, Second>],
) -> Bool {
  weights == rows.map(row => row.weight)
    and are_groups_of(weights, groups)
    and names.size == groups.size
    and names.sorted((a, b) => goes_before(a, b))
    and every position, name in names {
      every item, row in rows {
        groups[position].members.has(item) == contains(name, row.place)
      }
    }
}

// `name` has all the items of `place`, and its turn is no later. If it's earlier, `place` can't do
// better than `name` did, since nothing is expected, or since no spot can take just some of the
// items.
spec fn stands_for<First: Key + Owned, Second: Key + Owned>(
  rows: [Row<First, Second>],
  name: Pair<First, Second>,
  place: Pair<First, Second>,
) -> Bool {
  not goes_before(place, name)
    and (every row in rows {
      if contains(place, row.place) { contains(name, row.place) }
    })
    and (not goes_before(name, place) or expect_nothing(rows) or is_indivisible(rows, name))
}

spec fn expect_nothing<First: Owned, Second: Owned>(rows: [Row<First, Second>]) -> Bool {
  every row in rows { row.expected == 0 }
}

spec fn is_indivisible<First: Key + Owned, Second: Key + Owned>(
  rows: [Row<First, Second>],
  name: Pair<First, Second>,
) -> Bool {
  every a in rows {
    every b in rows {
      if contains(name, a.place) and contains(name, b.place) { a.place == b.place }
    }
  }
}

pub proof fn places_are_candidates<First: Key + Copy + Owned, Second: Key + Copy + Owned>(
  rows: [Row<First, Second>],
  weights: [Int],
  labels: [Size],
  lowest: Int,
  firsts: Paths<First>,
  seconds: Paths<Second>,
  places: [Place],
  groups: [Group],
  names: [Pair<First, Second>],
) {
  require weights == rows.map(row => row.weight), firsts.item_count() == rows.size
  require every item, row in rows {
    row.place.0 == firsts.path(item) and row.place.1 == seconds.path(item)
  }

  require expect_nothing(rows)
    or (labels.size == rows.size and every item, label in labels {
      firsts.path(label) == firsts.path(item) and seconds.path(label) == seconds.path(item)
    })

  require has_heavy_places(places, firsts, seconds, weights, labels, lowest)
  require places.sorted((a, b) => a.goes_before(b))
  require are_groups_of(weights, groups), groups.size == places.size, names.size == places.size
  require every position, place in places {
    place.is_whole(firsts, seconds)
      and groups[position].members == place.group.members
      and names[position].0 == place.first(firsts)
      and names[position].1 == place.second(seconds)
  }

  claim are_candidates(rows, weights, lowest, groups, names)

  prove are_named(rows, weights, groups, names)
  prove every place: Pair<First, Second> {
    if total_weight(rows, place) >= lowest {
      any name in names { stands_for(rows, name, place) }
    }
  } by {
    // A sum over the rows is a sum over the items' numbers.
    sum_by_position(rows, row => if contains(place, row.place) { row.weight } else { 0 })
    prove total_weight(rows, place) == weight_where(
      weights,
      item => firsts.lies_in(item, place.0) and seconds.lies_in(item, place.1),
    )
    if places.find_where(found => found.stands_for(firsts, seconds, labels, place.0, place.1))
        is some(position) {
      prove stands_for(rows, names[position], place)
    }
  }
}

// The trial is of the rows' candidates, which were listed for a threshold of `lowest`, and it has
// all the rounds that they need.
pub spec fn is_trial_of<First: Key + Copy + Owned, Second: Key + Copy + Owned>(
  rows: [Row<First, Second>],
  names: [Pair<First, Second>],
  lowest: Int,
  trial: Trial,
) -> Bool {
  trial.is_valid()
    and 1 <= lowest <= trial.threshold
    and trial.weights == rows.map(row => row.weight)
    and trial.baseline.expected == rows.map(row => row.expected)
    and names.size == trial.groups.size
    and are_candidates(rows, trial.weights, lowest, trial.groups, names)
    and (trial.kind.has_rounds or is_one_round_enough(rows))
}

// What `charge` claims, where `reported` has the names of the lines.
pub spec fn is_charged<First: Key + Copy + Owned, Second: Key + Copy + Owned>(
  names: [Pair<First, Second>],
  trial: Trial,
  charges: Charges,
  reported: [Pair<First, Second>],
) -> Bool {
  charges.is_balanced(trial.weights)
    and charges.keeps_to_members(trial.groups)
    and charges.takes_turns(trial.groups)
    and keeps_to_rounds(charges, trial)
    and lines_stand_out(charges, trial)
    and reported.size == charges.lines.size
    and every at, line in charges.lines {
      line.own >= trial.threshold
        and line.position < names.size
        and reported[at] == names[line.position]
    }
}

// `passed` has the lines' rounds and names.
spec fn are_turns_of_lines<First: Key + Copy + Owned, Second: Key + Copy + Owned>(
  charges: Charges,
  names: [Pair<First, Second>],
  passed: [Turn<First, Second>],
) -> Bool {
  passed.size == charges.lines.size and every at, line in charges.lines {
    line.position < names.size
      and passed[at].0 == line.round
      and passed[at].1 == names[line.position]
  }
}

pub proof fn charges_are_right<First: Key + Copy + Owned, Second: Key + Copy + Owned>(
  rows: [Row<First, Second>],
  names: [Pair<First, Second>],
  lowest: Int,
  trial: Trial,
  charges: Charges,
  reported: [Pair<First, Second>],
) {
  require is_trial_of(rows, names, lowest, trial)
  require is_charged(names, trial, charges, reported)

  spec expected = trial.baseline.expected
  claim are_the_rises_of_all_rounds(rows, trial.threshold, trial.baseline.least_rise, reported)
  claim are_charged_to_the_first(rows, reported, charges.charged_to)
  claim every at, line in charges.lines {
    line.own == own_weight(rows, reported, reported[at])
      and weight_charged(expected, charges.charged_to, at)
        == own_expected(rows, reported, reported[at])
      and trial.groups[line.position].total == total_weight(rows, reported[at])
      and weight_of(expected, trial.groups[line.position].members)
        == total_expected(rows, reported[at])
  }

  passed = charges.lines.map(line => (Int(line.round), names[line.position]))
  lines_are_the_passed_turns(rows, names, lowest, trial, charges, reported, passed)

  // These are the turns that the rules say there have to be.
  turns_give_the_rises(rows, trial.threshold, trial.baseline.least_rise, reported, passed)
  items_go_to_the_first(rows, trial.weights, trial.groups, names, charges, reported)
  own_is_charged(rows, trial.weights, expected, charges, reported)
  prove every at, line in charges.lines {
    trial.groups[line.position].total == total_weight(rows, reported[at])
      and weight_of(expected, trial.groups[line.position].members)
        == total_expected(rows, reported[at])
  } by {
    group_has_total(rows, trial.weights, expected, trial.groups[line.position], reported[at])
  }
}

proof fn turns_give_the_rises<First: Key + Copy + Owned, Second: Key + Copy + Owned>(
  rows: [Row<First, Second>],
  threshold: Int,
  least_rise: Int,
  reported: [Pair<First, Second>],
  passed: List<Turn<First, Second>>,
) {
  require are_the_passed_turns(rows, threshold, least_rise, passed),
    are_listed_by_turn(reported, passed)
  claim are_the_rises_of_all_rounds(rows, threshold, least_rise, reported)
}

proof fn lines_are_the_passed_turns<First: Key + Copy + Owned, Second: Key + Copy + Owned>(
  rows: [Row<First, Second>],
  names: [Pair<First, Second>],
  lowest: Int,
  trial: Trial,
  charges: Charges,
  reported: [Pair<First, Second>],
  passed: [Turn<First, Second>],
) {
  require is_trial_of(rows, names, lowest, trial)
  require is_charged(names, trial, charges, reported)
  require are_turns_of_lines(charges, names, passed)

  spec (expected, rise) = (trial.baseline.expected, trial.baseline.least_rise)
  claim are_the_passed_turns(rows, trial.threshold, rise, passed)
    and are_listed_by_turn(reported, passed)

  items_go_to_the_first(rows, trial.weights, trial.groups, names, charges, reported)
  own_is_charged(rows, trial.weights, expected, charges, reported)
  prove are_listed_by_turn(reported, passed)
  prove every at, turn in passed { stands_out_at(rows, trial.threshold, rise, passed, turn) } by {
    own_was_left(rows, reported, passed, at)
  }

  prove every turn: Turn<First, Second> {
    turn.0 < 0 or passed.has(turn) or not stands_out_at(rows, trial.threshold, rise, passed, turn)
  } by {
    if turn.0 == 0 or (turn.0 > 0 and trial.kind.has_rounds) {
      no_turn_is_missed(rows, names, lowest, trial, charges, reported, passed, turn)
    } else if turn.0 > 0 {
      no_turn_is_missed(rows, names, lowest, trial, charges, reported, passed, (0, turn.1))
      second_turn_fails(rows, trial.threshold, rise, passed, turn)
    }
  }
}

proof fn no_turn_is_missed<First: Key + Copy + Owned, Second: Key + Copy + Owned>(
  rows: [Row<First, Second>],
  names: [Pair<First, Second>],
  lowest: Int,
  trial: Trial,
  charges: Charges,
  reported: [Pair<First, Second>],
  passed: [Turn<First, Second>],
  turn: Turn<First, Second>,
) {
  require is_trial_of(rows, names, lowest, trial)
  require are_charged_to_the_first(rows, reported, charges.charged_to)
  require are_turns_of_lines(charges, names, passed), are_listed_by_turn(reported, passed)
  require every at, group in trial.groups {
    misses_nothing(charges, trial, group.members, turn.0, at)
  }

  claim passed.has(turn)
    or not stands_out_at(rows, trial.threshold, trial.baseline.least_rise, passed, turn)

  if not passed.has(turn) and names.find_where(name => stands_for(rows, name, turn.1)) is some(at) {
    left_was_left_by_group(
      rows, trial.weights, trial.baseline.expected, trial.groups, names, charges, reported, passed,
      turn, at,
    )
  }
}

proof fn items_go_to_the_first<First: Key + Copy + Owned, Second: Key + Copy + Owned>(
  rows: [Row<First, Second>],
  weights: [Int],
  groups: [Group],
  names: [Pair<First, Second>],
  charges: Charges,
  reported: [Pair<First, Second>],
) {
  require are_named(rows, weights, groups, names), charges.is_balanced(weights)
  require charges.keeps_to_members(groups), charges.takes_turns(groups)
  require reported.size == charges.lines.size
  require every at, line in charges.lines {
    line.position < names.size and reported[at] == names[line.position]
  }

  claim are_charged_to_the_first(rows, reported, charges.charged_to)

  prove every item, row in rows {
    if charges.charged_to[item] is some(at) { contains(reported[at], row.place) }
  }
}

proof fn own_is_charged<First: Key + Copy + Owned, Second: Key + Copy + Owned>(
  rows: [Row<First, Second>],
  weights: [Int],
  expected: [Int],
  charges: Charges,
  reported: [Pair<First, Second>],
) {
  require weights == rows.map(row => row.weight), charges.is_balanced(weights)
  require expected == rows.map(row => row.expected)
  require are_charged_to_the_first(rows, reported, charges.charged_to)
  require reported.size == charges.lines.size, every line in charges.lines { line.own >= 1 }
  claim reported.all_distinct(place => place)
  claim every at, line in charges.lines {
    line.own == own_weight(rows, reported, reported[at])
      and weight_charged(expected, charges.charged_to, at)
        == own_expected(rows, reported, reported[at])
  }

  // Once a place is reported, its later turns find nothing left.
  prove every at in 0..reported.size {
    every earlier in 0..at { reported[earlier] != reported[at] }
  } by {
    prove every item in 0..rows.size {
      weight_if_charged(weights, charges.charged_to, item, at) == 0
    }
  }

  prove every at, line in charges.lines {
    line.own == own_weight(rows, reported, reported[at])
      and weight_charged(expected, charges.charged_to, at)
        == own_expected(rows, reported, reported[at])
  } by {
    prove every item, row in rows {
      (charges.charged_to[item] == at) == row.goes_to(reported, reported[at])
    }
  }
}

proof fn group_has_total<First: Key + Copy + Owned, Second: Key + Copy + Owned>(
  rows: [Row<First, Second>],
  weights: [Int],
  expected: [Int],
  group: Group,
  name: Pair<First, Second>,
) {
  require weights == rows.map(row => row.weight), are_groups_of(weights, [group])
  require every item, row in rows { group.members.has(item) == contains(name, row.place) }
  require expected == rows.map(row => row.expected)
  claim group.total == total_weight(rows, name)
  claim weight_of(expected, group.members) == total_expected(rows, name)

  sum_of_members(group.members, weights.size, item => expected.get(item) else 0)
  sum_of_members(group.members, weights.size, item => weights.get(item) else 0)
}

// What's left at a turn that isn't passed was also left after the turn of the group that stands for
// its place, in that round. If any weight is expected, it's all that the group left, or none of it.
proof fn left_was_left_by_group<First: Key + Copy + Owned, Second: Key + Copy + Owned>(
  rows: [Row<First, Second>],
  weights: [Int],
  expected: [Int],
  groups: [Group],
  names: [Pair<First, Second>],
  charges: Charges,
  reported: [Pair<First, Second>],
  passed: [Turn<First, Second>],
  turn: Turn<First, Second>,
  at: Int,
) {
  require are_named(rows, weights, groups, names),
    are_charged_to_the_first(rows, reported, charges.charged_to)
  require are_turns_of_lines(charges, names, passed), are_listed_by_turn(reported, passed)
  require 0 <= at < names.size, stands_for(rows, names[at], turn.1), not passed.has(turn)
  require expected == rows.map(row => row.expected)

  spec members = groups[at].members
  spec weight = weight_at(rows, passed, turn)
  claim weight <= charges.weight_left_after(weights, members, turn.0, at)
  claim if weight > 0 {
    expected_at(rows, passed, turn) == charges.weight_left_after(expected, members, turn.0, at)
      and (weight == charges.weight_left_after(weights, members, turn.0, at)
        or expected_at(rows, passed, turn) == 0)
  }

  prove every item, row in rows {
    if row.is_left(passed, turn) { is_left_after(charges, members, turn.0, at, item) }
  } by {
    if charges.charged_to[item] is some(taken) {
      ties_are_apart(reported[taken], turn.1, row.place)
      prove comes_before(turn, passed[taken])
    }
  }

  left_after_by_item(weights, charges, members, turn.0, at)
  left_after_by_item(expected, charges, members, turn.0, at)
  if expect_nothing(rows) {
    prove expected_at(rows, passed, turn) == 0
      and charges.weight_left_after(expected, members, turn.0, at) == 0
  } else if rows.find_where(row => row.is_left(passed, turn)) is some(found) {
    ties_are_apart(names[at], turn.1, rows[found].place)
    prove every item, row in rows {
      if is_left_after(charges, members, turn.0, at, item) { row.is_left(passed, turn) }
    } by {
      if goes_before(names[at], turn.1) {
        prove row.place == rows[found].place
      } else if charges.charged_to[item] is some(taken) {
        prove not comes_before(passed[taken], turn)
      }
    }

    prove weight == charges.weight_left_after(weights, members, turn.0, at)
    prove expected_at(rows, passed, turn)
      == charges.weight_left_after(expected, members, turn.0, at)
  } else {
    prove weight == 0
  }
}

spec fn is_left_after(
  charges: Charges,
  members: [Size],
  round: Int,
  position: Int,
  item: Int,
) -> Bool {
  members.has(item) and not charges.is_charged_by(item, round, position)
}

proof fn left_after_by_item(
  weights: [Int],
  charges: Charges,
  members: [Size],
  round: Int,
  position: Int,
) {
  require weights.size <= max_list_size, are_different_items(members, weights.size)
  claim charges.weight_left_after(weights, members, round, position)
    == range_list(0, weights.size)
      .sum(item => if is_left_after(charges, members, round, position, item) {
        weights[item]
      } else {
        0
      })

  sum_of_members(members, weights.size, item => if charges.is_charged_by(item, round, position) {
    0
  } else {
    weights.get(item) else 0
  })
}

// If charging the candidates gives too many lines, so would any right report.
pub proof fn charges_are_too_long<First: Key + Copy + Owned, Second: Key + Copy + Owned>(
  rows: [Row<First, Second>],
  names: [Pair<First, Second>],
  lowest: Int,
  trial: Trial,
  max_lines: Int,
) {
  require is_trial_of(rows, names, lowest, trial)
  require charge(trial).lines.size > max_lines

  spec rise = trial.baseline.least_rise
  claim has_too_many_rises(rows, trial.threshold, rise, max_lines)
  claim if have_one_path(rows) and rise == 0 {
    every lower in 1..trial.threshold + 1 { has_too_many_rises(rows, lower, 0, max_lines) }
  }

  charges = charge(trial)
  reported = charges.lines.map(line => names[line.position])
  passed = charges.lines.map(line => (Int(line.round), names[line.position]))
  lines_are_the_passed_turns(rows, names, lowest, trial, charges, reported, passed)
  one_is_too_long(rows, trial.threshold, rise, max_lines, passed)
  if have_one_path(rows) and rise == 0 {
    lower_is_too_long(rows, trial.threshold, max_lines, passed)
  }
}
