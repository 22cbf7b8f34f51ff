// Decides which places are reported, and which of them each item is charged to.
//
// It knows nothing of paths. A place is just a group of item numbers, and groups take their turns
// in the order that they're given in, round after round. So a turn is a round and a position among
// the groups, as in rules.stet it's a round and a place.

part lemmas/charging

import ./baseline { Baseline }
import ./charges {
  Charges, charges_are_not_negative, line_takes_what_is_left, the_rest_is_left_after,
  weight_charged, weight_left, weight_left_is_bounded,
}
import ./groups { Group, are_groups_of }
import ./items { are_different_items, are_weights, total_of }
import ./rules { stands_out }
import ./trial { Trial }
import ./watch { Watch, is_worth_watching }

// Reports each group whose items that are still uncharged stand out from the baseline, and charges
// those items to it.
internal fn charge(trial: Trial) -> Charges {
  proved require trial.is_valid()
  claim never panics
  claim terminates

  // Each item is charged to a reported group that has it or to the remainder, and nothing is lost.
  claim result.is_balanced(trial.weights) and result.keeps_to_members(trial.groups)
  claim result.lines.sum(line => line.own) + result.remainder == trial.weights.sum()

  // No group is reported for weight that was expected, or that's charged elsewhere.
  claim lines_stand_out(result, trial)
  claim every line in result.lines {
    line.position < trial.groups.size and line.own >= trial.threshold
  }

  claim result.remainder >= 0 and result.lines.size * trial.threshold <= trial.weights.sum()

  // Lines are in the order of their turns, and each takes all that the earlier ones left.
  claim result.takes_turns(trial.groups)

  // No group lets items that stand out go to later turns or to the remainder.
  claim keeps_to_rounds(result, trial)

  var charges = Charges {
    lines: [],
    charged_to: List.filled(trial.weights.size, none),
    remainder: total_of(trial.weights),
  }

  // A charged item's excess is set to 0, so that judging a group reads one number for each member.
  var excesses = copy trial.baseline.excesses
  var watch: Watch? = none, round: Size = 0
  loop {
    // The gate can work these out, but an importer's prover can't be relied on to.
    invariant is_right_until(charges, trial, round, 0)
    invariant are_excesses_left(excesses, trial.baseline, charges.charged_to)
    invariant is_kept_up(watch, trial, charges.charged_to)
    invariant round <= charges.lines.size and (trial.has_rounds or round == 0)

    // Each round but the last takes some weight.
    decreases charges.remainder

    unexplained = charges.remainder
    take_round(edit charges, edit excesses, edit watch, trial, round)
    if not trial.has_rounds or charges.remainder >= unexplained { break }

    proof round_is_over(charges, trial, round)
    round += 1
    if watch is none and is_worth_watching(trial, round) {
      watch = Watch.new(trial, charges.charged_to)
    }
  }

  proof last_round_is_over(charges, trial, round)
  proof charges_are_not_negative(trial.weights, charges.charged_to)
  proof sum_le(charges.lines, _ => trial.threshold, line => line.own)
  charges
}

// Gives each group its turn, and keeps `excesses` and any watch up to date.
fn take_round(
  edit charges: Charges,
  edit excesses: [Int],
  edit watch: Watch?,
  trial: Trial,
  round: Size,
) {
  proved require trial.is_valid() and round <= charges.lines.size
  proved require is_right_until(charges, trial, round, 0)
  proved require are_excesses_left(excesses, trial.baseline, charges.charged_to)
  proved require is_kept_up(watch, trial, charges.charged_to)
  claim never panics
  claim terminates
  claim is_right_until(charges, trial, round, trial.groups.size)
  claim are_excesses_left(excesses, trial.baseline, charges.charged_to)
  claim is_kept_up(watch, trial, charges.charged_to)
  claim charges.remainder >= 0
  claim if charges.remainder < old charges.remainder {
    charges.lines.size > old charges.lines.size
  } else {
    charges.lines == old charges.lines
  }

  spec earlier = charges
  var start: Size = 0
  loop {
    invariant start <= trial.groups.size and is_right_until(charges, trial, round, start)
    invariant are_excesses_left(excesses, trial.baseline, charges.charged_to)
    invariant is_kept_up(watch, trial, charges.charged_to)

    // The round has had a line just if `start` has moved.
    invariant if start > 0 {
      charges.remainder < earlier.remainder and charges.lines.size > earlier.lines.size
    } else {
      charges.remainder == earlier.remainder and charges.lines == earlier.lines
    }

    decreases trial.groups.size - start

    next = if edit watch is some(kept) {
      kept.next_to_report(trial, charges.charged_to, start)
    } else {
      next_to_report(charges, trial, excesses, start)
    }

    proof failed_turns_miss_nothing(charges, trial, round, start, next else trial.groups.size)
    position = next else break

    spec before = charges
    members = trial.groups[position].members
    charges.add_line(trial.weights, members, round, position)
    proof line_takes_what_is_left(
      trial.baseline.expected, members, before.charged_to, charges.charged_to, before.lines.size,
    )
    proof line_misses_nothing(before, charges, trial, round, position)
    set_to_zero(edit excesses, members)
    if edit watch is some(kept) { kept.remove_all(trial, members) }

    start = position + 1
  }

  proof charges_are_not_negative(trial.weights, charges.charged_to)
}

fn set_to_zero(edit excesses: [Int], members: [Size]) {
  proved require every item in members { item < excesses.size }
  claim never panics
  claim every item, was in old excesses {
    excesses[item] == if members.has(item) { 0 } else { was }
  }

  for item in members { excesses[item] = 0 }
}

// A group with no more members than this is as quick to add up again as to look up.
const most_to_recount = 64

// Returns the first position from `start` whose group's uncharged items stand out. Nothing is
// charged meanwhile, so members that have failed once needn't be added up again.
fn next_to_report(charges: Charges, trial: Trial, excesses: [Int], start: Size) -> Size? {
  proved require trial.is_valid()
    and charges.charged_to.size == trial.weights.size
    and start <= trial.groups.size
  proved require are_excesses_left(excesses, trial.baseline, charges.charged_to)
  claim never panics
  claim trial.is_next(result, start, charges.charged_to)

  var failed = Set<Size>()
  for position in start..trial.groups.size {
    invariant every past in start..position {
      not trial.leaves_a_rise(trial.groups[past], charges.charged_to)
    }

    invariant every group in trial.groups {
      if failed.has(group.members_id) { not trial.leaves_a_rise(group, charges.charged_to) }
    }

    group = trial.groups[position]

    // No part of a group has more excess than the whole group has weight.
    proof weight_left_is_bounded(trial.weights, group.members, charges.charged_to)
    if group.total < trial.threshold { continue }
    if group.members.size > most_to_recount and not failed.add(group.members_id) { continue }
    if should_report(charges, trial, excesses, group) { return position }
  }

  none
}

fn should_report(charges: Charges, trial: Trial, excesses: [Int], group: Group) -> Bool {
  proved require trial.is_valid()
    and are_excesses_left(excesses, trial.baseline, charges.charged_to)
  proved require are_groups_of(trial.weights, [group])
  claim never panics
  claim result == trial.leaves_a_rise(group, charges.charged_to)

  members = group.members
  var excess = 0
  for _at, item in members {
    invariant excess
      == weight_left(trial.weights, members[.._at], charges.charged_to)
        - weight_left(trial.baseline.expected, members[.._at], charges.charged_to)

    proof weight_left_is_bounded(trial.weights, members[.._at + 1], charges.charged_to)
    proof weight_left_is_bounded(trial.baseline.expected, members[.._at + 1], charges.charged_to)
    excess += excesses[item]
  }

  if excess < trial.threshold { return false }
  trial.baseline.least_rise == 0
    or trial.baseline.is_risen(excess, uncharged_weight(charges, trial.baseline.expected, members))
}

fn uncharged_weight(charges: Charges, weights: [Int], members: [Size]) -> Int {
  proved require charges.charged_to.size == weights.size
    and are_different_items(members, weights.size)
  proved require are_weights(weights)
  claim never panics
  claim result == weight_left(weights, members, charges.charged_to)

  var sum = 0
  for _at, item in members {
    invariant sum == weight_left(weights, members[.._at], charges.charged_to)

    proof weight_left_is_bounded(weights, members[.._at + 1], charges.charged_to)
    if charges.charged_to[item] is none { sum += weights[item] }
  }

  sum
}

// The claims above are written in these terms.

// The charges are right for the earlier rounds, and for this round's positions before `end`.
spec fn is_right_until(charges: Charges, trial: Trial, round: Int, end: Int) -> Bool {
  charges.is_balanced(trial.weights)
    and charges.lines.sum(line => line.own) + charges.remainder == trial.weights.sum()
    and charges.keeps_to_members(trial.groups)
    and charges.takes_turns(trial.groups)
    and lines_stand_out(charges, trial)
    and (every line in charges.lines { line.is_before(round, end) and line.own >= trial.threshold })
    and missed_nothing_before(charges, trial, round, end)
}

spec fn is_kept_up(watch: Watch?, trial: Trial, charged_to: [Size?]) -> Bool {
  if watch is some(kept) { kept.is_right(trial, charged_to) }
}

spec fn are_excesses_left(excesses: [Int], baseline: Baseline, charged_to: [Size?]) -> Bool {
  excesses.size == charged_to.size == baseline.excesses.size and every item, line in charged_to {
    excesses[item] == if line is none { baseline.excesses[item] } else { 0 }
  }
}

// The items that are charged to each line stand out.
pub spec fn lines_stand_out(charges: Charges, trial: Trial) -> Bool {
  every at, line in charges.lines {
    expected = weight_charged(trial.baseline.expected, charges.charged_to, at)
    stands_out(line.own, expected, trial.threshold, trial.baseline.least_rise)
  }
}

// Nothing was missed in any round, or else there was only one, and nothing was missed in that.
pub spec fn keeps_to_rounds(charges: Charges, trial: Trial) -> Bool {
  (trial.has_rounds or every line in charges.lines { line.round == 0 }) and every round: Int {
    if round == 0 or (trial.has_rounds and round > 0) {
      every position, group in trial.groups {
        misses_nothing(charges, trial, group.members, round, position)
      }
    }
  }
}

// The members that go to a later turn than this one, or to the remainder, don't stand out.
pub spec fn misses_nothing(
  charges: Charges,
  trial: Trial,
  members: [Size],
  round: Int,
  position: Int,
) -> Bool {
  not stands_out(
    charges.weight_left_after(trial.weights, members, round, position),
    charges.weight_left_after(trial.baseline.expected, members, round, position),
    trial.threshold,
    trial.baseline.least_rise,
  )
}
