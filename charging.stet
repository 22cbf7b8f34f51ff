// Decides which places are reported, and which of them each item is charged to.
//
// It knows nothing of paths. A place is just a group of item numbers, and groups take their turns
// in the order that they're given in, round after round. So a turn is a round and a position among
// the groups, as in rules.stet it's a round and a place.

part lemmas/charging

import ./baseline { Baseline }
import ./charges {
  Charges, charges_are_not_negative, line_takes_what_is_left, the_rest_is_left_after,
  weight_charged,
}
import ./finder { Finder }
import ./items { total_of }
import ./rules { stands_out }
import ./trial { Trial }

// Reports each group whose items that are still uncharged stand out from the baseline, and charges
// those items to it.
internal fn charge(trial: Trial) -> Charges {
  proved require trial.is_valid()
  claim never panics
  claim terminates

  // Each item is charged to a reported group that has it or to the remainder, and nothing is lost.
  claim result.is_balanced(trial.weights) and result.keeps_to_members(trial.groups)
  claim result.lines.sum(line => line.own) + result.remainder == trial.weights.sum()

  // No group is reported for weight that was expected, or that's charged elsewhere.
  claim lines_stand_out(result, trial)
  claim every line in result.lines {
    line.position < trial.groups.size and line.own >= trial.threshold
  }

  claim result.remainder >= 0 and result.lines.size * trial.threshold <= trial.weights.sum()

  // Lines are in the order of their turns, and each takes all that the earlier ones left.
  claim result.takes_turns(trial.groups)

  // No group lets items that stand out go to later turns or to the remainder.
  claim keeps_to_rounds(result, trial)

  var charges = Charges {
    lines: [],
    charged_to: List.filled(trial.weights.size, none),
    remainder: total_of(trial.weights),
  }

  var finder = Finder.new(trial, charges.charged_to), round: Size = 0
  loop {
    // The gate can work these out, but an importer's prover can't be relied on to.
    invariant is_right_until(charges, trial, round, 0)

    // The finder keeps up with the charges.
    invariant finder.is_right(trial, charges.charged_to)
    invariant round <= charges.lines.size and (trial.kind.has_rounds or round == 0)

    // Each round but the last takes some weight.
    decreases charges.remainder

    unexplained = charges.remainder
    take_round(edit charges, edit finder, trial, round)
    if not trial.kind.has_rounds or charges.remainder >= unexplained { break }

    proof round_is_over(charges, trial, round)
    round += 1
    finder.prepare_for(trial, charges.charged_to, round)
  }

  proof last_round_is_over(charges, trial, round)

  // Each line takes at least the threshold out of the total, which limits how many there are.
  proof charges_are_not_negative(trial.weights, charges.charged_to)
  proof sum_le(charges.lines, _ => trial.threshold, line => line.own)
  charges
}

// Gives each group its turn, and charges those that are reported.
fn take_round(edit charges: Charges, edit finder: Finder, trial: Trial, round: Size) {
  proved require trial.is_valid() and round <= charges.lines.size
  proved require is_right_until(charges, trial, round, 0)
  proved require finder.is_right(trial, charges.charged_to)
  claim never panics
  claim terminates
  claim is_right_until(charges, trial, round, trial.groups.size)
  claim finder.is_right(trial, charges.charged_to)
  claim charges.remainder >= 0
  claim if charges.remainder < old charges.remainder {
    charges.lines.size > old charges.lines.size
  } else {
    charges.lines == old charges.lines
  }

  spec earlier = charges
  var start: Size = 0
  loop {
    invariant start <= trial.groups.size and is_right_until(charges, trial, round, start)

    // The finder keeps up with the charges.
    invariant finder.is_right(trial, charges.charged_to)

    // The round has had a line just if `start` has moved.
    invariant if start > 0 {
      charges.remainder < earlier.remainder and charges.lines.size > earlier.lines.size
    } else {
      charges.remainder == earlier.remainder and charges.lines == earlier.lines
    }

    decreases trial.groups.size - start

    next = finder.next_to_report(trial, charges.charged_to, start)
    proof failed_turns_miss_nothing(charges, trial, round, start, next else trial.groups.size)
    position = next else break

    spec before = charges
    members = trial.groups[position].members
    charges.add_line(trial.weights, members, round, position)
    proof line_takes_what_is_left(
      trial.baseline.expected, members, before.charged_to, charges.charged_to, before.lines.size,
    )
    proof line_misses_nothing(before, charges, trial, round, position)
    finder.remove_all(trial, members, proof_only(before.charged_to), charges.charged_to)
    start = position + 1
  }

  proof charges_are_not_negative(trial.weights, charges.charged_to)
}

// The claims above are written in these terms.

// The charges are right for the earlier rounds, and for this round's positions before `end`.
spec fn is_right_until(charges: Charges, trial: Trial, round: Int, end: Int) -> Bool {
  charges.is_balanced(trial.weights)
    and charges.lines.sum(line => line.own) + charges.remainder == trial.weights.sum()
    and charges.keeps_to_members(trial.groups)
    and charges.takes_turns(trial.groups)
    and lines_stand_out(charges, trial)
    and (every line in charges.lines { line.is_before(round, end) and line.own >= trial.threshold })
    and missed_nothing_before(charges, trial, round, end)
}

// The items that are charged to each line stand out.
pub spec fn lines_stand_out(charges: Charges, trial: Trial) -> Bool {
  every at, line in charges.lines {
    expected = weight_charged(trial.baseline.expected, charges.charged_to, at)
    stands_out(line.own, expected, trial.threshold, trial.baseline.least_rise)
  }
}

// Nothing was missed in any round, or else there was only one, and nothing was missed in that.
pub spec fn keeps_to_rounds(charges: Charges, trial: Trial) -> Bool {
  (trial.kind.has_rounds or every line in charges.lines { line.round == 0 }) and every round: Int {
    if round == 0 or (trial.kind.has_rounds and round > 0) {
      every position, group in trial.groups {
        misses_nothing(charges, trial, group.members, round, position)
      }
    }
  }
}

// The members that go to a later turn than this one, or to the remainder, don't stand out.
pub spec fn misses_nothing(
  charges: Charges,
  trial: Trial,
  members: [Size],
  round: Int,
  position: Int,
) -> Bool {
  not stands_out(
    charges.weight_left_after(trial.weights, members, round, position),
    charges.weight_left_after(trial.baseline.expected, members, round, position),
    trial.threshold,
    trial.baseline.least_rise,
  )
}
