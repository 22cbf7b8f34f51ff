// Why the rounds in charging.stet miss nothing.

part of charging

// Nothing was missed in the earlier rounds, or at this round's positions before `end`.
spec fn missed_nothing_before(charges: Charges, trial: Trial, round: Int, end: Int) -> Bool {
  opaque
  every past in 0..round + 1 {
    every position, group in trial.groups {
      if past < round or position < end {
        misses_nothing(charges, trial, group.members, past, position)
      }
    }
  }
}

proof fn failed_turns_miss_nothing(
  charges: Charges,
  trial: Trial,
  round: Int,
  start: Int,
  end: Int,
) {
  require charges.is_balanced(trial.weights), trial.baseline.expected.size == trial.weights.size
  require 0 <= start <= end <= trial.groups.size,
    every line in charges.lines { line.is_before(round, start) }
  require missed_nothing_before(charges, trial, round, start)
  require every position in start..end {
    not trial.leaves_a_rise(trial.groups[position], charges.charged_to)
  }

  claim missed_nothing_before(charges, trial, round, end)

  prove every position in start..end {
    misses_nothing(charges, trial, trial.groups[position].members, round, position)
  } by {
    the_rest_is_left_after(charges, trial.weights, trial.groups[position].members, round, position)
  }
}

// A new line leaves nothing at its own turn, and changes nothing about the earlier ones.
proof fn line_misses_nothing(
  before: Charges,
  after: Charges,
  trial: Trial,
  round: Int,
  position: Int,
) {
  require trial.threshold >= 1, 0 <= position < trial.groups.size, before.is_balanced(trial.weights)
  require missed_nothing_before(before, trial, round, position)
  require every line in before.lines { line.is_before(round, position) }
  require after.lines.size == before.lines.size + 1,
    after.lines[..before.lines.size] == before.lines
  require after.lines[before.lines.size].round == round,
    after.lines[before.lines.size].position == position
  require after.charged_to.size == trial.weights.size,
    every item in trial.groups[position].members { item < trial.weights.size }
  require every item, line in before.charged_to {
    after.charged_to[item]
      == if line is none and trial.groups[position].members.has(item) {
        some(before.lines.size)
      } else {
        line
      }
  }

  claim missed_nothing_before(after, trial, round, position + 1)

  prove every item in trial.groups[position].members { after.is_charged_by(item, round, position) }
  prove every past in 0..round + 1 {
    every at, group in trial.groups {
      if past < round or at < position { misses_nothing(after, trial, group.members, past, at) }
    }
  } by {
    prove every item in group.members {
      after.is_charged_by(item, past, at) == before.is_charged_by(item, past, at)
    }
  }
}

proof fn round_is_over(charges: Charges, trial: Trial, round: Int) {
  require missed_nothing_before(charges, trial, round, trial.groups.size)
  claim missed_nothing_before(charges, trial, round + 1, 0)
}

// After a round that reports nothing, each later one would find just what that did.
proof fn last_round_is_over(charges: Charges, trial: Trial, round: Int) {
  require charges.is_balanced(trial.weights),
    trial.baseline.expected.size == trial.weights.size,
    round >= 0
  require missed_nothing_before(charges, trial, round, trial.groups.size)
  require every line in charges.lines {
    if trial.kind.has_rounds { line.round < round } else { line.round == 0 }
  }

  claim keeps_to_rounds(charges, trial)

  prove every later: Int {
    every position, group in trial.groups {
      if trial.kind.has_rounds and later > round {
        misses_nothing(charges, trial, group.members, later, position)
      }
    }
  } by {
    prove misses_nothing(charges, trial, group.members, round, position)
    the_rest_is_left_after(charges, trial.weights, group.members, round, position)
  }
}
