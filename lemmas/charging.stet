// Facts about sums and turns that the proofs in charging.stet use.

part of charging

// Charging an item moves its weight from the remainder to its line, and changes no other line.
proof fn one_item_moves(weights: [Int], before: [Size?], item: Size, line: Size) {
  require item < weights.size, before.size == weights.size, before[item] is none

  spec after = before.with_item_at(item, some(line))
  claim every other: Int? {
    weight_charged(weights, after, other) - weight_charged(weights, before, other)
      == weight_if_charged(weights, after, item, other)
        - weight_if_charged(weights, before, item, other)
  } by {
    sum_differs_at(
      range_list(0, weights.size),
      item,
      i => weight_if_charged(weights, after, i, other),
      i => weight_if_charged(weights, before, i, other),
    )
  }
}

proof fn charges_are_not_negative(weights: [Int], charged_to: [Size?]) {
  require every weight in weights { weight >= 0 }
  claim weight_charged(weights, charged_to, none) >= 0
}

proof fn running_totals_fit(weights: [Int]) {
  require are_weights(weights)
  claim every count in 0..weights.size + 1 { 0 <= weights[..count].sum() <= weights.sum() }
}

proof fn weight_left_is_bounded(weights: [Int], members: [Size], charged_to: [Size?]) {
  require weights.size <= 1 << 56, are_weights(weights), are_different_items(members, weights.size)
  claim 0
    <= weight_left(weights, members, charged_to)
    <= weight_of(weights, members)
    <= weights.sum()

  members_weigh_less(weights, members)
}

// Whatever the weights are, a new line has those of the members that were left, and no other line
// changes.
proof fn line_takes_what_is_left(
  weights: [Int],
  members: [Size],
  before: [Size?],
  after: [Size?],
  line: Size,
) {
  require weights.size <= 1 << 56, are_different_items(members, weights.size)
  require before.size == weights.size, after.size == weights.size
  require every item, was in before {
    was != some(line)
      and after[item] == if was is none and members.has(item) { some(line) } else { was }
  }

  claim weight_charged(weights, after, line) == weight_left(weights, members, before)
  claim every earlier in 0..line {
    weight_charged(weights, after, earlier) == weight_charged(weights, before, earlier)
  }

  sum_of_members(members, weights.size, item => weight_if_charged(weights, before, item, none))
}

// At a turn after the last line's, a group leaves just the members that are uncharged.
proof fn the_rest_is_left_after(
  charges: Charges,
  weights: [Int],
  members: [Size],
  round: Int,
  position: Int,
) {
  require charges.charged_to.size == weights.size
  require every line in charges.lines { line.is_before(round, position + 1) }
  require every line in charges.charged_to {
    if line is some(at) { at < charges.lines.size }
  }

  claim charges.weight_left_after(weights, members, round, position)
    == weight_left(weights, members, charges.charged_to)
}

// Nothing was missed in the earlier rounds, or at this round's positions before `end`.
spec fn Charges.missed_nothing_before(self, trial: Trial, round: Int, end: Int) -> Bool {
  opaque
  every past in 0..round + 1 {
    every position, group in trial.groups {
      if past < round or position < end { @misses_nothing(trial, group.members, past, position) }
    }
  }
}

proof fn failed_turns_miss_nothing(
  charges: Charges,
  trial: Trial,
  round: Int,
  start: Int,
  end: Int,
) {
  require charges.is_balanced(trial.weights), trial.baseline.expected.size == trial.weights.size
  require 0 <= start <= end <= trial.groups.size,
    every line in charges.lines { line.is_before(round, start) }
  require charges.missed_nothing_before(trial, round, start)
  require every position in start..end {
    not leaves_a_rise(trial, trial.groups[position], charges.charged_to)
  }

  claim charges.missed_nothing_before(trial, round, end)

  prove every position in start..end {
    charges.misses_nothing(trial, trial.groups[position].members, round, position)
  } by {
    the_rest_is_left_after(charges, trial.weights, trial.groups[position].members, round, position)
  }
}

// A new line leaves nothing at its own turn, and changes nothing about the earlier ones.
proof fn line_misses_nothing(
  before: Charges,
  after: Charges,
  trial: Trial,
  round: Int,
  position: Int,
) {
  require trial.threshold >= 1, 0 <= position < trial.groups.size, before.is_balanced(trial.weights)
  require before.missed_nothing_before(trial, round, position)
  require every line in before.lines { line.is_before(round, position) }
  require after.lines.size == before.lines.size + 1,
    after.lines[..before.lines.size] == before.lines
  require after.lines[before.lines.size].round == round,
    after.lines[before.lines.size].position == position
  require after.charged_to.size == trial.weights.size,
    every item in trial.groups[position].members { item < trial.weights.size }
  require every item, line in before.charged_to {
    after.charged_to[item]
      == if line is none and trial.groups[position].members.has(item) {
        some(before.lines.size)
      } else {
        line
      }
  }

  claim after.missed_nothing_before(trial, round, position + 1)

  prove every item in trial.groups[position].members { after.is_charged_by(item, round, position) }
  prove every past in 0..round + 1 {
    every at, group in trial.groups {
      if past < round or at < position { after.misses_nothing(trial, group.members, past, at) }
    }
  } by {
    prove every item in group.members {
      after.is_charged_by(item, past, at) == before.is_charged_by(item, past, at)
    }
  }
}

proof fn round_is_over(charges: Charges, trial: Trial, round: Int) {
  require charges.missed_nothing_before(trial, round, trial.groups.size)
  claim charges.missed_nothing_before(trial, round + 1, 0)
}

// After a round that reports nothing, each later one would find just what that did.
proof fn last_round_is_over(charges: Charges, trial: Trial, round: Int) {
  require charges.is_balanced(trial.weights),
    trial.baseline.expected.size == trial.weights.size,
    round >= 0
  require charges.missed_nothing_before(trial, round, trial.groups.size)
  require every line in charges.lines {
    if trial.has_rounds { line.round < round } else { line.round == 0 }
  }

  claim charges.keeps_to_rounds(trial)

  prove every later: Int {
    every position, group in trial.groups {
      if trial.has_rounds and later > round {
        charges.misses_nothing(trial, group.members, later, position)
      }
    }
  } by {
    prove charges.misses_nothing(trial, group.members, round, position)
    the_rest_is_left_after(charges, trial.weights, group.members, round, position)
  }
}
