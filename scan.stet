// Finds the next group to report by adding up each group in turn.

import ./charges { weight_left, weight_left_is_bounded }
import ./groups { Group, are_groups_of }
import ./items { are_different_items, are_weights }
import ./trial { Trial }

// A charged item's excess is set to 0, so that judging a group reads one number for each member.
pub type Scan { excesses: List<Int> }

// A group with no more members than this is as quick to add up again as to look up.
const most_to_recount = 64

// Starts a trial, when nothing is charged yet.
internal fn Scan.new(trial: Trial) -> Scan {
  claim result.excesses == trial.baseline.excesses

  Scan { excesses: copy trial.baseline.excesses }
}

// Returns the first position from `start` whose group's uncharged items stand out. Nothing is
// charged meanwhile, so members that have failed once needn't be added up again.
internal fn Scan.first_to_stand_out(self, trial: Trial, charged_to: [Size?], start: Size) -> Size? {
  proved require trial.is_valid() and @is_right(trial, charged_to) and start <= trial.groups.size
  claim never panics
  claim trial.is_next(result, start, charged_to)

  var failed = Set<Size>()
  for position in start..trial.groups.size {
    invariant every past in start..position {
      not trial.leaves_a_rise(trial.groups[past], charged_to)
    }

    invariant every group in trial.groups {
      if failed.has(group.members_id) { not trial.leaves_a_rise(group, charged_to) }
    }

    group = trial.groups[position]

    // No part of a group has more excess than the whole group has weight.
    proof weight_left_is_bounded(trial.weights, group.members, charged_to)
    if group.total < trial.threshold { continue }
    if group.members.size > most_to_recount and not failed.add(group.members_id) { continue }
    if @stands_out(trial, charged_to, group) { return position }
  }

  none
}

fn Scan.stands_out(self, trial: Trial, charged_to: [Size?], group: Group) -> Bool {
  proved require trial.is_valid() and @is_right(trial, charged_to)
  proved require are_groups_of(trial.weights, [group])
  claim never panics
  claim result == trial.leaves_a_rise(group, charged_to)

  members = group.members
  var excess = 0
  for _at, item in members {
    invariant excess
      == weight_left(trial.weights, members[.._at], charged_to)
        - weight_left(trial.baseline.expected, members[.._at], charged_to)

    proof weight_left_is_bounded(trial.weights, members[.._at + 1], charged_to)
    proof weight_left_is_bounded(trial.baseline.expected, members[.._at + 1], charged_to)
    excess += @excesses[item]
  }

  if excess < trial.threshold { return false }
  trial.baseline.least_rise == 0
    or trial.baseline.is_risen(
      excess,
      uncharged_weight(trial.baseline.expected, members, charged_to),
    )
}

// This is a loop, since an importer that says `must not panic` can't rule out a guard inside `sum`.
fn uncharged_weight(weights: [Int], members: [Size], charged_to: [Size?]) -> Int {
  proved require charged_to.size == weights.size and are_different_items(members, weights.size)
  proved require are_weights(weights)
  claim never panics
  claim result == weight_left(weights, members, charged_to)

  var sum = 0
  for _at, item in members {
    invariant sum == weight_left(weights, members[.._at], charged_to)

    proof weight_left_is_bounded(weights, members[.._at + 1], charged_to)
    if charged_to[item] is none { sum += weights[item] }
  }

  sum
}

// Stops counting the items that a line has been charged with.
internal fn Scan.remove_all(edit self, members: [Size]) {
  proved require every item in members { item < @excesses.size }
  claim never panics
  claim @excesses.size == old @excesses.size and every item, was in old @excesses {
    @excesses[item] == if members.has(item) { 0 } else { was }
  }

  for item in members { @excesses[item] = 0 }
}

// The scan counts just the items that are uncharged.
pub spec fn Scan.is_right(self, trial: Trial, charged_to: [Size?]) -> Bool {
  @excesses.size == charged_to.size == trial.baseline.excesses.size
    and every item, line in charged_to {
      @excesses[item] == if line is none { trial.baseline.excesses[item] } else { 0 }
    }
}
