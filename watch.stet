// Finds the next group to report without adding up any. Each spot may uncover just one more, so
// there can be nearly as many rounds as spots, and a round that looked at every group would be too
// slow.

part lemmas/watch

import ./charges { weight_if_charged, weight_left }
import ./groups { Group, are_groups_of }
import ./items {
  are_different_items, are_weights, max_list_size, members_weigh_less, sum_of_members,
}
import ./queue { Queue }
import ./rules
import ./trial { Trial }

// Groups with the same `members_id` share their sums. One that weighs less than the threshold has
// none.
pub type Watch {
  sums: Sums,
  // For each id, the positions of the groups that have it.
  positions_of: List<List<Size>>,
  // The positions of all the groups that stand out, and of some that no longer do.
  due: Queue,
}

// `ids_of` has each item's ids, and `weight` and `expected` have a sum for each id, over its items.
data Sums { ids_of: List<List<Size>>, weight: List<Int>, expected: List<Int> }

// A watch takes memory for each group that each item is in. So it's put off until there have been
// as many rounds as the average item has groups, which few calls with deep paths ever reach.
internal fn is_worth_watching(trial: Trial, rounds: Size) -> Bool {
  proved require trial.is_valid()
  claim never panics

  var is_counted = List.filled(trial.groups.size, false)
  var room = i128(rounds) * i128(trial.weights.size)
  for group in trial.groups {
    if group.total < trial.threshold or is_counted[group.members_id] { continue }
    is_counted[group.members_id] = true
    if group.members.size > room { return false }
    room -= group.members.size
  }

  true
}

internal fn Watch.new(trial: Trial, charged_to: [Size?]) -> Watch {
  proved require trial.is_valid() and charged_to.size == trial.weights.size
  claim never panics
  claim result.is_right(trial, charged_to)

  var sums = Sums {
    ids_of: List.filled(trial.weights.size, List<Size>()),
    weight: List.filled(trial.groups.size, 0),
    expected: List.filled(trial.groups.size, 0),
  }

  proof nothing_is_under(trial.weights, sums.ids_of)
  proof nothing_is_under(trial.baseline.expected, sums.ids_of)
  var positions_of = List.filled(trial.groups.size, List<Size>()), due = Queue.new()
  for position, group in trial.groups {
    invariant are_positions_of(positions_of, trial, position)
    invariant are_due(due, sums, trial, position)
    invariant every id, positions in positions_of {
      if positions.size == 0 {
        every ids in sums.ids_of { not ids.has(id) }
      } else {
        positions[0] < position
          and trial.groups[positions[0]].members_id == id
          and trial.groups[positions[0]].total >= trial.threshold
      }
    }

    invariant every done in trial.groups[..position] {
      if done.total >= trial.threshold { sums.follows(done, charged_to) }
    }

    if group.total < trial.threshold { continue }
    id = group.members_id
    if positions_of[id].is_empty() { sums.add_group(trial, group, charged_to) }
    positions_of[id].push(position)
    if sums.stands_out(trial, id) { due.add(position) }
  }

  Watch { sums, positions_of, due }
}

// Returns the first position from `start` whose group's uncharged items stand out. Only the proofs
// read `_charged_to`.
internal fn Watch.first_due(edit self, trial: Trial, _charged_to: [Size?], start: Size) -> Size? {
  proved require trial.is_valid() and @is_right(trial, _charged_to)
  claim never panics
  claim terminates
  claim @is_right(trial, _charged_to)
  claim trial.is_next(result, start, _charged_to)

  prove every group in trial.groups {
    @sums.shows_a_rise(trial, group) == trial.leaves_a_rise(group, _charged_to)
  } by {
    sums_are_left(@sums, trial, group, _charged_to)
  }

  loop {
    invariant are_due(@due, @sums, trial, trial.groups.size)
    decreases @due.size()

    position = @due.pop_from(start) else return none
    group = trial.groups[position]
    if group.total >= trial.threshold and @sums.stands_out(trial, group.members_id) {
      @due.add(position)
      return position
    }
  }
}

// Takes the items that a line has been charged with out of the sums.
internal fn Watch.remove_all(edit self, trial: Trial, members: [Size]) {
  proved require trial.is_valid() and every item in members { item < trial.weights.size }
  proved require @is_sound(trial)
  claim never panics
  claim terminates
  claim @is_sound(trial)
  claim @has_removed(old self, members)

  for item in members { @remove(trial, item) }
}

// Takes an item out of the sums of all its groups. Any that then stand out become due.
fn Watch.remove(edit self, trial: Trial, item: Size) {
  proved require trial.is_valid() and item < trial.weights.size
  proved require @is_sound(trial)
  claim never panics
  claim terminates
  claim @is_sound(trial)
  claim @sums.ids_of[item].size == 0
  claim every other, ids in old @sums.ids_of { other == item or @sums.ids_of[other] == ids }

  while @sums.ids_of[item].last() is some(id) {
    // Only one id's sums change at a time, so only its positions can become due.
    invariant @is_sound(trial)
    decreases @sums.ids_of[item].size

    was_due = @sums.stands_out(trial, id)
    @sums.remove_last(trial, item)
    if not was_due and @sums.stands_out(trial, id) { @due.add_all(@positions_of[id]) }
  }
}

fn Sums.stands_out(self, trial: Trial, id: Size) -> Bool {
  proved require id < @weight.size
    and @expected.size == @weight.size
    and @weight[id] >= 0
    and @expected[id] >= 0
  claim never panics
  claim result
    == rules.stands_out(@weight[id], @expected[id], trial.threshold, trial.baseline.least_rise)

  excess = @weight[id] - @expected[id]
  excess >= trial.threshold and trial.baseline.is_risen(excess, @expected[id])
}

// Counts a group's uncharged items under its id, which has none yet.
fn Sums.add_group(edit self, trial: Trial, group: Group, charged_to: [Size?]) {
  spec id = group.members_id
  proved require trial.is_valid()
    and are_groups_of(trial.weights, [group])
    and charged_to.size == trial.weights.size
  proved require @is_right(trial) and group.members_id < @weight.size
  proved require every ids in @ids_of { not ids.has(id) }
  claim never panics
  claim @is_right(trial) and @weight.size == old @weight.size
  claim @follows(group, charged_to) and @differs_only_at(old self, id)

  for _at, item in group.members {
    invariant every other, ids in @ids_of {
      ids.has(id) == (group.members[.._at].has(other) and charged_to[other] is none)
    }

    if charged_to[item] is none { @add(trial, item, group.members_id) }
  }
}

fn Sums.add(edit self, trial: Trial, item: Size, id: Size) {
  proved require trial.is_valid() and @is_right(trial)
  proved require item < trial.weights.size and id < @weight.size and not @ids_of[item].has(id)
  claim never panics
  claim @is_right(trial) and @differs_only_at(old self, id)
  claim every other, ids in old @ids_of { @ids_of[other].has(id) == (other == item or ids.has(id)) }

  spec before = @ids_of
  @ids_of[item].push(id)
  proof one_id_moves(trial.weights, before, @ids_of, item, id)
  proof one_id_moves(trial.baseline.expected, before, @ids_of, item, id)
  @weight[id] += trial.weights[item]
  @expected[id] += trial.baseline.expected[item]
}

// Stops counting an item under the last of its ids.
fn Sums.remove_last(edit self, trial: Trial, item: Size) {
  proved require trial.is_valid() and @is_right(trial)
  proved require item < trial.weights.size and @ids_of[item].size > 0
  claim never panics
  claim @is_right(trial)
  claim @differs_only_at(old self, (old @ids_of)[item][(old @ids_of)[item].size - 1])
  claim @ids_of[item].size < (old @ids_of)[item].size
  claim every other, ids in old @ids_of { other == item or @ids_of[other] == ids }

  spec before = @ids_of
  id = @ids_of[item].pop() else never
  proof one_id_moves(trial.weights, @ids_of, before, item, id)
  proof one_id_moves(trial.baseline.expected, @ids_of, before, item, id)
  @weight[id] -= trial.weights[item]
  @expected[id] -= trial.baseline.expected[item]
}

// The claims above are written in these terms.

// The watch is sound, and its sums are over just the items that are uncharged.
pub spec fn Watch.is_right(self, trial: Trial, charged_to: [Size?]) -> Bool {
  @is_sound(trial) and every group in trial.groups {
    if group.total >= trial.threshold { @sums.follows(group, charged_to) }
  }
}

// The sums are right for the items that they're over, and each group that they show a rise in is
// due.
pub spec fn Watch.is_sound(self, trial: Trial) -> Bool {
  @sums.is_right(trial)
    and @sums.weight.size == trial.groups.size
    and are_positions_of(@positions_of, trial, trial.groups.size)
    and are_due(@due, @sums, trial, trial.groups.size)
}

pub spec fn Watch.has_removed(self, before: Watch, members: [Size]) -> Bool {
  @sums.ids_of.size == before.sums.ids_of.size and every item, ids in @sums.ids_of {
    if members.has(item) { ids.size == 0 } else { ids == before.sums.ids_of[item] }
  }
}

// Of the first `count` positions, each that has sums is listed under its id.
spec fn are_positions_of(positions_of: [List<Size>], trial: Trial, count: Int) -> Bool {
  positions_of.size == trial.groups.size
    and (every positions in positions_of {
      every position in positions { position < trial.groups.size }
    })
    and every position, group in trial.groups {
      group.members_id < trial.groups.size
        and if position < count and group.total >= trial.threshold {
          positions_of[group.members_id].has(position)
        }
    }
}

// Of the first `count` positions, each whose sums show a rise is due.
spec fn are_due(due: Queue, sums: Sums, trial: Trial, count: Int) -> Bool {
  (every position: Size {
    if due.has(position) { position < trial.groups.size }
  })
    and every position, group in trial.groups {
      if position < count and sums.shows_a_rise(trial, group) { due.has(position) }
    }
}

spec fn Sums.shows_a_rise(self, trial: Trial, group: Group) -> Bool {
  (weight, expected) =
    (@weight.get(group.members_id) else 0, @expected.get(group.members_id) else 0)
  group.total >= trial.threshold
    and rules.stands_out(weight, expected, trial.threshold, trial.baseline.least_rise)
}

spec fn Sums.is_right(self, trial: Trial) -> Bool {
  @ids_of.size == trial.weights.size
    and @expected.size == @weight.size
    and (every ids in @ids_of { are_different_items(ids, @weight.size) })
    and every id in 0..@weight.size {
      @weight[id] == weight_under(trial.weights, @ids_of, id)
        and @expected[id] == weight_under(trial.baseline.expected, @ids_of, id)
        and @weight[id] >= 0
        and @expected[id] >= 0
    }
}

// The weight of the items that have an id.
spec fn weight_under(weights: [Int], ids_of: [List<Size>], id: Int) -> Int {
  opaque
  range_list(0, weights.size).sum(item => weight_if_under(weights, ids_of, id, item))
}

spec fn weight_if_under(weights: [Int], ids_of: [List<Size>], id: Int, item: Int) -> Int {
  if 0 <= item < min(weights.size, ids_of.size) and (any each in ids_of[item] { each == id }) {
    weights[item]
  } else {
    0
  }
}

// The items that have the group's id are its uncharged members.
spec fn Sums.follows(self, group: Group, charged_to: [Size?]) -> Bool {
  charged_to.size == @ids_of.size and every item, ids in @ids_of {
    ids.has(group.members_id) == (group.members.has(item) and charged_to[item] is none)
  }
}

spec fn Sums.differs_only_at(self, before: Sums, id: Size) -> Bool {
  @ids_of.size == before.ids_of.size
    and @weight.size == before.weight.size
    and (every other in 0..@weight.size {
      other == id
        or (@weight.get(other) == before.weight.get(other)
          and @expected.get(other) == before.expected.get(other))
    })
    and every item, ids in @ids_of {
      every other: Size {
        other == id or ids.has(other) == before.ids_of[item].has(other)
      }
    }
}
