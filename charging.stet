// Decides which places are reported, and which of them each item is charged to.
//
// It knows nothing of paths. A place is just a group of item numbers, and groups take their turns
// in the order that they're given in, round after round. So a turn is a round and a position among
// the groups, as in rules.stet it's a round and a place.

part lemmas/charging

import ./baseline { Baseline }
import ./groups { Group, are_groups_of }
import ./items { are_different_items, are_weights, members_weigh_less, sum_of_members, weight_of }
import ./rules { stands_out }
import ./trial { Trial }
import ./watch { Watch, is_worth_watching }

// A group that's reported, by its round and its position among the groups, and the weight that was
// charged to it.
pub data Line { round: Size, position: Size, own: Int }

// `charged_to` has each item's position in `lines`, or none if the item is in the remainder.
pub data Charges { lines: List<Line>, charged_to: List<Size?>, remainder: Int }

// How much of some weight went to each line, and to the remainder.
pub data Tally { own: List<Int>, remainder: Int }

// Reports each group whose items that are still uncharged stand out from the baseline, and charges
// those items to it.
internal fn charge(trial: Trial) -> Charges {
  proved require trial.is_valid()
  claim never panics
  claim terminates

  // Each item is charged to a reported group that has it or to the remainder, and nothing is lost.
  claim result.is_balanced(trial.weights) and result.keeps_to_members(trial.groups)
  claim result.lines.sum(line => line.own) + result.remainder == trial.weights.sum()

  // No group is reported for weight that was expected, or that's charged elsewhere.
  claim result.lines_stand_out(trial)
  claim every line in result.lines {
    line.position < trial.groups.size and line.own >= trial.threshold
  }

  claim result.remainder >= 0 and result.lines.size * trial.threshold <= trial.weights.sum()

  // Lines are in the order of their turns, and each takes all that the earlier ones left.
  claim result.takes_turns(trial.groups)

  // No group lets items that stand out go to later turns or to the remainder.
  claim result.keeps_to_rounds(trial)

  var charges = Charges {
    lines: [],
    charged_to: List.filled(trial.weights.size, none),
    remainder: total_of(trial.weights),
  }

  // A charged item's excess is set to 0, so that judging a group reads one number for each member.
  var excesses = copy trial.baseline.excesses
  var watch: Watch? = none, round: Size = 0
  loop {
    // The gate can work these out, but an importer's prover can't be relied on to.
    invariant charges.is_right_until(trial, round, 0)
    invariant are_excesses_left(excesses, trial.baseline, charges.charged_to)
    invariant is_kept_up(watch, trial, charges.charged_to)
    invariant round <= charges.lines.size and (trial.has_rounds or round == 0)

    // Each round but the last takes some weight.
    decreases charges.remainder

    unexplained = charges.remainder
    charges.take_round(edit excesses, edit watch, trial, round)
    if not trial.has_rounds or charges.remainder >= unexplained { break }

    proof round_is_over(charges, trial, round)
    round += 1
    if watch is none and is_worth_watching(trial, round) {
      watch = Watch.new(trial, charges.charged_to)
    }
  }

  proof last_round_is_over(charges, trial, round)
  proof charges_are_not_negative(trial.weights, charges.charged_to)
  proof sum_le(charges.lines, _ => trial.threshold, line => line.own)
  charges
}

// Gives each group its turn, and keeps `excesses` and any watch up to date.
fn Charges.take_round(
  edit self,
  edit excesses: [Int],
  edit watch: Watch?,
  trial: Trial,
  round: Size,
) {
  proved require trial.is_valid() and round <= @lines.size
  proved require @is_right_until(trial, round, 0)
  proved require are_excesses_left(excesses, trial.baseline, @charged_to)
  proved require is_kept_up(watch, trial, @charged_to)
  claim never panics
  claim terminates
  claim @is_right_until(trial, round, trial.groups.size)
  claim are_excesses_left(excesses, trial.baseline, @charged_to)
  claim is_kept_up(watch, trial, @charged_to)
  claim @remainder >= 0
  claim if @remainder < old @remainder {
    @lines.size > old @lines.size
  } else {
    @lines == old @lines
  }

  spec earlier = self
  var start: Size = 0
  loop {
    invariant start <= trial.groups.size and @is_right_until(trial, round, start)
    invariant are_excesses_left(excesses, trial.baseline, @charged_to)
    invariant is_kept_up(watch, trial, @charged_to)

    // The round has had a line just if `start` has moved.
    invariant if start > 0 {
      @remainder < earlier.remainder and @lines.size > earlier.lines.size
    } else {
      @remainder == earlier.remainder and @lines == earlier.lines
    }

    decreases trial.groups.size - start

    next = if edit watch is some(kept) {
      kept.next_to_report(trial, @charged_to, start)
    } else {
      @next_to_report(trial, excesses, start)
    }

    proof failed_turns_miss_nothing(self, trial, round, start, next else trial.groups.size)
    position = next else break

    spec before = self
    members = trial.groups[position].members
    @add_line(trial.weights, members, round, position)
    proof line_takes_what_is_left(
      trial.baseline.expected, members, before.charged_to, @charged_to, before.lines.size,
    )
    proof line_misses_nothing(before, self, trial, round, position)
    set_to_zero(edit excesses, members)
    if edit watch is some(kept) { kept.remove_all(trial, members) }

    start = position + 1
  }

  proof charges_are_not_negative(trial.weights, @charged_to)
}

// An importer that says `must not panic` can't always rule out an overflow inside `sum`.
fn total_of(weights: [Int]) -> Int {
  proved require are_weights(weights)
  claim never panics
  claim result == weights.sum()

  proof running_totals_fit(weights)
  var total = 0
  for _at, weight in weights {
    invariant total == weights[.._at].sum()

    // The next total is in range too.
    prove 0 <= weights[.._at + 1].sum() <= weights.sum()
    total += weight
  }

  total
}

fn set_to_zero(edit excesses: [Int], members: [Size]) {
  proved require every item in members { item < excesses.size }
  claim never panics
  claim every item, was in old excesses {
    excesses[item] == if members.has(item) { 0 } else { was }
  }

  for item in members { excesses[item] = 0 }
}

// A group with no more members than this is as quick to add up again as to look up.
const most_to_recount = 64

// Returns the first position from `start` whose group's uncharged items stand out. Nothing is
// charged meanwhile, so members that have failed once needn't be added up again.
fn Charges.next_to_report(self, trial: Trial, excesses: [Int], start: Size) -> Size? {
  proved require trial.is_valid()
    and @charged_to.size == trial.weights.size
    and start <= trial.groups.size
  proved require are_excesses_left(excesses, trial.baseline, @charged_to)
  claim never panics
  claim is_first(
    result,
    start,
    trial.groups.size,
    position => leaves_a_rise(trial, trial.groups[position], @charged_to),
  )

  var failed = Set<Size>()
  for position in start..trial.groups.size {
    invariant every past in start..position {
      not leaves_a_rise(trial, trial.groups[past], @charged_to)
    }

    invariant every group in trial.groups {
      if failed.has(group.members_id) { not leaves_a_rise(trial, group, @charged_to) }
    }

    group = trial.groups[position]

    // No part of a group has more excess than the whole group has weight.
    proof weight_left_is_bounded(trial.weights, group.members, @charged_to)
    if group.total < trial.threshold { continue }
    if group.members.size > most_to_recount and not failed.add(group.members_id) { continue }
    if @should_report(trial, excesses, group) { return position }
  }

  none
}

fn Charges.should_report(self, trial: Trial, excesses: [Int], group: Group) -> Bool {
  proved require trial.is_valid() and are_excesses_left(excesses, trial.baseline, @charged_to)
  proved require are_groups_of(trial.weights, [group])
  claim never panics
  claim result == leaves_a_rise(trial, group, @charged_to)

  members = group.members
  var excess = 0
  for _at, item in members {
    invariant excess
      == weight_left(trial.weights, members[.._at], @charged_to)
        - weight_left(trial.baseline.expected, members[.._at], @charged_to)

    proof weight_left_is_bounded(trial.weights, members[.._at + 1], @charged_to)
    proof weight_left_is_bounded(trial.baseline.expected, members[.._at + 1], @charged_to)
    excess += excesses[item]
  }

  if excess < trial.threshold { return false }
  trial.baseline.least_rise == 0
    or trial.baseline.is_risen(excess, @uncharged_weight(trial.baseline.expected, members))
}

fn Charges.uncharged_weight(self, weights: [Int], members: [Size]) -> Int {
  proved require @charged_to.size == weights.size and are_different_items(members, weights.size)
  proved require are_weights(weights)
  claim never panics
  claim result == weight_left(weights, members, @charged_to)

  var sum = 0
  for _at, item in members {
    invariant sum == weight_left(weights, members[.._at], @charged_to)

    proof weight_left_is_bounded(weights, members[.._at + 1], @charged_to)
    if @charged_to[item] is none { sum += weights[item] }
  }

  sum
}

// Adds a line, and charges it with those of `members` that are still uncharged.
fn Charges.add_line(edit self, weights: [Int], members: [Size], round: Size, position: Size) {
  proved require @is_balanced(weights) and are_different_items(members, weights.size)
  proved require are_weights(weights)

  spec before = old @charged_to
  claim never panics
  claim @is_balanced(weights)
  claim @lines.size == old @lines.size + 1 and @lines[..old @lines.size] == old @lines
  claim @lines[old @lines.size].round == round and @lines[old @lines.size].position == position
  claim @lines[old @lines.size].own == weight_left(weights, members, old @charged_to)
  claim @remainder == old @remainder - @lines[old @lines.size].own
  claim @lines.sum(line => line.own) + @remainder
    == (old @lines).sum(line => line.own) + old @remainder
  claim every item, line in old @charged_to {
    @charged_to[item]
      == if line is none and members.has(item) { some(old @lines.size) } else { line }
  }

  var own = 0
  for at, item in members {
    invariant @charged_to.size == before.size and own == weight_left(weights, members[..at], before)
    invariant every other, line in before {
      @charged_to[other]
        == if line is none and members[..at].has(other) { some(@lines.size) } else { line }
    }

    invariant weight_charged(weights, @charged_to, none) == @remainder - own
    invariant weight_charged(weights, @charged_to, @lines.size) == own

    if @charged_to[item] is not none { continue }
    proof one_item_moves(weights, @charged_to, item, @lines.size)
    @charged_to[item] = @lines.size
    proof members_weigh_less(weights, members[..at + 1])
    prove weight_left(weights, members[..at + 1], before) <= weight_of(weights, members[..at + 1])
    own += weights[item]
  }

  proof charges_are_not_negative(weights, @charged_to)
  @lines.push(Line { round, position, own })
  @remainder -= own
}

// Adds up other weights of the same items, just as the items were charged. It's apart from
// `charge`, which runs for each threshold that's tried.
internal fn Charges.tally(self, weights: [Int]) -> Tally {
  proved require @charged_to.size == weights.size and are_weights(weights)
  proved require every line in @charged_to {
    if line is some(at) { at < @lines.size }
  }

  claim never panics
  claim result.own.size == @lines.size and result.own.sum() + result.remainder == weights.sum()
  claim every at, own in result.own { own == weight_charged(weights, @charged_to, at) }
  claim result.remainder == weight_charged(weights, @charged_to, none)

  var own = List.filled(@lines.size, 0), remainder = 0
  for item, weight in weights {
    invariant own.size == @lines.size and own.sum() + remainder == weights[..item].sum()
    invariant every at, sum in own {
      0 <= sum <= weights[..item].sum()
        and sum
          == range_list(0, item).sum(done => weight_if_charged(weights, @charged_to, done, at))
    }

    invariant 0 <= remainder <= weights[..item].sum()
      and remainder
        == range_list(0, item).sum(done => weight_if_charged(weights, @charged_to, done, none))

    match @charged_to[item] {
      some(at) => own[at] += weight
      none => remainder += weight
    }
  }

  Tally { own, remainder }
}

// Returns the trial's threshold if that gives at most `max_lines`. Otherwise it returns a higher
// one that does, where 1 less doesn't.
//
// Where groups overlap or there's a least rise, a higher threshold can give more lines, so one
// below the result may fit too. Ruling that out took minutes on deep paths, where this binary
// search makes at most 64 passes.
internal fn fitting_threshold(trial: Trial, max_lines: Int) -> Int {
  proved require trial.is_valid() and max_lines >= 0
  claim never panics
  claim terminates
  claim result >= trial.threshold
  claim if charge(Trial { ..trial, threshold: result }) returns charges {
    charges.lines.size <= max_lines
  }

  claim charge(trial) returns _
  claim (result == trial.threshold) == (charge(trial).lines.size <= max_lines)
  claim if result > trial.threshold {
    charge(Trial { ..trial, threshold: result - 1 }) returns _
      and charge(Trial { ..trial, threshold: result - 1 }).lines.size > max_lines
  }

  if charge(trial).lines.size <= max_lines { return trial.threshold }

  var too_low = trial.threshold, fitting = total_of(trial.weights) + 1
  while fitting - too_low > 1 {
    invariant trial.threshold <= too_low < fitting
    invariant charge(Trial { ..trial, threshold: too_low }) returns _

    // The search starts above the total weight, where nothing is reported.
    invariant fitting > trial.weights.sum()
      or charge(Trial { ..trial, threshold: fitting }).lines.size <= max_lines
    decreases fitting - too_low

    middle = too_low + (fitting - too_low) / 2
    if charge(Trial { ..trial, threshold: middle }).lines.size <= max_lines {
      fitting = middle
    } else {
      too_low = middle
    }
  }

  fitting
}

// The claims above are written in these terms.

// The charges are right for the earlier rounds, and for this round's positions before `end`.
spec fn Charges.is_right_until(self, trial: Trial, round: Int, end: Int) -> Bool {
  @is_balanced(trial.weights)
    and @lines.sum(line => line.own) + @remainder == trial.weights.sum()
    and @keeps_to_members(trial.groups)
    and @takes_turns(trial.groups)
    and @lines_stand_out(trial)
    and (every line in @lines { line.is_before(round, end) and line.own >= trial.threshold })
    and @missed_nothing_before(trial, round, end)
}

spec fn is_kept_up(watch: Watch?, trial: Trial, charged_to: [Size?]) -> Bool {
  if watch is some(kept) { kept.is_right(trial, charged_to) }
}

spec fn are_excesses_left(excesses: [Int], baseline: Baseline, charged_to: [Size?]) -> Bool {
  excesses.size == charged_to.size == baseline.excesses.size and every item, line in charged_to {
    excesses[item] == if line is none { baseline.excesses[item] } else { 0 }
  }
}

// `found` is the first of start..end that passes the test, or none if none does.
pub spec fn is_first(found: Size?, start: Int, end: Int, test: fn(Int) -> Bool) -> Bool {
  (if found is some(at) { start <= at < end and test(at) })
    and every at in start..(found else end) { not test(at) }
}

// The group's members that are still uncharged stand out.
pub spec fn leaves_a_rise(trial: Trial, group: Group, charged_to: [Size?]) -> Bool {
  stands_out(
    weight_left(trial.weights, group.members, charged_to),
    weight_left(trial.baseline.expected, group.members, charged_to),
    trial.threshold,
    trial.baseline.least_rise,
  )
}

// The weight of those of `items` that aren't charged to any line.
pub spec fn weight_left(weights: [Int], items: [Size], charged_to: [Size?]) -> Int {
  items.sum(item => weight_if_charged(weights, charged_to, item, none))
}

// The weight of all the items that are charged to a line, or with none, to the remainder.
pub spec fn weight_charged(weights: [Int], charged_to: [Size?], line: Int?) -> Int {
  range_list(0, weights.size).sum(item => weight_if_charged(weights, charged_to, item, line))
}

// An item's weight if it's charged to this line, and otherwise 0.
pub spec fn weight_if_charged(weights: [Int], charged_to: [Size?], item: Int, line: Int?) -> Int {
  if 0 <= item < min(weights.size, charged_to.size) and charged_to[item] == line {
    weights[item]
  } else {
    0
  }
}

// Each item is charged to one line or to the remainder, which each weigh just what's charged to
// them.
pub spec fn Charges.is_balanced(self, weights: [Int]) -> Bool {
  @charged_to.size == weights.size
    and (every line in @charged_to {
      if line is some(at) { at < @lines.size }
    })
    and (every at, line in @lines { line.own == weight_charged(weights, @charged_to, at) })
    and @remainder == weight_charged(weights, @charged_to, none)
}

// The items that are charged to each line stand out.
pub spec fn Charges.lines_stand_out(self, trial: Trial) -> Bool {
  every at, line in @lines {
    expected = weight_charged(trial.baseline.expected, @charged_to, at)
    stands_out(line.own, expected, trial.threshold, trial.baseline.least_rise)
  }
}

// No item is charged to a group that it isn't in.
pub spec fn Charges.keeps_to_members(self, groups: [Group]) -> Bool {
  every item in 0..@charged_to.size {
    if @line_of(item) is some(line) {
      line.position < groups.size and groups[line.position].members.has(item)
    }
  }
}

// Lines are in the order of their turns, and none leaves a member for a later one.
pub spec fn Charges.takes_turns(self, groups: [Group]) -> Bool {
  @lines.strictly_sorted((a, b) => a.is_before(b.round, b.position)) and every at, line in @lines {
    line.round <= at
      and line.position < groups.size
      and every item in groups[line.position].members {
        item < @charged_to.size and @charged_to[item] is some(taken) and taken <= at
      }
  }
}

pub spec fn Line.is_before(self, round: Int, position: Int) -> Bool {
  @round < round or (@round == round and @position < position)
}

// Nothing was missed in any round, or else there was only one, and nothing was missed in that.
pub spec fn Charges.keeps_to_rounds(self, trial: Trial) -> Bool {
  (trial.has_rounds or every line in @lines { line.round == 0 }) and every round: Int {
    if round == 0 or (trial.has_rounds and round > 0) {
      every position, group in trial.groups {
        @misses_nothing(trial, group.members, round, position)
      }
    }
  }
}

// The members that go to a later turn than this one, or to the remainder, don't stand out.
pub spec fn Charges.misses_nothing(
  self,
  trial: Trial,
  members: [Size],
  round: Int,
  position: Int,
) -> Bool {
  not stands_out(
    @weight_left_after(trial.weights, members, round, position),
    @weight_left_after(trial.baseline.expected, members, round, position),
    trial.threshold,
    trial.baseline.least_rise,
  )
}

// The weight of the members that go to a later turn than this one, or to the remainder.
pub spec fn Charges.weight_left_after(
  self,
  weights: [Int],
  members: [Size],
  round: Int,
  position: Int,
) -> Int {
  members.sum(item => if @is_charged_by(item, round, position) {
    0
  } else {
    weights.get(item) else 0
  })
}

// The item is charged at this turn, or at an earlier one.
pub spec fn Charges.is_charged_by(self, item: Int, round: Int, position: Int) -> Bool {
  @line_of(item) is some(line) and line.is_before(round, position + 1)
}

// The line that an item is charged to.
pub spec fn Charges.line_of(self, item: Int) -> Line? {
  if 0 <= item < @charged_to.size and @charged_to[item] is some(at) and at < @lines.size {
    some(@lines[at])
  } else {
    none
  }
}
