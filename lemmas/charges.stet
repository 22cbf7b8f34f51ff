// How the sums of weight change as items are charged.

part of charges

// Charging an item moves its weight from the remainder to its line, and changes no other line.
proof fn one_item_moves(weights: [Int], before: [Size?], item: Size, line: Size) {
  require item < weights.size, before.size == weights.size, before[item] is none

  spec after = before.with_item_at(item, some(line))
  claim every other: Int? {
    weight_charged(weights, after, other) - weight_charged(weights, before, other)
      == weight_if_charged(weights, after, item, other)
        - weight_if_charged(weights, before, item, other)
  } by {
    sum_differs_at(
      range_list(0, weights.size),
      item,
      i => weight_if_charged(weights, after, i, other),
      i => weight_if_charged(weights, before, i, other),
    )
  }
}

pub proof fn charges_are_not_negative(weights: [Int], charged_to: [Size?]) {
  require every weight in weights { weight >= 0 }
  claim weight_charged(weights, charged_to, none) >= 0
}

pub proof fn weight_left_is_bounded(weights: [Int], members: [Size], charged_to: [Size?]) {
  require weights.size <= max_list_size,
    are_weights(weights),
    are_different_items(members, weights.size)
  claim 0
    <= weight_left(weights, members, charged_to)
    <= weight_of(weights, members)
    <= weights.sum()

  members_weigh_less(weights, members)
}

// Whatever the weights are, a new line has those of the members that were left, and no other line
// changes.
pub proof fn line_takes_what_is_left(
  weights: [Int],
  members: [Size],
  before: [Size?],
  after: [Size?],
  line: Size,
) {
  require weights.size <= max_list_size, are_different_items(members, weights.size)
  require before.size == weights.size, after.size == weights.size
  require every item, was in before {
    was != some(line)
      and after[item] == if was is none and members.has(item) { some(line) } else { was }
  }

  claim weight_charged(weights, after, line) == weight_left(weights, members, before)
  claim every earlier in 0..line {
    weight_charged(weights, after, earlier) == weight_charged(weights, before, earlier)
  }

  sum_of_members(members, weights.size, item => weight_if_charged(weights, before, item, none))
}

// At a turn after the last line's, a group leaves just the members that are uncharged.
pub proof fn the_rest_is_left_after(
  charges: Charges,
  weights: [Int],
  members: [Size],
  round: Int,
  position: Int,
) {
  require charges.charged_to.size == weights.size
  require every line in charges.lines { line.is_before(round, position + 1) }
  require every line in charges.charged_to {
    if line is some(at) { at < charges.lines.size }
  }

  claim charges.weight_left_after(weights, members, round, position)
    == weight_left(weights, members, charges.charged_to)
}
