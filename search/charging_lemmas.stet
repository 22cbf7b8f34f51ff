// Facts about sums that the proofs in charging.stet use.

part of charging

proof fn all_is_uncharged(weights: [Int], charged_to: [Size?]) {
  require charged_to.size == weights.size, every line in charged_to { line is none }
  claim weight_charged(weights, charged_to, none) == weights.sum()

  prove range_list(0, weights.size).map(item => share(weights, charged_to, item, none)) == weights
}

proof fn nothing_is_charged(weights: [Int], charged_to: [Size?], line: Int) {
  require every other in charged_to { other != some(line) }
  claim weight_charged(weights, charged_to, line) == 0

  sum_bounds(range_list(0, weights.size), item => share(weights, charged_to, item, line), 0, 0)
}

// Charging an item moves its weight from the remainder to its line, and changes no other line.
proof fn one_item_moves(weights: [Int], before: [Size?], item: Size, line: Size) {
  require item < weights.size, before.size == weights.size, before[item] is none

  spec after = before.with_item_at(item, some(line))
  claim every other: Int? {
    weight_charged(weights, after, other) - weight_charged(weights, before, other)
      == share(weights, after, item, other) - share(weights, before, item, other)
  } by {
    sum_differs_at(
      range_list(0, weights.size),
      item,
      i => share(weights, after, i, other),
      i => share(weights, before, i, other),
    )
  }
}

// Charges at later turns don't change what a group passed on.
proof fn passes_on_the_same(
  weights: [Int],
  members: [Size],
  turn: Int,
  before: Charges,
  after: Charges,
) {
  require every item in members {
    (before.turn_of(item) is some(a) and a <= turn)
      == (after.turn_of(item) is some(b) and b <= turn)
  }

  claim after.weight_passed_on(weights, members, turn)
    == before.weight_passed_on(weights, members, turn)
}

// A group that isn't reported passes on just what's uncharged, which is no more than its total.
proof fn passes_on_the_uncharged(weights: [Int], members: [Size], turn: Int, charges: Charges) {
  require charges.is_balanced(weights), every line in charges.lines { line.turn < turn }
  require every weight in weights { weight >= 0 }
  claim charges.weight_passed_on(weights, members, turn)
    == weight_left(weights, members, charges.charged_to)
  claim weight_left(weights, members, charges.charged_to) <= weight_of(weights, members)
}

proof fn charges_are_not_negative(weights: [Int], charged_to: [Size?]) {
  require every weight in weights { weight >= 0 }
  claim weight_charged(weights, charged_to, none) >= 0
}
