// Facts about sums that the proofs in charging.stet use.

part of charging

// Charging an item moves its weight from the remainder to its line, and changes no other line.
proof fn one_item_moves(weights: [Int], before: [Size?], item: Size, line: Size) {
  require item < weights.size, before.size == weights.size, before[item] is none

  spec after = before.with_item_at(item, some(line))
  claim every other: Int? {
    weight_charged(weights, after, other) - weight_charged(weights, before, other)
      == share(weights, after, item, other) - share(weights, before, item, other)
  } by {
    sum_differs_at(
      range_list(0, weights.size),
      item,
      i => share(weights, after, i, other),
      i => share(weights, before, i, other),
    )
  }
}

proof fn charges_are_not_negative(weights: [Int], charged_to: [Size?]) {
  require every weight in weights { weight >= 0 }
  claim weight_charged(weights, charged_to, none) >= 0
}

proof fn running_totals_fit(weights: [Int]) {
  require are_weights(weights)
  claim every count in 0..weights.size + 1 { 0 <= weights[..count].sum() <= weights.sum() }
}
