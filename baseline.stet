// What the items' weights are judged against. A call with no baseline expects 0 of every item.

import ./items { are_different_items, are_weights, members_weigh_less, weight_of }

// An item's excess is its weight less its expected weight. It's worked out once, for all the
// thresholds that are tried.
pub data Baseline { expected: [Int], excesses: [Int], least_rise: Int }

// The excess is at least the least rise, as a percentage of the expected weight.
internal fn Baseline.is_risen(self, excess: Int, expected: Int) -> Bool {
  claim never panics
  claim result == (100 * excess >= @least_rise * expected)

  100 * i128(excess) >= i128(@least_rise) * i128(expected)
}

// This is a loop, since an importer that says `must not panic` can't rule out a guard inside `sum`.
internal fn Baseline.expected_of(self, members: [Size]) -> Int {
  proved require are_weights(@expected) and are_different_items(members, @expected.size)
  claim never panics
  claim result == weight_of(@expected, members)

  var sum = 0
  for _at, item in members {
    invariant sum == weight_of(@expected, members[.._at])

    proof members_weigh_less(@expected, members[.._at + 1])
    sum += @expected[item]
  }

  sum
}

pub spec fn Baseline.is_for(self, weights: [Int]) -> Bool {
  @expected.size == @excesses.size == weights.size
    and are_weights(@expected)
    and @least_rise >= 0
    and every item, weight in weights { @excesses[item] == weight - @expected[item] }
}
