import ./baseline { Baseline }
import ./charges { Line, Tally }
import ./groups { Group }

fn charge_lists(weights: [Int], groups: [List<Size>], threshold: Int) -> Charges {
  charge_against(weights, List.filled(weights.size, 0), groups, threshold)
}

fn charge_against(
  weights: [Int],
  expected: [Int],
  groups: [List<Size>],
  threshold: Int,
  least_rise: Int = 0,
) -> Charges {
  excesses = List.filled_by(weights.size, item => weights[item] - expected[item])
  charge(Trial {
    weights,
    baseline: Baseline { expected, excesses, least_rise },
    groups: List.filled_by(groups.size, at => Group {
      members: groups[at],
      total: groups[at].sum(item => weights[item]),
      members_id: at,
    }),
    kind: :two_paths_against,
    threshold,
  })
}

test "a group is reported when it just reaches the threshold" {
  expect charge_lists([2, 3], [[0, 1]], 5).lines == [Line { round: 0, position: 0, own: 5 }]
  expect charge_lists([2, 3], [[0, 1]], 6).lines.is_empty()
}

test "an item in two heavy groups is charged to the first" {
  expect charge_lists([5, 1, 5, 2], [[0, 1], [1, 2]], 5) == Charges {
    lines: [Line { round: 0, position: 0, own: 6 }, Line { round: 0, position: 1, own: 5 }],
    charged_to: [0, 0, 1, none],
    remainder: 2,
  }
}

test "a light group leaves its items for a later one" {
  expect charge_lists([3, 3], [[0], [0, 1]], 5).lines == [Line { round: 0, position: 1, own: 6 }]
}

test "an item below expectation offsets one above, and is charged with it" {
  expect charge_against([9, 0, 3], [1, 4, 2], [[0, 1]], 5).lines.is_empty()
  charges = charge_against([9, 0, 3], [1, 4, 2], [[0, 1]], 4)
  expect charges == Charges {
    lines: [Line { round: 0, position: 0, own: 9 }],
    charged_to: [0, 0, none],
    remainder: 3,
  }

  expect charges.tally([1, 4, 2]) == Tally { own: [5], remainder: 2 }
}

test "the rise is over the expected weight that's still uncharged" {
  expect charge_against([200, 15], [100, 10], [[0], [0, 1]], 5, least_rise: 50).lines.size == 2
  expect charge_against([200, 15], [100, 10], [[0], [0, 1]], 5, least_rise: 51).lines.size == 1
}

test "the largest rise and the largest weights don't overflow" {
  most = Int.max_value() - 1
  expect charge_against([most], [100], [[0]], 1, least_rise: most - 100).lines.size == 1
  expect charge_against([most], [100], [[0]], 1, least_rise: most - 99).lines.is_empty()
  expect charge_against([most], [most - 1], [[0]], 1, least_rise: most + 1).lines.is_empty()
}
