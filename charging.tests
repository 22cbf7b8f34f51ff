fn charge_lists(weights: [Int], groups: [List<Size>], threshold: Int) -> Charges {
  charge(
    weights,
    groups.map(members => Group { members, total: members.sum(item => weights[item]) }),
    threshold,
  )
}

test "a group is reported when it just reaches the threshold" {
  expect charge_lists([2, 3], [[0, 1]], 5).lines == [Line { turn: 0, own: 5 }]
  expect charge_lists([2, 3], [[0, 1]], 6).lines.is_empty()
}

test "an item in two heavy groups is charged to the first" {
  expect charge_lists([5, 1, 5, 2], [[0, 1], [1, 2]], 5) == Charges {
    lines: [Line { turn: 0, own: 6 }, Line { turn: 1, own: 5 }],
    charged_to: [0, 0, 1, none],
    remainder: 2,
  }
}

test "a light group leaves its items for a later one" {
  expect charge_lists([3, 3], [[0], [0, 1]], 5).lines == [Line { turn: 1, own: 6 }]
}
