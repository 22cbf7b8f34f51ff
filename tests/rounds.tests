import ./examples { two_paths_against }

const hidden_by_litter: List<(Str, Str, Int, Int)> = [
  ("Mill Lane", "noise", 9, 1),
  ("Mill Lane", "dogs", 9, 1),
  ("Mill Lane", "litter", 0, 10),
  ("High Street", "litter", 9, 0),
  ("Park Row", "litter", 9, 0),
  ("Quay", "litter", 9, 0),
  ("The Green", "smoke", 0, 7),
]

test "a rise that a later spot uncovers is reported in the next round" {
  report = two_paths_against(hidden_by_litter, 10)
  expect report.lines == [
    "*, litter: 27 against 10, of 27 against 10",
    "Mill Lane, *: 18 against 2, of 18 against 12",
    "remainder: 0 against 7",
  ]
  expect report.charged_to == [1, 1, 0, 0, 0, 0, none]
}

test "the limit on lines counts the spots of all rounds" {
  one = two_paths_against(hidden_by_litter, 10, max_lines: 1)
  expect one.threshold == 17 and one.was_raised
  expect one.lines == ["*, litter: 27 against 10, of 27 against 10", "remainder: 18 against 9"]
  two = two_paths_against(hidden_by_litter, 10, max_lines: 2)
  expect two == two_paths_against(hidden_by_litter, 10)
    and two.threshold == 10
    and not two.was_raised
}

test "rounds go on until one reports nothing, and are listed in order" {
  items: List<(Str, Str, Int, Int)> = [
    ("High Street", "litter", 9, 0),
    ("Park Row", "litter", 9, 0),
    ("Mill Lane", "noise", 9, 0),
    ("Mill Lane", "smoke", 9, 0),
    ("Mill Lane", "litter", 0, 5),
    ("Mill Lane", "dogs", 0, 5),
    ("Church Lane", "dogs", 9, 0),
    ("Station Road", "dogs", 9, 0),
    ("Quay", "parking", 7, 0),
    ("Quay", "roads", 7, 0),
    ("Quay", "dogs", 0, 5),
    ("The Green", "drains", 0, 50),
  ]

  expect two_paths_against(items, 10).lines == [
    "*, litter: 18 against 5, of 18 against 5",
    "Mill Lane, *: 18 against 5, of 18 against 10",
    "*, dogs: 18 against 5, of 18 against 10",
    "Quay, *: 14 against 0, of 14 against 5",
    "remainder: 0 against 50",
  ]
}

test "a later round finds a rise that only the least rise had kept out" {
  items: List<(Str, Str, Int, Int)> = [
    ("Mill Lane", "noise", 9, 1),
    ("Mill Lane", "dogs", 9, 1),
    ("Mill Lane", "litter", 40, 40),
    ("High Street", "litter", 9, 0),
    ("Park Row", "litter", 9, 0),
    ("Quay", "litter", 9, 0),
    ("The Green", "smoke", 40, 40),
  ]

  expect two_paths_against(items, 10, least_rise: 50).lines == [
    "*, litter: 67 against 40, of 67 against 40",
    "Mill Lane, *: 18 against 2, of 58 against 42",
    "remainder: 40 against 40",
  ]
}
