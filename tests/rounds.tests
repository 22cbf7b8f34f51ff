import hotspots { BaselineReport }

// Each item is a street, a kind, a weight and an expected weight.
type Item = (Text, Text, Int, Int)
type Crossed = BaselineReport<(List<Text>, List<Text>)>

fn report_on(items: [Item], max_lines: Int? = none, least_rise: Int = 0) -> Crossed {
  hotspots.find_crossed_against(
    items,
    item => item.2,
    item => item.3,
    item => [item.0],
    item => [item.1],
    10,
    max_lines,
    least_rise,
  )
}

fn lines_of(report: Crossed) -> List<Text> {
  report.spots.map(spot => {
    (street, kind) = (spot.place.0.first() else "anywhere", spot.place.1.first() else "any kind")
    own = "{spot.own} against {spot.expected_own}"
    "{street}, {kind}: {own}, of {spot.total} against {spot.expected_total}"
  }) + ["remainder: {report.remainder} against {report.expected_remainder}"]
}

const hidden_by_litter: List<Item> = [
  ("Mill Lane", "noise", 9, 1),
  ("Mill Lane", "dogs", 9, 1),
  ("Mill Lane", "litter", 0, 10),
  ("High Street", "litter", 9, 0),
  ("Park Row", "litter", 9, 0),
  ("Quay", "litter", 9, 0),
  ("The Green", "smoke", 0, 7),
]

test "a rise that a later spot uncovers is reported in the next round" {
  report = report_on(hidden_by_litter)
  expect lines_of(report) == [
    "anywhere, litter: 27 against 10, of 27 against 10",
    "Mill Lane, any kind: 18 against 2, of 18 against 12",
    "remainder: 0 against 7",
  ]
  expect report.charged_to == [1, 1, 0, 0, 0, 0, none]
}

test "the limit on lines counts the spots of all rounds" {
  one = report_on(hidden_by_litter, max_lines: 1)
  expect one.threshold == 17 and one.was_raised
  expect lines_of(one)
    == ["anywhere, litter: 27 against 10, of 27 against 10", "remainder: 18 against 9"]
  two = report_on(hidden_by_litter, max_lines: 2)
  expect two == report_on(hidden_by_litter) and two.threshold == 10 and not two.was_raised
}

test "rounds go on until one reports nothing, and are listed in order" {
  items: List<Item> = [
    ("High Street", "litter", 9, 0),
    ("Park Row", "litter", 9, 0),
    ("Mill Lane", "noise", 9, 0),
    ("Mill Lane", "smoke", 9, 0),
    ("Mill Lane", "litter", 0, 5),
    ("Mill Lane", "dogs", 0, 5),
    ("Church Lane", "dogs", 9, 0),
    ("Station Road", "dogs", 9, 0),
    ("Quay", "parking", 7, 0),
    ("Quay", "roads", 7, 0),
    ("Quay", "dogs", 0, 5),
    ("The Green", "drains", 0, 50),
  ]

  expect lines_of(report_on(items)) == [
    "anywhere, litter: 18 against 5, of 18 against 5",
    "Mill Lane, any kind: 18 against 5, of 18 against 10",
    "anywhere, dogs: 18 against 5, of 18 against 10",
    "Quay, any kind: 14 against 0, of 14 against 5",
    "remainder: 0 against 50",
  ]
}

test "a later round finds a rise that only the least rise had kept out" {
  items: List<Item> = [
    ("Mill Lane", "noise", 9, 1),
    ("Mill Lane", "dogs", 9, 1),
    ("Mill Lane", "litter", 40, 40),
    ("High Street", "litter", 9, 0),
    ("Park Row", "litter", 9, 0),
    ("Quay", "litter", 9, 0),
    ("The Green", "smoke", 40, 40),
  ]

  expect lines_of(report_on(items, least_rise: 50)) == [
    "anywhere, litter: 67 against 40, of 67 against 40",
    "Mill Lane, any kind: 18 against 2, of 58 against 42",
    "remainder: 40 against 40",
  ]
}
