import hotspots { BaselineProblem, BaselineReport, BaselineSpot }

// Each item is a path with / between its steps, a weight and an expected weight.
type Item = (Str, Int, Int)

fn report_on(
  items: [Item],
  threshold: Int,
  max_lines: Int? = none,
  least_rise: Int = 0,
) -> BaselineReport<List<Text>> {
  hotspots.find_against(
    items,
    item => item.1,
    item => item.2,
    item => steps_of(item.0),
    threshold,
    max_lines,
    least_rise,
  )
}

fn steps_of(path: Str) -> List<Text> {
  if path.is_empty() { [] } else { path.split('/').map(step => copy step) }
}

fn lines_of(report: BaselineReport<List<Text>>) -> List<Text> {
  report.spots.map(spot => "/{spot.place.join("/")}: {weights_of(spot)}") + [remainder_of(report)]
}

fn weights_of<Place>(spot: BaselineSpot<Place>) -> Text {
  "{spot.own} against {spot.expected_own}, of {spot.total} against {spot.expected_total}"
}

fn remainder_of<Place>(report: BaselineReport<Place>) -> Text {
  "remainder: {report.remainder} against {report.expected_remainder}"
}

test "a street that rose is reported, and a big one that didn't isn't" {
  report = report_on(
    [
      ("North/Ashby/Mill Lane", 30, 2),
      ("North/Ashby/High Street", 500, 495),
      ("South/Dale/The Green", 40, 60),
    ],
    20,
  )
  expect lines_of(report)
    == ["/North/Ashby/Mill Lane: 30 against 2, of 30 against 2", "remainder: 540 against 555"]
  expect report.charged_to == [0, none, none]
}

fn ashby_and_brook(expected_at_park_row: Int) -> List<Item> {
  [
    ("North/Ashby/Mill Lane", 9, 1),
    ("North/Ashby/High Street", 9, 2),
    ("North/Ashby/Park Row", 0, expected_at_park_row),
    ("North/Brook/Quay", 3, 3),
  ]
}

test "an item below expectation offsets those above, and is charged with them" {
  report = report_on(ashby_and_brook(4), 10)
  expect lines_of(report)
    == ["/North/Ashby: 18 against 7, of 18 against 7", "remainder: 3 against 3"]
  expect report.charged_to == [0, 0, 0, none]
  expect lines_of(report_on(ashby_and_brook(6), 10)) == ["remainder: 21 against 12"]
}

test "the least rise keeps out a big place's wobble" {
  items: List<Item> = [("Ashby", 1100, 1000), ("Dale", 30, 20)]
  dale = "/Dale: 30 against 20, of 30 against 20"
  expect lines_of(report_on(items, 10))
    == ["/Ashby: 1100 against 1000, of 1100 against 1000", dale, "remainder: 0 against 0"]
  expect lines_of(report_on(items, 10, least_rise: 50)) == [dale, "remainder: 1100 against 1000"]
  expect lines_of(report_on(items, 10, least_rise: 51)) == ["remainder: 1130 against 1020"]
}

test "the threshold is raised to the lowest that fits" {
  items: List<Item> = [("North/Ashby", 20, 5), ("North/Brook", 12, 4), ("South/Dale", 100, 130)]
  one = report_on(items, 1, max_lines: 1)
  expect one.threshold == 9
  expect lines_of(one)
    == ["/North/Ashby: 20 against 5, of 20 against 5", "remainder: 112 against 134"]
  empty = report_on(items, 1, max_lines: 0)
  expect empty.threshold == 24 and lines_of(empty) == ["remainder: 132 against 139"]
}

test "the rise is exact for huge weights" {
  weight = 9_000_000_000_000_000_000
  expected = 6_000_000_000_000_000_000
  expect report_on([("Ashby", weight, expected)], 1, least_rise: 50).spots.map(spot => spot.place)
    == [["Ashby"]]
  expect report_on([("Ashby", weight - 1, expected)], 1, least_rise: 50).spots.is_empty()
}

test "the largest least rise lets through only what wasn't expected at all" {
  report = report_on([("a", 1, 0), ("b", 1 << 50, 1)], 1, least_rise: Int.max_value())
  expect report.charged_to == [0, none]
}

test "with nothing expected, the least rise changes nothing" {
  items: List<Item> = [
    ("North/Ashby/Mill Lane", 42, 0),
    ("North/Ashby/High Street", 12, 0),
    ("North/Ashby/Park Row", 11, 0),
    ("South/Dale/The Green", 9, 0),
  ]

  expect lines_of(report_on(items, 20, least_rise: 300)) == [
    "/North/Ashby/Mill Lane: 42 against 0, of 42 against 0",
    "/North/Ashby: 23 against 0, of 65 against 0",
    "remainder: 9 against 0",
  ]
}

expect lines_of(report_on([], 1)) == ["remainder: 0 against 0"]

test "a very deep path needs no recursion, and takes no time for each pair of its steps" {
  depth = 100_000
  report =
    hotspots.find_against([0, 0, 1], _ => 2, _ => 1, last => List.filled(depth, 7) + [last], 3)
  expect report.spots.map(spot => spot.place.size) == [depth]
}

// Each item has two paths, a weight and an expected weight.
fn crossed_lines(items: [(Str, Str, Int, Int)], threshold: Int, least_rise: Int = 0) -> List<Text> {
  report = hotspots.find_crossed_against(
    items,
    item => item.2,
    item => item.3,
    item => steps_of(item.0),
    item => steps_of(item.1),
    threshold,
    least_rise: least_rise,
  )
  report.spots.map(
    spot => "/{spot.place.0.join("/")}, /{spot.place.1.join("/")}: {weights_of(spot)}"
  ) + [remainder_of(report)]
}

test "a rise that a vaguer spot takes before the next round stays with that spot" {
  items: List<(Str, Str, Int, Int)> = [
    ("Mill Lane", "noise", 9, 1),
    ("Mill Lane", "dogs", 9, 1),
    ("Mill Lane", "litter", 0, 10),
    ("High Street", "litter", 9, 0),
    ("Park Row", "litter", 9, 0),
    ("Quay", "litter", 9, 0),
  ]

  expect crossed_lines(items, 10) == [
    "/, /litter: 27 against 10, of 27 against 10",
    "/, /: 18 against 2, of 45 against 12",
    "remainder: 0 against 0",
  ]
}

test "a town of one street has its own turn, after the street's" {
  items: List<(Str, Str, Int, Int)> = [
    ("Ashby/Mill Lane", "noise", 9, 1),
    ("Ashby/Mill Lane", "dogs", 9, 1),
    ("Ashby/Mill Lane", "waste/litter", 0, 10),
    ("Brook", "waste/litter", 9, 0),
    ("Dale", "waste/litter", 9, 0),
    ("Elm", "waste/litter", 9, 0),
  ]

  expect crossed_lines(items, 10) == [
    "/, /waste/litter: 27 against 10, of 27 against 10",
    "/Ashby, /: 18 against 2, of 18 against 12",
    "remainder: 0 against 0",
  ]
}

test "so has a kind with one subkind, where a spot in between took what held down its rise" {
  items: List<(Str, Str, Int, Int)> = [
    ("Ashby", "noise/music", 9, 1),
    ("Brook", "noise/music", 9, 1),
    ("Dale", "noise/music", 100, 100),
    ("Dale", "a", 9, 0),
    ("Dale", "b", 9, 0),
    ("Dale", "c", 9, 0),
  ]

  expect crossed_lines(items, 10, least_rise: 20) == [
    "/Dale, /: 127 against 100, of 127 against 100",
    "/, /noise: 18 against 2, of 118 against 102",
    "remainder: 0 against 0",
  ]
}

const half = 1 << 62

expect report_on([("a", 1, 5), ("b", 1, -1), ("c", 1, -2)], 1) fails :negative_expected_weight(1)
expect report_on([("a", 1, 5), ("b", 1, -1), ("c", 1, -2)], 0) fails :threshold_below_one
expect report_on([("a", 1, half), ("b", 1, half)], 1) fails :expected_total_too_large
expect report_on([("a", 1, 0)], 1, least_rise: -1) fails :negative_least_rise

test "the expected weights can add up to 2^63 - 2, and no more" {
  expect report_on([("a", 1, half), ("b", 1, half - 2)], 1).expected_remainder
    == Int.max_value() - 1
  expect report_on([("a", 1, half), ("b", 1, half - 1)], 1) fails :expected_total_too_large
}

test "the refusals of a call with no baseline come first, even for a later item" {
  expect report_on([("a", 1, -1)], 1, max_lines: -1, least_rise: -1) fails :negative_max_lines
  expect report_on([("a", 1, -1), ("b", -1, 0)], 1, least_rise: -1) fails :negative_weight(1)
  expect report_on([("a", half, -1), ("b", half, 0)], 1, least_rise: -1) fails :total_too_large
}

test "then come the least rise, a negative expected weight and the expected total" {
  items: List<Item> = [("a", 1, half), ("b", 1, half), ("c", 1, -5)]
  expect report_on(items, 1, least_rise: -1) fails :negative_least_rise
  expect report_on(items, 1) fails :negative_expected_weight(2)
}

test "each refusal of a baseline says what to mend" {
  expect "{BaselineProblem.negative_least_rise}" == "least_rise can't be negative"
  expect "{BaselineProblem.negative_expected_weight(7)}" == "item 7 has a negative expected weight"
  expect "{BaselineProblem.expected_total_too_large}"
    == "the expected weights have to add up to less than 9223372036854775807"
}

test "each function is called once an item, even when the threshold is raised" {
  var weighed = 0, expected = 0, placed = 0
  report = hotspots.find_against(
    [2, 3, 4],
    item => {
      weighed += 1
      item
    },
    _ => {
      expected += 1
      1
    },
    item => {
      placed += 1
      [item]
    },
    1,
    max_lines: 1,
  )

  expect report.threshold > 1 and (weighed, expected, placed) == (3, 3, 3)
}

data Unreadable { item: Int }

fn read_item(item: Int, is_strict: Bool) -> Int {
  if is_strict and item >= 2 { fail Unreadable { item } }
  item
}

test "the first failure of any of the caller's functions is passed on" {
  strict = each("weight", "expected", "first", "second")
  expect hotspots.find_crossed_against(
    [1, 2, 3],
    item => read_item(item, strict == "weight"),
    item => read_item(item, strict == "expected"),
    item => [read_item(item, strict == "first")],
    item => [read_item(item, strict == "second")],
    1,
  ) fails Unreadable { item: 2 }
  expect hotspots.find_against(
    [1, 2, 3],
    _ => 1,
    item => read_item(item, true),
    item => [item],
    1,
  ) fails Unreadable { item: 2 }
}

test "an empty report says whether it was cut to fit" {
  items: List<Item> = [("Ashby", 5, 0), ("Dale", 5, 0), ("Elm", 0, 20)]
  cut = report_on(items, 1, max_lines: 1)
  expect cut.spots.is_empty() and cut.threshold == 6 and cut.was_raised
  quiet = report_on(items, 6, max_lines: 1)
  expect quiet.spots.is_empty() and quiet.threshold == 6 and not quiet.was_raised
}
