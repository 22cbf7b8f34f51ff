import hotspots { BaselineReport, Problem, Report }

// `address` has / between its steps.
data Item { address: Text, weight: Int, expected: Int = 0, kind: Text = "" }

fn steps_of(path: Str) -> List<Text> { path.split('/').map(step => copy step) }

fn by_address(items: [Item], share: Int, threshold: Int = 1, max_lines: Int? = none) -> List<Text> {
  report = hotspots.find(
    items,
    item => item.weight,
    item => steps_of(item.address),
    threshold,
    max_lines,
    least_share: share,
  )
  lines_of(report, path => "/{path.join("/")}")
}

fn by_address_and_kind(
  items: [Item],
  share: Int,
  threshold: Int = 1,
  max_lines: Int? = none,
) -> List<Text> {
  report = hotspots.find_crossed(
    items,
    item => item.weight,
    item => steps_of(item.address),
    item => [item.kind],
    threshold,
    max_lines,
    least_share: share,
  )
  lines_of(report, name_of)
}

fn name_of(place: (List<Text>, List<Text>)) -> Text { "/{place.0.join("/")}, /{place.1.join("/")}" }

fn lines_of<Place>(report: Report<Place>, name: fn(Place) -> Text) -> List<Text> {
  var lines: List<Text> = ["threshold: {report.threshold}"]
  for spot in report.spots { lines.push("{name(spot.place)}: {spot.own} of {spot.total}") }
  lines + ["remainder: {report.remainder}"]
}

// These weigh 74.
const complaints: List<Item> = [
  Item { address: "North/Ashby/Mill Lane", kind: "noise", weight: 42 },
  Item { address: "North/Ashby/High Street", kind: "litter", weight: 12 },
  Item { address: "North/Ashby/Park Row", kind: "dogs", weight: 11 },
  Item { address: "South/Dale/The Green", kind: "litter", weight: 9 },
]

test "a share doesn't count as raising the threshold, but fitting the lines after it does" {
  (max_lines, threshold, was_raised) =
    each<(Int?, Int, Bool)>((none, 12, false), (some(2), 13, true))
  report = hotspots.find(
    complaints,
    item => item.weight,
    item => steps_of(item.address),
    1,
    max_lines,
    1500,
  )
  expect report.threshold == threshold and report.was_raised == was_raised
}

test "a share of all the weight is rounded up, and is the threshold" {
  expect by_address(complaints, share: 2500) == [
    "threshold: 19",
    "/North/Ashby/Mill Lane: 42 of 42",
    "/North/Ashby: 23 of 65",
    "remainder: 9",
  ]
  expect by_address_and_kind(complaints, share: 2500) == [
    "threshold: 19",
    "/North/Ashby/Mill Lane, /noise: 42 of 42",
    "/North/Ashby, /: 23 of 65",
    "remainder: 9",
  ]
}

test "a share that comes out whole isn't rounded" {
  expect by_address(complaints, share: 5000)[0] == "threshold: 37"
  expect by_address(complaints, share: 5001)[0] == "threshold: 38"
}

test "a share's threshold is raised to fit the lines" {
  expect by_address(complaints, share: 1500) == [
    "threshold: 12",
    "/North/Ashby/Mill Lane: 42 of 42",
    "/North/Ashby/High Street: 12 of 12",
    "/: 20 of 74",
    "remainder: 0",
  ]
  expect by_address(complaints, share: 1500, max_lines: 2) == [
    "threshold: 13",
    "/North/Ashby/Mill Lane: 42 of 42",
    "/North/Ashby: 23 of 65",
    "remainder: 9",
  ]
}

// Thresholds of 6, 7 and 8 give two lines, three and one. 30% of the weight rounds up to 7.
test "the lines are fitted after the share is taken, since a higher threshold can give more" {
  var items = List<(List<Text>, Text, Int)>()
  for kind in ["x", "y", "z"] { items.extend([(["a"], kind, 2), ([], kind, 5)]) }

  report = hotspots.find_crossed(
    items,
    item => item.2,
    item => item.0,
    item => [item.1],
    threshold: 1,
    max_lines: 2,
    least_share: 3000,
  )
  expect report.threshold == 8 and report.spots.size == 1
}

test "a threshold above the share is kept" {
  expect by_address(complaints, share: 2500, threshold: 24)
    == ["threshold: 24", "/North/Ashby/Mill Lane: 42 of 42", "/: 32 of 74", "remainder: 0"]
  expect by_address([], share: 10_000, threshold: 5) == ["threshold: 5", "remainder: 0"]
}

test "a share is exact for huge weights" {
  items = [
    Item { address: "Ashby", weight: 9_000_000_000_000_000_000 },
    Item { address: "Dale", weight: 1 },
  ]
  expect by_address(items, share: 1) == [
    "threshold: 900000000000001",
    "/Ashby: 9000000000000000000 of 9000000000000000000",
    "remainder: 1",
  ]
  expect by_address(items, share: 10_000) == [
    "threshold: 9000000000000000001",
    "/: 9000000000000000001 of 9000000000000000001",
    "remainder: 0",
  ]
}

test "all of the largest total can still be raised to fit no lines" {
  most = Int.max_value() - 1
  expect by_address([Item { address: "Ashby", weight: most }], share: 10_000, max_lines: 0)
    == ["threshold: {most + 1}", "remainder: {most}"]
}

test "a share out of range is refused ahead of a bad weight" {
  share = each(-1, 10_001, Int.min_value(), Int.max_value())
  items = [Item { address: "Ashby", weight: each(1, -1, Int.max_value()) }]
  expect by_address(items, share) fails :share_out_of_range
  expect by_address_and_kind(items, share) fails :share_out_of_range
}

test "a bad threshold or limit on lines is refused first, whatever the share" {
  share = each(-1, 500)
  expect by_address(complaints, share, threshold: 0) fails :threshold_below_one
  expect by_address(complaints, share, max_lines: -1) fails :negative_max_lines
}

expect "{Problem.share_out_of_range}" == "least_share has to be from 0 to 10000"

test "each function is called once an item" {
  var weighed = 0, placed = 0
  report = hotspots.find(
    [2, 3, 4],
    item => {
      weighed += 1
      item
    },
    item => {
      placed += 1
      [item]
    },
    1,
    least_share: 3000,
  )

  expect report.threshold == 3 and (weighed, placed) == (3, 3)
}

// The rest is about calls with a baseline.

fn rises_by_address(
  items: [Item],
  share: Int,
  threshold: Int = 1,
  max_lines: Int? = none,
  least_rise: Int = 0,
) -> List<Text> {
  report = hotspots.find_against(
    items,
    item => item.weight,
    item => item.expected,
    item => steps_of(item.address),
    threshold,
    max_lines,
    least_rise,
    least_share: share,
  )
  rises_of(report, path => "/{path.join("/")}")
}

fn rises_by_address_and_kind(items: [Item], share: Int) -> List<Text> {
  report = hotspots.find_crossed_against(
    items,
    item => item.weight,
    item => item.expected,
    item => steps_of(item.address),
    item => [item.kind],
    threshold: 1,
    least_share: share,
  )
  rises_of(report, name_of)
}

fn rises_of<Place>(report: BaselineReport<Place>, name: fn(Place) -> Text) -> List<Text> {
  var lines: List<Text> = ["threshold: {report.threshold}"]
  for spot in report.spots {
    lines.push("{name(spot.place)}: {spot.own} against {spot.expected_own}")
  }

  lines + ["remainder: {report.remainder} against {report.expected_remainder}"]
}

// These weigh 578, and 556 was expected.
const months: List<Item> = [
  Item { address: "North/Ashby/Mill Lane", weight: 28, expected: 1 },
  Item { address: "North/Ashby/High Street", weight: 520, expected: 495 },
  Item { address: "South/Dale/The Green", weight: 30, expected: 60 },
]

test "against a baseline, the share is of the expected weight" {
  expect rises_by_address(months, share: 480)
    == ["threshold: 27", "/North/Ashby/Mill Lane: 28 against 1", "remainder: 550 against 555"]
  expect rises_by_address(months, share: 500)
    == ["threshold: 28", "/North/Ashby: 548 against 496", "remainder: 30 against 60"]
}

test "the least rise works beside a share, and doesn't change its threshold" {
  expect rises_by_address(months, share: 400) == [
    "threshold: 23",
    "/North/Ashby/Mill Lane: 28 against 1",
    "/North/Ashby/High Street: 520 against 495",
    "remainder: 30 against 60",
  ]
  expect rises_by_address(months, share: 400, least_rise: 10)
    == ["threshold: 23", "/North/Ashby/Mill Lane: 28 against 1", "remainder: 550 against 555"]
}

test "two paths take a share of the expected weight too" {
  items = [
    Item { address: "Mill Lane", kind: "noise", weight: 9, expected: 1 },
    Item { address: "Mill Lane", kind: "dogs", weight: 9, expected: 1 },
    Item { address: "Mill Lane", kind: "litter", weight: 0, expected: 10 },
    Item { address: "High Street", kind: "litter", weight: 9 },
    Item { address: "Park Row", kind: "litter", weight: 9 },
    Item { address: "Quay", kind: "litter", weight: 9 },
  ]

  expect rises_by_address_and_kind(items, share: 8000) == [
    "threshold: 10",
    "/, /litter: 27 against 10",
    "/, /: 18 against 2",
    "remainder: 0 against 0",
  ]
}

test "a share is exact for a huge expected weight" {
  most = Int.max_value() - 1
  items = [Item { address: "Ashby", weight: 0, expected: most }]
  expect rises_by_address(items, share: 9999)[0] == "threshold: 9222449699651090329"
  expect rises_by_address(items, share: 10_000)[0] == "threshold: {most}"
}

test "with nothing expected, a share gives the report that it gives with no baseline" {
  expect rises_by_address(complaints, share: 2500, least_rise: each(0, 300)) == [
    "threshold: 19",
    "/North/Ashby/Mill Lane: 42 against 0",
    "/North/Ashby: 23 against 0",
    "remainder: 9 against 0",
  ]
}

test "with anything at all expected, the share is of that" {
  items = complaints + [Item { address: "South", weight: 0, expected: 1 }]
  expect rises_by_address(items, share: 2500)[0] == "threshold: 1"
}

test "a share out of range is refused ahead of a bad weight, least rise or expected weight" {
  share = each(-1, 10_001)
  items = [Item { address: "Ashby", weight: each(1, -1), expected: each(1, -1, Int.max_value()) }]
  expect rises_by_address(items, share, least_rise: each(0, -1)) fails :share_out_of_range
  expect rises_by_address_and_kind(items, share) fails :share_out_of_range
}

test "against a baseline too, a bad threshold or limit on lines is refused first" {
  share = each(-1, 500)
  expect rises_by_address(months, share, threshold: 0) fails :threshold_below_one
  expect rises_by_address(months, share, max_lines: -1) fails :negative_max_lines
}

test "against a baseline too, each function is called once an item" {
  var weighed = 0, expected = 0, placed = 0
  report = hotspots.find_against(
    [2, 3, 4],
    item => {
      weighed += 1
      item
    },
    _ => {
      expected += 1
      1
    },
    item => {
      placed += 1
      [item]
    },
    1,
    least_share: 10_000,
  )

  expect report.threshold == 3 and (weighed, expected, placed) == (3, 3, 3)
}
