import hotspots { BaselineProblem }
import random
import ./drawn {
  Shape, items_shaped, random_items, random_rise, random_share, report_against, report_on,
  stretched, with_baseline,
}
import ./examples { one_path_against, two_paths_against }
import ./model { Item, expect_the_models_rounds, model_against, rises_of }

test "a street that rose is reported, and a big one that didn't isn't" {
  report = one_path_against(
    [
      ("North/Ashby/Mill Lane", 30, 2),
      ("North/Ashby/High Street", 500, 495),
      ("South/Dale/The Green", 40, 60),
    ],
    20,
  )
  expect report.lines
    == ["North/Ashby/Mill Lane: 30 against 2, of 30 against 2", "remainder: 540 against 555"]
  expect report.charged_to == [0, none, none]
}

fn ashby_and_brook(expected_at_park_row: Int) -> List<(Str, Int, Int)> {
  [
    ("North/Ashby/Mill Lane", 9, 1),
    ("North/Ashby/High Street", 9, 2),
    ("North/Ashby/Park Row", 0, expected_at_park_row),
    ("North/Brook/Quay", 3, 3),
  ]
}

test "an item below expectation offsets those above, and is charged with them" {
  report = one_path_against(ashby_and_brook(4), 10)
  expect report.lines == ["North/Ashby: 18 against 7, of 18 against 7", "remainder: 3 against 3"]
  expect report.charged_to == [0, 0, 0, none]
  expect one_path_against(ashby_and_brook(6), 10).lines == ["remainder: 21 against 12"]
}

test "the least rise keeps out a big place's wobble" {
  items: List<(Str, Int, Int)> = [("Ashby", 1100, 1000), ("Dale", 30, 20)]
  dale = "Dale: 30 against 20, of 30 against 20"
  expect one_path_against(items, 10).lines
    == ["Ashby: 1100 against 1000, of 1100 against 1000", dale, "remainder: 0 against 0"]
  expect one_path_against(items, 10, least_rise: 50).lines == [dale, "remainder: 1100 against 1000"]
  expect one_path_against(items, 10, least_rise: 51).lines == ["remainder: 1130 against 1020"]
}

test "the threshold is raised to the lowest that fits" {
  items: List<(Str, Int, Int)> = [
    ("North/Ashby", 20, 5),
    ("North/Brook", 12, 4),
    ("South/Dale", 100, 130),
  ]
  one = one_path_against(items, 1, max_lines: 1)
  expect one.threshold == 9
  expect one.lines == ["North/Ashby: 20 against 5, of 20 against 5", "remainder: 112 against 134"]
  empty = one_path_against(items, 1, max_lines: 0)
  expect empty.threshold == 24 and empty.lines == ["remainder: 132 against 139"]
}

test "the rise is exact for huge weights" {
  weight = 9_000_000_000_000_000_000
  expected = 6_000_000_000_000_000_000
  expect one_path_against([("Ashby", weight, expected)], 1, least_rise: 50).lines == [
    "Ashby: {weight} against {expected}, of {weight} against {expected}",
    "remainder: 0 against 0",
  ]
  expect one_path_against([("Ashby", weight - 1, expected)], 1, least_rise: 50).spot_count() == 0
}

test "the largest least rise lets through only what wasn't expected at all" {
  report = one_path_against([("a", 1, 0), ("b", 1 << 50, 1)], 1, least_rise: Int.max_value())
  expect report.charged_to == [0, none]
}

test "with nothing expected, the least rise changes nothing" {
  items: List<(Str, Int, Int)> = [
    ("North/Ashby/Mill Lane", 42, 0),
    ("North/Ashby/High Street", 12, 0),
    ("North/Ashby/Park Row", 11, 0),
    ("South/Dale/The Green", 9, 0),
  ]

  expect one_path_against(items, 20, least_rise: 300).lines == [
    "North/Ashby/Mill Lane: 42 against 0, of 42 against 0",
    "North/Ashby: 23 against 0, of 65 against 0",
    "remainder: 9 against 0",
  ]
}

expect one_path_against([], 1).lines == ["remainder: 0 against 0"]

test "a very deep path needs no recursion, and takes no time for each pair of its steps" {
  depth = 100_000
  report =
    hotspots.find_against([0, 0, 1], _ => 2, _ => 1, last => List.filled(depth, 7) + [last], 3)
  expect report.spots.map(spot => spot.place.size) == [depth]
}

test "a rise that a vaguer spot takes before the next round stays with that spot" {
  items: List<(Str, Str, Int, Int)> = [
    ("Mill Lane", "noise", 9, 1),
    ("Mill Lane", "dogs", 9, 1),
    ("Mill Lane", "litter", 0, 10),
    ("High Street", "litter", 9, 0),
    ("Park Row", "litter", 9, 0),
    ("Quay", "litter", 9, 0),
  ]

  expect two_paths_against(items, 10).lines == [
    "*, litter: 27 against 10, of 27 against 10",
    "*, *: 18 against 2, of 45 against 12",
    "remainder: 0 against 0",
  ]
}

test "a town of one street has its own turn, after the street's" {
  items: List<(Str, Str, Int, Int)> = [
    ("Ashby/Mill Lane", "noise", 9, 1),
    ("Ashby/Mill Lane", "dogs", 9, 1),
    ("Ashby/Mill Lane", "waste/litter", 0, 10),
    ("Brook", "waste/litter", 9, 0),
    ("Dale", "waste/litter", 9, 0),
    ("Elm", "waste/litter", 9, 0),
  ]

  expect two_paths_against(items, 10).lines == [
    "*, waste/litter: 27 against 10, of 27 against 10",
    "Ashby, *: 18 against 2, of 18 against 12",
    "remainder: 0 against 0",
  ]
}

test "so has a kind with one subkind, where a spot in between took what held down its rise" {
  items: List<(Str, Str, Int, Int)> = [
    ("Ashby", "noise/music", 9, 1),
    ("Brook", "noise/music", 9, 1),
    ("Dale", "noise/music", 100, 100),
    ("Dale", "a", 9, 0),
    ("Dale", "b", 9, 0),
    ("Dale", "c", 9, 0),
  ]

  expect two_paths_against(items, 10, least_rise: 20).lines == [
    "Dale, *: 127 against 100, of 127 against 100",
    "*, noise: 18 against 2, of 118 against 102",
    "remainder: 0 against 0",
  ]
}

const half = 1 << 62

expect one_path_against(
  [("a", 1, 5), ("b", 1, -1), ("c", 1, -2)],
  1,
) fails :negative_expected_weight(1)

expect one_path_against([("a", 1, 5), ("b", 1, -1), ("c", 1, -2)], 0) fails :threshold_below_one
expect one_path_against([("a", 1, half), ("b", 1, half)], 1) fails :expected_total_too_large
expect one_path_against([("a", 1, 0)], 1, least_rise: -1) fails :negative_least_rise

test "the expected weights can add up to 2^63 - 2, and no more" {
  expect one_path_against([("a", 1, half), ("b", 1, half - 2)], 1).lines
    == ["remainder: 2 against {Int.max_value() - 1}"]
  expect one_path_against([("a", 1, half), ("b", 1, half - 1)], 1) fails :expected_total_too_large
}

test "the refusals of a call with no baseline come first, even for a later item" {
  expect one_path_against(
    [("a", 1, -1)],
    1,
    max_lines: -1,
    least_rise: -1,
  ) fails :negative_max_lines
  expect one_path_against([("a", 1, -1), ("b", -1, 0)], 1, least_rise: -1) fails :negative_weight(1)
  expect one_path_against(
    [("a", half, -1), ("b", half, 0)],
    1,
    least_rise: -1,
  ) fails :total_too_large
}

test "then come the least rise, a negative expected weight and the expected total" {
  items: List<(Str, Int, Int)> = [("a", 1, half), ("b", 1, half), ("c", 1, -5)]
  expect one_path_against(items, 1, least_rise: -1) fails :negative_least_rise
  expect one_path_against(items, 1) fails :negative_expected_weight(2)
}

test "each refusal of a baseline says what to mend" {
  expect "{BaselineProblem.negative_least_rise}" == "least_rise can't be negative"
  expect "{BaselineProblem.negative_expected_weight(7)}" == "item 7 has a negative expected weight"
  expect "{BaselineProblem.expected_total_too_large}"
    == "the expected weights have to add up to less than 9223372036854775807"
}

test "each function is called once an item, even when the threshold is raised" {
  var weighed = 0, expected = 0, placed = 0
  report = hotspots.find_against(
    [2, 3, 4],
    item => {
      weighed += 1
      item
    },
    _ => {
      expected += 1
      1
    },
    item => {
      placed += 1
      [item]
    },
    1,
    max_lines: 1,
  )

  expect report.threshold > 1 and (weighed, expected, placed) == (3, 3, 3)
}

data Unreadable { item: Int }

fn read_item(item: Int, is_strict: Bool) -> Int {
  if is_strict and item >= 2 { fail Unreadable { item } }
  item
}

test "the first failure of any of the caller's functions is passed on" {
  strict = each("weight", "expected", "first", "second")
  expect hotspots.find_crossed_against(
    [1, 2, 3],
    item => read_item(item, strict == "weight"),
    item => read_item(item, strict == "expected"),
    item => [read_item(item, strict == "first")],
    item => [read_item(item, strict == "second")],
    1,
  ) fails Unreadable { item: 2 }
  expect hotspots.find_against(
    [1, 2, 3],
    _ => 1,
    item => read_item(item, true),
    item => [item],
    1,
  ) fails Unreadable { item: 2 }
}

test "an empty report says whether it was cut to fit" {
  items: List<(Str, Int, Int)> = [("Ashby", 5, 0), ("Dale", 5, 0), ("Elm", 0, 20)]
  cut = one_path_against(items, 1, max_lines: 1)
  expect cut.spot_count() == 0 and cut.threshold == 6 and cut.was_raised
  quiet = one_path_against(items, 6, max_lines: 1)
  expect quiet.spot_count() == 0 and quiet.threshold == 6 and not quiet.was_raised
}

test "against a baseline: a place that repeats a deeper one has its own turn" (seed: u64) {
  set_time_limit(120s)
  var rng = random.new(seed)
  plain = random_items(edit rng)
    .map(item => Item { ..item, first: stretched(item.first), second: stretched(item.second) })
  items = with_baseline(edit rng, plain)
  rise = random_rise(edit rng)
  for threshold in [2, 5, 9, 14] {
    report = report_against(items, threshold, rise)
    expect report.threshold == threshold
    expect_the_models_rounds(items, rise, report)
  }
}

// Each place has enough items that its sums are worth remembering from one turn to the next.
test "against a baseline: large places with shared steps each have their own turn" (seed: u64) {
  set_time_limit(120s)
  var rng = random.new(seed)
  (first, second) = (List.filled(rng.below(3), 9), List.filled(rng.below(3), 9))
  plain = random_items(edit rng).map(item => Item {
    ..item,
    first: first + stretched(item.first.first_items(1)),
    second: second + stretched(item.second.first_items(1)),
  })

  items = with_baseline(edit rng, plain) + plain.map(item => Item { ..item, weight: 0 }).repeat(16)
  (threshold, rise) = (1 + rng.below(14), random_rise(edit rng))
  expect rises_of(report_against(items, threshold, rise), place => place)
    == model_against(items, threshold, rise)
}

test "against a baseline, long paths, many items and huge weights: the report is the model's" (
  seed: u64,
) {
  set_time_limit(120s)
  var rng = random.new(seed)
  plain = items_shaped(edit rng, each(Shape.all))
  items = with_baseline(edit rng, plain)
  rise = random_rise(edit rng)

  // Large weights would never tie by chance, so the threshold is some spot's excess, or 1 more.
  rough = 1 + items.sum(item => item.weight) / (2 + rng.below(4 * items.size))
  (own, _) = rng.choice(model_against(items, rough, rise).spots.values()) else ((rough, 0), (0, 0))
  threshold = own.0 - own.1 + rng.below(2)
  expect rises_of(report_against(items, threshold, rise), place => place)
    == model_against(items, threshold, rise)
}

test "with nothing expected, the report is the one with no baseline" (seed: u64) {
  var rng = random.new(seed)
  items = random_items(edit rng)
  threshold = 1 + rng.below(8)
  max_lines = if rng.below(4) == 0 { none } else { some(rng.below(12)) }
  share = if each(false, true) { random_share(edit rng) } else { 0 }
  plain = report_on(items, threshold, max_lines, share)
  against = report_against(items, threshold, random_rise(edit rng), max_lines, share)
  expect against.spots.map(spot => (spot.place, spot.own, spot.total))
    == plain.spots.map(spot => (spot.place, spot.own, spot.total))
  expect (against.remainder, against.threshold, against.charged_to, against.was_raised)
    == (plain.remainder, plain.threshold, plain.charged_to, plain.was_raised)
  expect against.expected_remainder == 0
  expect against.spots.all(spot => spot.expected_own == 0 and spot.expected_total == 0)
}
