// Which places stand out against a baseline, by their excess and their rise.

import hotspots
import random
import ./drawn {
  Shape, items_shaped, random_items, random_rise, random_share, report_against, report_on,
  stretched, with_baseline,
}
import ./examples { against_nothing, hidden_in_a_town, months, one_path_against, two_paths_against }
import ./model { Item, expect_the_models_rounds, model_against, rises_of }

test "a street that rose is reported, and a big one that didn't isn't" {
  report = one_path_against(
    [
      ("North/Ashby/Mill Lane", 30, 2),
      ("North/Ashby/High Street", 500, 495),
      ("South/Dale/The Green", 40, 60),
    ],
    20,
  )
  expect report.lines
    == ["North/Ashby/Mill Lane: 30 against 2, of 30 against 2", "remainder: 540 against 555"]
  expect report.charged_to == [0, none, none]
}

fn ashby_and_brook(expected_at_park_row: Int) -> List<(Str, Int, Int)> {
  [
    ("North/Ashby/Mill Lane", 9, 1),
    ("North/Ashby/High Street", 9, 2),
    ("North/Ashby/Park Row", 0, expected_at_park_row),
    ("North/Brook/Quay", 3, 3),
  ]
}

test "an item below expectation offsets those above, and is charged with them" {
  report = one_path_against(ashby_and_brook(4), 10)
  expect report.lines == ["North/Ashby: 18 against 7, of 18 against 7", "remainder: 3 against 3"]
  expect report.charged_to == [0, 0, 0, none]
  expect one_path_against(ashby_and_brook(6), 10).lines == ["remainder: 21 against 12"]
}

test "the least rise keeps out a big place's wobble" {
  items: List<(Str, Int, Int)> = [("Ashby", 1100, 1000), ("Dale", 30, 20)]
  dale = "Dale: 30 against 20, of 30 against 20"
  expect one_path_against(items, 10).lines
    == ["Ashby: 1100 against 1000, of 1100 against 1000", dale, "remainder: 0 against 0"]
  expect one_path_against(items, 10, least_rise: 50).lines == [dale, "remainder: 1100 against 1000"]
  expect one_path_against(items, 10, least_rise: 51).lines == ["remainder: 1130 against 1020"]
}

test "the rise is exact for huge weights" {
  weight = 9_000_000_000_000_000_000
  expected = 6_000_000_000_000_000_000
  expect one_path_against([("Ashby", weight, expected)], 1, least_rise: 50).lines == [
    "Ashby: {weight} against {expected}, of {weight} against {expected}",
    "remainder: 0 against 0",
  ]
  expect one_path_against([("Ashby", weight - 1, expected)], 1, least_rise: 50).spot_count() == 0
}

test "the largest least rise lets through only what wasn't expected at all" {
  report = one_path_against([("a", 1, 0), ("b", 1 << 50, 1)], 1, least_rise: Int.max_value())
  expect report.charged_to == [0, none]
}

test "with nothing expected, the least rise changes nothing" {
  expect one_path_against(against_nothing, 20, least_rise: 300).lines == [
    "North/Ashby/Mill Lane: 42 against 0, of 42 against 0",
    "North/Ashby: 23 against 0, of 65 against 0",
    "remainder: 9 against 0",
  ]
}

expect one_path_against([], 1).lines == ["remainder: 0 against 0"]

test "a very deep path needs no recursion, and takes no time for each pair of its steps" {
  depth = 100_000
  report =
    hotspots.find_against([0, 0, 1], _ => 2, _ => 1, last => List.filled(depth, 7) + [last], 3)
  expect report.spots.map(spot => spot.place.size) == [depth]
}

test "with the two weights swapped, the spots are falls" {
  swapped = hidden_in_a_town.map(row => (row.0, row.1, row.3, row.2))
  expect two_paths_against(swapped, 5).lines == [
    "Ashby/Mill Lane, litter: 10 against 0, of 10 against 0",
    "Ford, smoke: 7 against 0, of 7 against 0",
    "remainder: 2 against 45",
  ]
}

test "either of two paths may be empty for every item" {
  address_first = months.map(row => (row.0, ""[..], row.1, row.2))
  expect two_paths_against(address_first, 20, least_rise: 10).lines
    == ["North/Ashby/Mill Lane, *: 28 against 1, of 28 against 1", "remainder: 550 against 555"]

  address_second = address_first.map(row => (row.1, row.0, row.2, row.3))
  expect two_paths_against(address_second, 20, least_rise: 10).lines
    == ["*, North/Ashby/Mill Lane: 28 against 1, of 28 against 1", "remainder: 550 against 555"]
}

test "a town of one street has its own turn, after the street's" {
  items: List<(Str, Str, Int, Int)> = [
    ("Ashby/Mill Lane", "noise", 9, 1),
    ("Ashby/Mill Lane", "dogs", 9, 1),
    ("Ashby/Mill Lane", "waste/litter", 0, 10),
    ("Brook", "waste/litter", 9, 0),
    ("Dale", "waste/litter", 9, 0),
    ("Elm", "waste/litter", 9, 0),
  ]

  expect two_paths_against(items, 10).lines == [
    "*, waste/litter: 27 against 10, of 27 against 10",
    "Ashby, *: 18 against 2, of 18 against 12",
    "remainder: 0 against 0",
  ]
}

test "so has a kind with one subkind, where a spot in between took what held down its rise" {
  items: List<(Str, Str, Int, Int)> = [
    ("Ashby", "noise/music", 9, 1),
    ("Brook", "noise/music", 9, 1),
    ("Dale", "noise/music", 100, 100),
    ("Dale", "a", 9, 0),
    ("Dale", "b", 9, 0),
    ("Dale", "c", 9, 0),
  ]

  expect two_paths_against(items, 10, least_rise: 20).lines == [
    "Dale, *: 127 against 100, of 127 against 100",
    "*, noise: 18 against 2, of 118 against 102",
    "remainder: 0 against 0",
  ]
}

test "against a baseline: a place that repeats a deeper one has its own turn" (seed: u64) {
  set_time_limit(120s)
  var rng = random.new(seed)
  plain = random_items(edit rng)
    .map(item => Item { ..item, first: stretched(item.first), second: stretched(item.second) })
  items = with_baseline(edit rng, plain)
  rise = random_rise(edit rng)
  for threshold in [2, 5, 9, 14] {
    report = report_against(items, threshold, rise)
    expect report.threshold == threshold
    expect_the_models_rounds(items, rise, report)
  }
}

// Each place has enough items that its sums are worth remembering from one turn to the next.
test "against a baseline: large places with shared steps each have their own turn" (seed: u64) {
  set_time_limit(120s)
  var rng = random.new(seed)
  (first, second) = (List.filled(rng.below(3), 9), List.filled(rng.below(3), 9))
  plain = random_items(edit rng).map(item => Item {
    ..item,
    first: first + stretched(item.first.first_items(1)),
    second: second + stretched(item.second.first_items(1)),
  })

  items = with_baseline(edit rng, plain) + plain.map(item => Item { ..item, weight: 0 }).repeat(16)
  (threshold, rise) = (1 + rng.below(14), random_rise(edit rng))
  expect rises_of(report_against(items, threshold, rise), place => place)
    == model_against(items, threshold, rise)
}

test "against a baseline, long paths, many items and huge weights: the report is the model's" (
  seed: u64,
) {
  set_time_limit(120s)
  var rng = random.new(seed)
  plain = items_shaped(edit rng, each(Shape.all))
  items = with_baseline(edit rng, plain)
  rise = random_rise(edit rng)

  // Large weights would never tie by chance, so the threshold is some spot's excess, or 1 more.
  rough = 1 + items.sum(item => item.weight) / (2 + rng.below(4 * items.size))
  (own, _) = rng.choice(model_against(items, rough, rise).spots.values()) else ((rough, 0), (0, 0))
  threshold = own.0 - own.1 + rng.below(2)
  expect rises_of(report_against(items, threshold, rise), place => place)
    == model_against(items, threshold, rise)
}

test "with nothing expected, the report is the one with no baseline" (seed: u64) {
  var rng = random.new(seed)
  items = random_items(edit rng)
  threshold = 1 + rng.below(8)
  max_lines = if rng.below(4) == 0 { none } else { some(rng.below(12)) }
  share = if each(false, true) { random_share(edit rng) } else { 0 }
  plain = report_on(items, threshold, max_lines, share)
  against = report_against(items, threshold, random_rise(edit rng), max_lines, share)
  expect against.spots.map(spot => (spot.place, spot.own, spot.total))
    == plain.spots.map(spot => (spot.place, spot.own, spot.total))
  expect (against.remainder, against.threshold, against.charged_to, against.was_raised)
    == (plain.remainder, plain.threshold, plain.charged_to, plain.was_raised)
  expect against.expected_remainder == 0
  expect against.spots.all(spot => spot.expected_own == 0 and spot.expected_total == 0)
}
