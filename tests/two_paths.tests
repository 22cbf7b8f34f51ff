// Which places are reported with two paths and no baseline, and in what order.

import hotspots
import random
import ./drawn { Shape, close_threshold, items_shaped, random_items, report_on, with_empty_second }
import ./examples { two_paths }
import ./model { Item, expect_listed_in_order, expect_promises, model, outcome_of }

test "a spot can be specific in either hierarchy, or in both" {
  report =
    two_paths([("a", "x", 10), ("b", "x", 5), ("b", "y", 5), ("c", "z", 5), ("d", "z", 5)], 10)
  expect report.lines == ["a, x: 10 of 10", "b, *: 10 of 10", "*, z: 10 of 10", "remainder: 0"]
}

test "an item in two overlapping spots is charged once, to the one with the longer first path" {
  report = two_paths([("a", "x", 4), ("a", "y", 6), ("b", "x", 5), ("c", "x", 5)], 10)
  expect report.lines == ["a, *: 10 of 10", "*, x: 10 of 14", "remainder: 0"]
  expect report.charged_to == [0, 0, 1, 1]
}

test "a place isn't reported for weight that an overlapping spot explained" {
  report = two_paths([("a", "x", 4), ("a", "y", 6), ("b", "x", 6)], 10)
  expect report.lines == ["a, *: 10 of 10", "remainder: 6"]
}

test "the place with more steps in all goes first, even with a shorter first path" {
  report = two_paths([("a", "x/y", 4), ("a", "z", 6), ("b", "x/y", 6)], 10)
  expect report.lines == ["*, x/y: 10 of 10", "remainder: 6"] and report.charged_to == [0, none, 0]
}

test "two paths: the report is the model's, and keeps the spec's promises" (seed: u64) {
  var rng = random.new(seed)
  items = random_items(edit rng)
  threshold = 1 + rng.below(20)
  report = report_on(items, threshold)
  expect outcome_of(report) == model(items, threshold)
  expect_promises(items, threshold, report)
}

test "long paths, many items and huge weights: the report is the model's" (seed: u64) {
  set_time_limit(120s)
  var rng = random.new(seed)
  items = items_shaped(edit rng, each(Shape.all))
  threshold = close_threshold(edit rng, items)
  report = report_on(items, threshold)
  expect outcome_of(report) == model(items, threshold)
  expect_promises(items, threshold, report)

  by_first = hotspots.find(items, item => item.weight, item => item.first, threshold)
  expect outcome_of(with_empty_second(by_first))
    == model(items.map(item => Item { ..item, second: [] }), threshold)
}

test "the order of the items changes no spot" (seed: u64) {
  var rng = random.new(seed)
  var items = random_items(edit rng)
  threshold = 1 + rng.below(20)
  max_lines = rng.below(12)
  before = outcome_of(report_on(items, threshold, max_lines))
  rng.shuffle(edit items)
  expect outcome_of(report_on(items, threshold, max_lines)).spots == before.spots
}

test "spots are listed by turn, and then by where their steps first appear" (seed: u64) {
  var rng = random.new(seed)
  items = random_items(edit rng)
  expect_listed_in_order(items, report_on(items, 1 + rng.below(8)).spots.map(spot => spot.place))
}
