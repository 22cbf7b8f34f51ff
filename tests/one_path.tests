// Which places are reported with one path and no baseline, and with what weights.

import hotspots
import random
import ./drawn { random_items, with_empty_second }
import ./examples { one_path }
import ./model { Item, model, outcome_of }

test "a street, a town and a region are each found at their own level" {
  report = one_path(
    [
      ("north/ashby/mill", 12),
      ("north/ashby/high", 4),
      ("north/ashby/church", 7),
      ("south/dale/park", 5),
      ("south/elm/park", 5),
      ("west/ford/quay", 3),
    ],
    10,
  )

  expect report.lines
    == ["north/ashby/mill: 12 of 12", "north/ashby: 11 of 23", "south: 10 of 10", "remainder: 3"]
  expect report.charged_to == [0, 1, 1, 2, 2, none]
}

test "a parent isn't reported because its child is heavy" {
  report = one_path([("a/b", 1000), ("a/c", 9)], 10)
  expect report.lines == ["a/b: 1000 of 1000", "remainder: 9"]
}

test "weight that's spread over all regions is reported at the empty path" {
  expect one_path([("a", 5), ("b", 5)], 10).lines == ["*: 10 of 10", "remainder: 0"]
}

test "a path may stop early, or be empty" {
  report = one_path([("a", 6), ("a/b", 6), ("", 10), ("a/c/d", 10)], 10)
  expect report.lines == ["a/c/d: 10 of 10", "a: 12 of 22", "*: 10 of 32", "remainder: 0"]
}

test "an item of weight 0 is charged, and doesn't make a spot less specific" {
  report = one_path([("a/b", 0), ("a/b/c", 1), ("a/b/c", 0)], 1)
  expect report.lines == ["a/b/c: 1 of 1", "remainder: 0"] and report.charged_to == [none, 0, 0]
}

test "spots at one depth are listed by where their steps first appear, under any parent" {
  rows: List<(Str, Int)> = [
    ("North/Brook", 3),
    ("South/Dale", 10),
    ("North/Ashby", 10),
    ("North/Dale", 10),
  ]
  expect one_path(rows, 10).lines
    == ["North/Dale: 10 of 10", "North/Ashby: 10 of 10", "South/Dale: 10 of 10", "remainder: 3"]
}

test "the empty text is a step like any other" {
  expect one_path([("North/", 10), ("North", 10)], 10).lines
    == ["North/: 10 of 10", "North: 10 of 20", "remainder: 0"]
}

test "no items make an empty report" {
  report = one_path([], 1)
  expect report.lines == ["remainder: 0"] and report.charged_to.is_empty()
}

test "a very deep path needs no recursion" {
  depth = 100_000
  report = hotspots.find([0, 1], _ => 1, last => List.filled(depth, 7) + [last], 2)
  expect report.spots.map(spot => spot.place.size) == [depth]
}

test "one path: the report is the model's" (seed: u64) {
  var rng = random.new(seed)
  items = random_items(edit rng).map(item => Item { ..item, second: [] })
  threshold = 1 + rng.below(20)
  report = hotspots.find(items, item => item.weight, item => item.first, threshold)
  expect outcome_of(with_empty_second(report)) == model(items, threshold)
}
