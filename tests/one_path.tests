import hotspots { Problem }
import random
import ./drawn { random_items, with_empty_second }
import ./examples { one_path }
import ./model { Item, model, outcome_of }

test "a street, a town and a region are each found at their own level" {
  report = one_path(
    [
      ("north/ashby/mill", 12),
      ("north/ashby/high", 4),
      ("north/ashby/church", 7),
      ("south/dale/park", 5),
      ("south/elm/park", 5),
      ("west/ford/quay", 3),
    ],
    10,
  )

  expect report.lines
    == ["north/ashby/mill: 12 of 12", "north/ashby: 11 of 23", "south: 10 of 10", "remainder: 3"]
  expect report.charged_to == [0, 1, 1, 2, 2, none]
}

test "a parent isn't reported because its child is heavy" {
  report = one_path([("a/b", 1000), ("a/c", 9)], 10)
  expect report.lines == ["a/b: 1000 of 1000", "remainder: 9"]
}

test "weight that's spread over all regions is reported at the empty path" {
  expect one_path([("a", 5), ("b", 5)], 10).lines == ["*: 10 of 10", "remainder: 0"]
}

test "a path may stop early, or be empty" {
  report = one_path([("a", 6), ("a/b", 6), ("", 10), ("a/c/d", 10)], 10)
  expect report.lines == ["a/c/d: 10 of 10", "a: 12 of 22", "*: 10 of 32", "remainder: 0"]
}

test "an item of weight 0 is charged, and doesn't make a spot less specific" {
  report = one_path([("a/b", 0), ("a/b/c", 1), ("a/b/c", 0)], 1)
  expect report.lines == ["a/b/c: 1 of 1", "remainder: 0"] and report.charged_to == [none, 0, 0]
}

test "no items make an empty report" {
  report = one_path([], 1)
  expect report.lines == ["remainder: 0"] and report.charged_to.is_empty()
}

test "weights are exact up to the largest total" {
  most = Int.max_value() - 1
  report = one_path([("a", most - 1), ("b", 1)], 2)
  expect report.lines == ["a: {most - 1} of {most - 1}", "remainder: 1"]
  expect one_path([("a", most), ("b", 1)], 2) fails :total_too_large
  expect one_path([("a", most), ("b", most)], 2) fails :total_too_large
}

expect one_path([("a", 1), ("b", -1), ("c", -1)], 1) fails :negative_weight(1)
expect one_path([("a", 1)], each(0, -1)) fails :threshold_below_one
expect one_path([("a", 1)], 1, max_lines: -1) fails :negative_max_lines

test "each refusal says what to mend" {
  expect "{Problem.negative_weight(7)}" == "item 7 has a negative weight"
  expect "{Problem.total_too_large}"
    == "the weights have to add up to less than 9223372036854775807"
  expect "{Problem.threshold_below_one}" == "the threshold has to be at least 1"
  expect "{Problem.negative_max_lines}" == "max_lines can't be negative"
}

const streets: List<(Str, Int)> = [("a/x", 30), ("a/y", 8), ("a/z", 7), ("b/x", 4)]

test "a report that fits keeps its threshold" {
  expect one_path(streets, 2, max_lines: each(4, Int.max_value())) == one_path(streets, 2)
  expect one_path(streets, 2).threshold == 2
}

test "a report that's too long moves up to where the weight is" {
  report = one_path(streets, 1, max_lines: 2)
  expect report.threshold == 9 and report.lines == ["a/x: 30 of 30", "a: 15 of 45", "remainder: 4"]
}

test "everywhere takes a line, so it can crowd out the one heavy place" {
  items: List<(Str, Int)> = [("a", 45), ("b", 19), ("c", 18), ("d", 18)]
  expect one_path(items, 20).lines == ["a: 45 of 45", "*: 55 of 100", "remainder: 0"]
  expect one_path(items, 20, max_lines: 1).lines == ["*: 100 of 100", "remainder: 0"]
}

test "with no lines, everything is in the remainder, even at the largest total" {
  most = Int.max_value() - 1
  report = one_path([("a", most - 1), ("b", 1)], 1, max_lines: 0)
  expect report.lines == ["remainder: {most}"] and report.threshold == most + 1
}

type Kind = noise | litter
data Unreadable {}

test "a step can be a case of a variant" {
  report = hotspots.find([Kind.noise, Kind.litter, Kind.noise], _ => 1, kind => [kind], 2)
  expect report.spots.map(spot => spot.place) == [[Kind.noise]]
}

test "a failure of the caller's function is passed on" {
  texts: List<Text> = ["1", "x"]
  expect hotspots.find(
    texts,
    text => text.to_int() else fail Unreadable {},
    text => [text],
    1,
  ) fails Unreadable {}
  expect hotspots.find(
    texts,
    _ => 1,
    text => [text.to_int() else fail Unreadable {}],
    1,
  ) fails Unreadable {}
}

test "a very deep path needs no recursion" {
  depth = 100_000
  report = hotspots.find([0, 1], _ => 1, last => List.filled(depth, 7) + [last], 2)
  expect report.spots.map(spot => spot.place.size) == [depth]
}

test "a place with very many children is fitted to one line" {
  count = 20_000
  report = hotspots.find(List.filled_by(count, i => i), _ => 1, i => [0, i], 1, max_lines: 1)
  expect report.threshold == 2
    and report.spots.map(spot => (spot.place, spot.own)) == [([0], count)]
}

test "one path: the report is the model's" (seed: u64) {
  var rng = random.new(seed)
  items = random_items(edit rng).map(item => Item { ..item, second: [] })
  threshold = 1 + rng.below(20)
  report = hotspots.find(items, item => item.weight, item => item.first, threshold)
  expect outcome_of(with_empty_second(report)) == model(items, threshold)
}
