// How the threshold is raised to fit `max_lines`, and when a report says that it was.

import hotspots
import random
import ./drawn {
  Shape, close_threshold, items_shaped, one_path_report_against, random_items, random_rise,
  random_share, report_against, report_on, with_baseline, with_empty_second,
}
import ./examples {
  Summary, by_address, hidden_by_litter, hidden_in_a_town, one_path, one_path_against, two_paths,
  two_paths_against,
}
import ./model { Item, expect_promises, model, model_against, model_start, outcome_of, rises_of }

const streets: List<(Str, Int)> = [("a/x", 30), ("a/y", 8), ("a/z", 7), ("b/x", 4)]

test "a report that fits keeps its threshold" {
  expect one_path(streets, 2, max_lines: each(4, Int.max_value())) == one_path(streets, 2)
  expect one_path(streets, 2).threshold == 2
}

test "a report that's too long moves up to where the weight is" {
  report = one_path(streets, 1, max_lines: 2)
  expect report.threshold == 9 and report.lines == ["a/x: 30 of 30", "a: 15 of 45", "remainder: 4"]
}

test "everywhere takes a line, so it can crowd out the one heavy place" {
  items: List<(Str, Int)> = [("a", 45), ("b", 19), ("c", 18), ("d", 18)]
  expect one_path(items, 20).lines == ["a: 45 of 45", "*: 55 of 100", "remainder: 0"]
  expect one_path(items, 20, max_lines: 1).lines == ["*: 100 of 100", "remainder: 0"]
}

test "with no lines, everything is in the remainder, even at the largest total" {
  most = Int.max_value() - 1
  report = one_path([("a", most - 1), ("b", 1)], 1, max_lines: 0)
  expect report.lines == ["remainder: {most}"] and report.threshold == most + 1
}

test "a place with very many children is fitted to one line" {
  count = 20_000
  report = hotspots.find(List.filled_by(count, i => i), _ => 1, i => [0, i], 1, max_lines: 1)
  expect report.threshold == 2
    and report.spots.map(spot => (spot.place, spot.own)) == [([0], count)]
}

test "a report is made to fit even where a higher threshold gives more lines" {
  items: List<(Str, Str, Int)> = [
    ("a", "x", 2),
    ("a", "y", 2),
    ("a", "z", 2),
    ("", "x", 5),
    ("", "y", 5),
    ("", "z", 5),
  ]

  expect [5, 6, 7, 8].map(threshold => two_paths(items, threshold).spot_count()) == [4, 2, 3, 1]
  expect two_paths(items, 1, max_lines: 2).threshold == 6
  expect two_paths(items, 6, max_lines: 2).threshold == 6
  expect two_paths(items, 7, max_lines: 2).threshold == 8
}

test "a raised threshold can pass over one that fits, and gives a better report" {
  var items = List<(Str, Str, Int)>()
  for kind in ["w", "x", "y", "z"] {
    items.extend([("a", kind, 7), ("b", kind, 7), ("", kind, 16)])
  }

  raised = two_paths(items, 16, max_lines: 3)
  expect raised.threshold == 31 and raised.lines == ["*, *: 120 of 120", "remainder: 0"]
  expect two_paths(items, 17).lines
    == ["a, *: 28 of 28", "b, *: 28 of 28", "*, *: 64 of 120", "remainder: 0"]
}

test "against a baseline, the threshold is raised to the lowest that fits" {
  items: List<(Str, Int, Int)> = [
    ("North/Ashby", 20, 5),
    ("North/Brook", 12, 4),
    ("South/Dale", 100, 130),
  ]
  one = one_path_against(items, 1, max_lines: 1)
  expect one.threshold == 9
  expect one.lines == ["North/Ashby: 20 against 5, of 20 against 5", "remainder: 112 against 134"]
  empty = one_path_against(items, 1, max_lines: 0)
  expect empty.threshold == 24 and empty.lines == ["remainder: 132 against 139"]
}

test "the limit on lines counts the spots of all rounds" {
  one = two_paths_against(hidden_by_litter, 10, max_lines: 1)
  expect one.threshold == 17 and one.was_raised
  expect one.lines == ["*, litter: 27 against 10, of 27 against 10", "remainder: 18 against 9"]
  two = two_paths_against(hidden_by_litter, 10, max_lines: 2)
  expect two == two_paths_against(hidden_by_litter, 10)
    and two.threshold == 10
    and not two.was_raised
}

test "a share's threshold is raised only if the spots of all rounds don't fit" {
  two = two_paths_against(hidden_in_a_town, 1, max_lines: 2, share: 5000)
  expect two == two_paths_against(hidden_in_a_town, 10)
  expect two.threshold == 10 and not two.was_raised

  one = two_paths_against(hidden_in_a_town, 1, max_lines: 1, share: 5000)
  expect one.threshold == 17 and one.was_raised
  expect one.lines == ["*, litter: 27 against 10, of 27 against 10", "remainder: 18 against 9"]
}

test "in no lines, each call ends just above the weight, and says whether it was raised to there" {
  (count, threshold, was_raised) = each((1, 2, true), (1, 3, false), (0, 3, false))
  plain = Summary {
    lines: ["remainder: {2 * count}"],
    threshold: 3,
    was_raised,
    charged_to: List.filled(count, none),
  }

  against = Summary { ..plain, lines: ["remainder: {2 * count} against 0"] }
  rows = List<(Str, Str, Int, Int)>.filled(count, ("Ashby", "noise", 2, 0))
  expect one_path(rows.map(row => (row.0, row.2)), threshold, max_lines: 0) == plain
  expect two_paths(rows.map(row => (row.0, row.1, row.2)), threshold, max_lines: 0) == plain
  expect one_path_against(rows.map(row => (row.0, row.2, row.3)), threshold, max_lines: 0)
    == against
  expect two_paths_against(rows, threshold, max_lines: 0) == against
}

test "an empty report says whether it was cut to fit" {
  items: List<(Str, Int, Int)> = [("Ashby", 5, 0), ("Dale", 5, 0), ("Elm", 0, 20)]
  cut = one_path_against(items, 1, max_lines: 1)
  expect cut.spot_count() == 0 and cut.threshold == 6 and cut.was_raised
  quiet = one_path_against(items, 6, max_lines: 1)
  expect quiet.spot_count() == 0 and quiet.threshold == 6 and not quiet.was_raised
}

test "a share doesn't count as raising the threshold, but fitting the lines after it does" {
  (max_lines, threshold, was_raised) =
    each<(Int?, Int, Bool)>((none, 12, false), (some(2), 13, true))
  report = one_path(by_address, 1, max_lines, share: 1500)
  expect report.threshold == threshold and report.was_raised == was_raised
}

test "one path: the threshold is raised as if by 1 at a time" (seed: u64) {
  var rng = random.new(seed)
  items = random_items(edit rng).map(item => Item { ..item, second: [] })
  lowest = 1 + rng.below(8)

  // It tries every limit that makes a difference, from the longest down.
  var threshold = lowest, expected = model(items, threshold)
  for max_lines in reverse 0..expected.spots.size + 1 {
    while expected.spots.size > max_lines {
      threshold += 1
      expected = model(items, threshold)
    }

    report = hotspots.find(items, item => item.weight, item => item.first, lowest, max_lines)
    expect report.threshold == threshold and outcome_of(with_empty_second(report)) == expected
  }
}

test "two paths: a threshold is raised only if it must be, to one where 1 less doesn't fit" (
  seed: u64,
) {
  var rng = random.new(seed)
  items = random_items(edit rng)
  lowest = 1 + rng.below(8)
  unraised_lines = model(items, lowest).spots.size
  for max_lines in 0..=unraised_lines {
    report = report_on(items, lowest, max_lines)
    expect report.spots.size <= max_lines and outcome_of(report) == model(items, report.threshold)
    expect_promises(items, report.threshold, report)
    if max_lines == unraised_lines {
      expect report.threshold == lowest
    } else {
      expect report.threshold > lowest and model(items, report.threshold - 1).spots.size > max_lines
    }
  }
}

test "long paths, many items and huge weights: the report is fitted, in any order" (seed: u64) {
  set_time_limit(120s)
  var rng = random.new(seed)
  var items = items_shaped(edit rng, each(Shape.all))
  lowest = close_threshold(edit rng, items)
  unraised_lines = model(items, lowest).spots.size
  max_lines = rng.below(unraised_lines + 2)
  report = report_on(items, lowest, max_lines)
  expect report.spots.size <= max_lines and outcome_of(report) == model(items, report.threshold)
  if unraised_lines <= max_lines {
    expect report.threshold == lowest
  } else {
    expect report.threshold > lowest and model(items, report.threshold - 1).spots.size > max_lines
  }

  rng.shuffle(edit items)
  shuffled = report_on(items, lowest, max_lines)
  expect shuffled.threshold == report.threshold
  expect outcome_of(shuffled).spots == outcome_of(report).spots
}

test "against a baseline: the report is the model's, and is fitted in any order" (seed: u64) {
  var rng = random.new(seed)
  plain = random_items(edit rng)
  var items = with_baseline(edit rng, plain)
  lowest = 1 + rng.below(8)
  rise = random_rise(edit rng)
  unraised = model_against(items, lowest, rise)
  expect rises_of(report_against(items, lowest, rise), place => place) == unraised

  for max_lines in 0..=unraised.spots.size {
    report = report_against(items, lowest, rise, max_lines)
    rng.shuffle(edit items)
    shuffled = report_against(items, lowest, rise, max_lines)
    expect rises_of(shuffled, place => place) == model_against(items, report.threshold, rise)
    expect shuffled.threshold == report.threshold and report.spots.size <= max_lines
    expect rises_of(shuffled, place => place).spots == rises_of(report, place => place).spots
    if max_lines == unraised.spots.size {
      expect report.threshold == lowest
    } else {
      expect report.threshold > lowest
      expect model_against(items, report.threshold - 1, rise).spots.size > max_lines
    }
  }
}

test "against a baseline, one path and no least rise: the threshold is the lowest that fits" (
  seed: u64,
) {
  var rng = random.new(seed)
  plain = random_items(edit rng).map(item => Item { ..item, second: [] })
  items = with_baseline(edit rng, plain)
  lowest = 1 + rng.below(4)
  var threshold = lowest, rises = model_against(items, threshold, 0)
  for max_lines in reverse 0..rises.spots.size + 1 {
    while rises.spots.size > max_lines {
      threshold += 1
      rises = model_against(items, threshold, 0)
    }

    report = hotspots.find_against(
      items,
      item => item.weight,
      item => item.expected,
      item => item.first,
      lowest,
      max_lines,
    )
    expect report.threshold == threshold and rises_of(report, path => (path, [])) == rises
  }
}

test "each call says that it was raised just if it's above its starting threshold" (seed: u64) {
  var rng = random.new(seed)
  plain = random_items(edit rng)
  items = with_baseline(edit rng, plain)
  (threshold, share, rise) =
    (1 + rng.below(6), rng.below(2) * random_share(edit rng), random_rise(edit rng))
  max_lines = if rng.below(4) == 0 { none } else { some(rng.below(6)) }

  start = model_start(threshold, share, items.sum(item => item.weight))
  one = hotspots.find(items, item => item.weight, item => item.first, threshold, max_lines, share)
  two = report_on(items, threshold, max_lines, share)
  expect one.was_raised == (one.threshold > start) and two.was_raised == (two.threshold > start)

  expected = items.sum(item => item.expected)
  start_against = if expected == 0 { start } else { model_start(threshold, share, expected) }
  one_against = one_path_report_against(items, threshold, rise, max_lines, share)
  two_against = report_against(items, threshold, rise, max_lines, share)
  expect one_against.was_raised == (one_against.threshold > start_against)
  expect two_against.was_raised == (two_against.threshold > start_against)
}
