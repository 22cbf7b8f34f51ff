import hotspots
import random
import ./drawn {
  Shape, close_threshold, items_shaped, one_path_report_against, random_items, random_rise,
  random_share, report_against, report_on, with_baseline, with_empty_second,
}
import ./model { Item, expect_promises, model, model_against, model_start, outcome_of, rises_of }

test "one path: the threshold is raised as if by 1 at a time" (seed: u64) {
  var rng = random.new(seed)
  items = random_items(edit rng).map(item => Item { ..item, second: [] })
  lowest = 1 + rng.below(8)

  // It tries every limit that makes a difference, from the longest down.
  var threshold = lowest, expected = model(items, threshold)
  for max_lines in reverse 0..expected.spots.size + 1 {
    while expected.spots.size > max_lines {
      threshold += 1
      expected = model(items, threshold)
    }

    report = hotspots.find(items, item => item.weight, item => item.first, lowest, max_lines)
    expect report.threshold == threshold and outcome_of(with_empty_second(report)) == expected
  }
}

test "two paths: a threshold is raised only if it must be, to one where 1 less doesn't fit" (
  seed: u64,
) {
  var rng = random.new(seed)
  items = random_items(edit rng)
  lowest = 1 + rng.below(8)
  unraised_lines = model(items, lowest).spots.size
  for max_lines in 0..=unraised_lines {
    report = report_on(items, lowest, max_lines)
    expect report.spots.size <= max_lines and outcome_of(report) == model(items, report.threshold)
    expect_promises(items, report.threshold, report)
    if max_lines == unraised_lines {
      expect report.threshold == lowest
    } else {
      expect report.threshold > lowest and model(items, report.threshold - 1).spots.size > max_lines
    }
  }
}

test "long paths, many items and huge weights: the report is fitted, in any order" (seed: u64) {
  set_time_limit(120s)
  var rng = random.new(seed)
  var items = items_shaped(edit rng, each(Shape.all))
  lowest = close_threshold(edit rng, items)
  unraised_lines = model(items, lowest).spots.size
  max_lines = rng.below(unraised_lines + 2)
  report = report_on(items, lowest, max_lines)
  expect report.spots.size <= max_lines and outcome_of(report) == model(items, report.threshold)
  if unraised_lines <= max_lines {
    expect report.threshold == lowest
  } else {
    expect report.threshold > lowest and model(items, report.threshold - 1).spots.size > max_lines
  }

  rng.shuffle(edit items)
  shuffled = report_on(items, lowest, max_lines)
  expect shuffled.threshold == report.threshold
  expect outcome_of(shuffled).spots == outcome_of(report).spots
}

test "against a baseline: the report is the model's, and is fitted in any order" (seed: u64) {
  var rng = random.new(seed)
  plain = random_items(edit rng)
  var items = with_baseline(edit rng, plain)
  lowest = 1 + rng.below(8)
  rise = random_rise(edit rng)
  unraised = model_against(items, lowest, rise)
  expect rises_of(report_against(items, lowest, rise), place => place) == unraised

  for max_lines in 0..=unraised.spots.size {
    report = report_against(items, lowest, rise, max_lines)
    rng.shuffle(edit items)
    shuffled = report_against(items, lowest, rise, max_lines)
    expect rises_of(shuffled, place => place) == model_against(items, report.threshold, rise)
    expect shuffled.threshold == report.threshold and report.spots.size <= max_lines
    expect rises_of(shuffled, place => place).spots == rises_of(report, place => place).spots
    if max_lines == unraised.spots.size {
      expect report.threshold == lowest
    } else {
      expect report.threshold > lowest
      expect model_against(items, report.threshold - 1, rise).spots.size > max_lines
    }
  }
}

test "against a baseline, one path and no least rise: the threshold is the lowest that fits" (
  seed: u64,
) {
  var rng = random.new(seed)
  plain = random_items(edit rng).map(item => Item { ..item, second: [] })
  items = with_baseline(edit rng, plain)
  lowest = 1 + rng.below(4)
  var threshold = lowest, rises = model_against(items, threshold, 0)
  for max_lines in reverse 0..rises.spots.size + 1 {
    while rises.spots.size > max_lines {
      threshold += 1
      rises = model_against(items, threshold, 0)
    }

    report = hotspots.find_against(
      items,
      item => item.weight,
      item => item.expected,
      item => item.first,
      lowest,
      max_lines,
    )
    expect report.threshold == threshold and rises_of(report, path => (path, [])) == rises
  }
}

test "each call says that it was raised just if it's above its starting threshold" (seed: u64) {
  var rng = random.new(seed)
  plain = random_items(edit rng)
  items = with_baseline(edit rng, plain)
  (threshold, share, rise) =
    (1 + rng.below(6), rng.below(2) * random_share(edit rng), random_rise(edit rng))
  max_lines = if rng.below(4) == 0 { none } else { some(rng.below(6)) }

  start = model_start(threshold, share, items.sum(item => item.weight))
  one = hotspots.find(items, item => item.weight, item => item.first, threshold, max_lines, share)
  two = report_on(items, threshold, max_lines, share)
  expect one.was_raised == (one.threshold > start) and two.was_raised == (two.threshold > start)

  expected = items.sum(item => item.expected)
  start_against = if expected == 0 { start } else { model_start(threshold, share, expected) }
  one_against = one_path_report_against(items, threshold, rise, max_lines, share)
  two_against = report_against(items, threshold, rise, max_lines, share)
  expect one_against.was_raised == (one_against.threshold > start_against)
  expect two_against.was_raised == (two_against.threshold > start_against)
}
