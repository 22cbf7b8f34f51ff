// How `least_share` sets the starting threshold.

import hotspots
import random
import ./drawn {
  light_or_heavy_items, one_path_report_against, random_rise, random_share, report_against,
  report_on, with_baseline,
}
import ./examples {
  against_nothing, by_address, complaints, months, one_path, one_path_against, two_paths,
  two_paths_against,
}
import ./model { model, model_against, model_start, outcome_of, rises_of }

test "a share of all the weight is rounded up, and is the threshold" {
  one = one_path(by_address, 1, share: 2500)
  expect one.threshold == 19
  expect one.lines == ["North/Ashby/Mill Lane: 42 of 42", "North/Ashby: 23 of 65", "remainder: 9"]

  two = two_paths(complaints, 1, share: 2500)
  expect two.threshold == 19
  expect two.lines
    == ["North/Ashby/Mill Lane, noise: 42 of 42", "North/Ashby, *: 23 of 65", "remainder: 9"]
}

test "a share that comes out whole isn't rounded" {
  expect one_path(by_address, 1, share: 5000).threshold == 37
  expect one_path(by_address, 1, share: 5001).threshold == 38
}

test "a share's threshold is raised to fit the lines" {
  whole = one_path(by_address, 1, share: 1500)
  expect whole.threshold == 12
  expect whole.lines == [
    "North/Ashby/Mill Lane: 42 of 42",
    "North/Ashby/High Street: 12 of 12",
    "*: 20 of 74",
    "remainder: 0",
  ]

  fitted = one_path(by_address, 1, max_lines: 2, share: 1500)
  expect fitted.threshold == 13
  expect fitted.lines
    == ["North/Ashby/Mill Lane: 42 of 42", "North/Ashby: 23 of 65", "remainder: 9"]
}

// Thresholds of 6, 7 and 8 give two lines, three and one. 30% of the weight rounds up to 7.
test "the lines are fitted after the share is taken, since a higher threshold can give more" {
  var items = List<(Str, Str, Int)>()
  for kind in ["x", "y", "z"] { items.extend([("a", kind, 2), ("", kind, 5)]) }

  report = two_paths(items, 1, max_lines: 2, share: 3000)
  expect report.threshold == 8 and report.spot_count() == 1
}

test "a threshold above the share is kept" {
  report = one_path(by_address, 24, share: 2500)
  expect report.threshold == 24
  expect report.lines == ["North/Ashby/Mill Lane: 42 of 42", "*: 32 of 74", "remainder: 0"]

  empty = one_path([], 5, share: 10_000)
  expect empty.threshold == 5
  expect empty.lines == ["remainder: 0"]
}

test "a share is exact for huge weights" {
  items: List<(Str, Int)> = [("Ashby", 9_000_000_000_000_000_000), ("Dale", 1)]
  least = one_path(items, 1, share: 1)
  expect least.threshold == 900000000000001
  expect least.lines == ["Ashby: 9000000000000000000 of 9000000000000000000", "remainder: 1"]

  all_of_it = one_path(items, 1, share: 10_000)
  expect all_of_it.threshold == 9000000000000000001
  expect all_of_it.lines == ["*: 9000000000000000001 of 9000000000000000001", "remainder: 0"]
}

test "all of the largest total can still be raised to fit no lines" {
  most = Int.max_value() - 1
  report = one_path([("Ashby", most)], 1, max_lines: 0, share: 10_000)
  expect report.threshold == most + 1
  expect report.lines == ["remainder: {most}"]
}

// The rest is about calls with a baseline.

test "against a baseline, the share is of the expected weight" {
  street = one_path_against(months, 1, share: 480)
  expect street.threshold == 27
  expect street.lines
    == ["North/Ashby/Mill Lane: 28 against 1, of 28 against 1", "remainder: 550 against 555"]

  town = one_path_against(months, 1, share: 500)
  expect town.threshold == 28
  expect town.lines
    == ["North/Ashby: 548 against 496, of 548 against 496", "remainder: 30 against 60"]
}

test "the least rise works beside a share, and doesn't change its threshold" {
  any_rise = one_path_against(months, 1, share: 400)
  expect any_rise.threshold == 23
  expect any_rise.lines == [
    "North/Ashby/Mill Lane: 28 against 1, of 28 against 1",
    "North/Ashby/High Street: 520 against 495, of 520 against 495",
    "remainder: 30 against 60",
  ]

  steep = one_path_against(months, 1, least_rise: 10, share: 400)
  expect steep.threshold == 23
  expect steep.lines
    == ["North/Ashby/Mill Lane: 28 against 1, of 28 against 1", "remainder: 550 against 555"]
}

test "two paths take a share of the expected weight too" {
  items: List<(Str, Str, Int, Int)> = [
    ("Mill Lane", "noise", 9, 1),
    ("Mill Lane", "dogs", 9, 1),
    ("Mill Lane", "litter", 0, 10),
    ("High Street", "litter", 9, 0),
    ("Park Row", "litter", 9, 0),
    ("Quay", "litter", 9, 0),
  ]

  report = two_paths_against(items, 1, share: 8000)
  expect report.threshold == 10
  expect report.lines == [
    "*, litter: 27 against 10, of 27 against 10",
    "*, *: 18 against 2, of 45 against 12",
    "remainder: 0 against 0",
  ]
}

test "a share is exact for a huge expected weight" {
  most = Int.max_value() - 1
  items: List<(Str, Int, Int)> = [("Ashby", 0, most)]
  expect one_path_against(items, 1, share: 9999).threshold == 9222449699651090329
  expect one_path_against(items, 1, share: 10_000).threshold == most
}

test "with nothing expected, a share gives the report that it gives with no baseline" {
  report = one_path_against(against_nothing, 1, least_rise: each(0, 300), share: 2500)
  expect report.threshold == 19
  expect report.lines == [
    "North/Ashby/Mill Lane: 42 against 0, of 42 against 0",
    "North/Ashby: 23 against 0, of 65 against 0",
    "remainder: 9 against 0",
  ]
}

test "with anything at all expected, the share is of that" {
  items = against_nothing + [("South", 0, 1)]
  expect one_path_against(items, 1, share: 2500).threshold == 1
}

test "a share gives the report that its starting threshold does" (seed: u64) {
  set_time_limit(120s)
  var rng = random.new(seed)
  items = light_or_heavy_items(edit rng)
  (threshold, share) = (1 + rng.below(12), random_share(edit rng))
  whole = items.sum(item => item.weight)
  start = model_start(threshold, share, whole)
  expect outcome_of(report_on(items, threshold, none, share)) == model(items, start)

  for max_lines in [none, some(rng.below(8))] {
    report = report_on(items, threshold, max_lines, share)
    expect report == report_on(items, start, max_lines)
    expect report.threshold >= threshold and 10_000 * i128(report.threshold) >= i128(share) * whole
    expect hotspots.find(
      items,
      item => item.weight,
      item => item.first,
      threshold,
      max_lines,
      share,
    ) == hotspots.find(items, item => item.weight, item => item.first, start, max_lines)
  }
}

test "against a baseline: a share gives the report that its starting threshold does" (seed: u64) {
  set_time_limit(120s)
  var rng = random.new(seed)
  plain = light_or_heavy_items(edit rng)
  items = with_baseline(edit rng, plain)
  (threshold, share, rise) = (1 + rng.below(6), random_share(edit rng), random_rise(edit rng))
  is_anything_expected = items.any(item => item.expected > 0)
  whole = items.sum(item => if is_anything_expected { item.expected } else { item.weight })
  start = model_start(threshold, share, whole)
  expect rises_of(report_against(items, threshold, rise, none, share), place => place)
    == model_against(items, start, rise)

  for max_lines in [none, some(rng.below(4))] {
    report = report_against(items, threshold, rise, max_lines, share)
    expect report == report_against(items, start, rise, max_lines)
    expect report.threshold >= threshold and 10_000 * i128(report.threshold) >= i128(share) * whole
    expect one_path_report_against(items, threshold, rise, max_lines, share)
      == one_path_report_against(items, start, rise, max_lines)
  }
}
