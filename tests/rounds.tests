// What later rounds report, with two paths and a baseline.

import random
import ./drawn { random_items, random_rise, report_against, tangled_items, with_baseline }
import ./examples { hidden_by_litter, hidden_in_a_town, two_paths_against }
import ./model {
  all_places, expect_the_models_rounds, lies_in, model_against, rises_of, weights_at,
}

test "a rise that a later spot uncovers is reported in the next round" {
  report = two_paths_against(hidden_by_litter, 10)
  expect report.lines == [
    "*, litter: 27 against 10, of 27 against 10",
    "Mill Lane, *: 18 against 2, of 18 against 12",
    "remainder: 0 against 7",
  ]
  expect report.charged_to == [1, 1, 0, 0, 0, 0, none]
}

test "a later round's spot is listed later, though it has more steps" {
  expect two_paths_against(hidden_in_a_town, 10).lines == [
    "*, litter: 27 against 10, of 27 against 10",
    "Ashby/Mill Lane, *: 18 against 2, of 18 against 12",
    "remainder: 0 against 7",
  ]
}

test "a rise that a vaguer spot takes before the next round stays with that spot" {
  items: List<(Str, Str, Int, Int)> = [
    ("Mill Lane", "noise", 9, 1),
    ("Mill Lane", "dogs", 9, 1),
    ("Mill Lane", "litter", 0, 10),
    ("High Street", "litter", 9, 0),
    ("Park Row", "litter", 9, 0),
    ("Quay", "litter", 9, 0),
  ]

  expect two_paths_against(items, 10).lines == [
    "*, litter: 27 against 10, of 27 against 10",
    "*, *: 18 against 2, of 45 against 12",
    "remainder: 0 against 0",
  ]
}

test "rounds go on until one reports nothing, and are listed in order" {
  items: List<(Str, Str, Int, Int)> = [
    ("High Street", "litter", 9, 0),
    ("Park Row", "litter", 9, 0),
    ("Mill Lane", "noise", 9, 0),
    ("Mill Lane", "smoke", 9, 0),
    ("Mill Lane", "litter", 0, 5),
    ("Mill Lane", "dogs", 0, 5),
    ("Church Lane", "dogs", 9, 0),
    ("Station Road", "dogs", 9, 0),
    ("Quay", "parking", 7, 0),
    ("Quay", "roads", 7, 0),
    ("Quay", "dogs", 0, 5),
    ("The Green", "drains", 0, 50),
  ]

  expect two_paths_against(items, 10).lines == [
    "*, litter: 18 against 5, of 18 against 5",
    "Mill Lane, *: 18 against 5, of 18 against 10",
    "*, dogs: 18 against 5, of 18 against 10",
    "Quay, *: 14 against 0, of 14 against 5",
    "remainder: 0 against 50",
  ]
}

test "a later round finds a rise that only the least rise had kept out" {
  items: List<(Str, Str, Int, Int)> = [
    ("Mill Lane", "noise", 9, 1),
    ("Mill Lane", "dogs", 9, 1),
    ("Mill Lane", "litter", 40, 40),
    ("High Street", "litter", 9, 0),
    ("Park Row", "litter", 9, 0),
    ("Quay", "litter", 9, 0),
    ("The Green", "smoke", 40, 40),
  ]

  expect two_paths_against(items, 10, least_rise: 50).lines == [
    "*, litter: 67 against 40, of 67 against 40",
    "Mill Lane, *: 18 against 2, of 58 against 42",
    "remainder: 40 against 40",
  ]
}

test "against a baseline, over many rounds: the report is the model's, and is fitted in any order" (
  seed: u64,
) {
  set_time_limit(120s)
  var rng = random.new(seed)
  var items = tangled_items(edit rng)
  (lowest, rise) = (9 + rng.below(4), [0, 0, 100, rng.below(300)][rng.below(4)])
  unraised = report_against(items, lowest, rise)
  expect_the_models_rounds(items, rise, unraised)

  max_lines = rng.below(unraised.spots.size + 2)
  rng.shuffle(edit items)
  fitted = report_against(items, lowest, rise, max_lines)
  expect_the_models_rounds(items, rise, fitted)
  expect fitted.spots.size <= max_lines and fitted.was_raised == (unraised.spots.size > max_lines)
  if fitted.was_raised {
    expect model_against(items, fitted.threshold - 1, rise).spots.size > max_lines
  } else {
    expect rises_of(fitted, place => place).spots == rises_of(unraised, place => place).spots
  }
}

test "against a baseline: no place's items in the remainder stand out" (seed: u64) {
  set_time_limit(120s)
  var rng = random.new(seed)
  plain = random_items(edit rng)
  items = if each(false, true) { tangled_items(edit rng) } else { with_baseline(edit rng, plain) }
  rise = random_rise(edit rng)
  max_lines = if rng.below(2) == 0 { none } else { some(rng.below(12)) }
  report = report_against(items, 7 + rng.below(6), rise, max_lines)
  remainder = List.filled_by(items.size, i => i).filter(i => report.charged_to[i] is none)
  for place in all_places(items) {
    (weight, expected) = weights_at(items, remainder.filter(i => lies_in(items[i], place)))
    excess = weight - expected
    expect excess < report.threshold or 100 * i128(excess) < i128(rise) * expected
  }
}
