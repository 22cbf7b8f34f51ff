// Compares the package with a slow model, and checks the spec's promises on its reports. Nothing
// here uses the package's own helpers.

import hotspots { BaselineReport, Report, Spot }
import random

type Path = List<Int>
type Place = (Path, Path)
data Item { first: Path, second: Path, weight: Int, expected: Int = 0 }

fn report_on(
  items: [Item],
  threshold: Int,
  max_lines: Int? = none,
  share: Int = 0,
) -> Report<Place> {
  hotspots.find_crossed(
    items,
    item => item.weight,
    item => item.first,
    item => item.second,
    threshold,
    max_lines,
    share,
  )
}

fn lies_in(item: Item, place: Place) -> Bool {
  item.first.starts_with(place.0) and item.second.starts_with(place.1)
}

// Returns every place that has an item, in the order of their turns.
fn all_places(items: [Item]) -> List<Place> {
  var places = Set<Place>()
  for item in items {
    for a in 0..=item.first.size {
      for b in 0..=item.second.size { places.add((copy item.first[..a], copy item.second[..b])) }
    }
  }

  places.keys().sorted_by(place => (-place.0.size - place.1.size, -place.0.size))
}

// A report in a form that doesn't depend on the order of its spots.
data Outcome { spots: Map<Place, (Int, Int)>, charged_to: List<Place?>, remainder: Int }

fn outcome_of(report: Report<Place>) -> Outcome {
  Outcome {
    spots: Map.of(report.spots, spot => (spot.place, (spot.own, spot.total))),
    charged_to: report.charged_to.map(line => line.map(at => report.spots[at].place)),
    remainder: report.remainder,
  }
}

fn model(items: [Item], threshold: Int) -> Outcome {
  var spots = Map<Place, (Int, Int)>(), charged_to = List<Place?>.filled(items.size, none)
  var remainder = items.sum(item => item.weight)
  for place in all_places(items) {
    inside = List.filled_by(items.size, i => i).filter(i => lies_in(items[i], place))
    unexplained = inside.filter(i => charged_to[i] is none)
    own = unexplained.sum(i => items[i].weight)
    if own >= threshold {
      spots[place] = (own, inside.sum(i => items[i].weight))
      remainder -= own
      for i in unexplained { charged_to[i] = place }
    }
  }

  Outcome { spots, charged_to, remainder }
}

fn expect_promises(items: [Item], threshold: Int, report: Report<Place>) {
  expect report.spots.sum(spot => spot.own) + report.remainder == items.sum(item => item.weight)
  expect report.remainder < threshold

  var own = List.filled(report.spots.size, 0)
  for i, item in items {
    line = report.charged_to[i] else continue
    expect lies_in(item, report.spots[line].place)
    own[line] += item.weight
  }

  expect own == report.spots.map(spot => spot.own) and own.all(weight => weight >= threshold)

  // No place is left out whose weight went to the remainder or to something vaguer.
  for place in all_places(items) {
    var passed_over = 0
    for i, item in items {
      is_explained =
        report.charged_to[i] is some(line) and steps_in(report.spots[line].place) >= steps_in(place)
      if lies_in(item, place) and not is_explained { passed_over += item.weight }
    }

    expect passed_over < threshold
  }

  expect report.spots.is_sorted_by(spot => -steps_in(spot.place))
}

fn steps_in(place: Place) -> Int { place.0.size + place.1.size }

// Paths are short and have few different steps, so that places often overlap and tie.
fn random_items(edit rng: random.Rng) -> List<Item> {
  heaviest = 1 + rng.below(12)
  fan_out = 2 + rng.below(3)
  List.filled_by(rng.below(30), _ => Item {
    first: List.filled_by(rng.below(4), _ => rng.below(fan_out)),
    second: List.filled_by(rng.below(4), _ => rng.below(fan_out)),
    weight: rng.below(heaviest + 1),
  })
}

test "two paths: the report is the model's, and keeps the spec's promises" (seed: u64) {
  var rng = random.new(seed)
  items = random_items(edit rng)
  threshold = 1 + rng.below(20)
  report = report_on(items, threshold)
  expect outcome_of(report) == model(items, threshold)
  expect_promises(items, threshold, report)
}

test "one path: the report is the model's" (seed: u64) {
  var rng = random.new(seed)
  items = random_items(edit rng).map(item => Item { ..item, second: [] })
  threshold = 1 + rng.below(20)
  report = hotspots.find(items, item => item.weight, item => item.first, threshold)
  expect outcome_of(with_empty_second(report)) == model(items, threshold)
}

fn with_empty_second(report: Report<Path>) -> Report<Place> {
  Report {
    spots: report.spots.map(spot => Spot<Place> {
      place: (spot.place, []),
      own: spot.own,
      total: spot.total,
    }),
    remainder: report.remainder,
    threshold: report.threshold,
    charged_to: report.charged_to,
    was_raised: report.was_raised,
  }
}

test "the order of the items changes no spot" (seed: u64) {
  var rng = random.new(seed)
  var items = random_items(edit rng)
  threshold = 1 + rng.below(20)
  max_lines = rng.below(12)
  before = outcome_of(report_on(items, threshold, max_lines))
  rng.shuffle(edit items)
  expect outcome_of(report_on(items, threshold, max_lines)).spots == before.spots
}

test "one path: the threshold is raised as if by 1 at a time" (seed: u64) {
  var rng = random.new(seed)
  items = random_items(edit rng).map(item => Item { ..item, second: [] })
  lowest = 1 + rng.below(8)

  // It tries every limit that makes a difference, from the longest down.
  var threshold = lowest, expected = model(items, threshold)
  for max_lines in reverse 0..expected.spots.size + 1 {
    while expected.spots.size > max_lines {
      threshold += 1
      expected = model(items, threshold)
    }

    report = hotspots.find(items, item => item.weight, item => item.first, lowest, max_lines)
    expect report.threshold == threshold and outcome_of(with_empty_second(report)) == expected
  }
}

test "two paths: a threshold is raised only if it must be, to one where 1 less doesn't fit" (
  seed: u64,
) {
  var rng = random.new(seed)
  items = random_items(edit rng)
  lowest = 1 + rng.below(8)
  unraised_lines = model(items, lowest).spots.size
  for max_lines in 0..=unraised_lines {
    report = report_on(items, lowest, max_lines)
    expect report.spots.size <= max_lines and outcome_of(report) == model(items, report.threshold)
    expect_promises(items, report.threshold, report)
    if max_lines == unraised_lines {
      expect report.threshold == lowest
    } else {
      expect report.threshold > lowest and model(items, report.threshold - 1).spots.size > max_lines
    }
  }
}

// The tests below draw inputs that `random_items` never reaches. Each shape is large in one way, so
// that the model stays quick.
table Shape   | most_items: Int | first_depth: Int | second_depth: Int | fan_out: Int {
  many_items  | 400             | 2                | 2                 | 3
  many_steps  | 150             | 1                | 2                 | 1000
  deep_first  | 12              | 70               | 1                 | 2
  deep_second | 12              | 1                | 70                | 2
  deep_both   | 12              | 10               | 10                | 2
}

// Follows an earlier path for a while, since long random paths would part after a few steps.
fn forked_path(edit rng: random.Rng, earlier: Path, most_steps: Int, fan_out: Int) -> Path {
  kept = rng.below(earlier.size + 1)
  earlier[..kept] + List.filled_by(rng.below(most_steps - kept + 1), _ => rng.below(fan_out))
}

// The weights may be tiny, or add up to nearly the largest total, and light ones lie among heavy.
fn items_shaped(edit rng: random.Rng, shape: Shape) -> List<Item> {
  count = 1 + rng.below(shape.most_items)
  heaviest = [2, 1000, 1 << 33, (Int.max_value() - 1) / count][rng.below(4)]
  var items = List<Item>()
  for _ in 0..count {
    earlier = rng.choice(items) else Item { first: [], second: [], weight: 0 }
    item = Item {
      first: forked_path(edit rng, earlier.first, shape.first_depth, shape.fan_out),
      second: forked_path(edit rng, earlier.second, shape.second_depth, shape.fan_out),
      weight: if rng.below(4) == 0 { rng.below(2) } else { heaviest - rng.below(heaviest) },
    }

    items.push(item)
  }

  items
}

// Returns some spot's own weight, or 1 more or less. Large weights would never tie by chance.
fn close_threshold(edit rng: random.Rng, items: [Item]) -> Int {
  rough = 1 + items.sum(item => item.weight) / (2 + rng.below(items.size))
  (own, _) = rng.choice(model(items, rough).spots.values()) else return rough
  max(own - 1 + rng.below(3), 1)
}

test "long paths, many items and huge weights: the report is the model's" (seed: u64) {
  set_time_limit(120s)
  var rng = random.new(seed)
  items = items_shaped(edit rng, each(Shape.all))
  threshold = close_threshold(edit rng, items)
  report = report_on(items, threshold)
  expect outcome_of(report) == model(items, threshold)
  expect_promises(items, threshold, report)

  one_path = hotspots.find(items, item => item.weight, item => item.first, threshold)
  expect outcome_of(with_empty_second(one_path))
    == model(items.map(item => Item { ..item, second: [] }), threshold)
}

test "long paths, many items and huge weights: the report is fitted, in any order" (seed: u64) {
  set_time_limit(120s)
  var rng = random.new(seed)
  var items = items_shaped(edit rng, each(Shape.all))
  lowest = close_threshold(edit rng, items)
  unraised_lines = model(items, lowest).spots.size
  max_lines = rng.below(unraised_lines + 2)
  report = report_on(items, lowest, max_lines)
  expect report.spots.size <= max_lines and outcome_of(report) == model(items, report.threshold)
  if unraised_lines <= max_lines {
    expect report.threshold == lowest
  } else {
    expect report.threshold > lowest and model(items, report.threshold - 1).spots.size > max_lines
  }

  rng.shuffle(edit items)
  shuffled = report_on(items, lowest, max_lines)
  expect shuffled.threshold == report.threshold
  expect outcome_of(shuffled).spots == outcome_of(report).spots
}

test "spots are listed by turn, and then by where their steps first appear" (seed: u64) {
  var rng = random.new(seed)
  items = random_items(edit rng)
  expect_listed_in_order(items, report_on(items, 1 + rng.below(8)).spots.map(spot => spot.place))
}

fn expect_listed_in_order(items: [Item], places: [Place]) {
  first_steps = items.flat_map(item => item.first)
  second_steps = items.flat_map(item => item.second)
  expect places == places.sorted_by(
    place => (
      -steps_in(place),
      -place.0.size,
      place.0.map(step => first_steps.find(step) else panic("no item has this step")),
      place.1.map(step => second_steps.find(step) else panic("no item has this step")),
    )
  )
}

// The rest is about reports against a baseline.

fn report_against(
  items: [Item],
  threshold: Int,
  least_rise: Int,
  max_lines: Int? = none,
  share: Int = 0,
) -> BaselineReport<Place> {
  hotspots.find_crossed_against(
    items,
    item => item.weight,
    item => item.expected,
    item => item.first,
    item => item.second,
    threshold,
    max_lines,
    least_rise,
    share,
  )
}

// A weight, and the expected weight beside it.
type Weights = (Int, Int)
data Rises { spots: Map<Place, (Weights, Weights)>, charged_to: List<Place?>, remainder: Weights }

// `place_of` gives a spot's place as a pair of paths.
fn rises_of<Named>(report: BaselineReport<Named>, place_of: fn(Named) -> Place) -> Rises {
  spots = Map.of(
    report.spots,
    spot => (
      place_of(spot.place),
      ((spot.own, spot.expected_own), (spot.total, spot.expected_total)),
    ),
  )
  expect spots.size == report.spots.size
  Rises {
    spots,
    charged_to: report.charged_to.map(line => line.map(at => place_of(report.spots[at].place))),
    remainder: (report.remainder, report.expected_remainder),
  }
}

fn weights_at(items: [Item], positions: [Int]) -> Weights {
  (positions.sum(i => items[i].weight), positions.sum(i => items[i].expected))
}

fn model_against(items: [Item], threshold: Int, least_rise: Int) -> Rises {
  model_in_rounds(items, threshold, least_rise).0
}

// Also returns how many spots each round reported, up to the first that reported none.
fn model_in_rounds(items: [Item], threshold: Int, least_rise: Int) -> (Rises, List<Int>) {
  positions = List.filled_by(items.size, i => i)
  places = all_places(items).map(place => (place, positions.filter(i => lies_in(items[i], place))))
  var spots = Map<Place, (Weights, Weights)>(), charged_to = List<Place?>.filled(items.size, none)
  var counts = List<Int>()
  while counts.last() is not some(0) {
    for (place, inside) in places {
      unexplained = inside.filter(i => charged_to[i] is none)
      (weight, expected) = weights_at(items, unexplained)
      excess = i128(weight) - expected
      if excess >= threshold and 100 * excess >= i128(least_rise) * expected {
        spots[place] = ((weight, expected), weights_at(items, inside))
        for i in unexplained { charged_to[i] = place }
      }
    }

    counts.push(spots.size - counts.sum())
  }

  remainder = weights_at(items, positions.filter(i => charged_to[i] is none))
  (Rises { spots, charged_to, remainder }, counts)
}

// The report has the model's spots, listed round by round.
fn expect_the_models_rounds(items: [Item], least_rise: Int, report: BaselineReport<Place>) {
  (rises, counts) = model_in_rounds(items, report.threshold, least_rise)
  expect rises_of(report, place => place) == rises
  var start = 0
  for count in counts {
    round = report.spots[start..start + count].map(spot => spot.place)
    expect Set.of(round) == Set.of(rises.spots.keys()[start..start + count])
    expect_listed_in_order(items, round)
    start += count
  }
}

// Each item expects nothing, its own weight, or another's. Or else last month's row comes after it.
fn with_baseline(edit rng: random.Rng, items: [Item]) -> List<Item> {
  var baselined = List<Item>()
  for item in items {
    other = items[rng.below(items.size)].weight
    if rng.below(4) == 0 {
      baselined.extend([item, Item { ..item, weight: 0, expected: other }])
    } else {
      baselined.push(Item { ..item, expected: [0, item.weight, other][rng.below(3)] })
    }
  }

  baselined
}

fn random_rise(edit rng: random.Rng) -> Int {
  [0, 0, 50, 100, rng.below(400), Int.max_value()][rng.below(6)]
}

test "against a baseline: the report is the model's, and is fitted in any order" (seed: u64) {
  var rng = random.new(seed)
  plain = random_items(edit rng)
  var items = with_baseline(edit rng, plain)
  lowest = 1 + rng.below(8)
  rise = random_rise(edit rng)
  unraised = model_against(items, lowest, rise)
  expect rises_of(report_against(items, lowest, rise), place => place) == unraised

  for max_lines in 0..=unraised.spots.size {
    report = report_against(items, lowest, rise, max_lines)
    rng.shuffle(edit items)
    shuffled = report_against(items, lowest, rise, max_lines)
    expect rises_of(shuffled, place => place) == model_against(items, report.threshold, rise)
    expect shuffled.threshold == report.threshold and report.spots.size <= max_lines
    expect rises_of(shuffled, place => place).spots == rises_of(report, place => place).spots
    if max_lines == unraised.spots.size {
      expect report.threshold == lowest
    } else {
      expect report.threshold > lowest
      expect model_against(items, report.threshold - 1, rise).spots.size > max_lines
    }
  }
}

test "against a baseline, one path and no least rise: the threshold is the lowest that fits" (
  seed: u64,
) {
  var rng = random.new(seed)
  plain = random_items(edit rng).map(item => Item { ..item, second: [] })
  items = with_baseline(edit rng, plain)
  lowest = 1 + rng.below(4)
  var threshold = lowest, rises = model_against(items, threshold, 0)
  for max_lines in reverse 0..rises.spots.size + 1 {
    while rises.spots.size > max_lines {
      threshold += 1
      rises = model_against(items, threshold, 0)
    }

    report = hotspots.find_against(
      items,
      item => item.weight,
      item => item.expected,
      item => item.first,
      lowest,
      max_lines,
    )
    expect report.threshold == threshold and rises_of(report, path => (path, [])) == rises
  }
}

// Some steps are followed by one or two that never fork, so many places repeat a deeper one.
fn stretched(path: Path) -> Path { path.flat_map(step => List.filled(1 + step % 3, step)) }

test "against a baseline: a place that repeats a deeper one has its own turn" (seed: u64) {
  set_time_limit(120s)
  var rng = random.new(seed)
  plain = random_items(edit rng)
    .map(item => Item { ..item, first: stretched(item.first), second: stretched(item.second) })
  items = with_baseline(edit rng, plain)
  rise = random_rise(edit rng)
  for threshold in [2, 5, 9, 14] {
    report = report_against(items, threshold, rise)
    expect report.threshold == threshold
    expect_the_models_rounds(items, rise, report)
  }
}

// Each place has enough items that its sums are worth remembering from one turn to the next.
test "against a baseline: large places with shared steps each have their own turn" (seed: u64) {
  set_time_limit(120s)
  var rng = random.new(seed)
  (first, second) = (List.filled(rng.below(3), 9), List.filled(rng.below(3), 9))
  plain = random_items(edit rng).map(item => Item {
    ..item,
    first: first + stretched(item.first.first_items(1)),
    second: second + stretched(item.second.first_items(1)),
  })

  items = with_baseline(edit rng, plain) + plain.map(item => Item { ..item, weight: 0 }).repeat(16)
  (threshold, rise) = (1 + rng.below(14), random_rise(edit rng))
  expect rises_of(report_against(items, threshold, rise), place => place)
    == model_against(items, threshold, rise)
}

test "against a baseline, long paths, many items and huge weights: the report is the model's" (
  seed: u64,
) {
  set_time_limit(120s)
  var rng = random.new(seed)
  plain = items_shaped(edit rng, each(Shape.all))
  items = with_baseline(edit rng, plain)
  rise = random_rise(edit rng)

  // Large weights would never tie by chance, so the threshold is some spot's excess, or 1 more.
  rough = 1 + items.sum(item => item.weight) / (2 + rng.below(4 * items.size))
  (own, _) = rng.choice(model_against(items, rough, rise).spots.values()) else ((rough, 0), (0, 0))
  threshold = own.0 - own.1 + rng.below(2)
  expect rises_of(report_against(items, threshold, rise), place => place)
    == model_against(items, threshold, rise)
}

// Streets and kinds that each rose, where a fall that two of them share hides both until one is
// reported. Most share one with the one before, so that they come out over many rounds.
fn tangled_items(edit rng: random.Rng) -> List<Item> {
  count = 2 + rng.below(24)
  var cells: List<(Int, Int, Int, Int)> = [(-1, -1, 0, rng.below(30 * count))]
  for at in 0..count {
    for lone in [100 + 2 * at, 101 + 2 * at] {
      (street, kind) = if at % 2 == 0 { (at, lone) } else { (lone, at) }
      cells.push((street, kind, 9, rng.below(8) / 7))
    }

    // Streets have even numbers, and kinds odd.
    other = if rng.below(12) == 0 { 2 * rng.below(count) + 1 - at % 2 } else { at + 1 }
    (street, kind) = if at % 2 == 0 { (at, other) } else { (other, at) }
    usual = rng.below(3)
    cells.push((street, kind, usual, usual + 5))
  }

  // A street may be in a town, and paths may have steps that never fork.
  town_size = [1, 1, 3, 1000][rng.below(4)]
  (first, second) = (List.filled(rng.below(4) / 3, 0), List.filled(rng.below(4) / 3, 0))
  has_towns = rng.below(3) == 0
  rng.shuffle(edit cells)
  cells.map(((street, kind, weight, expected)) => Item {
    first: first + if has_towns and street < 100 { [street / town_size, street] } else { [street] },
    second: second + [kind],
    weight,
    expected,
  })
}

test "against a baseline, over many rounds: the report is the model's, and is fitted in any order" (
  seed: u64,
) {
  set_time_limit(120s)
  var rng = random.new(seed)
  var items = tangled_items(edit rng)
  (lowest, rise) = (9 + rng.below(4), [0, 0, 100, rng.below(300)][rng.below(4)])
  unraised = report_against(items, lowest, rise)
  expect_the_models_rounds(items, rise, unraised)

  max_lines = rng.below(unraised.spots.size + 2)
  rng.shuffle(edit items)
  fitted = report_against(items, lowest, rise, max_lines)
  expect_the_models_rounds(items, rise, fitted)
  expect fitted.spots.size <= max_lines and fitted.was_raised == (unraised.spots.size > max_lines)
  if fitted.was_raised {
    expect model_against(items, fitted.threshold - 1, rise).spots.size > max_lines
  } else {
    expect rises_of(fitted, place => place).spots == rises_of(unraised, place => place).spots
  }
}

test "against a baseline: no place's items in the remainder stand out" (seed: u64) {
  set_time_limit(120s)
  var rng = random.new(seed)
  plain = random_items(edit rng)
  items = if each(false, true) { tangled_items(edit rng) } else { with_baseline(edit rng, plain) }
  rise = random_rise(edit rng)
  max_lines = if rng.below(2) == 0 { none } else { some(rng.below(12)) }
  report = report_against(items, 7 + rng.below(6), rise, max_lines)
  remainder = List.filled_by(items.size, i => i).filter(i => report.charged_to[i] is none)
  for place in all_places(items) {
    (weight, expected) = weights_at(items, remainder.filter(i => lies_in(items[i], place)))
    excess = weight - expected
    expect excess < report.threshold or 100 * i128(excess) < i128(rise) * expected
  }
}

test "with nothing expected, the report is the one with no baseline" (seed: u64) {
  var rng = random.new(seed)
  items = random_items(edit rng)
  threshold = 1 + rng.below(8)
  max_lines = if rng.below(4) == 0 { none } else { some(rng.below(12)) }
  share = if each(false, true) { random_share(edit rng) } else { 0 }
  plain = report_on(items, threshold, max_lines, share)
  against = report_against(items, threshold, random_rise(edit rng), max_lines, share)
  expect against.spots.map(spot => (spot.place, spot.own, spot.total))
    == plain.spots.map(spot => (spot.place, spot.own, spot.total))
  expect (against.remainder, against.threshold, against.charged_to, against.was_raised)
    == (plain.remainder, plain.threshold, plain.charged_to, plain.was_raised)
  expect against.expected_remainder == 0
  expect against.spots.all(spot => spot.expected_own == 0 and spot.expected_total == 0)
}

// The rest is about shares.

// Most are small, since a large share leaves few spots.
fn random_share(edit rng: random.Rng) -> Int {
  [1, 10_000, rng.below(10_001), rng.below(2000), 100 * rng.below(20)][rng.below(5)]
}

fn model_start(threshold: Int, share: Int, whole: Int) -> Int {
  exact = i128(share) * whole
  amount = exact / 10_000 + if exact % 10_000 == 0 { 0 } else { 1 }
  max(threshold, Int(amount))
}

// The items are light ones that often tie, or else may weigh nearly the largest total.
fn light_or_heavy_items(edit rng: random.Rng) -> List<Item> {
  if rng.below(2) == 0 { random_items(edit rng) } else { items_shaped(edit rng, :deep_both) }
}

test "a share gives the report that its starting threshold does" (seed: u64) {
  set_time_limit(120s)
  var rng = random.new(seed)
  items = light_or_heavy_items(edit rng)
  (threshold, share) = (1 + rng.below(12), random_share(edit rng))
  whole = items.sum(item => item.weight)
  start = model_start(threshold, share, whole)
  expect outcome_of(report_on(items, threshold, none, share)) == model(items, start)

  for max_lines in [none, some(rng.below(8))] {
    report = report_on(items, threshold, max_lines, share)
    expect report == report_on(items, start, max_lines)
    expect report.threshold >= threshold and 10_000 * i128(report.threshold) >= i128(share) * whole
    expect hotspots.find(
      items,
      item => item.weight,
      item => item.first,
      threshold,
      max_lines,
      share,
    ) == hotspots.find(items, item => item.weight, item => item.first, start, max_lines)
  }
}

fn one_path_against(
  items: [Item],
  threshold: Int,
  least_rise: Int,
  max_lines: Int?,
  share: Int = 0,
) -> BaselineReport<Path> {
  hotspots.find_against(
    items,
    item => item.weight,
    item => item.expected,
    item => item.first,
    threshold,
    max_lines,
    least_rise,
    share,
  )
}

test "against a baseline: a share gives the report that its starting threshold does" (seed: u64) {
  set_time_limit(120s)
  var rng = random.new(seed)
  plain = light_or_heavy_items(edit rng)
  items = with_baseline(edit rng, plain)
  (threshold, share, rise) = (1 + rng.below(6), random_share(edit rng), random_rise(edit rng))
  is_anything_expected = items.any(item => item.expected > 0)
  whole = items.sum(item => if is_anything_expected { item.expected } else { item.weight })
  start = model_start(threshold, share, whole)
  expect rises_of(report_against(items, threshold, rise, none, share), place => place)
    == model_against(items, start, rise)

  for max_lines in [none, some(rng.below(4))] {
    report = report_against(items, threshold, rise, max_lines, share)
    expect report == report_against(items, start, rise, max_lines)
    expect report.threshold >= threshold and 10_000 * i128(report.threshold) >= i128(share) * whole
    expect one_path_against(items, threshold, rise, max_lines, share)
      == one_path_against(items, start, rise, max_lines)
  }
}

test "each call says that it was raised just if it's above its starting threshold" (seed: u64) {
  var rng = random.new(seed)
  plain = random_items(edit rng)
  items = with_baseline(edit rng, plain)
  (threshold, share, rise) =
    (1 + rng.below(6), rng.below(2) * random_share(edit rng), random_rise(edit rng))
  max_lines = if rng.below(4) == 0 { none } else { some(rng.below(6)) }

  start = model_start(threshold, share, items.sum(item => item.weight))
  one = hotspots.find(items, item => item.weight, item => item.first, threshold, max_lines, share)
  two = report_on(items, threshold, max_lines, share)
  expect one.was_raised == (one.threshold > start) and two.was_raised == (two.threshold > start)

  expected = items.sum(item => item.expected)
  start_against = if expected == 0 { start } else { model_start(threshold, share, expected) }
  one_against = one_path_against(items, threshold, rise, max_lines, share)
  two_against = report_against(items, threshold, rise, max_lines, share)
  expect one_against.was_raised == (one_against.threshold > start_against)
  expect two_against.was_raised == (two_against.threshold > start_against)
}
