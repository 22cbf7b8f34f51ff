// Draws items and limits from a seed, and makes the calls on them. There are no tests here.

import hotspots { BaselineReport, Report, Spot }
import random
import ./model { Item, Path, Place, model }

// Paths are short and have few different steps, so that places often overlap and tie.
pub fn random_items(edit rng: random.Rng) -> List<Item> {
  heaviest = 1 + rng.below(12)
  fan_out = 2 + rng.below(3)
  List.filled_by(rng.below(30), _ => Item {
    first: List.filled_by(rng.below(4), _ => rng.below(fan_out)),
    second: List.filled_by(rng.below(4), _ => rng.below(fan_out)),
    weight: rng.below(heaviest + 1),
  })
}

// Inputs that `random_items` never reaches. Each shape is large in one way, so that the model stays
// quick.
pub table Shape | most_items: Int | first_depth: Int | second_depth: Int | fan_out: Int {
  many_items    | 400             | 2                | 2                 | 3
  many_steps    | 150             | 1                | 2                 | 1000
  deep_first    | 12              | 70               | 1                 | 2
  deep_second   | 12              | 1                | 70                | 2
  deep_both     | 12              | 10               | 10                | 2
}

// Follows an earlier path for a while, since long random paths would part after a few steps.
fn forked_path(edit rng: random.Rng, earlier: Path, most_steps: Int, fan_out: Int) -> Path {
  kept = rng.below(earlier.size + 1)
  earlier[..kept] + List.filled_by(rng.below(most_steps - kept + 1), _ => rng.below(fan_out))
}

// The weights may be tiny, or add up to nearly the largest total, and light ones lie among heavy.
pub fn items_shaped(edit rng: random.Rng, shape: Shape) -> List<Item> {
  count = 1 + rng.below(shape.most_items)
  heaviest = [2, 1000, 1 << 33, (Int.max_value() - 1) / count][rng.below(4)]
  var items = List<Item>()
  for _ in 0..count {
    earlier = rng.choice(items) else Item { first: [], second: [], weight: 0 }
    item = Item {
      first: forked_path(edit rng, earlier.first, shape.first_depth, shape.fan_out),
      second: forked_path(edit rng, earlier.second, shape.second_depth, shape.fan_out),
      weight: if rng.below(4) == 0 { rng.below(2) } else { heaviest - rng.below(heaviest) },
    }

    items.push(item)
  }

  items
}

// The items are light ones that often tie, or else may weigh nearly the largest total.
pub fn light_or_heavy_items(edit rng: random.Rng) -> List<Item> {
  if rng.below(2) == 0 { random_items(edit rng) } else { items_shaped(edit rng, :deep_both) }
}

// Some steps are followed by one or two that never fork, so many places repeat a deeper one.
pub fn stretched(path: Path) -> Path { path.flat_map(step => List.filled(1 + step % 3, step)) }

// Each item expects nothing, its own weight, or another's. Or else last month's row comes after it.
pub fn with_baseline(edit rng: random.Rng, items: [Item]) -> List<Item> {
  var baselined = List<Item>()
  for item in items {
    other = items[rng.below(items.size)].weight
    if rng.below(4) == 0 {
      baselined.extend([item, Item { ..item, weight: 0, expected: other }])
    } else {
      baselined.push(Item { ..item, expected: [0, item.weight, other][rng.below(3)] })
    }
  }

  baselined
}

// Streets and kinds that each rose, where a fall that two of them share hides both until one is
// reported. Most share one with the one before, so that they come out over many rounds.
pub fn tangled_items(edit rng: random.Rng) -> List<Item> {
  count = 2 + rng.below(24)
  var cells: List<(Int, Int, Int, Int)> = [(-1, -1, 0, rng.below(30 * count))]
  for at in 0..count {
    for lone in [100 + 2 * at, 101 + 2 * at] {
      (street, kind) = if at % 2 == 0 { (at, lone) } else { (lone, at) }
      cells.push((street, kind, 9, rng.below(8) / 7))
    }

    // Streets have even numbers, and kinds odd.
    other = if rng.below(12) == 0 { 2 * rng.below(count) + 1 - at % 2 } else { at + 1 }
    (street, kind) = if at % 2 == 0 { (at, other) } else { (other, at) }
    usual = rng.below(3)
    cells.push((street, kind, usual, usual + 5))
  }

  // A street may be in a town, and paths may have steps that never fork.
  town_size = [1, 1, 3, 1000][rng.below(4)]
  (first, second) = (List.filled(rng.below(4) / 3, 0), List.filled(rng.below(4) / 3, 0))
  has_towns = rng.below(3) == 0
  rng.shuffle(edit cells)
  cells.map(((street, kind, weight, expected)) => Item {
    first: first + if has_towns and street < 100 { [street / town_size, street] } else { [street] },
    second: second + [kind],
    weight,
    expected,
  })
}

// Returns some spot's own weight, or 1 more or less. Large weights would never tie by chance.
pub fn close_threshold(edit rng: random.Rng, items: [Item]) -> Int {
  rough = 1 + items.sum(item => item.weight) / (2 + rng.below(items.size))
  (own, _) = rng.choice(model(items, rough).spots.values()) else return rough
  max(own - 1 + rng.below(3), 1)
}

pub fn random_rise(edit rng: random.Rng) -> Int {
  [0, 0, 50, 100, rng.below(400), Int.max_value()][rng.below(6)]
}

// Most are small, since a large share leaves few spots.
pub fn random_share(edit rng: random.Rng) -> Int {
  [1, 10_000, rng.below(10_001), rng.below(2000), 100 * rng.below(20)][rng.below(5)]
}

pub fn report_on(
  items: [Item],
  threshold: Int,
  max_lines: Int? = none,
  share: Int = 0,
) -> Report<Place> {
  hotspots.find_crossed(
    items,
    item => item.weight,
    item => item.first,
    item => item.second,
    threshold,
    max_lines,
    share,
  )
}

pub fn report_against(
  items: [Item],
  threshold: Int,
  least_rise: Int,
  max_lines: Int? = none,
  share: Int = 0,
) -> BaselineReport<Place> {
  hotspots.find_crossed_against(
    items,
    item => item.weight,
    item => item.expected,
    item => item.first,
    item => item.second,
    threshold,
    max_lines,
    least_rise,
    share,
  )
}

pub fn one_path_report_against(
  items: [Item],
  threshold: Int,
  least_rise: Int,
  max_lines: Int?,
  share: Int = 0,
) -> BaselineReport<Path> {
  hotspots.find_against(
    items,
    item => item.weight,
    item => item.expected,
    item => item.first,
    threshold,
    max_lines,
    least_rise,
    share,
  )
}

pub fn with_empty_second(report: Report<Path>) -> Report<Place> {
  Report {
    spots: report.spots.map(spot => Spot<Place> {
      place: (spot.place, []),
      own: spot.own,
      total: spot.total,
    }),
    remainder: report.remainder,
    threshold: report.threshold,
    charged_to: report.charged_to,
    was_raised: report.was_raised,
  }
}
