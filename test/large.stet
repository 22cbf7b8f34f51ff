// Checks reports on far more items than the drawn tests have, against a model that adds up one pair
// of depths at a time in a Map. There are over 65,536 items, different steps and spots.

import hotspots { Report }
import random

type Place = (List<Int>, List<Int>)
data Item { first: List<Int>, second: List<Int>, weight: Int }
data Mismatch { what: Text, threshold: Int }

const item_count = 150_000
const fan_outs = [5, 40, 1_000_000]

// Low steps are likelier than high ones, so that there are heavy spots at every level.
fn skewed_path(edit rng: random.Rng, depth: Size) -> List<Int> {
  List.filled_by(depth, level => rng.below(1 + rng.below(fan_outs[level])))
}

fn place_at(item: Item, first_depth: Int, second_depth: Int) -> Place? {
  (copy try item.first.slice(0, first_depth), copy try item.second.slice(0, second_depth))
}

// `spots` has each reported place's own and total weights.
data Outcome { spots: Map<Place, (Int, Int)>, charged_to: List<Place?> }

fn Outcome.take_turn(edit self, items: [Item], depths: (Int, Int), threshold: Int) {
  places = items.map(item => place_at(item, depths.0, depths.1))
  var sums = Map<Place, (Int, Int)>()
  for at, item in items {
    place = places[at] else continue
    edit sum = sums.get_or_insert(place, (0, 0))
    if @charged_to[at] is none { sum.0 += item.weight }
    sum.1 += item.weight
  }

  for at in 0..items.size {
    if @charged_to[at] is none and places[at] is some(place) and sums[place].0 >= threshold {
      @spots[place] = sums[place]
      @charged_to[at] = place
    }
  }
}

fn model(items: [Item], threshold: Int) -> Outcome {
  var outcome = Outcome { spots: Map(), charged_to: List.filled(items.size, none) }
  for steps in reverse 0..=2 * fan_outs.size {
    for first_depth in reverse 0..=min(steps, fan_outs.size) {
      outcome.take_turn(items, (first_depth, steps - first_depth), threshold)
    }
  }

  outcome
}

fn check(items: [Item], lowest: Int, max_lines: Int?) -> Report<Place> {
  report = hotspots.find_crossed(
    items,
    item => item.weight,
    item => item.first,
    item => item.second,
    lowest,
    max_lines,
  )

  threshold = report.threshold
  expected = model(items, threshold)
  spots = Map.of(report.spots, spot => (spot.place, (spot.own, spot.total)))
  if spots != expected.spots or spots.size != report.spots.size {
    fail Mismatch { what: "spots", threshold }
  }

  if report.charged_to.map(line => line.map(at => report.spots[at].place)) != expected.charged_to {
    fail Mismatch { what: "charged_to", threshold }
  }

  if report.spots.sum(spot => spot.own) + report.remainder != items.sum(item => item.weight) {
    fail Mismatch { what: "remainder", threshold }
  }

  report
}

fn main() {
  var rng = random.new(1)
  items = List.filled_by(item_count, _ => Item {
    first: skewed_path(edit rng, 2 + rng.below(2)),
    second: skewed_path(edit rng, rng.below(4)),
    weight: rng.below(1 << 40),
  })

  lowest = 1 << 38
  unraised = check(items, lowest, none)
  if unraised.spots.size <= 1 << 16 { fail Mismatch { what: "too few spots", threshold: lowest } }

  fitted = check(items, lowest, 100)
  if fitted.spots.size > 100 or model(items, fitted.threshold - 1).spots.size <= 100 {
    fail Mismatch { what: "fitting", threshold: fitted.threshold }
  }
}
