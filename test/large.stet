// Checks reports on far more items than the drawn tests have, against a model that adds up one pair
// of depths at a time in a Map. There are over 65,536 items, different steps and spots.

import hotspots { BaselineReport, Report }
import random

type Place = (List<Int>, List<Int>)
data Item { first: List<Int>, second: List<Int>, weight: Int, expected: Int = 0 }
data Mismatch { what: Text, threshold: Int }

const item_count = 150_000
const least_rise = 5
const fan_outs = [5, 40, 1_000_000]

// Low steps are likelier than high ones, so that there are heavy spots at every level.
fn skewed_path(edit rng: random.Rng, depth: Size) -> List<Int> {
  List.filled_by(depth, level => rng.below(1 + rng.below(fan_outs[level])))
}

fn place_at(item: Item, first_depth: Int, second_depth: Int) -> Place? {
  (copy try item.first.slice(0, first_depth), copy try item.second.slice(0, second_depth))
}

// `spots` has each reported place's own and total weights.
data Outcome { spots: Map<Place, (Int, Int)>, charged_to: List<Place?> }

fn Outcome.take_turn(edit self, items: [Item], depths: (Int, Int), threshold: Int) {
  places = items.map(item => place_at(item, depths.0, depths.1))
  var sums = Map<Place, (Int, Int)>()
  for at, item in items {
    place = places[at] else continue
    edit sum = sums.get_or_insert(place, (0, 0))
    if @charged_to[at] is none { sum.0 += item.weight }
    sum.1 += item.weight
  }

  for at in 0..items.size {
    if @charged_to[at] is none and places[at] is some(place) and sums[place].0 >= threshold {
      @spots[place] = sums[place]
      @charged_to[at] = place
    }
  }
}

fn model(items: [Item], threshold: Int) -> Outcome {
  var outcome = Outcome { spots: Map(), charged_to: List.filled(items.size, none) }
  for steps in reverse 0..=2 * fan_outs.size {
    for first_depth in reverse 0..=min(steps, fan_outs.size) {
      outcome.take_turn(items, (first_depth, steps - first_depth), threshold)
    }
  }

  outcome
}

fn check(items: [Item], lowest: Int, max_lines: Int?, share: Int = 0) -> Report<Place> {
  report = hotspots.find_crossed(
    items,
    item => item.weight,
    item => item.first,
    item => item.second,
    lowest,
    max_lines,
    share,
  )

  threshold = report.threshold
  expected = model(items, threshold)
  spots = Map.of(report.spots, spot => (spot.place, (spot.own, spot.total)))
  if spots != expected.spots or spots.size != report.spots.size {
    fail Mismatch { what: "spots", threshold }
  }

  if report.charged_to.map(line => line.map(at => report.spots[at].place)) != expected.charged_to {
    fail Mismatch { what: "charged_to", threshold }
  }

  if report.spots.sum(spot => spot.own) + report.remainder != items.sum(item => item.weight) {
    fail Mismatch { what: "remainder", threshold }
  }

  report
}

// Each spot has its own and total weights, each with the expected weight beside it.
data Sums { own: Int = 0, expected_own: Int = 0, total: Int = 0, expected_total: Int = 0 }
data Rises { spots: Map<Place, Sums>, charged_to: List<Place?> }

fn Rises.take_turn(edit self, items: [Item], depths: (Int, Int), threshold: Int) {
  places = items.map(item => place_at(item, depths.0, depths.1))
  var sums = Map<Place, Sums>()
  for at, item in items {
    place = places[at] else continue
    edit sum = sums.get_or_insert(place, Sums {})
    sum.total += item.weight
    sum.expected_total += item.expected
    if @charged_to[at] is none {
      sum.own += item.weight
      sum.expected_own += item.expected
    }
  }

  for at in 0..items.size {
    place = places[at] else continue
    sum = sums[place]
    excess = sum.own - sum.expected_own
    if @charged_to[at] is none
        and excess >= threshold
        and 100 * excess >= least_rise * sum.expected_own {
      @spots[place] = sum
      @charged_to[at] = place
    }
  }
}

fn model_against(items: [Item], threshold: Int) -> Rises {
  var rises = Rises { spots: Map(), charged_to: List.filled(items.size, none) }
  loop {
    earlier = rises.spots.size
    for steps in reverse 0..=2 * fan_outs.size {
      for first_depth in reverse 0..=min(steps, fan_outs.size) {
        rises.take_turn(items, (first_depth, steps - first_depth), threshold)
      }
    }

    if rises.spots.size == earlier { return rises }
  }
}

fn check_against(
  items: [Item],
  lowest: Int,
  max_lines: Int?,
  share: Int = 0,
) -> BaselineReport<Place> {
  report = hotspots.find_crossed_against(
    items,
    item => item.weight,
    item => item.expected,
    item => item.first,
    item => item.second,
    lowest,
    max_lines,
    least_rise,
    share,
  )
  threshold = report.threshold
  rises = model_against(items, threshold)
  spots = Map.of(
    report.spots,
    spot => (
      spot.place,
      Sums {
        own: spot.own,
        expected_own: spot.expected_own,
        total: spot.total,
        expected_total: spot.expected_total,
      },
    ),
  )
  if spots != rises.spots or spots.size != report.spots.size {
    fail Mismatch { what: "spots against a baseline", threshold }
  }

  if report.charged_to.map(line => line.map(at => report.spots[at].place)) != rises.charged_to {
    fail Mismatch { what: "charged_to against a baseline", threshold }
  }

  if report.spots.sum(spot => spot.own) + report.remainder != items.sum(item => item.weight)
      or report.spots.sum(spot => spot.expected_own) + report.expected_remainder
        != items.sum(item => item.expected) {
    fail Mismatch { what: "remainder against a baseline", threshold }
  }

  report
}

fn main() {
  var rng = random.new(1)
  items = List.filled_by(item_count, _ => Item {
    first: skewed_path(edit rng, 2 + rng.below(2)),
    second: skewed_path(edit rng, rng.below(4)),
    weight: rng.below(1 << 40),
  })

  lowest = 1 << 38
  unraised = check(items, lowest, none)
  if unraised.spots.size <= 1 << 16 { fail Mismatch { what: "too few spots", threshold: lowest } }

  fitted = check(items, lowest, 100)
  if fitted.spots.size > 100 or model(items, fitted.threshold - 1).spots.size <= 100 {
    fail Mismatch { what: "fitting", threshold: fitted.threshold }
  }

  // A share of 125 is one part in 80. The weight times 125 wouldn't fit in an Int.
  by_share = check(items, lowest, none, share: 125)
  if by_share.threshold != items.sum(item => item.weight).ceil_div(80) {
    fail Mismatch { what: "share", threshold: by_share.threshold }
  }

  baselined = items.map(item => Item { ..item, expected: rng.below(1 << 40) })
  _ = check_against(baselined, lowest, none)
  raised = check_against(baselined, lowest, 100)
  if raised.spots.size > 100 or model_against(baselined, raised.threshold - 1).spots.size <= 100 {
    fail Mismatch { what: "fitting against a baseline", threshold: raised.threshold }
  }

  over_by_share = check_against(baselined, lowest, none, share: 1)
  if over_by_share.threshold != baselined.sum(item => item.expected).ceil_div(10_000) {
    fail Mismatch { what: "share against a baseline", threshold: over_by_share.threshold }
  }
}
