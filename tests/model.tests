// Slow models of a report, and checks of one against them and the spec's promises. Nothing here
// uses the package's own helpers, and there are no tests.

import hotspots { BaselineReport, Report }

pub type Path = List<Int>
pub type Place = (Path, Path)
pub data Item { first: Path, second: Path, weight: Int, expected: Int = 0 }

pub fn lies_in(item: Item, place: Place) -> Bool {
  item.first.starts_with(place.0) and item.second.starts_with(place.1)
}

// Returns every place that has an item, in the order of their turns.
pub fn all_places(items: [Item]) -> List<Place> {
  var places = Set<Place>()
  for item in items {
    for a in 0..=item.first.size {
      for b in 0..=item.second.size { places.add((copy item.first[..a], copy item.second[..b])) }
    }
  }

  places.keys().sorted_by(place => (-place.0.size - place.1.size, -place.0.size))
}

// A report in a form that doesn't depend on the order of its spots.
pub data Outcome { spots: Map<Place, (Int, Int)>, charged_to: List<Place?>, remainder: Int }

pub fn outcome_of(report: Report<Place>) -> Outcome {
  Outcome {
    spots: Map.of(report.spots, spot => (spot.place, (spot.own, spot.total))),
    charged_to: report.charged_to.map(line => line.map(at => report.spots[at].place)),
    remainder: report.remainder,
  }
}

pub fn model(items: [Item], threshold: Int) -> Outcome {
  var spots = Map<Place, (Int, Int)>(), charged_to = List<Place?>.filled(items.size, none)
  var remainder = items.sum(item => item.weight)
  for place in all_places(items) {
    inside = List.filled_by(items.size, i => i).filter(i => lies_in(items[i], place))
    unexplained = inside.filter(i => charged_to[i] is none)
    own = unexplained.sum(i => items[i].weight)
    if own >= threshold {
      spots[place] = (own, inside.sum(i => items[i].weight))
      remainder -= own
      for i in unexplained { charged_to[i] = place }
    }
  }

  Outcome { spots, charged_to, remainder }
}

pub fn expect_promises(items: [Item], threshold: Int, report: Report<Place>) {
  expect report.spots.sum(spot => spot.own) + report.remainder == items.sum(item => item.weight)
  expect report.remainder < threshold

  var own = List.filled(report.spots.size, 0)
  for i, item in items {
    line = report.charged_to[i] else continue
    expect lies_in(item, report.spots[line].place)
    own[line] += item.weight
  }

  expect own == report.spots.map(spot => spot.own) and own.all(weight => weight >= threshold)

  // No place is left out whose weight went to the remainder or to something vaguer.
  for place in all_places(items) {
    var passed_over = 0
    for i, item in items {
      is_explained =
        report.charged_to[i] is some(line) and steps_in(report.spots[line].place) >= steps_in(place)
      if lies_in(item, place) and not is_explained { passed_over += item.weight }
    }

    expect passed_over < threshold
  }

  expect report.spots.is_sorted_by(spot => -steps_in(spot.place))
}

fn steps_in(place: Place) -> Int { place.0.size + place.1.size }

pub fn expect_listed_in_order(items: [Item], places: [Place]) {
  first_steps = items.flat_map(item => item.first)
  second_steps = items.flat_map(item => item.second)
  expect places == places.sorted_by(
    place => (
      -steps_in(place),
      -place.0.size,
      place.0.map(step => first_steps.find(step) else panic("no item has this step")),
      place.1.map(step => second_steps.find(step) else panic("no item has this step")),
    )
  )
}

// A weight, and the expected weight beside it.
pub type Weights = (Int, Int)

pub data Rises {
  spots: Map<Place, (Weights, Weights)>,
  charged_to: List<Place?>,
  remainder: Weights,
}

// `place_of` gives a spot's place as a pair of paths.
pub fn rises_of<Named>(report: BaselineReport<Named>, place_of: fn(Named) -> Place) -> Rises {
  spots = Map.of(
    report.spots,
    spot => (
      place_of(spot.place),
      ((spot.own, spot.expected_own), (spot.total, spot.expected_total)),
    ),
  )
  expect spots.size == report.spots.size
  Rises {
    spots,
    charged_to: report.charged_to.map(line => line.map(at => place_of(report.spots[at].place))),
    remainder: (report.remainder, report.expected_remainder),
  }
}

pub fn weights_at(items: [Item], positions: [Int]) -> Weights {
  (positions.sum(i => items[i].weight), positions.sum(i => items[i].expected))
}

pub fn model_against(items: [Item], threshold: Int, least_rise: Int) -> Rises {
  model_in_rounds(items, threshold, least_rise).0
}

// Also returns how many spots each round reported, up to the first that reported none.
fn model_in_rounds(items: [Item], threshold: Int, least_rise: Int) -> (Rises, List<Int>) {
  positions = List.filled_by(items.size, i => i)
  places = all_places(items).map(place => (place, positions.filter(i => lies_in(items[i], place))))
  var spots = Map<Place, (Weights, Weights)>(), charged_to = List<Place?>.filled(items.size, none)
  var counts = List<Int>()
  while counts.last() is not some(0) {
    for (place, inside) in places {
      unexplained = inside.filter(i => charged_to[i] is none)
      (weight, expected) = weights_at(items, unexplained)
      excess = i128(weight) - expected
      if excess >= threshold and 100 * excess >= i128(least_rise) * expected {
        spots[place] = ((weight, expected), weights_at(items, inside))
        for i in unexplained { charged_to[i] = place }
      }
    }

    counts.push(spots.size - counts.sum())
  }

  remainder = weights_at(items, positions.filter(i => charged_to[i] is none))
  (Rises { spots, charged_to, remainder }, counts)
}

// The report has the model's spots, listed round by round.
pub fn expect_the_models_rounds(items: [Item], least_rise: Int, report: BaselineReport<Place>) {
  (rises, counts) = model_in_rounds(items, report.threshold, least_rise)
  expect rises_of(report, place => place) == rises
  var start = 0
  for count in counts {
    round = report.spots[start..start + count].map(spot => spot.place)
    expect Set.of(round) == Set.of(rises.spots.keys()[start..start + count])
    expect_listed_in_order(items, round)
    start += count
  }
}

pub fn model_start(threshold: Int, share: Int, whole: Int) -> Int {
  exact = i128(share) * whole
  amount = exact / 10_000 + if exact % 10_000 == 0 { 0 } else { 1 }
  max(threshold, Int(amount))
}
