// Runs the whole search, for a call that has been accepted.

import ./baseline { Baseline }
import ./charging { charge }
import ./fitting { fitting_threshold }
import ./hotspots { BaselineReport, BaselineSpot }
import ./items { are_weights, weight_of }
import ./kind { kind_of }
import ./lemmas/candidates { charges_are_right, charges_are_too_long, places_are_candidates }
import ./lemmas/one_round { is_one_round_enough }
import ./paths { Paths }
import ./places { heavy_columns, heavy_places }
import ./rules { Row, has_too_many_rises, have_one_path }
import ./trial { Trial }

internal fn search<Item, First: Key + Copy + Owned, Second: Key + Copy + Owned, E>(
  items: [Item],
  weights: [Int],
  baseline: Baseline,
  first_path: fn(Item) -> List<First> fails E,
  second_path: fn(Item) -> List<Second> fails E,
  threshold: Int,
  max_lines: Int?,
) -> BaselineReport<(List<First>, List<Second>)> fails E {
  proved require weights.size == items.size and are_weights(weights) and baseline.is_for(weights)
  proved require threshold >= 1 and (max_lines else 0) >= 0

  spec rise = baseline.least_rise
  spec rows = range_list(0, items.size).map(at => Row {
    weight: weights[at],
    place: (first_path(items[at]), second_path(items[at])),
    expected: baseline.expected[at],
  })

  claim if succeeds { result.accounts_for(weights, baseline.expected) }
  claim if succeeds { result.keeps_to(threshold, max_lines, rise) }
  claim if succeeds and result.threshold > threshold and max_lines is some(limit) {
    has_too_many_rises(rows, threshold, rise, limit)
      and has_too_many_rises(rows, result.threshold - 1, rise, limit)
  }

  claim if succeeds and have_one_path(rows) and rise == 0 and max_lines is some(limit) {
    every lower in threshold..result.threshold { has_too_many_rises(rows, lower, 0, limit) }
  }

  claim if succeeds {
    result.is_right_for(rows, result.spots.map(spot => spot.place), rise)
  }

  var firsts = Paths<First>.new(), seconds = Paths<Second>.new()
  for _at, item in items {
    invariant firsts.item_count() == seconds.item_count() == _at
    invariant every done in 0.._at {
      firsts.path(done) == first_path(items[done])
        and seconds.path(done) == second_path(items[done])
    }

    firsts.push(first_path(item))
    seconds.push(second_path(item))
  }

  kind = kind_of(baseline, firsts)
  labels = if kind.has_labels { firsts.labels(seconds) } else { [] }
  columns = heavy_columns(firsts, seconds, weights, labels, threshold)
  places = heavy_places(columns, firsts, seconds, weights, labels, threshold)
  groups = places.map(place => place.group)
  spec names = places.map(place => (place.first(firsts), place.second(seconds)))
  proof places_are_candidates(
    rows, weights, labels, threshold, firsts, seconds, places, groups, names,
  )

  prove kind.has_rounds or is_one_round_enough(rows)

  lowest = Trial { weights, baseline, groups, kind, threshold }
  raised = match max_lines {
    some(limit) => fitting_threshold(lowest, limit)
    none => threshold
  }

  proof if raised > threshold and max_lines is some(limit) {
    charges_are_too_long(rows, names, threshold, lowest, limit)
    charges_are_too_long(rows, names, threshold, Trial { ..lowest, threshold: raised - 1 }, limit)
  }

  trial = Trial { ..lowest, threshold: raised }
  charges = charge(trial)
  expected = charges.tally(baseline.expected)
  var spots = List<BaselineSpot<(List<First>, List<Second>)>>()
  for at, line in charges.lines {
    invariant spots.size == at and every done, spot in spots {
      position = charges.lines[done].position
      spot.place == names[position]
        and spot.own == charges.lines[done].own
        and spot.expected_own == expected.own[done]
        and spot.total == groups[position].total
        and spot.expected_total == weight_of(baseline.expected, groups[position].members)
    }

    place = places[line.position]
    spots.push(BaselineSpot {
      place: place.paths(firsts, seconds),
      own: line.own,
      expected_own: expected.own[at],
      total: place.group.total,
      expected_total: baseline.expected_of(place.group.members),
    })
  }

  // The spots' own weights are the lines'.
  prove spots.map(spot => spot.own) == charges.lines.map(line => line.own)
  prove spots.map(spot => spot.expected_own) == expected.own
  proof charges_are_right(rows, names, threshold, trial, charges, spots.map(spot => spot.place))
  BaselineReport {
    spots,
    remainder: charges.remainder,
    expected_remainder: expected.remainder,
    threshold: raised,
    charged_to: charges.charged_to,
    was_raised: raised > threshold,
  }
}
