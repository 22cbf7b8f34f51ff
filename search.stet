// Runs the whole search, for a call that has been accepted.

import ./baseline { Baseline }
import ./charges { Line }
import ./charging { charge }
import ./findings { Findings, Site }
import ./fitting { fitting_threshold }
import ./items { are_weights, weight_of }
import ./kind { kind_of }
import ./lemmas/candidates { charges_are_right, charges_are_too_long, places_are_candidates }
import ./lemmas/one_round { is_one_round_enough }
import ./paths { Paths }
import ./places { Place, heavy_columns, heavy_places }
import ./rules { Row, has_too_many_rises, have_one_path }
import ./trial { Trial }

// Lists the places that could be reported, raises the threshold if it has to, and charges the
// items.
internal fn search<Item, First: Key + Copy + Owned, Second: Key + Copy + Owned, E>(
  items: [Item],
  weights: [Int],
  baseline: Baseline,
  first_path: fn(Item) -> List<First> fails E,
  second_path: fn(Item) -> List<Second> fails E,
  threshold: Int,
  max_lines: Int?,
) -> Findings<First, Second> fails E {
  proved require weights.size == items.size and are_weights(weights) and baseline.is_for(weights)
  proved require threshold >= 1 and (max_lines else 0) >= 0

  spec rise = baseline.least_rise
  spec rows = range_list(0, items.size).map(at => Row {
    weight: weights[at],
    place: (first_path(items[at]), second_path(items[at])),
    expected: baseline.expected[at],
  })

  claim if succeeds { result.accounts_for(weights) }
  claim if succeeds { result.keeps_to(threshold, max_lines, baseline) }
  claim if succeeds and result.threshold > threshold and max_lines is some(limit) {
    has_too_many_rises(rows, threshold, rise, limit)
      and has_too_many_rises(rows, result.threshold - 1, rise, limit)
  }

  claim if succeeds and have_one_path(rows) and rise == 0 and max_lines is some(limit) {
    every lower in threshold..result.threshold { has_too_many_rises(rows, lower, 0, limit) }
  }

  claim if succeeds {
    result.is_right_for(rows, result.sites.map(site => site.place), baseline)
  }

  (firsts, seconds) = paths_of(items, first_path, second_path)
  kind = kind_of(baseline, firsts)
  labels = if kind.has_labels { firsts.labels(seconds) } else { [] }
  columns = heavy_columns(firsts, seconds, weights, labels, threshold)
  places = heavy_places(columns, firsts, seconds, weights, labels, threshold)
  groups = places.map(place => place.group)
  spec names = places.map(place => (place.first(firsts), place.second(seconds)))
  proof places_are_candidates(
    rows, weights, labels, threshold, firsts, seconds, places, groups, names,
  )

  prove kind.has_rounds or is_one_round_enough(rows)

  lowest = Trial { weights, baseline, groups, kind, threshold }
  raised = match max_lines {
    some(limit) => fitting_threshold(lowest, limit)
    none => threshold
  }

  proof if raised > threshold and max_lines is some(limit) {
    charges_are_too_long(rows, names, threshold, lowest, limit)
    charges_are_too_long(rows, names, threshold, Trial { ..lowest, threshold: raised - 1 }, limit)
  }

  trial = Trial { ..lowest, threshold: raised }
  charges = charge(trial)
  sites = sites_of(charges.lines, places, firsts, seconds, weights, baseline)
  proof charges_are_right(rows, names, threshold, trial, charges, sites.map(site => site.place))
  Findings { charges, sites, threshold: raised, was_raised: raised > threshold }
}

// Calls each of the caller's two functions once an item, and stores the paths that they give.
fn paths_of<Item, First: Key + Copy + Owned, Second: Key + Copy + Owned, E>(
  items: [Item],
  first_path: fn(Item) -> List<First> fails E,
  second_path: fn(Item) -> List<Second> fails E,
) -> (Paths<First>, Paths<Second>) fails E {
  claim if succeeds {
    result.0.item_count() == result.1.item_count() == items.size and every at, item in items {
      result.0.path(at) == first_path(item) and result.1.path(at) == second_path(item)
    }
  }

  var firsts = Paths<First>.new(), seconds = Paths<Second>.new()
  for _at, item in items {
    invariant firsts.item_count() == seconds.item_count() == _at

    // Each stored path is the one that the caller gave.
    invariant every done in 0.._at {
      firsts.path(done) == first_path(items[done])
        and seconds.path(done) == second_path(items[done])
    }

    firsts.push(first_path(item))
    seconds.push(second_path(item))
  }

  (firsts, seconds)
}

// Returns the site of each line. It's a loop, since an importer's proofs are unsteady with a
// closure here. Only the proofs read `_weights`.
fn sites_of<First: Key + Copy + Owned, Second: Key + Copy + Owned>(
  lines: [Line],
  places: [Place],
  firsts: Paths<First>,
  seconds: Paths<Second>,
  _weights: [Int],
  baseline: Baseline,
) -> List<Site<First, Second>> {
  proved require every line in lines { line.position < places.size }
  proved require baseline.is_for(_weights)
    and firsts.item_count() == seconds.item_count() == _weights.size
  proved require every place in places {
    place.is_group(_weights) and place.is_whole(firsts, seconds)
  }

  claim never panics
  claim result.size == lines.size and every at, site in result {
    is_site_of(site, places[lines[at].position], firsts, seconds, baseline)
  }

  var sites = List<Site<First, Second>>()
  for line in lines {
    place = places[line.position]
    sites.push(Site {
      place: place.paths(firsts, seconds),
      total: place.group.total,
      expected_total: baseline.expected_of(place.group.members),
    })
  }

  sites
}

spec fn is_site_of<First: Key + Copy + Owned, Second: Key + Copy + Owned>(
  site: Site<First, Second>,
  place: Place,
  firsts: Paths<First>,
  seconds: Paths<Second>,
  baseline: Baseline,
) -> Bool {
  site.place.0 == place.first(firsts)
    and site.place.1 == place.second(seconds)
    and site.total == place.group.total
    and site.expected_total == weight_of(baseline.expected, place.group.members)
}
