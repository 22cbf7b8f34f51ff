// Finds where weight concentrates among items with hierarchical keys. Each spot is reported at its
// most specific level, and weight that one spot explains doesn't count toward any other.

pub module

part against

import ./baseline { Baseline }
import ./charges { weight_charged }
import ./findings { Findings }
import ./items { are_weights, total_limit }
import ./lemmas/no_baseline { rises_are_spots, too_many_rises_are_too_long }
import ./lemmas/one_path { spots_have_one_path }
import ./lemmas/one_round { rises_come_in_one_round }
import ./rules {
  Pair, Row, are_charged_in_turn, are_charged_to_the_first, are_the_rises_of_all_rounds,
  own_expected, own_weight, are_the_spots, has_too_many_rises, have_one_path, is_too_long,
  stands_out, starting_threshold, total_expected, total_weight, unexplained_weight, whole_against,
}
import ./search { search }

// A place that's reported.
pub data Spot<Place> {
  // The path to it, from general to specific. An empty path means everywhere.
  place: Place,
  // The weight of the items that are charged to it, which is at least the report's threshold.
  own: Int,
  // The weight of all the items that lie in it, including those that are charged to other spots.
  total: Int,
}

pub data Report<Place> {
  // The most specific spots come first.
  spots: List<Spot<Place>>,
  // The weight of the items that no spot explains.
  remainder: Int,
  // The threshold that was used. It's the caller's, or their share's amount if that's larger,
  // unless it had to be raised to fit `max_lines`.
  threshold: Int,
  // For each item, the position of its spot in `spots`, or none if it's in the remainder.
  charged_to: List<Size?>,
  // Whether the threshold was raised to fit `max_lines`. A share that lifts it doesn't count.
  was_raised: Bool = false,
}

// Why a call was refused. `negative_weight` has the position of the first such item.
pub type Problem =
  | negative_weight(Size)
  | total_too_large
  | threshold_below_one
  | negative_max_lines
  | share_out_of_range

Problem is Shown {
  fn text(self) -> Text {
    match self {
      :negative_weight(item) => "item {item} has a negative weight"
      :total_too_large => "the weights have to add up to less than {total_limit}"
      :threshold_below_one => "the threshold has to be at least 1"
      :negative_max_lines => "max_lines can't be negative"
      :share_out_of_range => "least_share has to be from 0 to {whole_share}"
    }
  }
}

const whole_share = 10_000  // A share is in hundredths of a percent.

// Finds the heavy spots in one hierarchy. `path` gives an item's steps from general to specific, as
// in [region, town, street], and paths may differ in length. Each function is called once an item.
//
// `least_share` is in hundredths of a percent, so 500 is 5%. That share of all the items' weight,
// rounded up, takes the threshold's place if it's larger.
//
// With `max_lines`, the threshold is raised to the lowest one that gives at most that many spots.
pub fn find<Item, Step: Key + Copy + Owned, E>(
  items: [Item],
  weight: fn(Item) -> Int fails E,
  path: fn(Item) -> List<Step> fails E,
  threshold: Int,
  max_lines: Int? = none,
  least_share: Int = 0,
) -> Report<List<Step>> fails Problem | E {
  spec rows = items.map(item => Row { weight: weight(item), place: (List<()>(), path(item)) })
  spec start = starting_threshold(threshold, least_share, items.map(weight).sum())
  claim succeeds
    == (is_acceptable(items.map(weight), threshold, max_lines) and is_acceptable_share(least_share))
  claim if succeeds { result.accounts_for(items.map(weight)) }
  claim if succeeds { result.keeps_to(start, max_lines) }

  // No threshold that was passed over would have fitted.
  claim if succeeds and max_lines is some(limit) {
    every lower in start..result.threshold { is_too_long(rows, lower, limit) }
  }

  // It has just the heavy places, each with its own items and the right weights.
  claim if succeeds {
    result.is_right_for(rows, result.spots.map(spot => (List<()>(), spot.place)))
  }

  // One hierarchy is two, where every item is at the top of the first.
  crossed = find_crossed(items, weight, _ => List<()>(), path, threshold, max_lines, least_share)
  proof rises_are_spots(rows, crossed.threshold, 0, crossed.spots.map(spot => spot.place))
  proof spots_have_one_path(rows, crossed.threshold, 0, crossed.spots.map(spot => spot.place))
  Report {
    spots: crossed.spots.map(spot => Spot {
      place: spot.place.1,
      own: spot.own,
      total: spot.total,
    }),
    remainder: crossed.remainder,
    threshold: crossed.threshold,
    charged_to: crossed.charged_to,
    was_raised: crossed.was_raised,
  }
}

// Finds the heavy spots in two hierarchies at once, such as where and what. A place is a pair of
// paths, each at any level, so it can be "this street, any kind" or "anywhere, loud music".
//
// Two places can overlap without one being inside the other. The one with more steps in its two
// paths together gets its turn first, and on a tie, the one with the longer first path.
//
// `least_share` sets the threshold to start from, as in `find`.
//
// With `max_lines`, a threshold that gives more spots is raised to one that fits, where 1 less
// doesn't. It may not be the lowest that fits, since here a higher threshold can give more spots.
pub fn find_crossed<Item, First: Key + Copy + Owned, Second: Key + Copy + Owned, E>(
  items: [Item],
  weight: fn(Item) -> Int fails E,
  first_path: fn(Item) -> List<First> fails E,
  second_path: fn(Item) -> List<Second> fails E,
  threshold: Int,
  max_lines: Int? = none,
  least_share: Int = 0,
) -> Report<(List<First>, List<Second>)> fails Problem | E {
  spec rows =
    items.map(item => Row { weight: weight(item), place: (first_path(item), second_path(item)) })
  spec start = starting_threshold(threshold, least_share, items.map(weight).sum())
  claim succeeds
    == (is_acceptable(items.map(weight), threshold, max_lines) and is_acceptable_share(least_share))
  claim if succeeds { result.accounts_for(items.map(weight)) }
  claim if succeeds { result.keeps_to(start, max_lines) }

  // The threshold is raised only if it has to be, and to one where 1 less wouldn't fit.
  claim if succeeds and result.threshold > start and max_lines is some(limit) {
    is_too_long(rows, start, limit) and is_too_long(rows, result.threshold - 1, limit)
  }

  claim if succeeds and have_one_path(rows) and max_lines is some(limit) {
    every lower in start..result.threshold { is_too_long(rows, lower, limit) }
  }

  // It has just the heavy places, each with its own items and the right weights.
  claim if succeeds {
    result.is_right_for(rows, result.spots.map(spot => spot.place))
  }

  check_limits(threshold, max_lines, least_share)
  weights = items.map(weight)
  total = checked_total(weights)
  lowest = lifted_to_share(threshold, least_share, total)

  // No baseline is a baseline of zeros, so one search and one set of proofs serve all four calls.
  zeros = List.filled(items.size, 0)
  baseline = Baseline { expected: zeros, excesses: weights, least_rise: 0 }
  found = search(items, weights, baseline, first_path, second_path, lowest, max_lines)

  // With nothing expected, the rules that the search keeps to are the rules for no baseline.
  prove rows == range_list(0, items.size).map(at => Row {
    weight: weights[at],
    place: (first_path(items[at]), second_path(items[at])),
    expected: baseline.expected[at],
  })

  // So its one round is the whole report.
  spec places = found.sites.map(site => site.place)
  proof rises_come_in_one_round(rows, found.threshold, 0, places)
  proof rises_are_spots(rows, found.threshold, 0, places)
  proof if max_lines is some(limit) { too_many_rises_are_too_long(rows, limit) }

  // An importer needs this spelled out.
  prove if found.threshold > lowest and max_lines is some(limit) {
    is_too_long(rows, lowest, limit) and is_too_long(rows, found.threshold - 1, limit)
  }

  report = report_of(found)

  // The report has the same places, so it keeps to the same rules.
  prove report.spots.map(spot => spot.place) == places
  report
}

// This is a loop so that it moves each spot's paths, which a `map` would copy.
fn report_of<First: Owned, Second: Owned>(
  take found: Findings<First, Second>,
) -> Report<(List<First>, List<Second>)> {
  proved require found.sites.size == found.charges.lines.size

  spec sites = old found.sites
  spec charges = old found.charges
  claim never panics
  claim result.spots.size == sites.size and every at, site in sites {
    identical(result.spots[at].place, site.place) and result.spots[at].total == site.total
  }

  claim result.spots.map(spot => spot.own) == charges.lines.map(line => line.own)
  claim result.remainder == charges.remainder and result.charged_to == charges.charged_to
  claim result.threshold == old found.threshold and result.was_raised == old found.was_raised

  var spots = List<Spot<(List<First>, List<Second>)>>()
  for at, site in take found.sites {
    spots.push(Spot { place: site.place, own: found.charges.lines[at].own, total: site.total })
  }

  Report {
    spots,
    remainder: found.charges.remainder,
    threshold: found.threshold,
    charged_to: found.charges.charged_to,
    was_raised: found.was_raised,
  }
}

fn check_limits(threshold: Int, max_lines: Int?, least_share: Int) fails Problem {
  if threshold < 1 { fail :threshold_below_one }
  if max_lines is some(limit) and limit < 0 { fail :negative_max_lines }
  if not (0 <= least_share <= whole_share) { fail :share_out_of_range }
}

fn checked_total(weights: [Int]) -> Int fails Problem {
  claim succeeds == (weights.all(weight => weight >= 0) and weights.sum() < total_limit)
  claim if succeeds { result == weights.sum() }

  var total = 0
  for item, weight in weights {
    invariant total == weights[..item].sum() and 0 <= total < total_limit

    if weight < 0 { fail :negative_weight(item) }
    if weight >= total_limit - total { fail :total_too_large }
    total += weight
  }

  total
}

fn lifted_to_share(threshold: Int, least_share: Int, whole: Int) -> Int {
  require 0 <= least_share <= whole_share and whole >= 0
  claim result == starting_threshold(threshold, least_share, whole)

  max(threshold, whole.mul_div(least_share, whole_share, :ceiling) else never)
}

// The claims above are written in these terms.

// What a call needs in order to succeed, unless one of the caller's functions fails.
pub spec fn is_acceptable(weights: [Int], threshold: Int, max_lines: Int?) -> Bool {
  are_acceptable_weights(weights) and threshold >= 1 and (max_lines else 0) >= 0
}

// The limits here and in the next term are written out, and aren't `total_limit` or `whole_share`.
// Otherwise a slip in one of those would change the promise along with the code.
spec fn are_acceptable_weights(weights: [Int]) -> Bool {
  (every weight in weights { weight >= 0 }) and weights.sum() < (1 << 63) - 1
}

pub spec fn is_acceptable_share(least_share: Int) -> Bool { 0 <= least_share <= 10_000 }

// Each item is charged to one spot or to the remainder, and the weights add up exactly.
pub spec fn Report.accounts_for(self, weights: [Int]) -> Bool {
  @charged_to.size == weights.size
    and (every line in @charged_to {
      if line is some(at) { at < @spots.size }
    })
    and (every at, spot in @spots { spot.own == weight_charged(weights, @charged_to, at) })
    and @remainder == weight_charged(weights, @charged_to, none)
    and @spots.sum(spot => spot.own) + @remainder == weights.sum()
}

// Each spot reaches the threshold by its own weight, and there are no more than were asked for. The
// report says whether its threshold is above `lowest`.
pub spec fn Report.keeps_to(self, lowest: Int, max_lines: Int?) -> Bool {
  (every spot in @spots { spot.own >= @threshold })
    and @was_raised == (@threshold > lowest)
    and match max_lines {
      some(limit) => @threshold >= lowest and @spots.size <= limit
      none => @threshold == lowest
    }
}

// The report is the one that rules.stet describes, at its threshold. `places` has the spots'
// places.
pub spec fn Report.is_right_for<Place, First: Key + Owned, Second: Key + Owned>(
  self,
  rows: [Row<First, Second>],
  places: [Pair<First, Second>],
) -> Bool {
  places.size == @spots.size
    and are_the_spots(rows, @threshold, places)
    and are_charged_in_turn(rows, places, @charged_to)
    and every at, spot in @spots {
      spot.own == unexplained_weight(rows, places, places[at])
        and spot.total == total_weight(rows, places[at])
    }
}
