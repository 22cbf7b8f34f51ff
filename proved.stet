// Laws about real calls of the package, with Text steps. Some compare two calls. The others rule
// out harm in words of their own, so that a mistake in rules.stet can't hide it.

import ./hotspots {
  BaselineReport, Report, find, find_against, find_crossed, find_crossed_against, is_acceptable,
  is_acceptable_baseline, is_acceptable_share,
}
import ./rules {
  Pair, Row, are_the_spots, have_one_path, is_too_long, starting_threshold, unexplained_expected,
  unexplained_weight, whole_against,
}
import ./lemmas/comparing {
  inner_spots_come_first, remainder_has_no_rise, remains_in, rises_are_unique,
}
import ./lemmas/no_baseline { rises_are_spots, spots_are_unique, weights_agree }
import ./lemmas/one_path { spots_have_one_path }
import ./lemmas/one_round { rises_come_in_one_round }
import ./charges { weight_charged, weight_if_charged }
import ./items { sum_by_position }

pub type Place = Pair<Text, Text>

// An item with two paths, a weight and an expected weight.
pub type BaselineItem = Row<Text, Text>

// One of which nothing is expected, as in a call with no baseline.
pub type PlainItem = BaselineItem where it.expected == 0

// An item with one path. A call with no baseline doesn't read `expected`.
pub data OnePathItem { weight: Int, expected: Int, path: List<Text> }

// The laws are about these four calls.

pub fn report_on(
  items: [PlainItem],
  threshold: Int,
  max_lines: Int?,
  least_share: Int,
) -> Report<Place> {
  claim never panics
  claim terminates
  claim succeeds
    == (is_acceptable(items.map(item => item.weight), threshold, max_lines)
      and is_acceptable_share(least_share))
  claim if succeeds { result.accounts_for(items.map(item => item.weight)) }
  claim if succeeds {
    result.is_right_for(items, result.spots.map(spot => spot.place))
  }

  find_crossed(
    items,
    item => item.weight,
    item => item.place.0,
    item => item.place.1,
    threshold,
    max_lines,
    least_share,
  )
}

pub fn report_against(
  items: [BaselineItem],
  threshold: Int,
  max_lines: Int?,
  rise: Int,
  least_share: Int,
) -> BaselineReport<Place> {
  spec weights = items.map(item => item.weight)
  spec expected = items.map(item => item.expected)
  spec start = starting_threshold(threshold, least_share, whole_against(weights, expected))
  claim never panics
  claim terminates
  claim succeeds
    == (is_acceptable(weights, threshold, max_lines)
      and is_acceptable_share(least_share)
      and is_acceptable_baseline(expected, rise))
  claim if succeeds {
    result.accounts_for(weights, expected) and result.keeps_to(start, max_lines, rise)
  }

  claim if succeeds {
    result.is_right_for(items, result.spots.map(spot => spot.place), rise)
  }

  prove items.map(item => Row {
    weight: item.weight,
    place: (item.place.0, item.place.1),
    expected: item.expected,
  }) == items

  find_crossed_against(
    items,
    item => item.weight,
    item => item.expected,
    item => item.place.0,
    item => item.place.1,
    threshold,
    max_lines,
    rise,
    least_share,
  )
}

pub fn one_path_report_on(
  items: [OnePathItem],
  threshold: Int,
  max_lines: Int?,
  least_share: Int,
) -> Report<List<Text>> {
  claim never panics
  claim terminates
  claim succeeds
    == (is_acceptable(items.map(item => item.weight), threshold, max_lines)
      and is_acceptable_share(least_share))

  find(items, item => item.weight, item => item.path, threshold, max_lines, least_share)
}

pub fn one_path_report_against(
  items: [OnePathItem],
  threshold: Int,
  max_lines: Int?,
  rise: Int,
  least_share: Int,
) -> BaselineReport<List<Text>> {
  claim never panics
  claim terminates
  claim succeeds
    == (is_acceptable(items.map(item => item.weight), threshold, max_lines)
      and is_acceptable_share(least_share)
      and is_acceptable_baseline(items.map(item => item.expected), rise))

  find_against(
    items,
    item => item.weight,
    item => item.expected,
    item => item.path,
    threshold,
    max_lines,
    rise,
    least_share,
  )
}

// These are the laws' own terms. They must stay apart from rules.stet's, however alike they look.

spec fn lies_in(inner: Place, outer: Place) -> Bool {
  inner.0.starts_with(outer.0) and inner.1.starts_with(outer.1)
}

spec fn is_inside(inner: Place, outer: Place) -> Bool { lies_in(inner, outer) and inner != outer }

spec fn is_charged_to(report: BaselineReport<Place>, at: Int, line: Int) -> Bool {
  report.charged_to.get(at) is some(some(found)) and found == line
}

spec fn is_in_remainder(
  items: [BaselineItem],
  report: BaselineReport<Place>,
  place: Place,
  at: Int,
) -> Bool {
  items.get(at) is some(item)
    and lies_in(item.place, place)
    and report.charged_to.get(at) is some(none)
}

// The item lies in `place`, and is charged to the remainder or to a vaguer spot around it. It takes
// a report's parts, so that it serves both kinds.
spec fn is_overlooked<Spot: Owned>(
  items: [BaselineItem],
  charged_to: [Size?],
  spots: [Spot],
  place_of: fn(Spot) -> Place,
  place: Place,
  at: Int,
) -> Bool {
  items.get(at) is some(item)
    and lies_in(item.place, place)
    and not (charged_to.get(at) is some(some(line))
      and spots.get(line) is some(spot)
      and not is_inside(place, place_of(spot)))
}

// The excess of the items that pass a test, which is given their positions.
spec fn excess_where(items: [BaselineItem], test: fn(Int) -> Bool) -> Int {
  range_list(0, items.size)
    .sum(at => if test(at) { items[at].weight - items[at].expected } else { 0 })
}

spec fn weight_overlooked(items: [PlainItem], report: Report<Place>, place: Place) -> Int {
  range_list(0, items.size)
    .sum(
      at => if is_overlooked(
        items,
        report.charged_to,
        report.spots,
        spot => spot.place,
        place,
        at,
      ) {
        items[at].weight
      } else {
        0
      }
    )
}

spec fn excess_overlooked(
  items: [BaselineItem],
  report: BaselineReport<Place>,
  place: Place,
) -> Int {
  excess_where(
    items,
    at => is_overlooked(items, report.charged_to, report.spots, spot => spot.place, place, at),
  )
}

// `bar` is at least the caller's threshold, and at least their share of the whole, unrounded.
spec fn is_high_enough(bar: Int, threshold: Int, least_share: Int, whole: Int) -> Bool {
  bar >= threshold and 10_000 * bar >= least_share * whole
}

// These laws come in pairs. The second of each ends in `_against`, and is for a baseline.

// A spot is never blamed for an item that's somewhere else, or in a reported place inside it.
pub proof fn no_spot_is_blamed_wrongly(
  items: [PlainItem],
  threshold: Int,
  max_lines: Int?,
  least_share: Int,
) {
  claim if report_on(items, threshold, max_lines, least_share) returns report {
    every at, item in items {
      if report.charged_to[at] is some(line) {
        lies_in(item.place, report.spots[line].place) and every child in report.spots {
          not (is_inside(child.place, report.spots[line].place)
            and lies_in(item.place, child.place))
        }
      }
    }
  }
}

pub proof fn no_spot_is_blamed_wrongly_against(
  items: [BaselineItem],
  threshold: Int,
  max_lines: Int?,
  rise: Int,
  least_share: Int,
) {
  claim if report_against(items, threshold, max_lines, rise, least_share) returns report {
    every at, item in items {
      if report.charged_to[at] is some(line) {
        lies_in(item.place, report.spots[line].place) and every child in report.spots {
          not (is_inside(child.place, report.spots[line].place)
            and lies_in(item.place, child.place))
        }
      }
    }
  }

  if report_against(items, threshold, max_lines, rise, least_share) returns report {
    inner_spots_come_first(items, report.threshold, rise, report.spots.map(spot => spot.place))
  }
}

// No heavy place is hidden in the remainder, or blurred into a vaguer spot.
pub proof fn no_place_is_overlooked(
  items: [PlainItem],
  threshold: Int,
  max_lines: Int?,
  least_share: Int,
  place: Place,
) {
  claim if report_on(items, threshold, max_lines, least_share) returns report {
    weight_overlooked(items, report, place) < report.threshold
  }

  if report_on(items, threshold, max_lines, least_share) returns report {
    places = report.spots.map(spot => spot.place)
    prove every at, item in items {
      if is_overlooked(items, report.charged_to, report.spots, spot => spot.place, place, at) {
        item.is_unexplained(places, place) and not places.has(place)
      }
    }

    if not places.has(place) {
      prove weight_overlooked(items, report, place) <= unexplained_weight(items, places, place)
    }
  }
}

// With one path and no least rise, no place's excess is hidden in the remainder, or blurred into a
// vaguer spot. With two paths a vaguer spot can take it first, as README.md says.
pub proof fn no_place_is_overlooked_against(
  items: [BaselineItem],
  threshold: Int,
  max_lines: Int?,
  least_share: Int,
  place: Place,
) {
  require have_one_path(items)
  claim if report_against(items, threshold, max_lines, 0, least_share) returns report {
    excess_overlooked(items, report, place) < report.threshold
  }

  if report_against(items, threshold, max_lines, 0, least_share) returns report {
    places = report.spots.map(spot => spot.place)
    rises_come_in_one_round(items, report.threshold, 0, places)
    spots_have_one_path(items, report.threshold, 0, places)
    prove every at, item in items {
      if is_overlooked(items, report.charged_to, report.spots, spot => spot.place, place, at) {
        item.is_unexplained(places, place) and not places.has(place)
      }
    }

    prove every at, item in items {
      if item.is_unexplained(places, place) and not places.has(place) {
        is_overlooked(items, report.charged_to, report.spots, spot => spot.place, place, at)
      }
    }

    if places.has(place) {
      prove excess_overlooked(items, report, place) == 0
    } else {
      sum_by_position(items, item => if item.is_unexplained(places, place) {
        item.weight - item.expected
      } else {
        0
      })

      prove excess_overlooked(items, report, place)
        == unexplained_weight(items, places, place) - unexplained_expected(items, places, place)
    }
  }
}

// At the same threshold, the items give the same spots in any order. So do a call that was raised
// to a threshold and one that started there.
pub proof fn order_is_ignored(
  items: [PlainItem],
  shuffled: [PlainItem],
  thresholds: (Int, Int),
  limits: (Int?, Int?),
  shares: (Int, Int),
) {
  require is_permutation(items, shuffled)
  claim if report_on(items, thresholds.0, limits.0, shares.0) returns a
      and report_on(shuffled, thresholds.1, limits.1, shares.1) returns b
      and a.threshold == b.threshold {
    a.spots.size == b.spots.size and every spot in a.spots { b.spots.has(spot) }
  }

  if report_on(items, thresholds.0, limits.0, shares.0) returns a
      and report_on(shuffled, thresholds.1, limits.1, shares.1) returns b
      and a.threshold == b.threshold {
    (in_a, in_b) = (a.spots.map(spot => spot.place), b.spots.map(spot => spot.place))
    rises_are_spots(items, a.threshold, 0, in_a)
    spots_are_unique(items, shuffled, a.threshold, 0, in_a, in_b)
    prove every at, spot in a.spots { b.spots.has(spot) } by {
      place = spot.place
      weights_agree(items, shuffled, in_a, in_b, place)

      prove in_a[at] == place and in_b.has(place)
    }
  }
}

pub proof fn order_is_ignored_against(
  items: [BaselineItem],
  shuffled: [BaselineItem],
  thresholds: (Int, Int),
  limits: (Int?, Int?),
  rise: Int,
  shares: (Int, Int),
) {
  require is_permutation(items, shuffled)
  claim if report_against(items, thresholds.0, limits.0, rise, shares.0) returns a
      and report_against(shuffled, thresholds.1, limits.1, rise, shares.1) returns b
      and a.threshold == b.threshold {
    a.spots.size == b.spots.size and every spot in a.spots { b.spots.has(spot) }
  }

  if report_against(items, thresholds.0, limits.0, rise, shares.0) returns a
      and report_against(shuffled, thresholds.1, limits.1, rise, shares.1) returns b
      and a.threshold == b.threshold {
    (in_a, in_b) = (a.spots.map(spot => spot.place), b.spots.map(spot => spot.place))
    rises_are_unique(items, shuffled, a.threshold, rise, in_a, in_b)
    prove every at, spot in a.spots { b.spots.has(spot) } by {
      place = spot.place
      prove in_a[at] == place and in_b.has(place)
    }
  }
}

// `max_lines` raises the threshold just when the report without it would be too long, and just then
// does the report say so.
pub proof fn raised_only_to_fit(
  items: [PlainItem],
  threshold: Int,
  max_lines: Int,
  least_share: Int,
) {
  spec start = starting_threshold(threshold, least_share, items.sum(item => item.weight))
  claim if report_on(items, threshold, none, least_share) returns whole
      and report_on(items, threshold, max_lines, least_share) returns fitted {
    (fitted.threshold == start) == (whole.spots.size <= max_lines)
      and fitted.was_raised == (whole.spots.size > max_lines)
      and fitted.was_raised == (fitted.spots.size < whole.spots.size)
      and not whole.was_raised
  }

  // At the same threshold, both calls have the same number of spots.
  order_is_ignored(
    items,
    items,
    (threshold, threshold),
    (none, max_lines),
    (least_share, least_share),
  )
}

// A report that leaves out spots in order to fit says so, and no other does. So an empty one can't
// be mistaken for a sign that nothing rose.
pub proof fn raised_only_to_fit_against(
  items: [BaselineItem],
  threshold: Int,
  max_lines: Int,
  rise: Int,
  least_share: Int,
) {
  claim if report_against(items, threshold, none, rise, least_share) returns whole
      and report_against(items, threshold, max_lines, rise, least_share) returns fitted {
    fitted.was_raised == (fitted.spots.size < whole.spots.size) and not whole.was_raised
  }

  order_is_ignored_against(
    items,
    items,
    (threshold, threshold),
    (none, max_lines),
    rise,
    (least_share, least_share),
  )
}

// With one path, each threshold that was passed over really gives too long a report.
pub proof fn lowest_fit_is_found(
  items: [OnePathItem],
  threshold: Int,
  max_lines: Int,
  least_share: Int,
  lower: Int,
) {
  spec start = starting_threshold(threshold, least_share, items.sum(item => item.weight))
  claim if one_path_report_on(items, threshold, max_lines, least_share) returns fitted
      and start <= lower < fitted.threshold
      and one_path_report_on(items, lower, none, 0) returns whole {
    whole.spots.size > max_lines
  }

  // The report at `lower` is a right one, and no right one fits.
  if one_path_report_on(items, threshold, max_lines, least_share) returns fitted
      and start <= lower < fitted.threshold
      and one_path_report_on(items, lower, none, 0) returns whole {
    rows = items.map(item => Row { weight: item.weight, place: (List<()>(), item.path) })
    prove whole.threshold == lower
    prove are_the_spots(rows, lower, whole.spots.map(spot => (List<()>(), spot.place)))
    prove is_too_long(rows, lower, max_lines)
  }
}

// With one path and no least rise, each threshold that was passed over really gives too long a
// report.
pub proof fn lowest_fit_is_found_against(
  items: [OnePathItem],
  threshold: Int,
  max_lines: Int,
  least_share: Int,
  lower: Int,
) {
  spec base = whole_against(items.map(item => item.weight), items.map(item => item.expected))
  spec start = starting_threshold(threshold, least_share, base)
  claim if one_path_report_against(items, threshold, max_lines, 0, least_share) returns fitted
      and start <= lower < fitted.threshold
      and one_path_report_against(items, lower, none, 0, 0) returns whole {
    whole.spots.size > max_lines
  }
}

// The threshold that's used is high enough. With no limit on lines, 1 less wouldn't be.
pub proof fn share_is_kept(items: [PlainItem], threshold: Int, max_lines: Int?, least_share: Int) {
  spec whole = items.sum(item => item.weight)
  claim if report_on(items, threshold, max_lines, least_share) returns report {
    is_high_enough(report.threshold, threshold, least_share, whole)
      and if max_lines is none {
        not is_high_enough(report.threshold - 1, threshold, least_share, whole)
      }
  }
}

// If anything is expected, the weights don't move the bar.
pub proof fn share_is_kept_against(
  items: [BaselineItem],
  threshold: Int,
  max_lines: Int?,
  rise: Int,
  least_share: Int,
) {
  spec whole = items.sum(item => item.expected)
  claim if report_against(items, threshold, max_lines, rise, least_share) returns report {
    is_high_enough(report.threshold, threshold, least_share, whole)
      and if max_lines is none and whole > 0 {
        not is_high_enough(report.threshold - 1, threshold, least_share, whole)
      }
  }
}

// A share gives just the report that passing its starting threshold does.
pub proof fn share_only_sets_the_start(
  items: [PlainItem],
  threshold: Int,
  max_lines: Int?,
  least_share: Int,
) {
  spec start = starting_threshold(threshold, least_share, items.sum(item => item.weight))
  claim if report_on(items, threshold, max_lines, least_share) returns by_share
      and report_on(items, start, max_lines, 0) returns by_hand {
    by_share == by_hand
  }
}

pub proof fn share_only_sets_the_start_against(
  items: [BaselineItem],
  threshold: Int,
  max_lines: Int?,
  rise: Int,
  least_share: Int,
) {
  spec whole = whole_against(items.map(item => item.weight), items.map(item => item.expected))
  spec start = starting_threshold(threshold, least_share, whole)
  claim if report_against(items, threshold, max_lines, rise, least_share) returns by_share
      and report_against(items, start, max_lines, rise, 0) returns by_hand {
    by_share == by_hand
  }
}

// The rest have no twin, since they're about the baseline itself.

// A spot is never reported for weight that was expected there.
pub proof fn no_spot_was_expected(
  items: [BaselineItem],
  threshold: Int,
  max_lines: Int?,
  rise: Int,
  least_share: Int,
  line: Size,
) {
  claim if report_against(items, threshold, max_lines, rise, least_share) returns report
      and line < report.spots.size {
    excess_where(items, at => is_charged_to(report, at, line)) >= threshold
  }

  if report_against(items, threshold, max_lines, rise, least_share) returns report
      and line < report.spots.size {
    spot = report.spots[line]
    (weights, expected) = (items.map(item => item.weight), items.map(item => item.expected))
    prove spot.own == weight_charged(weights, report.charged_to, line)
    prove spot.expected_own == weight_charged(expected, report.charged_to, line)
    prove excess_where(items, at => is_charged_to(report, at, line))
      == range_list(0, items.size).sum(
        at => weight_if_charged(weights, report.charged_to, at, line)
          - weight_if_charged(expected, report.charged_to, at, line)
      )
    prove excess_where(items, at => is_charged_to(report, at, line)) == spot.own - spot.expected_own
  }
}

// No place's items in the remainder reach both the threshold, by their excess, and the least rise.
pub proof fn no_rise_is_left_in_the_remainder(
  items: [BaselineItem],
  threshold: Int,
  max_lines: Int?,
  rise: Int,
  least_share: Int,
  place: Place,
) {
  claim if report_against(items, threshold, max_lines, rise, least_share) returns report {
    excess = excess_where(items, at => is_in_remainder(items, report, place, at))
    expected = range_list(0, items.size)
      .sum(at => if is_in_remainder(items, report, place, at) { items[at].expected } else { 0 })
    excess < report.threshold or 100 * excess < rise * expected
  }

  if report_against(items, threshold, max_lines, rise, least_share) returns report {
    places = report.spots.map(spot => spot.place)
    remainder_has_no_rise(items, report.threshold, rise, places, place)
    prove every at, item in items {
      is_in_remainder(items, report, place, at) == remains_in(item, places, place)
    }

    weight = items.sum(item => if remains_in(item, places, place) { item.weight } else { 0 })
    expected = items.sum(item => if remains_in(item, places, place) { item.expected } else { 0 })
    sum_by_position(items, item => if remains_in(item, places, place) {
      item.weight - item.expected
    } else {
      0
    })

    sum_by_position(items, item => if remains_in(item, places, place) { item.expected } else { 0 })

    // So the law's sums are the lemma's.
    prove excess_where(items, at => is_in_remainder(items, report, place, at)) == weight - expected
    prove range_list(0, items.size)
        .sum(at => if is_in_remainder(items, report, place, at) { items[at].expected } else { 0 })
      == expected
  }
}

// If nothing is expected, a threshold gives the spots that it gives with no baseline, whatever the
// least rise.
pub proof fn zero_baseline_is_ignored(
  items: [PlainItem],
  threshold: Int,
  max_lines: Int?,
  rise: Int,
  least_share: Int,
) {
  claim if report_on(items, threshold, max_lines, least_share) returns plain
      and report_against(items, threshold, max_lines, rise, least_share) returns against
      and plain.threshold == against.threshold {
    plain.spots.size == against.spots.size and every spot in plain.spots {
      any same in against.spots {
        same.place == spot.place and same.own == spot.own and same.total == spot.total
      }
    }
  }

  if report_on(items, threshold, max_lines, least_share) returns plain
      and report_against(items, threshold, max_lines, rise, least_share) returns against
      and plain.threshold == against.threshold {
    (in_plain, in_against) =
      (plain.spots.map(spot => spot.place), against.spots.map(spot => spot.place))

    // Both reports keep to the same rules, which allow only one set of places.
    rises_are_spots(items, plain.threshold, rise, in_plain)
    rises_come_in_one_round(items, plain.threshold, rise, in_against)
    spots_are_unique(items, items, plain.threshold, rise, in_plain, in_against)
    prove every at, spot in plain.spots {
      any same in against.spots {
        same.place == spot.place and same.own == spot.own and same.total == spot.total
      }
    } by {
      place = spot.place
      weights_agree(items, items, in_plain, in_against, place)

      // The other report has this place too.
      prove in_plain[at] == place and in_against.has(place)
    }
  }
}

// If nothing is expected, a share starts from the threshold that it does with no baseline.
pub proof fn zero_baseline_keeps_the_share(
  items: [PlainItem],
  threshold: Int,
  rise: Int,
  least_share: Int,
) {
  claim if report_on(items, threshold, none, least_share) returns plain
      and report_against(items, threshold, none, rise, least_share) returns against {
    plain.threshold == against.threshold
  }
}
