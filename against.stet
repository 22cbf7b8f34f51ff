// Finds where weight is above what's expected. It has its own types, so that a caller with no
// baseline has no new field to fill in or case to match.

part of hotspots

// A place that's reported against a baseline.
pub data BaselineSpot<Place> {
  // The path to it, from general to specific. An empty path means everywhere.
  place: Place,
  // The weight of the items that are charged to it, and what was expected of them. The difference
  // is at least the report's threshold.
  own: Int,
  expected_own: Int,
  // The same for all the items that lie in it, including those that are charged to other spots.
  total: Int,
  expected_total: Int,
}

pub data BaselineReport<Place> {
  // The spots are listed round by round, and in each round the most specific come first.
  spots: List<BaselineSpot<Place>>,
  // The weight of the items that no spot explains, and what was expected of them.
  remainder: Int,
  expected_remainder: Int,
  // The threshold that was used. It's the caller's, or their share's amount if that's larger,
  // unless it had to be raised to fit `max_lines`.
  threshold: Int,
  // For each item, the position of its spot in `spots`, or none if it's in the remainder.
  charged_to: List<Size?>,
  // Whether the threshold was raised to fit `max_lines`. A share that lifts it doesn't count.
  was_raised: Bool = false,
}

// Why a baseline was refused. `negative_expected_weight` has the position of the first such item.
pub type BaselineProblem =
  | negative_least_rise
  | negative_expected_weight(Size)
  | expected_total_too_large

BaselineProblem is Shown {
  fn text(self) -> Text {
    match self {
      :negative_least_rise => "least_rise can't be negative"
      :negative_expected_weight(item) => "item {item} has a negative expected weight"
      :expected_total_too_large => "the expected weights have to add up to less than {total_limit}"
    }
  }
}

// Like `find`, but judges a place by its excess, which is the weight of its unexplained items less
// their `expected` weight. It's reported if that reaches the threshold, and is at least
// `least_rise` percent of what was expected. Each function is called once an item.
//
// `least_share` is a share of all the items' expected weight, so that a bad month doesn't raise its
// own bar. If nothing at all is expected, it's a share of their weight, as in `find`.
//
// With `max_lines`, a threshold that gives more spots is raised to one that fits, where 1 less
// doesn't. With no least rise, that's the lowest that fits.
pub fn find_against<Item, Step: Key + Copy + Owned, E>(
  items: [Item],
  weight: fn(Item) -> Int fails E,
  expected: fn(Item) -> Int fails E,
  path: fn(Item) -> List<Step> fails E,
  threshold: Int,
  max_lines: Int? = none,
  least_rise: Int = 0,
  least_share: Int = 0,
) -> BaselineReport<List<Step>> fails Problem | BaselineProblem | E {
  spec rows = items.map(item => Row {
    weight: weight(item),
    place: (List<()>(), path(item)),
    expected: expected(item),
  })

  spec whole = whole_against(items.map(weight), items.map(expected))
  spec start = starting_threshold(threshold, least_share, whole)
  claim succeeds
    == (is_acceptable(items.map(weight), threshold, max_lines)
      and is_acceptable_share(least_share)
      and is_acceptable_baseline(items.map(expected), least_rise))
  claim if succeeds { result.accounts_for(items.map(weight), items.map(expected)) }
  claim if succeeds { result.keeps_to(start, max_lines, least_rise) }

  // The threshold is raised only if it has to be, and to one where 1 less wouldn't fit.
  claim if succeeds and result.threshold > start and max_lines is some(limit) {
    has_too_many_rises(rows, start, least_rise, limit)
      and has_too_many_rises(rows, result.threshold - 1, least_rise, limit)
  }

  // With no least rise, no threshold that was passed over would have fitted.
  claim if succeeds and least_rise == 0 and max_lines is some(limit) {
    every lower in start..result.threshold { has_too_many_rises(rows, lower, 0, limit) }
  }

  // It has just the places that pass their turns, each with its own items and the right weights.
  claim if succeeds {
    result.is_right_for(rows, result.spots.map(spot => (List<()>(), spot.place)), least_rise)
  }

  // One hierarchy is two, where every item is at the top of the first.
  crossed = find_crossed_against(
    items,
    weight,
    expected,
    _ => List<()>(),
    path,
    threshold,
    max_lines,
    least_rise,
    least_share,
  )
  proof rises_come_in_one_round(
    rows,
    crossed.threshold,
    least_rise,
    crossed.spots.map(spot => spot.place),
  )
  proof spots_have_one_path(
    rows,
    crossed.threshold,
    least_rise,
    crossed.spots.map(spot => spot.place),
  )
  BaselineReport {
    spots: crossed.spots.map(spot => BaselineSpot {
      place: spot.place.1,
      own: spot.own,
      expected_own: spot.expected_own,
      total: spot.total,
      expected_total: spot.expected_total,
    }),
    remainder: crossed.remainder,
    expected_remainder: crossed.expected_remainder,
    threshold: crossed.threshold,
    charged_to: crossed.charged_to,
    was_raised: crossed.was_raised,
  }
}

// Like `find_crossed`, but judges a place by its excess, as `find_against` does.
//
// A spot may take items out of a place whose turn is over, and leave it with a rise. So the places
// take their turns again, on the items that are still in the remainder, until a round reports
// nothing. Spots are listed round by round.
pub fn find_crossed_against<Item, First: Key + Copy + Owned, Second: Key + Copy + Owned, E>(
  items: [Item],
  weight: fn(Item) -> Int fails E,
  expected: fn(Item) -> Int fails E,
  first_path: fn(Item) -> List<First> fails E,
  second_path: fn(Item) -> List<Second> fails E,
  threshold: Int,
  max_lines: Int? = none,
  least_rise: Int = 0,
  least_share: Int = 0,
) -> BaselineReport<(List<First>, List<Second>)> fails Problem | BaselineProblem | E {
  spec rows = items.map(item => Row {
    weight: weight(item),
    place: (first_path(item), second_path(item)),
    expected: expected(item),
  })

  spec whole = whole_against(items.map(weight), items.map(expected))
  spec start = starting_threshold(threshold, least_share, whole)
  claim succeeds
    == (is_acceptable(items.map(weight), threshold, max_lines)
      and is_acceptable_share(least_share)
      and is_acceptable_baseline(items.map(expected), least_rise))
  claim if succeeds { result.accounts_for(items.map(weight), items.map(expected)) }
  claim if succeeds { result.keeps_to(start, max_lines, least_rise) }

  // The threshold is raised only if it has to be, and to one where 1 less wouldn't fit.
  claim if succeeds and result.threshold > start and max_lines is some(limit) {
    has_too_many_rises(rows, start, least_rise, limit)
      and has_too_many_rises(rows, result.threshold - 1, least_rise, limit)
  }

  claim if succeeds and have_one_path(rows) and least_rise == 0 and max_lines is some(limit) {
    every lower in start..result.threshold { has_too_many_rises(rows, lower, 0, limit) }
  }

  // It has just the places that pass their turns, each with its own items and the right weights.
  claim if succeeds {
    result.is_right_for(rows, result.spots.map(spot => spot.place), least_rise)
  }

  check_limits(threshold, max_lines, least_share)
  weights = items.map(weight)
  total = checked_total(weights)
  if least_rise < 0 { fail BaselineProblem.negative_least_rise }
  expected_weights = items.map(expected)
  expected_total = checked_expected_total(expected_weights)

  // With nothing expected, the report has to be the one with no baseline (NOTES.md, rule 7).
  base = if expected_total == 0 { total } else { expected_total }
  lowest = lifted_to_share(threshold, least_share, base)
  excesses = List.filled_by(items.size, item => weights[item] - expected_weights[item])
  baseline = Baseline { expected: expected_weights, excesses, least_rise }
  found = search(items, weights, baseline, first_path, second_path, lowest, max_lines)
  prove rows == range_list(0, items.size).map(at => Row {
    weight: weights[at],
    place: (first_path(items[at]), second_path(items[at])),
    expected: baseline.expected[at],
  })

  spec places = found.sites.map(site => site.place)
  report = baseline_report_of(found, expected_weights)

  // The report has the same places, so it keeps to the same rules.
  prove report.spots.map(spot => spot.place) == places
  report
}

// Like `report_of`, but adds up the `expected` weights too.
fn baseline_report_of<First: Owned, Second: Owned>(
  take found: Findings<First, Second>,
  expected: [Int],
) -> BaselineReport<(List<First>, List<Second>)> {
  proved require found.sites.size == found.charges.lines.size
  proved require found.charges.charged_to.size == expected.size and are_weights(expected)
  proved require every line in found.charges.charged_to {
    if line is some(at) { at < found.charges.lines.size }
  }

  spec sites = old found.sites
  spec charges = old found.charges
  claim never panics
  claim result.spots.size == sites.size and every at, site in sites {
    identical(result.spots[at].place, site.place)
      and result.spots[at].expected_own == weight_charged(expected, charges.charged_to, at)
      and result.spots[at].total == site.total
      and result.spots[at].expected_total == site.expected_total
  }

  claim result.spots.map(spot => spot.own) == charges.lines.map(line => line.own)
  claim result.spots.sum(spot => spot.expected_own) + result.expected_remainder == expected.sum()
  claim result.expected_remainder == weight_charged(expected, charges.charged_to, none)
  claim result.remainder == charges.remainder and result.charged_to == charges.charged_to
  claim result.threshold == old found.threshold and result.was_raised == old found.was_raised

  tally = found.charges.tally(expected)
  var spots = List<BaselineSpot<(List<First>, List<Second>)>>()
  for at, site in take found.sites {
    spots.push(BaselineSpot {
      place: site.place,
      own: found.charges.lines[at].own,
      expected_own: tally.own[at],
      total: site.total,
      expected_total: site.expected_total,
    })
  }

  BaselineReport {
    spots,
    remainder: found.charges.remainder,
    expected_remainder: tally.remainder,
    threshold: found.threshold,
    charged_to: found.charges.charged_to,
    was_raised: found.was_raised,
  }
}

// A negative weight is looked for first, since the total may only be too large without it.
fn checked_expected_total(expected: [Int]) -> Int fails BaselineProblem {
  claim succeeds == (expected.all(weight => weight >= 0) and expected.sum() < total_limit)
  claim if succeeds { result == expected.sum() }

  if expected.find_where(weight => weight < 0) is some(item) {
    fail :negative_expected_weight(item)
  }

  checked_total(expected) catch _ { fail :expected_total_too_large }
}

// The claims above are written in these terms.

// What a baseline needs in order to be accepted.
pub spec fn is_acceptable_baseline(expected: [Int], least_rise: Int) -> Bool {
  are_acceptable_weights(expected) and least_rise >= 0
}

// Each item's two weights are charged together, to one spot or to the remainder, and both kinds add
// up exactly.
pub spec fn BaselineReport.accounts_for(self, weights: [Int], expected: [Int]) -> Bool {
  @charged_to.size == weights.size
    and (every line in @charged_to {
      if line is some(at) { at < @spots.size }
    })
    and (every at, spot in @spots {
      spot.own == weight_charged(weights, @charged_to, at)
        and spot.expected_own == weight_charged(expected, @charged_to, at)
    })
    and @remainder == weight_charged(weights, @charged_to, none)
    and @expected_remainder == weight_charged(expected, @charged_to, none)
    and @spots.sum(spot => spot.own) + @remainder == weights.sum()
    and @spots.sum(spot => spot.expected_own) + @expected_remainder == expected.sum()
}

// Each spot stands out by its own weights, and there are no more than were asked for. The report
// says whether its threshold is above `lowest`.
pub spec fn BaselineReport.keeps_to(self, lowest: Int, max_lines: Int?, least_rise: Int) -> Bool {
  (every spot in @spots {
    stands_out(spot.own, spot.expected_own, @threshold, least_rise)
  })
    and @was_raised == (@threshold > lowest)
    and match max_lines {
      some(limit) => @threshold >= lowest and @spots.size <= limit
      none => @threshold == lowest
    }
}

// The report is the one that rules.stet describes, at its threshold. `places` has the spots'
// places.
pub spec fn BaselineReport.is_right_for<Place, First: Key + Owned, Second: Key + Owned>(
  self,
  rows: [Row<First, Second>],
  places: [Pair<First, Second>],
  least_rise: Int,
) -> Bool {
  places.size == @spots.size
    and are_the_rises_of_all_rounds(rows, @threshold, least_rise, places)
    and are_charged_to_the_first(rows, places, @charged_to)
    and every at, spot in @spots {
      spot.own == own_weight(rows, places, places[at])
        and spot.expected_own == own_expected(rows, places, places[at])
        and spot.total == total_weight(rows, places[at])
        and spot.expected_total == total_expected(rows, places[at])
    }
}
