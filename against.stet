// Finds where weight is above what's expected. It has its own types, so that a caller with no
// baseline has no new field to fill in or case to match.

part of hotspots

// A place that's reported against a baseline.
pub data BaselineSpot<Place> {
  // The path to it, from general to specific. An empty path means everywhere.
  place: Place,
  // The weight of the items that are charged to it, and what was expected of them. The difference
  // is at least the report's threshold.
  own: Int,
  expected_own: Int,
  // The same for all the items that lie in it, including those that are charged to other spots.
  total: Int,
  expected_total: Int,
}

pub data BaselineReport<Place> {
  // The most specific spots come first.
  spots: List<BaselineSpot<Place>>,
  // The weight of the items that no spot explains, and what was expected of them.
  remainder: Int,
  expected_remainder: Int,
  // The threshold that was used. It's the caller's, unless it had to be raised to fit `max_lines`.
  threshold: Int,
  // For each item, the position of its spot in `spots`, or none if it's in the remainder.
  charged_to: List<Size?>,
}

// The claims above are written in these terms.

// Each item's two weights are charged together, to one spot or to the remainder, and both kinds add
// up exactly.
pub spec fn BaselineReport.accounts_for(self, weights: [Int], expected: [Int]) -> Bool {
  @charged_to.size == weights.size
    and (every line in @charged_to {
      if line is some(at) { at < @spots.size }
    })
    and (every at, spot in @spots {
      spot.own == weight_charged(weights, @charged_to, at)
        and spot.expected_own == weight_charged(expected, @charged_to, at)
    })
    and @remainder == weight_charged(weights, @charged_to, none)
    and @expected_remainder == weight_charged(expected, @charged_to, none)
    and @spots.sum(spot => spot.own) + @remainder == weights.sum()
    and @spots.sum(spot => spot.expected_own) + @expected_remainder == expected.sum()
}

// Each spot stands out by its own weights, and there are no more than were asked for.
pub spec fn BaselineReport.keeps_to(self, lowest: Int, max_lines: Int?, least_rise: Int) -> Bool {
  (every spot in @spots {
    stands_out(spot.own, spot.expected_own, @threshold, least_rise)
  })
    and match max_lines {
      some(limit) => @threshold >= lowest and @spots.size <= limit
      none => @threshold == lowest
    }
}

// The report is the one that rules.stet describes, at its threshold. `places` has the spots'
// places.
pub spec fn BaselineReport.is_right_for<Place, First: Key + Owned, Second: Key + Owned>(
  self,
  rows: [Row<First, Second>],
  places: [Pair<First, Second>],
  least_rise: Int,
) -> Bool {
  places.size == @spots.size
    and are_the_rises(rows, @threshold, least_rise, places)
    and are_charged_in_turn(rows, places, @charged_to)
    and every at, spot in @spots {
      spot.own == unexplained_weight(rows, places, places[at])
        and spot.expected_own == unexplained_expected(rows, places, places[at])
        and spot.total == total_weight(rows, places[at])
        and spot.expected_total == total_expected(rows, places[at])
    }
}
