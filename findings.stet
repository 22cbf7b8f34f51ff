// What a search found. Each call builds its own kind of report from this.

import ./baseline { Baseline }
import ./charges { Charges, weight_charged }
import ./rules {
  Pair, Row, are_charged_to_the_first, are_the_rises_of_all_rounds, own_expected, own_weight,
  stands_out, total_expected, total_weight,
}

// `sites` has an entry for each of the charges' lines.
pub data Findings<First: Owned, Second: Owned> {
  charges: Charges,
  sites: List<Site<First, Second>>,
  threshold: Int,
  was_raised: Bool,
}

// Where a line's place is, and the weights of all the items that lie in it.
pub data Site<First: Owned, Second: Owned> {
  place: Pair<First, Second>,
  total: Int,
  expected_total: Int,
}

// The claims of `search` are written in these terms. A report's terms of the same names follow from
// them.

pub spec fn Findings.accounts_for(self, weights: [Int]) -> Bool {
  @sites.size == @charges.lines.size
    and @charges.is_balanced(weights)
    and @charges.lines.sum(line => line.own) + @charges.remainder == weights.sum()
}

pub spec fn Findings.keeps_to(self, lowest: Int, max_lines: Int?, baseline: Baseline) -> Bool {
  (every at, line in @charges.lines {
    expected = weight_charged(baseline.expected, @charges.charged_to, at)
    line.own >= @threshold and stands_out(line.own, expected, @threshold, baseline.least_rise)
  })
    and @was_raised == (@threshold > lowest)
    and match max_lines {
      some(limit) => @threshold >= lowest and @charges.lines.size <= limit
      none => @threshold == lowest
    }
}

pub spec fn Findings.is_right_for<First: Key + Owned, Second: Key + Owned>(
  self,
  rows: [Row<First, Second>],
  places: [Pair<First, Second>],
  baseline: Baseline,
) -> Bool {
  places.size == @sites.size == @charges.lines.size
    and are_the_rises_of_all_rounds(rows, @threshold, baseline.least_rise, places)
    and are_charged_to_the_first(rows, places, @charges.charged_to)
    and every at, line in @charges.lines {
      line.own == own_weight(rows, places, places[at])
        and weight_charged(baseline.expected, @charges.charged_to, at)
          == own_expected(rows, places, places[at])
        and @sites[at].total == total_weight(rows, places[at])
        and @sites[at].expected_total == total_expected(rows, places[at])
    }
}
