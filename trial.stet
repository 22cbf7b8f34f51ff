// What stays the same while the items are charged.

import ./baseline { Baseline }
import ./groups { Group, are_groups_of, are_ids_right }

// The groups, in the order of their turns, and all that they're judged by. Fitting a report takes
// one trial for each threshold. If it `has_rounds`, the groups take their turns again until none is
// reported.
pub data Trial {
  weights: [Int],
  baseline: Baseline,
  groups: [Group],
  has_rounds: Bool,
  threshold: Int,
}

pub spec fn Trial.is_valid(self) -> Bool {
  @threshold >= 1
    and are_groups_of(@weights, @groups)
    and are_ids_right(@groups)
    and @baseline.is_for(@weights)
}
