// What stays the same while the items are charged.

import ./baseline { Baseline }
import ./charges { weight_left }
import ./groups { Group, are_groups_of, are_ids_right }
import ./kind { Kind }
import ./rules { stands_out }

// The groups, in the order of their turns, and all that they're judged by. Fitting a report takes
// one trial for each threshold.
pub data Trial { weights: [Int], baseline: Baseline, groups: [Group], kind: Kind, threshold: Int }

// Claims about a trial are written in these terms.

pub spec fn Trial.is_valid(self) -> Bool {
  @threshold >= 1
    and are_groups_of(@weights, @groups)
    and are_ids_right(@groups)
    and @baseline.is_for(@weights)
}

// The group's members that are still uncharged stand out.
pub spec fn Trial.leaves_a_rise(self, group: Group, charged_to: [Size?]) -> Bool {
  stands_out(
    weight_left(@weights, group.members, charged_to),
    weight_left(@baseline.expected, group.members, charged_to),
    @threshold,
    @baseline.least_rise,
  )
}

// `found` is the first position from `start` whose group leaves a rise, or none if none does.
pub spec fn Trial.is_next(self, found: Size?, start: Int, charged_to: [Size?]) -> Bool {
  0 <= start
    and (if found is some(at) {
      start <= at < @groups.size and @leaves_a_rise(@groups[at], charged_to)
    })
    and every at in start..(found else @groups.size) { not @leaves_a_rise(@groups[at], charged_to) }
}
