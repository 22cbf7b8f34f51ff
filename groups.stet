// A place, as the rounds see it: just a group of item numbers.

import ./items { are_different_items, are_weights, weight_of }

// `total` is the weight of all the members. Groups with the same `members_id` have the same
// members.
pub data Group { members: [Size], total: Int, members_id: Size }

// Claims about groups are written in these terms.

// The weights are valid, and each group has different items and the right total.
pub spec fn are_groups_of(weights: [Int], groups: [Group]) -> Bool {
  are_weights(weights) and every group in groups {
    are_different_items(group.members, weights.size)
      and group.total == weight_of(weights, group.members)
  }
}

pub spec fn are_ids_right(groups: [Group]) -> Bool {
  opaque
  every a in groups {
    a.members_id < groups.size and every b in groups {
      if a.members_id == b.members_id { a.members == b.members }
    }
  }
}
