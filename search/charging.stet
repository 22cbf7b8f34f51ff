// Decides which places are reported, and which of them each item is charged to.
//
// It knows nothing of paths. A place is just a group of item numbers, and groups take their turns
// in the order that they're given in.

// `total` is the weight of all the members.
pub data Group { members: [Size], total: Int }

// A group that's reported, by its position among the groups, and the weight that was charged to it.
pub data Line { turn: Size, own: Int }

// `charged_to` has each item's position in `lines`, or none if the item is in the remainder.
pub data Charges { lines: List<Line>, charged_to: List<Size?>, remainder: Int }

// Reports each group whose items that are still uncharged reach the threshold, and charges those
// items to it.
pub fn charge(weights: [Int], groups: [Group], threshold: Int) -> Charges {
  var lines = List<Line>(), charged_to = List<Size?>.filled(weights.size, none)
  for turn, group in groups {
    if group.total < threshold { continue }
    own = group.members.sum(item => if charged_to[item] is none { weights[item] } else { 0 })
    if own < threshold { continue }
    for item in group.members {
      if charged_to[item] is none { charged_to[item] = lines.size }
    }

    lines.push(Line { turn, own })
  }

  var remainder = 0
  for item, weight in weights {
    if charged_to[item] is none { remainder += weight }
  }

  Charges { lines, charged_to, remainder }
}

// Returns `lowest` if that threshold gives at most `max_lines`. Otherwise it returns a higher one
// that does, where 1 less doesn't.
//
// Where groups overlap, one that drops out can hand its items to several others, so a higher
// threshold can give more lines, and a threshold below the result may fit too. Ruling that out took
// tens of thousands of passes on deep paths, where this binary search takes at most 64.
pub fn fitting_threshold(weights: [Int], groups: [Group], lowest: Int, max_lines: Int) -> Int {
  if charge(weights, groups, lowest).lines.size <= max_lines { return lowest }

  var too_low = lowest, fitting = weights.sum() + 1
  while fitting - too_low > 1 {
    middle = too_low + (fitting - too_low) / 2
    if charge(weights, groups, middle).lines.size <= max_lines {
      fitting = middle
    } else {
      too_low = middle
    }
  }

  fitting
}
