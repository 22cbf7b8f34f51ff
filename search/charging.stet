// Decides which places are reported, and which of them each item is charged to.
//
// It knows nothing of paths. A place is just a group of item numbers, and groups take their turns
// in the order that they're given in.

// A group that's reported, with the weight that was charged to it.
pub data Line { group: Size, own: Int }

// `charged_to` has each item's position in `lines`, or none if the item is in the remainder.
pub data Charges { lines: List<Line>, charged_to: List<Size?>, remainder: Int }

// Reports each group whose items that are still uncharged reach the threshold, and charges those
// items to it.
pub fn charge(weights: [Int], groups: [[Size]], threshold: Int) -> Charges {
  var lines = List<Line>(), charged_to = List<Size?>.filled(weights.size, none)
  for group, members in groups {
    own = members.sum(item => if charged_to[item] is none { weights[item] } else { 0 })
    if own < threshold { continue }
    for item in members {
      if charged_to[item] is none { charged_to[item] = lines.size }
    }

    lines.push(Line { group, own })
  }

  var remainder = 0
  for item, weight in weights {
    if charged_to[item] is none { remainder += weight }
  }

  Charges { lines, charged_to, remainder }
}
