// Finds the first threshold at which a report has few enough lines.
//
// A binary search would miss it. Where groups overlap, a group that drops out of the report can
// hand its items to several others, so a higher threshold can give more lines. Trying each
// threshold in turn is too slow, so this rules out whole ranges of them at once.

// Whether an item has been charged so far, at the thresholds in a range: at none of them, perhaps
// at some, or at all.
type Fate = uncharged | unsure | charged

// Returns the lowest threshold, from `lowest` up, at which `charge` reports at most `max_lines`.
pub fn first_fit(weights: [Int], groups: [[Size]], lowest: Int, max_lines: Int) -> Int {
  // The ranges that are tried shrink after one that couldn't be ruled out, and otherwise grow.
  var low = lowest, halvings = 0
  loop {
    low = 1 + (too_long_until(weights, groups, low, low, max_lines) else return low)

    high = low + min(low >> halvings, Int.max_value() - low)
    if too_long_until(weights, groups, low, high, max_lines) is some(until) {
      low = until + 1
      halvings = max(halvings - 1, 0)
    } else {
      halvings = min(halvings + 1, 63)
    }
  }
}

// Tries to show that the report is too long at every threshold in low..=high, by counting the
// groups that are reported at all of them. If it can, it returns the highest threshold that the
// same argument covers. If low == high, it only returns none if the report fits.
fn too_long_until(weights: [Int], groups: [[Size]], low: Int, high: Int, max_lines: Int) -> Int? {
  var fates = List<Fate>.filled(weights.size, :uncharged), lines = 0, until = Int.max_value()
  for members in groups {
    least = members.sum(item => if fates[item] is :uncharged { weights[item] } else { 0 })
    if least >= high {
      until = min(until, least)
      lines += 1
      if lines > max_lines { return until }
      for item in members { fates[item] = :charged }
    } else if members.sum(item => if fates[item] is :charged { 0 } else { weights[item] }) >= low {
      for item in members {
        if fates[item] is :uncharged { fates[item] = :unsure }
      }
    }
  }

  none
}
