// Raises a threshold until the report fits a number of lines.

import ./charging { charge }
import ./items { total_of }
import ./trial { Trial }

// Returns the trial's threshold if that gives at most `max_lines`. Otherwise it returns a higher
// one that does, where 1 less doesn't.
//
// Where groups overlap or there's a least rise, a higher threshold can give more lines, so one
// below the result may fit too. This is a binary search, which charges the items at most 64 times.
internal fn fitting_threshold(trial: Trial, max_lines: Int) -> Int {
  proved require trial.is_valid() and max_lines >= 0
  claim never panics
  claim terminates
  claim result >= trial.threshold
  claim if charge(Trial { ..trial, threshold: result }) returns charges {
    charges.lines.size <= max_lines
  }

  // A proof learns nothing from a call of `charge` unless it knows that the call returns.
  claim charge(trial) returns _
  claim (result == trial.threshold) == (charge(trial).lines.size <= max_lines)
  claim if result > trial.threshold {
    charge(Trial { ..trial, threshold: result - 1 }) returns _
      and charge(Trial { ..trial, threshold: result - 1 }).lines.size > max_lines
  }

  if charge(trial).lines.size <= max_lines { return trial.threshold }

  var too_low = trial.threshold, fitting = total_of(trial.weights) + 1
  while fitting - too_low > 1 {
    invariant trial.threshold <= too_low < fitting

    // The search starts above the total weight, where nothing is reported.
    invariant fitting > trial.weights.sum()
      or charge(Trial { ..trial, threshold: fitting }).lines.size <= max_lines
    decreases fitting - too_low

    middle = too_low + (fitting - too_low) / 2
    if charge(Trial { ..trial, threshold: middle }).lines.size <= max_lines {
      fitting = middle
    } else {
      too_low = middle
    }
  }

  fitting
}
