// What kind of call it is, which decides how much of the search it needs.

import ./baseline { Baseline }
import ./paths { Paths }

// `has_labels`: a place that has just the same items as a deeper one may need its own turn, so the
// items are labeled to show where. It can only be reported if a spot in between took some of those
// items, and so raised the excess or the rise of the rest. That takes some expected weight.
//
// `has_rounds`: the places take their turns again until none is reported. A spot can only uncover a
// rise by taking expected weight from a place that it doesn't contain, which takes two paths too.
pub table Kind      | has_labels: Bool | has_rounds: Bool {
  nothing_expected  | false            | false
  one_path_against  | true             | false
  two_paths_against | true             | true
}

// It goes by the items, and not by which function was called, so that a baseline of zeros is
// searched just as no baseline is.
internal fn kind_of<First: Key + Copy + Owned>(baseline: Baseline, firsts: Paths<First>) -> Kind {
  if not baseline.expected.any(expected => expected > 0) {
    :nothing_expected
  } else if firsts.are_all_empty() {
    :one_path_against
  } else {
    :two_paths_against
  }
}
