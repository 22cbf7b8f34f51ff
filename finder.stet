// Finds each group to report, in whichever of two ways is cheaper. Both give the same answers.

import ./scan { Scan }
import ./trial { Trial }
import ./watch { Watch, is_worth_watching }

// Every trial starts with a scan. One that takes many rounds changes to a watch, and keeps that.
pub type Finder = scanning(Scan) | watching(Watch)

// Only the proofs read `_charged_to`.
internal fn Finder.new(trial: Trial, _charged_to: [Size?]) -> Finder {
  proved require trial.is_valid() and _charged_to.size == trial.weights.size
  proved require every line in _charged_to { line is none }
  claim result.is_right(trial, _charged_to)

  :scanning(Scan.new(trial))
}

// Returns the first position from `start` whose group's uncharged items stand out.
internal fn Finder.next_to_report(
  edit self,
  trial: Trial,
  charged_to: [Size?],
  start: Size,
) -> Size? {
  proved require trial.is_valid() and @is_right(trial, charged_to) and start <= trial.groups.size
  claim never panics
  claim terminates
  claim @is_right(trial, charged_to) and trial.is_next(result, start, charged_to)

  match edit self {
    :scanning(scan) => scan.first_to_stand_out(trial, charged_to, start)
    :watching(watch) => watch.first_due(trial, charged_to, start)
  }
}

// Stops counting `members`, which have just been charged. Only the proofs read what the items were
// charged to, `_before` and `_after` that.
internal fn Finder.remove_all(
  edit self,
  trial: Trial,
  members: [Size],
  _before: ProofOnly<List<Size?>>,
  _after: [Size?],
) {
  proved require trial.is_valid() and @is_right(trial, _before)
  proved require every item in members { item < trial.weights.size }
  proved require _before.size == _after.size == trial.weights.size and every item, line in _after {
    (line is none) == (_before[item] is none and not members.has(item))
  }

  claim never panics
  claim terminates
  claim @is_right(trial, _after)

  match edit self {
    :scanning(scan) => scan.remove_all(members)
    :watching(watch) => watch.remove_all(trial, members)
  }
}

// Changes to a watch, if there have been enough rounds to pay for one.
internal fn Finder.prepare_for(edit self, trial: Trial, charged_to: [Size?], round: Size) {
  proved require trial.is_valid() and @is_right(trial, charged_to)
  proved require charged_to.size == trial.weights.size
  claim never panics
  claim @is_right(trial, charged_to)

  if self is :scanning(_) and is_worth_watching(trial, round) {
    self = :watching(Watch.new(trial, charged_to))
  }
}

// The finder counts just the items that are uncharged.
pub spec fn Finder.is_right(self, trial: Trial, charged_to: [Size?]) -> Bool {
  match self {
    :scanning(scan) => scan.is_right(trial, charged_to)
    :watching(watch) => watch.is_right(trial, charged_to)
  }
}
