#!/bin/sh
# Adds the package to a new program, and proves that program's claims about its reports, as README.md
# tells callers to. An importer proves the package's lemmas again, and may take less for granted than
# `stet prove` does here, so the gate can pass where this fails. Run it from the project's top.
set -eu
package=$PWD
program=$(mktemp -d)
trap 'rm -rf "$program"' EXIT
cd "$program"
stet new . tool empty > /dev/null
stet add "$package" local/hotspots > /dev/null

cat > src/main.stet <<'END'
import local/hotspots {
  BaselineReport, Report, is_acceptable, is_acceptable_baseline, is_acceptable_share,
}
import local/hotspots/rules {
  Row, has_too_many_rises, have_one_path, is_too_long, starting_threshold, whole_against,
}

type Kind = noise | litter
type Area = named(Text) | numbered(u16)
data Entry<Step: Owned> { weight: Int, expected: Int, path: List<Step> }
data Crossing<First: Owned, Second: Owned> {
  weight: Int,
  expected: Int,
  first: List<First>,
  second: List<Second>,
}

// These two claim all that `find` and `find_crossed` do, and that a call ends without a panic.
fn with_one_path<Step: Key + Copy + Owned>(
  entries: [Entry<Step>],
  threshold: Int,
  max_lines: Int?,
  share: Int,
) -> Report<List<Step>> {
  spec weights = entries.map(entry => entry.weight)
  spec rows = entries.map(entry => Row { weight: entry.weight, place: (List<()>(), entry.path) })
  spec start = starting_threshold(threshold, share, weights.sum())
  claim never panics
  claim terminates
  claim succeeds == (is_acceptable(weights, threshold, max_lines) and is_acceptable_share(share))
  claim if succeeds { result.accounts_for(weights) and result.keeps_to(start, max_lines) }
  claim if succeeds and max_lines is some(limit) {
    every lower in start..result.threshold { is_too_long(rows, lower, limit) }
  }

  claim if succeeds {
    result.is_right_for(rows, result.spots.map(spot => (List<()>(), spot.place)))
  }

  hotspots.find(entries, entry => entry.weight, entry => entry.path, threshold, max_lines, share)
}

fn with_two_paths<First: Key + Copy + Owned, Second: Key + Copy + Owned>(
  items: [Crossing<First, Second>],
  threshold: Int,
  max_lines: Int?,
  share: Int,
) -> Report<(List<First>, List<Second>)> {
  spec weights = items.map(item => item.weight)
  spec rows = items.map(item => Row { weight: item.weight, place: (item.first, item.second) })
  spec start = starting_threshold(threshold, share, weights.sum())
  claim never panics
  claim terminates
  claim succeeds == (is_acceptable(weights, threshold, max_lines) and is_acceptable_share(share))
  claim if succeeds { result.accounts_for(weights) and result.keeps_to(start, max_lines) }
  claim if succeeds and result.threshold > start and max_lines is some(limit) {
    is_too_long(rows, start, limit) and is_too_long(rows, result.threshold - 1, limit)
  }

  claim if succeeds and have_one_path(rows) and max_lines is some(limit) {
    every lower in start..result.threshold { is_too_long(rows, lower, limit) }
  }

  claim if succeeds { result.is_right_for(rows, result.spots.map(spot => spot.place)) }

  hotspots.find_crossed(
    items,
    item => item.weight,
    item => item.first,
    item => item.second,
    threshold,
    max_lines,
    share,
  )
}

// These two do the same for `find_against` and `find_crossed_against`.
fn against_with_one_path<Step: Key + Copy + Owned>(
  entries: [Entry<Step>],
  threshold: Int,
  max_lines: Int?,
  rise: Int,
  share: Int,
) -> BaselineReport<List<Step>> {
  spec weights = entries.map(entry => entry.weight)
  spec expected = entries.map(entry => entry.expected)
  spec rows = entries.map(entry => Row {
    weight: entry.weight,
    place: (List<()>(), entry.path),
    expected: entry.expected,
  })

  spec start = starting_threshold(threshold, share, whole_against(weights, expected))
  claim never panics
  claim terminates
  claim succeeds
    == (is_acceptable(weights, threshold, max_lines)
      and is_acceptable_share(share)
      and is_acceptable_baseline(expected, rise))
  claim if succeeds {
    result.accounts_for(weights, expected) and result.keeps_to(start, max_lines, rise)
  }

  claim if succeeds and result.threshold > start and max_lines is some(limit) {
    has_too_many_rises(rows, start, rise, limit)
      and has_too_many_rises(rows, result.threshold - 1, rise, limit)
  }

  claim if succeeds and rise == 0 and max_lines is some(limit) {
    every lower in start..result.threshold { has_too_many_rises(rows, lower, 0, limit) }
  }

  claim if succeeds {
    result.is_right_for(rows, result.spots.map(spot => (List<()>(), spot.place)), rise)
  }

  hotspots.find_against(
    entries,
    entry => entry.weight,
    entry => entry.expected,
    entry => entry.path,
    threshold,
    max_lines,
    rise,
    share,
  )
}

fn against_with_two_paths<First: Key + Copy + Owned, Second: Key + Copy + Owned>(
  items: [Crossing<First, Second>],
  threshold: Int,
  max_lines: Int?,
  rise: Int,
  share: Int,
) -> BaselineReport<(List<First>, List<Second>)> {
  spec weights = items.map(item => item.weight)
  spec expected = items.map(item => item.expected)
  spec rows = items.map(item => Row {
    weight: item.weight,
    place: (item.first, item.second),
    expected: item.expected,
  })

  spec start = starting_threshold(threshold, share, whole_against(weights, expected))
  claim never panics
  claim terminates
  claim succeeds
    == (is_acceptable(weights, threshold, max_lines)
      and is_acceptable_share(share)
      and is_acceptable_baseline(expected, rise))
  claim if succeeds {
    result.accounts_for(weights, expected) and result.keeps_to(start, max_lines, rise)
  }

  claim if succeeds and result.threshold > start and max_lines is some(limit) {
    has_too_many_rises(rows, start, rise, limit)
      and has_too_many_rises(rows, result.threshold - 1, rise, limit)
  }

  claim if succeeds and have_one_path(rows) and rise == 0 and max_lines is some(limit) {
    every lower in start..result.threshold { has_too_many_rises(rows, lower, 0, limit) }
  }

  claim if succeeds { result.is_right_for(rows, result.spots.map(spot => spot.place), rise) }

  hotspots.find_crossed_against(
    items,
    item => item.weight,
    item => item.expected,
    item => item.first,
    item => item.second,
    threshold,
    max_lines,
    rise,
    share,
  )
}

// The claims are proved for each type of step that's named here.
fn main() {
  _ = with_one_path(List<Entry<Text>>(), 1, none, 500)
  _ = with_one_path(List<Entry<Area>>(), 1, none, 500)
  _ = with_two_paths(List<Crossing<Text, Kind>>(), 1, none, 500)
  _ = with_two_paths(List<Crossing<Char, u16>>(), 1, none, 500)
  _ = against_with_one_path(List<Entry<Text>>(), 1, none, 0, 500)
  _ = against_with_one_path(List<Entry<Area>>(), 1, none, 0, 500)
  _ = against_with_two_paths(List<Crossing<Text, Kind>>(), 1, none, 0, 500)
  _ = against_with_two_paths(List<Crossing<Char, u16>>(), 1, none, 0, 500)
}
END

stet prove --thorough
