// Says what a right report is, in terms of the caller's own weights and paths. The claims in
// hotspots.stet are written in these terms. Nothing here is compiled, or shared with the search.
//
// There's one promise for each kind of report, which says which places it has:
// - `are_the_spots`, with no baseline.
// - `are_the_rises_of_all_rounds`, against a baseline.
//
// The rest defines their words, or says what a spot is charged with and when a report is too long.
// Programs import these names for their own claims, so none can be renamed or removed.

pub module

part lemmas/first_round

// Both kinds of report use these terms.

// A place in two hierarchies. With only one, the first path is always empty.
pub type Pair<First, Second> = (List<First>, List<Second>)

// What the caller's functions say about an item. With no baseline, nothing is expected of it.
pub data Row<First: Owned, Second: Owned> {
  weight: Int,
  place: Pair<First, Second>,
  expected: Int = 0,
}

// `inner` is `outer`, or lies somewhere inside it.
pub spec fn contains<First: Exact, Second: Exact>(
  outer: Pair<First, Second>,
  inner: Pair<First, Second>,
) -> Bool {
  outer.0.is_prefix_of(inner.0) and outer.1.is_prefix_of(inner.1)
}

// The place with more steps in all goes first, and on a tie, the one with the longer first path.
pub spec fn goes_before<First: Exact, Second: Exact>(
  a: Pair<First, Second>,
  b: Pair<First, Second>,
) -> Bool {
  (a_steps, b_steps) = (a.0.size + a.1.size, b.0.size + b.1.size)
  a_steps > b_steps or (a_steps == b_steps and a.0.size > b.0.size)
}

pub spec fn total_weight<First: Owned, Second: Owned>(
  rows: [Row<First, Second>],
  place: Pair<First, Second>,
) -> Int {
  rows.sum(row => if contains(place, row.place) { row.weight } else { 0 })
}

// Each item is charged to the first listed place that it lies in. If there's no such place, it's in
// the remainder.
pub spec fn are_charged_to_the_first<First: Owned, Second: Owned>(
  rows: [Row<First, Second>],
  reported: [Pair<First, Second>],
  charged_to: [Size?],
) -> Bool {
  charged_to.size == rows.size and every item, row in rows {
    charged_to[item] == reported.find_where(place => contains(place, row.place))
  }
}

pub spec fn have_one_path<First: Owned, Second: Owned>(rows: [Row<First, Second>]) -> Bool {
  every row in rows { row.place.0.size == 0 }
}

// The caller's threshold, or their share of the whole, rounded up, if that's larger. The share is
// in hundredths of a percent.
pub spec fn starting_threshold(threshold: Int, least_share: Int, whole: Int) -> Int {
  max(threshold, (least_share * whole + 9_999) / 10_000)
}

// These are for reports with no baseline.

// The promise. Of all the places that there could be, `reported` has just those whose unexplained
// weight reaches the threshold, once each.
pub spec fn are_the_spots<First: Key + Owned, Second: Key + Owned>(
  rows: [Row<First, Second>],
  threshold: Int,
  reported: [Pair<First, Second>],
) -> Bool {
  reported.all_distinct(place => place)
    and (every place in reported { unexplained_weight(rows, reported, place) >= threshold })
    and every place: Pair<First, Second> {
      reported.has(place) or unexplained_weight(rows, reported, place) < threshold
    }
}

// The item lies in `place`, and in none of the `reported` places that go before it.
pub spec fn Row.is_unexplained(
  self,
  reported: [Pair<First, Second>],
  place: Pair<First, Second>,
) -> Bool {
  contains(place, @place)
    and every other in reported { not (goes_before(other, place) and contains(other, @place)) }
}

pub spec fn unexplained_weight<First: Owned, Second: Owned>(
  rows: [Row<First, Second>],
  reported: [Pair<First, Second>],
  place: Pair<First, Second>,
) -> Int {
  rows.sum(row => if row.is_unexplained(reported, place) { row.weight } else { 0 })
}

// The places are listed by their turns, and each item is charged to the first that it lies in.
pub spec fn are_charged_in_turn<First: Owned, Second: Owned>(
  rows: [Row<First, Second>],
  reported: [Pair<First, Second>],
  charged_to: [Size?],
) -> Bool {
  reported.sorted((a, b) => goes_before(a, b))
    and are_charged_to_the_first(rows, reported, charged_to)
}

// At this threshold, a right report has more than `max_lines` spots.
pub spec fn is_too_long<First: Key + Owned, Second: Key + Owned>(
  rows: [Row<First, Second>],
  threshold: Int,
  max_lines: Int,
) -> Bool {
  opaque
  every reported: List<Pair<First, Second>> {
    if are_the_spots(rows, threshold, reported) { reported.size > max_lines }
  }
}

// The rest is for reports against a baseline.

// The promise. `reported` has just the places that stand out in some round, in the order of those
// turns.
pub spec fn are_the_rises_of_all_rounds<First: Key + Owned, Second: Key + Owned>(
  rows: [Row<First, Second>],
  threshold: Int,
  least_rise: Int,
  reported: [Pair<First, Second>],
) -> Bool {
  opaque
  any passed: List<Turn<First, Second>> {
    are_the_passed_turns(rows, threshold, least_rise, passed)
      and are_listed_by_turn(reported, passed)
  }
}

// A place's turn in one of the rounds, which are numbered from 0.
pub type Turn<First, Second> = (Int, Pair<First, Second>)

// A turn is passed if its place is reported there. Of all the turns in all rounds, `passed` has
// just those at which a place stands out, and no place twice. Once a round reports nothing, so do
// all the rest.
pub spec fn are_the_passed_turns<First: Key + Owned, Second: Key + Owned>(
  rows: [Row<First, Second>],
  threshold: Int,
  least_rise: Int,
  passed: [Turn<First, Second>],
) -> Bool {
  passed.all_distinct(turn => turn.1)
    and (every turn in passed {
      turn.0 >= 0 and stands_out_at(rows, threshold, least_rise, passed, turn)
    })
    and every turn: Turn<First, Second> {
      turn.0 < 0 or passed.has(turn) or not stands_out_at(rows, threshold, least_rise, passed, turn)
    }
}

// `reported` has the turns' places, round by round, and each round in its order.
pub spec fn are_listed_by_turn<First: Key + Owned, Second: Key + Owned>(
  reported: [Pair<First, Second>],
  passed: [Turn<First, Second>],
) -> Bool {
  passed.size == reported.size
    and passed.sorted((a, b) => comes_before(a, b))
    and every at, turn in passed { turn.0 <= at and turn.1 == reported[at] }
}

pub spec fn comes_before<First: Exact, Second: Exact>(
  a: Turn<First, Second>,
  b: Turn<First, Second>,
) -> Bool {
  a.0 < b.0 or (a.0 == b.0 and goes_before(a.1, b.1))
}

pub spec fn stands_out_at<First: Owned, Second: Owned>(
  rows: [Row<First, Second>],
  threshold: Int,
  least_rise: Int,
  passed: [Turn<First, Second>],
  turn: Turn<First, Second>,
) -> Bool {
  stands_out(weight_at(rows, passed, turn), expected_at(rows, passed, turn), threshold, least_rise)
}

// The test that a place takes at its turn, on its unexplained items. If nothing is expected of
// them, it's just that their weight reaches the threshold.
pub spec fn stands_out(weight: Int, expected: Int, threshold: Int, least_rise: Int) -> Bool {
  weight - expected >= threshold and 100 * (weight - expected) >= least_rise * expected
}

// The item lies in the turn's place, and is still in the remainder when that turn comes.
pub spec fn Row.is_left(self, passed: [Turn<First, Second>], turn: Turn<First, Second>) -> Bool {
  contains(turn.1, @place) and every other in passed {
    not (comes_before(other, turn) and contains(other.1, @place))
  }
}

pub spec fn weight_at<First: Owned, Second: Owned>(
  rows: [Row<First, Second>],
  passed: [Turn<First, Second>],
  turn: Turn<First, Second>,
) -> Int {
  rows.sum(row => if row.is_left(passed, turn) { row.weight } else { 0 })
}

pub spec fn expected_at<First: Owned, Second: Owned>(
  rows: [Row<First, Second>],
  passed: [Turn<First, Second>],
  turn: Turn<First, Second>,
) -> Int {
  rows.sum(row => if row.is_left(passed, turn) { row.expected } else { 0 })
}

// `place` is the first of the `reported` places that the item lies in.
pub spec fn Row.goes_to<First: Key + Owned, Second: Key + Owned>(
  self,
  reported: [Pair<First, Second>],
  place: Pair<First, Second>,
) -> Bool {
  reported.find_where(other => contains(other, @place)) is some(at) and reported[at] == place
}

pub spec fn own_weight<First: Key + Owned, Second: Key + Owned>(
  rows: [Row<First, Second>],
  reported: [Pair<First, Second>],
  place: Pair<First, Second>,
) -> Int {
  rows.sum(row => if row.goes_to(reported, place) { row.weight } else { 0 })
}

pub spec fn own_expected<First: Key + Owned, Second: Key + Owned>(
  rows: [Row<First, Second>],
  reported: [Pair<First, Second>],
  place: Pair<First, Second>,
) -> Int {
  rows.sum(row => if row.goes_to(reported, place) { row.expected } else { 0 })
}

pub spec fn total_expected<First: Owned, Second: Owned>(
  rows: [Row<First, Second>],
  place: Pair<First, Second>,
) -> Int {
  rows.sum(row => if contains(place, row.place) { row.expected } else { 0 })
}

// What a share is taken of. If nothing is expected, it's what it would be with no baseline.
pub spec fn whole_against(weights: [Int], expected: [Int]) -> Int {
  if expected.sum() == 0 { weights.sum() } else { expected.sum() }
}

// At this threshold, a right report has more than `max_lines` spots, in all its rounds together.
pub spec fn has_too_many_rises<First: Key + Owned, Second: Key + Owned>(
  rows: [Row<First, Second>],
  threshold: Int,
  least_rise: Int,
  max_lines: Int,
) -> Bool {
  opaque
  every passed: List<Turn<First, Second>> {
    if are_the_passed_turns(rows, threshold, least_rise, passed) { passed.size > max_lines }
  }
}
