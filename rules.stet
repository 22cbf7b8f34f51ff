// Says what a right report is, in terms of the caller's own weights and paths. The claims in
// hotspots.stet are written in these terms. Nothing here is compiled, or shared with the search.

pub module

// A place in two hierarchies. With only one, the first path is always empty.
pub type Pair<First, Second> = (List<First>, List<Second>)

// What the caller's functions say about an item. With no baseline, nothing is expected of it.
pub data Row<First: Owned, Second: Owned> {
  weight: Int,
  place: Pair<First, Second>,
  expected: Int = 0,
}

// `inner` is `outer`, or lies somewhere inside it.
pub spec fn contains<First: Exact, Second: Exact>(
  outer: Pair<First, Second>,
  inner: Pair<First, Second>,
) -> Bool {
  outer.0.is_prefix_of(inner.0) and outer.1.is_prefix_of(inner.1)
}

// The place with more steps in all goes first, and on a tie, the one with the longer first path.
pub spec fn goes_before<First: Exact, Second: Exact>(
  a: Pair<First, Second>,
  b: Pair<First, Second>,
) -> Bool {
  (a_steps, b_steps) = (a.0.size + a.1.size, b.0.size + b.1.size)
  a_steps > b_steps or (a_steps == b_steps and a.0.size > b.0.size)
}

pub spec fn total_weight<First: Owned, Second: Owned>(
  rows: [Row<First, Second>],
  place: Pair<First, Second>,
) -> Int {
  rows.sum(row => if contains(place, row.place) { row.weight } else { 0 })
}

// The item lies in `place`, and in none of the `reported` places that go before it.
pub spec fn Row.is_unexplained(
  self,
  reported: [Pair<First, Second>],
  place: Pair<First, Second>,
) -> Bool {
  contains(place, @place)
    and every other in reported { not (goes_before(other, place) and contains(other, @place)) }
}

pub spec fn unexplained_weight<First: Owned, Second: Owned>(
  rows: [Row<First, Second>],
  reported: [Pair<First, Second>],
  place: Pair<First, Second>,
) -> Int {
  rows.sum(row => if row.is_unexplained(reported, place) { row.weight } else { 0 })
}

// Of all the places that there could be, `reported` has just those whose unexplained weight reaches
// the threshold, once each.
pub spec fn are_the_spots<First: Key + Owned, Second: Key + Owned>(
  rows: [Row<First, Second>],
  threshold: Int,
  reported: [Pair<First, Second>],
) -> Bool {
  reported.all_distinct(place => place)
    and (every place in reported { unexplained_weight(rows, reported, place) >= threshold })
    and every place: Pair<First, Second> {
      reported.has(place) or unexplained_weight(rows, reported, place) < threshold
    }
}

// The places are listed by their turns, and each item is charged to the first that it lies in. If
// there's no such place, it's in the remainder.
pub spec fn are_charged_in_turn<First: Owned, Second: Owned>(
  rows: [Row<First, Second>],
  reported: [Pair<First, Second>],
  charged_to: [Size?],
) -> Bool {
  reported.sorted((a, b) => goes_before(a, b))
    and charged_to.size == rows.size
    and every item, row in rows {
      charged_to[item] == reported.find_where(place => contains(place, row.place))
    }
}

// At this threshold, a right report has more than `max_lines` spots.
pub spec fn is_too_long<First: Key + Owned, Second: Key + Owned>(
  rows: [Row<First, Second>],
  threshold: Int,
  max_lines: Int,
) -> Bool {
  opaque
  every reported: List<Pair<First, Second>> {
    if are_the_spots(rows, threshold, reported) { reported.size > max_lines }
  }
}

pub spec fn have_one_path<First: Owned, Second: Owned>(rows: [Row<First, Second>]) -> Bool {
  every row in rows { row.place.0.size == 0 }
}

// The caller's threshold, or their share of the whole, rounded up, if that's larger. The share is
// in hundredths of a percent.
pub spec fn starting_threshold(threshold: Int, least_share: Int, whole: Int) -> Int {
  max(threshold, (least_share * whole + 9_999) / 10_000)
}

// The rest is for reports against a baseline.

// What a share is taken of. If nothing is expected, it's what it would be with no baseline.
pub spec fn whole_against(weights: [Int], expected: [Int]) -> Int {
  if expected.sum() == 0 { weights.sum() } else { expected.sum() }
}

pub spec fn total_expected<First: Owned, Second: Owned>(
  rows: [Row<First, Second>],
  place: Pair<First, Second>,
) -> Int {
  rows.sum(row => if contains(place, row.place) { row.expected } else { 0 })
}

pub spec fn unexplained_expected<First: Owned, Second: Owned>(
  rows: [Row<First, Second>],
  reported: [Pair<First, Second>],
  place: Pair<First, Second>,
) -> Int {
  rows.sum(row => if row.is_unexplained(reported, place) { row.expected } else { 0 })
}

// The test that a place takes at its turn, on its unexplained items. If nothing is expected of
// them, it's just that their weight reaches the threshold.
pub spec fn stands_out(weight: Int, expected: Int, threshold: Int, least_rise: Int) -> Bool {
  weight - expected >= threshold and 100 * (weight - expected) >= least_rise * expected
}

pub spec fn passes_its_turn<First: Owned, Second: Owned>(
  rows: [Row<First, Second>],
  threshold: Int,
  least_rise: Int,
  reported: [Pair<First, Second>],
  place: Pair<First, Second>,
) -> Bool {
  weight = unexplained_weight(rows, reported, place)
  stands_out(weight, unexplained_expected(rows, reported, place), threshold, least_rise)
}

// Of all the places that there could be, `reported` has just those that pass their turns, once
// each.
pub spec fn are_the_rises<First: Key + Owned, Second: Key + Owned>(
  rows: [Row<First, Second>],
  threshold: Int,
  least_rise: Int,
  reported: [Pair<First, Second>],
) -> Bool {
  reported.all_distinct(place => place)
    and (every place in reported {
      passes_its_turn(rows, threshold, least_rise, reported, place)
    })
    and every place: Pair<First, Second> {
      reported.has(place) or not passes_its_turn(rows, threshold, least_rise, reported, place)
    }
}

// At this threshold, a right report has more than `max_lines` spots.
pub spec fn has_too_many_rises<First: Key + Owned, Second: Key + Owned>(
  rows: [Row<First, Second>],
  threshold: Int,
  least_rise: Int,
  max_lines: Int,
) -> Bool {
  opaque
  every reported: List<Pair<First, Second>> {
    if are_the_rises(rows, threshold, least_rise, reported) { reported.size > max_lines }
  }
}
