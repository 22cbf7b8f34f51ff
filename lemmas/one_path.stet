// Why, with one path and no least rise, a higher threshold never gives more spots. This module has
// only proofs, and they're all about rules.stet.
//
// An excess can be negative, so a spot at the higher threshold may have none of the lower one's to
// itself. But that takes a surplus of spots deeper down: in any set of whole subtrees, the lower
// threshold has at least as many spots, and each extra one explains at most `high` more excess.

import ../rules {
  Pair, Row, Turn, are_the_passed_turns, are_the_first_round, contains, goes_before,
  has_too_many_rises, have_one_path, unexplained_expected, unexplained_weight,
}
import ../items { sum_by_position }
import ./one_round { passed_turns_are_first }

pub proof fn spots_have_one_path<First: Key + Owned, Second: Key + Owned>(
  rows: [Row<First, Second>],
  threshold: Int,
  least_rise: Int,
  reported: [Pair<First, Second>],
) {
  require have_one_path(rows),
    threshold >= 1,
    are_the_first_round(rows, threshold, least_rise, reported)
  claim every place in reported { place.0.size == 0 }
}

// An item's place and its excess. A Row wouldn't do, since a lemma that takes Rows can't be given
// the lists of places that a proof builds.
type Item<First, Second> = (Pair<First, Second>, Int)

spec fn excess_where<First: Exact, Second: Exact>(
  items: [Item<First, Second>],
  test: fn(Item<First, Second>) -> Bool,
) -> Int {
  range_list(0, items.size).sum(at => if test(items[at]) { items[at].1 } else { 0 })
}

// The position of a place that has no more steps than any other.
spec fn shallowest<First: Exact, Second: Exact>(places: [Pair<First, Second>]) -> Int {
  require places.size > 0
  decreases places.size
  claim 0 <= result < places.size
    and every place in places { places[result].1.size <= place.1.size }

  last = places.size - 1
  if last == 0 { return 0 }
  best = shallowest(places[..last])
  if places[last].1.size < places[best].1.size { last } else { best }
}

// `region` has every spot that's inside one of its places.
spec fn is_closed<First: Exact + Equal, Second: Exact + Equal>(
  region: [Pair<First, Second>],
  reported: [Pair<First, Second>],
) -> Bool {
  opaque
  every place in region {
    place.0.size == 0 and every spot in reported {
      if contains(place, spot) { region.has(spot) }
    }
  }
}

spec fn spots_in<First: Exact + Equal, Second: Exact + Equal>(
  region: [Pair<First, Second>],
  reported: [Pair<First, Second>],
) -> Int {
  opaque
  reported.count(spot => region.has(spot))
}

spec fn is_explained<First: Exact + Equal, Second: Exact + Equal>(
  item: Item<First, Second>,
  region: [Pair<First, Second>],
  reported: [Pair<First, Second>],
) -> Bool {
  any spot in reported { region.has(spot) and contains(spot, item.0) }
}

// The excess that the region's spots explain.
spec fn explained_in<First: Exact + Equal, Second: Exact + Equal>(
  items: [Item<First, Second>],
  region: [Pair<First, Second>],
  reported: [Pair<First, Second>],
) -> Int {
  opaque
  excess_where(items, item => is_explained(item, region, reported))
}

spec fn is_unexplained<First: Exact, Second: Exact>(
  item: Item<First, Second>,
  reported: [Pair<First, Second>],
  place: Pair<First, Second>,
) -> Bool {
  contains(place, item.0)
    and every other in reported { not (goes_before(other, place) and contains(other, item.0)) }
}

spec fn unexplained_excess<First: Exact, Second: Exact>(
  items: [Item<First, Second>],
  reported: [Pair<First, Second>],
  place: Pair<First, Second>,
) -> Int {
  opaque
  excess_where(items, item => is_unexplained(item, reported, place))
}

// The region is made of its shallowest place, the places inside that, and those outside it.
spec fn is_split<First: Exact + Equal, Second: Exact + Equal>(
  region: [Pair<First, Second>],
  top: Pair<First, Second>,
  inside: [Pair<First, Second>],
  outside: [Pair<First, Second>],
) -> Bool {
  region.has(top)
    and (every place in region { top.1.size <= place.1.size })
    and inside == region.filter(place => contains(top, place) and place.1.size > top.1.size)
    and outside == region.filter(place => not contains(top, place))
}

proof fn parts_add_up<First: Exact + Equal, Second: Exact + Equal>(
  items: [Item<First, Second>],
  reported: [Pair<First, Second>],
  region: [Pair<First, Second>],
  top: Pair<First, Second>,
  inside: [Pair<First, Second>],
  outside: [Pair<First, Second>],
) {
  require reported.all_distinct(spot => spot), every spot in reported { spot.0.size == 0 }
  require is_closed(region, reported), is_split(region, top, inside, outside)

  spec own = unexplained_excess(items, reported, top)
  claim inside.size < region.size and outside.size < region.size
  claim is_closed(inside, reported) and is_closed(outside, reported)
  claim spots_in(region, reported)
    == spots_in(inside, reported)
      + spots_in(outside, reported)
      + if reported.has(top) { 1 } else { 0 }
  claim explained_in(items, region, reported)
    == explained_in(items, inside, reported)
      + explained_in(items, outside, reported)
      + if reported.has(top) { own } else { 0 }
  claim explained_in(items, inside, reported) + own
    == excess_where(items, item => contains(top, item.0))

  prove every spot in reported {
    region.has(spot) == (inside.has(spot) or outside.has(spot) or spot == top)
  }

  prove reported.count(spot => spot == top) == if reported.has(top) { 1 } else { 0 }
  prove every item in items {
    if contains(top, item.0) {
      not is_explained(item, outside, reported)
        and is_explained(item, inside, reported) != is_unexplained(item, reported, top)
    } else {
      not is_explained(item, inside, reported)
    }
  }

  prove every item in items {
    is_explained(item, region, reported)
      == (is_explained(item, inside, reported)
        or is_explained(item, outside, reported)
        or (reported.has(top) and contains(top, item.0)))
  }
}

// How many more spots the lower threshold has than the higher, and how much more excess they
// explain.
spec data Surplus { spots: Int, excess: Int }

spec fn surplus<First: Exact + Equal, Second: Exact + Equal>(
  items: [Item<First, Second>],
  region: [Pair<First, Second>],
  at_low: [Pair<First, Second>],
  at_high: [Pair<First, Second>],
) -> Surplus {
  Surplus {
    spots: spots_in(region, at_low) - spots_in(region, at_high),
    excess: explained_in(items, region, at_low) - explained_in(items, region, at_high),
  }
}

spec fn Surplus.is_bounded(self, high: Int) -> Bool {
  opaque
  @spots >= 0 and @excess <= high * @spots
}

// The bound still holds once the top place has had its turn at both thresholds.
proof fn top_keeps_up(
  low: Int,
  high: Int,
  own_at_low: Int,
  own_at_high: Int,
  inside: Surplus,
  outside: Surplus,
) {
  require 1 <= low <= high, own_at_high - own_at_low == inside.excess
  require inside.is_bounded(high), outside.is_bounded(high)

  spec gained = if own_at_low >= low { (1, own_at_low) } else { (0, 0) }
  spec lost = if own_at_high >= high { (1, own_at_high) } else { (0, 0) }
  claim Surplus {
    spots: inside.spots + outside.spots + gained.0 - lost.0,
    excess: inside.excess + outside.excess + gained.1 - lost.1,
  }.is_bounded(high)
}

proof fn lower_keeps_up<First: Exact + Equal, Second: Exact + Equal>(
  items: [Item<First, Second>],
  low: Int,
  high: Int,
  at_low: [Pair<First, Second>],
  at_high: [Pair<First, Second>],
  region: [Pair<First, Second>],
) {
  require 1 <= low <= high, at_low.all_distinct(spot => spot), at_high.all_distinct(spot => spot)
  require every spot in at_low { spot.0.size == 0 }
  require every spot in at_high { spot.0.size == 0 }
  require is_closed(region, at_low), is_closed(region, at_high)
  require every place in region {
    at_low.has(place) == (unexplained_excess(items, at_low, place) >= low)
      and at_high.has(place) == (unexplained_excess(items, at_high, place) >= high)
  }

  decreases region.size

  claim surplus(items, region, at_low, at_high).is_bounded(high)

  if region.size > 0 {
    top = region[shallowest(region)]
    inside = region.filter(place => contains(top, place) and place.1.size > top.1.size)
    outside = region.filter(place => not contains(top, place))
    parts_add_up(items, at_low, region, top, inside, outside)
    parts_add_up(items, at_high, region, top, inside, outside)
    lower_keeps_up(items, low, high, at_low, at_high, inside)
    lower_keeps_up(items, low, high, at_low, at_high, outside)
    top_keeps_up(
      low,
      high,
      unexplained_excess(items, at_low, top),
      unexplained_excess(items, at_high, top),
      surplus(items, inside, at_low, at_high),
      surplus(items, outside, at_low, at_high),
    )
  } else {
    prove explained_in(items, region, at_low) == 0 and explained_in(items, region, at_high) == 0
  }
}

proof fn excess_is_difference<First: Key + Owned, Second: Key + Owned>(
  rows: [Row<First, Second>],
  reported: [Pair<First, Second>],
  place: Pair<First, Second>,
) {
  claim unexplained_excess(rows.map(row => (row.place, row.weight - row.expected)), reported, place)
    == unexplained_weight(rows, reported, place) - unexplained_expected(rows, reported, place)
}

// Each spot has an item. So its paths are no longer than a List can be, and it's one of the places
// that `are_the_first_round` ranges over. An importer's prover doesn't take that for granted.
proof fn spots_have_items<First: Key + Owned, Second: Key + Owned>(
  rows: [Row<First, Second>],
  threshold: Int,
  least_rise: Int,
  reported: [Pair<First, Second>],
) {
  require threshold >= 1, are_the_first_round(rows, threshold, least_rise, reported)
  claim every place in reported {
    any row in rows { contains(place, row.place) }
  }
}

proof fn higher_is_shorter<First: Key + Owned, Second: Key + Owned>(
  rows: [Row<First, Second>],
  low: Int,
  high: Int,
  at_low: [Pair<First, Second>],
  at_high: [Pair<First, Second>],
) {
  require have_one_path(rows), 1 <= low <= high
  require are_the_first_round(rows, low, 0, at_low), are_the_first_round(rows, high, 0, at_high)
  claim at_high.size <= at_low.size

  // Each threshold's rules apply to the other's places.
  spots_have_items(rows, low, 0, at_low)
  spots_have_items(rows, high, 0, at_high)

  // With no least rise, a place is reported just when its excess reaches the threshold.
  items = rows.map(row => (row.place, row.weight - row.expected))
  prove every place in at_low {
    at_high.has(place) == (unexplained_excess(items, at_high, place) >= high)
      and unexplained_excess(items, at_low, place) >= low
  } by {
    excess_is_difference(rows, at_low, place)
  }

  region = at_low + at_high
  lower_keeps_up(items, low, high, at_low, at_high, region)
  prove spots_in(region, at_low) == at_low.size and spots_in(region, at_high) == at_high.size
}

pub proof fn lower_is_too_long<First: Key + Owned, Second: Key + Owned>(
  rows: [Row<First, Second>],
  threshold: Int,
  max_lines: Int,
  passed: [Turn<First, Second>],
) {
  require have_one_path(rows)
  require threshold >= 1, are_the_passed_turns(rows, threshold, 0, passed), passed.size > max_lines
  claim every lower in 1..threshold + 1 { has_too_many_rises(rows, lower, 0, max_lines) } by {
    prove every other: List<Turn<First, Second>> {
      if are_the_passed_turns(rows, lower, 0, other) { other.size > max_lines }
    } by {
      (at_low, at_high) = (other.map(turn => turn.1), passed.map(turn => turn.1))
      passed_turns_are_first(rows, lower, 0, other, at_low)
      passed_turns_are_first(rows, threshold, 0, passed, at_high)
      higher_is_shorter(rows, lower, threshold, at_low, at_high)
    }
  }
}
