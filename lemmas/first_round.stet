// Terms for just the first round against a baseline, which are no part of the promise. With one
// path or with nothing expected, one_round.stet shows that the first round is the whole report, and
// other lemmas then find these terms easier to work with.
//
// They belong to rules.stet only because programs may already import them from there.

part of rules

pub spec fn unexplained_expected<First: Owned, Second: Owned>(
  rows: [Row<First, Second>],
  reported: [Pair<First, Second>],
  place: Pair<First, Second>,
) -> Int {
  rows.sum(row => if row.is_unexplained(reported, place) { row.expected } else { 0 })
}

pub spec fn passes_its_turn<First: Owned, Second: Owned>(
  rows: [Row<First, Second>],
  threshold: Int,
  least_rise: Int,
  reported: [Pair<First, Second>],
  place: Pair<First, Second>,
) -> Bool {
  weight = unexplained_weight(rows, reported, place)
  stands_out(weight, unexplained_expected(rows, reported, place), threshold, least_rise)
}

// Of all the places that there could be, `reported` has just those that pass their turns in the
// first round, once each.
internal spec fn are_the_first_round<First: Key + Owned, Second: Key + Owned>(
  rows: [Row<First, Second>],
  threshold: Int,
  least_rise: Int,
  reported: [Pair<First, Second>],
) -> Bool {
  reported.all_distinct(place => place)
    and (every place in reported {
      passes_its_turn(rows, threshold, least_rise, reported, place)
    })
    and every place: Pair<First, Second> {
      reported.has(place) or not passes_its_turn(rows, threshold, least_rise, reported, place)
    }
}

// The public name of that, from before there were rounds. For a whole report, use
// `are_the_rises_of_all_rounds`.
pub spec fn are_the_rises<First: Key + Owned, Second: Key + Owned>(
  rows: [Row<First, Second>],
  threshold: Int,
  least_rise: Int,
  reported: [Pair<First, Second>],
) -> Bool {
  are_the_first_round(rows, threshold, least_rise, reported)
}
