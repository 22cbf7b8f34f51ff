// The limits on weights and lists, the total of the weights, and terms for claims about lists of
// item numbers.

// Weights have to add up to less than this, so that some threshold is above their total.
pub const total_limit = Int.max_value()

// No List is longer than this. An importer's prover doesn't take that for granted in a lemma, so a
// lemma that needs it has to require it.
pub const max_list_size = 1 << 56

// This is a loop, since an importer that says `must not panic` can't always rule out an overflow
// inside `sum`.
internal fn total_of(weights: [Int]) -> Int {
  proved require are_weights(weights)
  claim never panics
  claim result == weights.sum()

  // No running total can overflow.
  proof running_totals_fit(weights)
  var total = 0
  for _at, weight in weights {
    // The gate can work this out, but an importer's prover can't be relied on to.
    invariant total == weights[.._at].sum()

    // The next total is in range too.
    prove 0 <= weights[.._at + 1].sum() <= weights.sum()
    total += weight
  }

  total
}

pub spec fn are_different_items(items: [Size], count: Int) -> Bool {
  items.all_distinct(item => item) and every item in items { item < count }
}

pub spec fn weight_of(weights: [Int], items: [Size]) -> Int {
  items.sum(item => weights.get(item) else 0)
}

// The items all have the same label. With no labels, any items do.
pub spec fn are_alike(labels: [Size], items: [Size]) -> Bool {
  every a in items {
    every b in items { labels.get(a) == labels.get(b) }
  }
}

// The weight of all the items that pass a test.
pub spec fn weight_where(weights: [Int], test: fn(Int) -> Bool) -> Int {
  range_list(0, weights.size).sum(item => if test(item) { weights[item] } else { 0 })
}

// A sum over some of the items is a sum over all of them, in which the others count for nothing.
pub proof fn sum_of_members(members: [Size], count: Size, term: fn(Int) -> Int) {
  require are_different_items(members, count)
  decreases members.size
  claim members.sum(item => term(item))
    == range_list(0, count).sum(item => if members.has(item) { term(item) } else { 0 })

  if members.last() is some(last) {
    rest = members[..members.size - 1]
    sum_of_members(rest, count, term)
    sum_differs_at(
      range_list(0, count),
      last,
      item => if members.has(item) { term(item) } else { 0 },
      item => if rest.has(item) { term(item) } else { 0 },
    )
  }
}

pub proof fn sum_by_position<T: Exact>(values: [T], term: fn(T) -> Int) {
  claim values.sum(term) == range_list(0, values.size).sum(at => term(values[at]))
}

// No weight is negative, and no sum of them can overflow.
pub spec fn are_weights(weights: [Int]) -> Bool {
  (every weight in weights { weight >= 0 }) and weights.sum() < total_limit
}

pub proof fn members_weigh_less(weights: [Int], members: [Size]) {
  require weights.size <= max_list_size
  require are_weights(weights), are_different_items(members, weights.size)
  claim 0 <= weight_of(weights, members) <= weights.sum()

  sum_of_members(members, weights.size, item => weights.get(item) else 0)
}

proof fn running_totals_fit(weights: [Int]) {
  require are_weights(weights)
  claim every count in 0..weights.size + 1 { 0 <= weights[..count].sum() <= weights.sum() }
}
