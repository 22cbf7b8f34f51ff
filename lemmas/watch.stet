// Why a watch's running sums are the sums of its groups' uncharged items.

part of watch

proof fn nothing_is_under(weights: [Int], ids_of: [List<Size>]) {
  require every ids in ids_of { ids.size == 0 }
  claim every id: Int { weight_under(weights, ids_of, id) == 0 }
}

// `more` is `fewer`, except that one item has one more id. That adds its weight to just that id's
// sum.
proof fn one_id_moves(
  weights: [Int],
  fewer: [List<Size>],
  more: [List<Size>],
  item: Size,
  id: Size,
) {
  require are_weights(weights),
    item < weights.size,
    fewer.size == weights.size,
    more.size == weights.size
  require not fewer[item].has(id), more[item] == fewer[item] + [id]
  require every other, ids in fewer { other == item or more[other] == ids }
  claim every other: Int {
    weight_under(weights, more, other)
      == weight_under(weights, fewer, other) + if other == id { weights[item] } else { 0 }
  } by {
    sum_differs_at(
      range_list(0, weights.size),
      item,
      at => weight_if_under(weights, more, other, at),
      at => weight_if_under(weights, fewer, other, at),
    )
  }

  claim 0 <= weight_under(weights, fewer, id) and weight_under(weights, more, id) <= weights.sum()
}

proof fn sums_are_left(
  sums: Sums,
  weights: [Int],
  baseline: Baseline,
  group: Group,
  threshold: Int,
  charged_to: [Size?],
) {
  require weights.size <= 1 << 56, are_groups_of(weights, [group]), baseline.is_for(weights)
  require sums.is_right(weights, baseline), group.members_id < sums.weight.size
  require group.total < threshold or sums.follows(group, charged_to)
  claim sums.shows_a_rise(baseline, group, threshold)
    == leaves_a_rise(weights, baseline, group, threshold, charged_to)

  if group.total < threshold {
    members_weigh_less(baseline.expected, group.members)
    prove weight_left(weights, group.members, charged_to) <= group.total
    prove weight_left(baseline.expected, group.members, charged_to) >= 0
  } else {
    sum_of_members(
      group.members,
      weights.size,
      item => weight_if_charged(weights, charged_to, item, none),
    )
    sum_of_members(
      group.members,
      weights.size,
      item => weight_if_charged(baseline.expected, charged_to, item, none),
    )
    prove weight_under(weights, sums.ids_of, group.members_id)
      == weight_left(weights, group.members, charged_to)
    prove weight_under(baseline.expected, sums.ids_of, group.members_id)
      == weight_left(baseline.expected, group.members, charged_to)
  }
}
