// Why a watch's running sums are the sums of its groups' uncharged items.

part of watch

proof fn nothing_is_under(weights: [Int], ids_of: [List<Size>]) {
  require every ids in ids_of { ids.size == 0 }
  claim every id: Int { weight_under(weights, ids_of, id) == 0 }
}

// `more` is `fewer`, except that one item has one more id. That adds its weight to just that id's
// sum.
proof fn one_id_moves(
  weights: [Int],
  fewer: [List<Size>],
  more: [List<Size>],
  item: Size,
  id: Size,
) {
  require are_weights(weights),
    item < weights.size,
    fewer.size == weights.size,
    more.size == weights.size
  require not fewer[item].has(id), more[item] == fewer[item] + [id]
  require every other, ids in fewer { other == item or more[other] == ids }
  claim every other: Int {
    weight_under(weights, more, other)
      == weight_under(weights, fewer, other) + if other == id { weights[item] } else { 0 }
  } by {
    sum_differs_at(
      range_list(0, weights.size),
      item,
      at => weight_if_under(weights, more, other, at),
      at => weight_if_under(weights, fewer, other, at),
    )
  }

  claim 0 <= weight_under(weights, fewer, id) and weight_under(weights, more, id) <= weights.sum()
}

proof fn sums_are_left(sums: Sums, trial: Trial, group: Group, charged_to: [Size?]) {
  require trial.weights.size <= max_list_size,
    are_groups_of(trial.weights, [group]),
    trial.baseline.is_for(trial.weights)
  require sums.is_right(trial), group.members_id < sums.weight.size
  require group.total < trial.threshold or sums.follows(group, charged_to)
  claim sums.shows_a_rise(trial, group) == trial.leaves_a_rise(group, charged_to)

  if group.total < trial.threshold {
    members_weigh_less(trial.baseline.expected, group.members)
    prove weight_left(trial.weights, group.members, charged_to) <= group.total
    prove weight_left(trial.baseline.expected, group.members, charged_to) >= 0
  } else {
    sum_of_members(
      group.members,
      trial.weights.size,
      item => weight_if_charged(trial.weights, charged_to, item, none),
    )
    sum_of_members(
      group.members,
      trial.weights.size,
      item => weight_if_charged(trial.baseline.expected, charged_to, item, none),
    )
    prove weight_under(trial.weights, sums.ids_of, group.members_id)
      == weight_left(trial.weights, group.members, charged_to)
    prove weight_under(trial.baseline.expected, sums.ids_of, group.members_id)
      == weight_left(trial.baseline.expected, group.members, charged_to)
  }
}
