// Records which line of a report each item is charged to. Which groups get a line is decided
// elsewhere.

part lemmas/charges

import ./groups { Group }
import ./items {
  are_different_items, are_weights, max_list_size, members_weigh_less, sum_of_members, weight_of,
}

// A group that's reported, by its round and its position among the groups, and the weight that was
// charged to it.
pub data Line { round: Size, position: Size, own: Int }

// `charged_to` has each item's position in `lines`, or none if the item is in the remainder.
pub data Charges { lines: List<Line>, charged_to: List<Size?>, remainder: Int }

// How much of some weight went to each line, and to the remainder.
pub data Tally { own: List<Int>, remainder: Int }

// Adds a line, and charges it with those of `members` that are still uncharged.
internal fn Charges.add_line(
  edit self,
  weights: [Int],
  members: [Size],
  round: Size,
  position: Size,
) {
  proved require @is_balanced(weights) and are_different_items(members, weights.size)
  proved require are_weights(weights)

  spec before = old @charged_to
  claim never panics
  claim @is_balanced(weights)
  claim @lines.size == old @lines.size + 1 and @lines[..old @lines.size] == old @lines
  claim @lines[old @lines.size].round == round and @lines[old @lines.size].position == position
  claim @lines[old @lines.size].own == weight_left(weights, members, old @charged_to)
  claim @remainder == old @remainder - @lines[old @lines.size].own
  claim @lines.sum(line => line.own) + @remainder
    == (old @lines).sum(line => line.own) + old @remainder
  claim every item, line in old @charged_to {
    @charged_to[item]
      == if line is none and members.has(item) { some(old @lines.size) } else { line }
  }

  var own = 0
  for at, item in members {
    invariant @charged_to.size == before.size and own == weight_left(weights, members[..at], before)
    invariant every other, line in before {
      @charged_to[other]
        == if line is none and members[..at].has(other) { some(@lines.size) } else { line }
    }

    invariant weight_charged(weights, @charged_to, none) == @remainder - own
    invariant weight_charged(weights, @charged_to, @lines.size) == own

    if @charged_to[item] is not none { continue }
    proof one_item_moves(weights, @charged_to, item, @lines.size)
    @charged_to[item] = @lines.size
    proof members_weigh_less(weights, members[..at + 1])
    prove weight_left(weights, members[..at + 1], before) <= weight_of(weights, members[..at + 1])
    own += weights[item]
  }

  proof charges_are_not_negative(weights, @charged_to)
  @lines.push(Line { round, position, own })
  @remainder -= own
}

// Adds up other weights of the same items, just as the items were charged. It's apart from
// `charge`, which runs for each threshold that's tried.
internal fn Charges.tally(self, weights: [Int]) -> Tally {
  proved require @charged_to.size == weights.size and are_weights(weights)
  proved require every line in @charged_to {
    if line is some(at) { at < @lines.size }
  }

  claim never panics
  claim result.own.size == @lines.size and result.own.sum() + result.remainder == weights.sum()
  claim every at, own in result.own { own == weight_charged(weights, @charged_to, at) }
  claim result.remainder == weight_charged(weights, @charged_to, none)

  var own = List.filled(@lines.size, 0), remainder = 0
  for item, weight in weights {
    invariant own.size == @lines.size and own.sum() + remainder == weights[..item].sum()
    invariant every at, sum in own {
      0 <= sum <= weights[..item].sum()
        and sum
          == range_list(0, item).sum(done => weight_if_charged(weights, @charged_to, done, at))
    }

    invariant 0 <= remainder <= weights[..item].sum()
      and remainder
        == range_list(0, item).sum(done => weight_if_charged(weights, @charged_to, done, none))

    match @charged_to[item] {
      some(at) => own[at] += weight
      none => remainder += weight
    }
  }

  Tally { own, remainder }
}

// The claims here, and those about the rounds, are written in these terms.

// The weight of those of `items` that aren't charged to any line.
pub spec fn weight_left(weights: [Int], items: [Size], charged_to: [Size?]) -> Int {
  items.sum(item => weight_if_charged(weights, charged_to, item, none))
}

// The weight of all the items that are charged to a line, or with none, to the remainder.
pub spec fn weight_charged(weights: [Int], charged_to: [Size?], line: Int?) -> Int {
  range_list(0, weights.size).sum(item => weight_if_charged(weights, charged_to, item, line))
}

// An item's weight if it's charged to this line, and otherwise 0.
pub spec fn weight_if_charged(weights: [Int], charged_to: [Size?], item: Int, line: Int?) -> Int {
  if 0 <= item < min(weights.size, charged_to.size) and charged_to[item] == line {
    weights[item]
  } else {
    0
  }
}

// Each item is charged to one line or to the remainder, which each weigh just what's charged to
// them.
pub spec fn Charges.is_balanced(self, weights: [Int]) -> Bool {
  @charged_to.size == weights.size
    and (every line in @charged_to {
      if line is some(at) { at < @lines.size }
    })
    and (every at, line in @lines { line.own == weight_charged(weights, @charged_to, at) })
    and @remainder == weight_charged(weights, @charged_to, none)
}

// No item is charged to a group that it isn't in.
pub spec fn Charges.keeps_to_members(self, groups: [Group]) -> Bool {
  every item in 0..@charged_to.size {
    if @line_of(item) is some(line) {
      line.position < groups.size and groups[line.position].members.has(item)
    }
  }
}

// Lines are in the order of their turns, and none leaves a member for a later one.
pub spec fn Charges.takes_turns(self, groups: [Group]) -> Bool {
  @lines.strictly_sorted((a, b) => a.is_before(b.round, b.position)) and every at, line in @lines {
    line.round <= at
      and line.position < groups.size
      and every item in groups[line.position].members {
        item < @charged_to.size and @charged_to[item] is some(taken) and taken <= at
      }
  }
}

pub spec fn Line.is_before(self, round: Int, position: Int) -> Bool {
  @round < round or (@round == round and @position < position)
}

// The weight of the members that go to a later turn than this one, or to the remainder.
pub spec fn Charges.weight_left_after(
  self,
  weights: [Int],
  members: [Size],
  round: Int,
  position: Int,
) -> Int {
  members.sum(item => if @is_charged_by(item, round, position) {
    0
  } else {
    weights.get(item) else 0
  })
}

// The item is charged at this turn, or at an earlier one.
pub spec fn Charges.is_charged_by(self, item: Int, round: Int, position: Int) -> Bool {
  @line_of(item) is some(line) and line.is_before(round, position + 1)
}

// The line that an item is charged to.
pub spec fn Charges.line_of(self, item: Int) -> Line? {
  if 0 <= item < @charged_to.size and @charged_to[item] is some(at) and at < @lines.size {
    some(@lines[at])
  } else {
    none
  }
}
