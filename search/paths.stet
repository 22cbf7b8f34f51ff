// Holds each item's path in one hierarchy, and finds the items that share the start of a path.

part paths_lemmas

import ./items { are_different_items, weight_of }

// Each different step is stored once, and a path is a run of codes, which are positions in `steps`.
pub type Paths<Step: Key + Copy + Owned> {
  steps: Map<Step, ()>,
  codes: List<Size>,
  // The path of item i is codes[bounds[i]..bounds[i + 1]].
  bounds: List<Size>,
  // The paths as they were given, which only proofs can read.
  pushed: ProofOnly<List<Pushed<Step>>>,
}
  claim @bounds.size == @pushed.size + 1 and @bounds[@pushed.size] == @codes.size
  claim every code in @codes { code < @steps.size }
  claim every item, path in @pushed {
    @bounds[item] + path.steps.size == @bounds[item + 1] <= @codes.size
      and every i, step in path.steps { @steps.key_at(@codes[@bounds[item] + i]) == step }
  }

// In a bare list, a proof wouldn't know that a step such as a Text is a valid one.
data Pushed<Step: Owned> { steps: List<Step> }

// The items at start..end of a list, which are all those that share their first `depth` steps.
pub data Branch { depth: Size, start: Size, end: Size, total: Int }

// Where a branch that hasn't ended yet began.
data Opening { start: Size, weight_before: Int }

pub fn Paths.new() -> Paths<Step> {
  claim result.item_count() == 0

  Paths { steps: Map(), codes: [], bounds: [0], pushed: proof_only([]) }
}

pub fn Paths.item_count(self) -> Int { @bounds.size - 1 }

// Adds the path of the next item. Items are numbered from 0.
pub fn Paths.push(edit self, path: [Step]) {
  claim @item_count() == (old self).item_count() + 1
  claim @path((old self).item_count()) == path
  claim every item in 0..(old self).item_count() { @path(item) == (old self).path(item) }

  spec before = old self
  for at, step in path {
    invariant @codes.size == before.codes.size + at and @codes[..before.codes.size] == before.codes
    invariant every code in @codes { code < @steps.size }
    invariant @steps.size >= before.steps.size
    invariant every code in 0..before.steps.size {
      @steps.key_at(code) == before.steps.key_at(code)
    }

    invariant every i in 0..at { @steps.key_at(@codes[before.codes.size + i]) == path[i] }

    @codes.push(@steps.position_or_insert(step, ()))
  }

  @bounds.push(@codes.size)
  @pushed = proof_only(@pushed + [Pushed { steps: path }])
}

// Returns the first `depth` steps of an item's path.
pub fn Paths.prefix(self, item: Size, depth: Size) -> List<Step> {
  claim depth <= @path(item).size and result == @path(item)[..depth]

  @coded(item)[..depth].map(code => copy @steps.key_at(code))
}

// Returns all the items, in an order where those that share the start of a path are side by side.
pub fn Paths.sorted_items(self) -> List<Size> {
  claim are_different_items(result, @item_count()) and @is_sorted(result)
  claim every item in 0..@item_count() { result.has(item) }

  var items = List<Size>.filled_by(@item_count(), item => item)
  proof codes_are_ordered(self, items)
  items.sort_with((a, b) => @coded(a) < @coded(b))
  items
}

// Returns the branches among `items` that weigh at least `threshold`. The items have to be in the
// order that `sorted_items` gives.
//
// A branch that has just the same items as a deeper one is left out. By its turn, those items have
// either been charged or been found too light, so it could never be reported.
pub fn Paths.heavy_branches(self, items: [Size], weights: [Int], threshold: Int) -> List<Branch> {
  claim every branch in result { branch.is_slice_of(items, weights) }

  // `open` has one entry for each depth of the previous item's path, counting 0.
  var branches = List<Branch>(), open = List<Opening>(), weight_before = 0
  for at, item in items {
    invariant weight_before == weight_of(weights, items[..at])
    invariant every opening in open {
      opening.start <= at and opening.weight_before == weight_of(weights, items[..opening.start])
    }

    invariant every branch in branches { branch.is_slice_of(items, weights) }

    open.grow_to(@coded(item).size + 1, Opening { start: at, weight_before })
    weight_before += weights[item]

    end = at + 1
    staying_open = if end < items.size { @shared_depth(item, items[end]) + 1 } else { 0 }
    var deeper_start = end
    for depth in reverse staying_open..open.size {
      start = open[depth].start
      total = weight_before - open[depth].weight_before
      if start < deeper_start and total >= threshold {
        branches.push(Branch { depth, start, end, total })
      }

      deeper_start = start
    }

    open.truncate(staying_open)
  }

  branches
}

fn Paths.coded(self, item: Size) -> [Size] { @codes[@bounds[item]..@bounds[item + 1]] }

fn Paths.shared_depth(self, a: Size, b: Size) -> Size {
  claim result <= min(@path(a).size, @path(b).size) and @path(a)[..result] == @path(b)[..result]
  claim result == min(@path(a).size, @path(b).size) or @path(a)[result] != @path(b)[result]

  depth = @coded(a).common_prefix(@coded(b)).size
  proof codes_match_steps(self, a, b)
  depth
}

// The claims above are written in these terms.

// The steps that were pushed for an item.
pub spec fn Paths.path(self, item: Int) -> [Step] {
  if 0 <= item < @pushed.size { @pushed[item].steps } else { [] }
}

pub spec fn Paths.lies_in(self, item: Int, prefix: [Step]) -> Bool {
  prefix.is_prefix_of(@path(item))
}

// The items are in the order that `sorted_items` gives.
pub spec fn Paths.is_sorted(self, items: [Size]) -> Bool {
  (every item in items { item < @item_count() }) and items.sorted((a, b) => @sorts_before(a, b))
}

pub spec fn Paths.sorts_before(self, a: Size, b: Size) -> Bool {
  a < @item_count() and b < @item_count() and @coded(a) < @coded(b)
}

pub spec fn Branch.is_slice_of(self, items: [Size], weights: [Int]) -> Bool {
  @start < @end <= items.size and @total == weight_of(weights, items[@start..@end])
}
