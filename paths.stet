// Holds each item's path in one hierarchy, and finds the items that share the start of a path.

part lemmas/paths

import ./items { are_alike, are_different_items, are_weights, members_weigh_less, weight_of }

// Each different step is stored once, and a path is a run of codes, which are positions in `steps`.
pub type Paths<Step: Key + Copy + Owned> {
  steps: Map<Step, ()>,
  codes: List<Size>,
  // The path of item i is codes[bounds[i]..bounds[i + 1]].
  bounds: List<Size>,
  // The paths as they were given, which only proofs can read.
  pushed: ProofOnly<List<Pushed<Step>>>,
}
  claim @bounds.size == @pushed.size + 1 and @bounds[@pushed.size] == @codes.size
  claim every code in @codes { code < @steps.size }
  claim every item, path in @pushed {
    @bounds[item] + path.steps.size == @bounds[item + 1] <= @codes.size
      and every i, step in path.steps { @steps.key_at(@codes[@bounds[item] + i]) == step }
  }

// In a bare list, a proof wouldn't know that a step such as a Text is a valid one.
data Pushed<Step: Owned> { steps: List<Step> }

// The items at start..end of a list, which are all those that share their first `depth` steps.
pub data Branch { depth: Size, start: Size, end: Size, total: Int }

// Where a branch that hasn't ended yet began.
data Opening { start: Size, weight_before: Int }

// An item with its path's codes, to be sorted by them. Sorting bare items would put the lookup of
// their codes in the closure of `sort_with`, where an importer that says `must not panic` can't
// rule out its guards.
data Keyed { item: Size, codes: [Size] }

internal fn Paths.new() -> Paths<Step> {
  claim result.item_count() == 0

  Paths { steps: Map(), codes: [], bounds: [0], pushed: proof_only([]) }
}

// Adds the path of the next item. Items are numbered from 0.
internal fn Paths.push(edit self, path: [Step]) {
  claim @item_count() == (old self).item_count() + 1
  claim @path((old self).item_count()) == path
  claim every item in 0..(old self).item_count() { @path(item) == (old self).path(item) }

  for step in path { @codes.push(@steps.position_or_insert(step, ())) }

  @bounds.push(@codes.size)
  @pushed = proof_only(@pushed + [Pushed { steps: path }])
}

internal fn Paths.are_all_empty(self) -> Bool {
  claim if result {
    every item in 0..@item_count() { @path(item).size == 0 }
  }

  @codes.is_empty()
}

// Returns the first `depth` steps of an item's path.
internal fn Paths.prefix(self, item: Size, depth: Size) -> List<Step> {
  proved require item < @item_count() and depth <= @path(item).size
  claim never panics
  claim result == @path(item)[..depth]

  @coded(item)[..depth].map(code => copy @steps.key_at(code))
}

// Returns all the items, in an order where those that share the start of a path are side by side.
internal fn Paths.sorted_items(self) -> List<Size> {
  claim are_different_items(result, @item_count()) and @is_sorted(result)
  claim every item in 0..@item_count() { result.has(item) }

  var keyed = List<Keyed>()
  for item in 0..@bounds.size - 1 {
    invariant keyed.size == item
    invariant every at, each in keyed { each.item == at and each.codes == @codes_of(at) }

    keyed.push(Keyed { item, codes: @coded(item) })
  }

  proof codes_are_ordered(keyed)
  keyed.sort_with((a, b) => a.codes < b.codes)
  keyed.map(each => each.item)
}

// Labels each item with the first item that has the same path, both here and in `others`.
internal fn Paths.labels<Step: Key + Copy + Owned, Other: Key + Copy + Owned>(
  self,
  others: Paths<Other>,
) -> List<Size> {
  proved require others.item_count() == @item_count()
  claim never panics
  claim result.size == @item_count()
  claim every item, label in result {
    @path(label) == @path(item) and others.path(label) == others.path(item)
  }

  var first_with = Map<([Size], [Size]), Size>(), labels = List<Size>()
  for item in 0..@bounds.size - 1 {
    invariant labels.size == item
    invariant every key, first in first_with {
      first < item and key.0 == @codes_of(first) and key.1 == others.codes_of(first)
    }

    first: Size = first_with.get_or_insert((@coded(item), others.coded(item)), item)
    proof codes_match_steps(self, first, item)
    labels.push(first)
  }

  labels
}

// Returns the branches among `items` that weigh at least `threshold`. The items have to be in the
// order that `sorted_items` gives.
//
// A branch that has just the same items as a deeper one is left out, unless they have different
// labels. `labels` may be empty.
internal fn Paths.heavy_branches(
  self,
  items: [Size],
  weights: [Int],
  labels: [Size],
  threshold: Int,
) -> List<Branch> {
  proved require threshold >= 1 and @is_sorted(items)
  proved require are_weights(weights) and are_different_items(items, weights.size)
  claim never panics
  claim @are_heavy_branches(result, items, weights, labels, threshold)

  // `open` has one entry for each depth of the previous item's path, counting 0.
  var branches = List<Branch>(), open = List<Opening>(), weight_before = 0
  for at, item in items {
    invariant weight_before == weight_of(weights, items[..at]) and open.size == @link(items, at) + 1
    invariant every depth, opening in open { @is_open(items, weights, opening, depth, at) }
    invariant every branch in branches {
      branch.is_slice_of(items, weights) and @is_run(items, branch.run())
    }

    invariant every run: Run {
      if @is_heavy(items, weights, threshold, run) and run.end <= at {
        is_listed(items, labels, branches, run)
      }
    }

    open.grow_to(@coded(item).size + 1, Opening { start: at, weight_before })
    proof members_weigh_less(weights, items[..at + 1])
    weight_before += weights[item]

    end = at + 1
    staying_open = if end < items.size { @shared_depth(item, items[end]) + 1 } else { 0 }
    prove open.size == @path(item).size + 1
    prove staying_open == @link(items, end) + 1

    var deeper_start = end, is_mixed = false
    for depth in reverse staying_open..open.size {
      invariant deeper_start == if depth < open.size { open[depth].start } else { end }
      invariant if weight_of(weights, items[deeper_start..end]) >= threshold and not is_mixed {
        are_alike(labels, items[deeper_start..end])
      }

      invariant every run: Run {
        if @is_heavy(items, weights, threshold, run)
            and (run.end < end or (run.end == end and run.depth >= depth)) {
          is_listed(items, labels, branches, run)
        }
      }

      start = open[depth].start
      total = weight_before - open[depth].weight_before
      prove @is_run(items, Run { depth, start, end })
      prove total == weight_of(weights, items[start..end])

      // A run that's left out has the items of a deeper one, which stands for it.
      prove if start == deeper_start and total >= threshold {
        @is_heavy(items, weights, threshold, Run { depth: depth + 1, start, end })
      }

      if total >= threshold {
        is_new = start < deeper_start
        if is_new { is_mixed = has_different_labels(items[start..end], labels) }
        if is_new or is_mixed { branches.push(Branch { depth, start, end, total }) }
      }

      prove if total >= threshold {
        is_listed(items, labels, branches, Run { depth, start, end })
      }

      deeper_start = start
    }

    open.truncate(staying_open)
  }

  prove every branch in branches { @is_whole(items, branch) } by {
    run_is_whole(self, items, branch.run())
  }

  prove every prefix: List<Step> {
    if @weight_in(items, weights, prefix) >= threshold {
      any branch in branches { @stands_for(items, labels, branch, prefix) }
    }
  } by {
    heavy_prefix_is_listed(self, items, weights, labels, threshold, branches, prefix)
  }

  branches
}

fn has_different_labels(items: [Size], labels: [Size]) -> Bool {
  claim never panics
  claim result == not are_alike(labels, items)

  not labels.is_empty() and items.any(item => labels.get(item) != labels.get(items[0]))
}

fn Paths.coded(self, item: Size) -> [Size] {
  proved require item < @item_count()
  claim result == @codes_of(item)

  @codes[@bounds[item]..@bounds[item + 1]]
}

fn Paths.shared_depth(self, a: Size, b: Size) -> Size {
  proved require a < @item_count() and b < @item_count()
  claim @part_at(a, b, result)

  depth = @coded(a).common_prefix(@coded(b)).size
  proof codes_match_steps(self, a, b)
  depth
}

// The claims above are written in these terms.

pub spec fn Paths.item_count(self) -> Int { @pushed.size }

// The steps that were pushed for an item.
pub spec fn Paths.path(self, item: Int) -> [Step] {
  if 0 <= item < @pushed.size { @pushed[item].steps } else { [] }
}

spec fn Paths.codes_of(self, item: Int) -> [Size] {
  if 0 <= item < @pushed.size { @codes[@bounds[item]..@bounds[item + 1]] } else { [] }
}

pub spec fn Paths.lies_in(self, item: Int, prefix: [Step]) -> Bool {
  prefix.is_prefix_of(@path(item))
}

// Two items' paths share this many steps, and no more.
spec fn Paths.part_at(self, a: Int, b: Int, depth: Int) -> Bool {
  shorter = min(@path(a).size, @path(b).size)
  0 <= depth <= shorter
    and @path(a)[..depth] == @path(b)[..depth]
    and (depth == shorter or @path(a)[depth] != @path(b)[depth])
}

// The items are in the order that `sorted_items` gives.
pub spec fn Paths.is_sorted(self, items: [Size]) -> Bool {
  (every item in items { item < @item_count() }) and items.sorted((a, b) => @sorts_before(a, b))
}

pub spec fn Paths.sorts_before(self, a: Size, b: Size) -> Bool {
  a < @item_count() and b < @item_count() and precedes(@codes_of(a), @codes_of(b))
}

// Each branch is whole, and no heavy one is missed.
pub spec fn Paths.are_heavy_branches(
  self,
  branches: [Branch],
  items: [Size],
  weights: [Int],
  labels: [Size],
  threshold: Int,
) -> Bool {
  (every branch in branches {
    branch.is_slice_of(items, weights) and @is_whole(items, branch)
  })
    and every prefix: List<Step> {
      if @weight_in(items, weights, prefix) >= threshold {
        any branch in branches { @stands_for(items, labels, branch, prefix) }
      }
    }
}

pub spec fn Branch.is_slice_of(self, items: [Size], weights: [Int]) -> Bool {
  @start < @end <= items.size and @total == weight_of(weights, items[@start..@end])
}

// The start of a path that a branch's items share.
pub spec fn Paths.prefix_of(self, items: [Size], branch: Branch) -> [Step] {
  @path(items.get(branch.start) else 0).first_items(branch.depth)
}

// The branch has just those of `items` that lie in its prefix.
pub spec fn Paths.is_whole(self, items: [Size], branch: Branch) -> Bool {
  @prefix_of(items, branch).size == branch.depth and every at, item in items {
    (branch.start <= at < branch.end) == @lies_in(item, @prefix_of(items, branch))
  }
}

// The branch has all of `items` that lie in the prefix. It's as deep as the prefix, or is deeper
// and has items that are all alike.
pub spec fn Paths.stands_for(
  self,
  items: [Size],
  labels: [Size],
  branch: Branch,
  prefix: [Step],
) -> Bool {
  branch.depth >= prefix.size
    and (branch.depth == prefix.size or branch.is_alike(items, labels))
    and every at, item in items {
      if @lies_in(item, prefix) { branch.start <= at < branch.end }
    }
}

pub spec fn Branch.is_alike(self, items: [Size], labels: [Size]) -> Bool {
  @start <= @end <= items.size and are_alike(labels, items[@start..@end])
}

pub spec fn Paths.weight_in(self, items: [Size], weights: [Int], prefix: [Step]) -> Int {
  items.sum(item => if @lies_in(item, prefix) { weights.get(item) else 0 } else { 0 })
}

// How many steps two paths start with in common.
spec fn shared_size<T: Exact + Equal>(a: [T], b: [T]) -> Int {
  opaque

  claim 0 <= result <= min(a.size, b.size) and a[..result] == b[..result]
  claim result == min(a.size, b.size) or a[result] != b[result]

  shorter = min(a.size, b.size)
  range_list(0, shorter).find_where(at => a[at] != b[at]) else shorter
}

// What `a < b` says.
spec fn precedes(a: [Size], b: [Size]) -> Bool {
  at = shared_size(a, b)
  at < b.size and (at == a.size or a[at] < b[at])
}
