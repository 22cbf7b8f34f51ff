// Why the paths that start alike are side by side once their codes are sorted, and why
// `heavy_branches` finds each such run by comparing only neighbors.

part of paths

proof fn codes_match_steps<Step: Key + Copy + Owned>(paths: Paths<Step>, a: Size, b: Size) {
  require a < paths.item_count(), b < paths.item_count()
  claim paths.codes_of(a).size == paths.path(a).size
    and paths.codes_of(b).size == paths.path(b).size
  claim every i in 0..min(paths.path(a).size, paths.path(b).size) {
    (paths.codes_of(a)[i] == paths.codes_of(b)[i]) == (paths.path(a)[i] == paths.path(b)[i])
  }
}

proof fn codes_are_ordered(keyed: [Keyed]) {
  claim is_strict_weak_order(keyed, (a, b) => precedes(a.codes, b.codes))
}

proof fn between_lies_in<Step: Key + Copy + Owned>(
  paths: Paths<Step>,
  items: [Size],
  prefix: [Step],
  low: Int,
  middle: Int,
  high: Int,
) {
  require paths.is_sorted(items), 0 <= low <= middle <= high < items.size
  require paths.lies_in(items[low], prefix), paths.lies_in(items[high], prefix)
  claim paths.lies_in(items[middle], prefix)

  (a, b, c) = (items[low], items[middle], items[high])
  codes_match_steps(paths, a, c)
}

// How many steps an item shares with the one before it, or -1 at either end of the list.
spec fn Paths.link(self, items: [Size], at: Int) -> Int {
  opaque

  claim result >= -1 and (result >= 0) == (0 < at < items.size)
  claim if result >= 0 { @part_at(items[at - 1], items[at], result) }

  if 0 < at < items.size { shared_size(@path(items[at - 1]), @path(items[at])) } else { -1 }
}

// The items at start..end of a list, as a place of some depth.
spec data Run { depth: Int, start: Int, end: Int }

spec fn Branch.run(self) -> Run { Run { depth: @depth, start: @start, end: @end } }

// The items at start..=last share `depth` steps, and the one before them doesn't.
spec fn Paths.runs_from(self, items: [Size], depth: Int, start: Int, last: Int) -> Bool {
  0 <= start <= last < items.size
    and 0 <= depth <= @path(items[last]).size
    and @link(items, start) < depth
    and every at in start + 1..last + 1 { @link(items, at) >= depth }
}

spec fn Paths.is_open(
  self,
  items: [Size],
  weights: [Int],
  opening: Opening,
  depth: Int,
  at: Int,
) -> Bool {
  @runs_from(items, depth, opening.start, at)
    and opening.weight_before == weight_of(weights, items[..opening.start])
}

spec fn Paths.is_run(self, items: [Size], run: Run) -> Bool {
  @runs_from(items, run.depth, run.start, run.end - 1) and @link(items, run.end) < run.depth
}

spec fn Paths.is_heavy(self, items: [Size], weights: [Int], threshold: Int, run: Run) -> Bool {
  @is_run(items, run) and weight_of(weights, items[run.start..run.end]) >= threshold
}

spec fn is_listed(items: [Size], labels: [Size], branches: [Branch], run: Run) -> Bool {
  any branch in branches {
    branch.depth >= run.depth
      and branch.start == run.start
      and branch.end == run.end
      and (branch.depth == run.depth or branch.is_alike(items, labels))
  }
}

// If one item of a run lies in a prefix of its depth, they all do, and no others.
proof fn run_has_prefix<Step: Key + Copy + Owned>(
  paths: Paths<Step>,
  items: [Size],
  run: Run,
  prefix: [Step],
  member: Int,
) {
  require paths.is_sorted(items), paths.is_run(items, run), prefix.size == run.depth
  require run.start <= member < run.end, paths.lies_in(items[member], prefix)
  claim every at, item in items { (run.start <= at < run.end) == paths.lies_in(item, prefix) }

  prove every at in run.start..run.end {
    paths.lies_in(items[at], prefix) == paths.lies_in(items[run.start], prefix)
  }

  prove every at in 0..run.start { not paths.lies_in(items[at], prefix) } by {
    between_lies_in(paths, items, prefix, at, run.start - 1, run.start)
  }

  prove every at in run.end..items.size { not paths.lies_in(items[at], prefix) } by {
    between_lies_in(paths, items, prefix, member, run.end, at)
  }
}

proof fn run_is_whole<Step: Key + Copy + Owned>(paths: Paths<Step>, items: [Size], run: Run) {
  require paths.is_sorted(items), paths.is_run(items, run)
  claim run.depth <= paths.path(items[run.start]).size
  claim every at, item in items {
    (run.start <= at < run.end) == paths.lies_in(item, paths.path(items[run.start])[..run.depth])
  }

  run_has_prefix(paths, items, run, paths.path(items[run.start])[..run.depth], run.start)
}

proof fn heavy_prefix_is_listed<Step: Key + Copy + Owned>(
  paths: Paths<Step>,
  items: [Size],
  weights: [Int],
  labels: [Size],
  threshold: Int,
  branches: [Branch],
  prefix: [Step],
) {
  require threshold >= 1, paths.is_sorted(items)
  require every run: Run {
    if paths.is_heavy(items, weights, threshold, run) { is_listed(items, labels, branches, run) }
  }

  claim if paths.weight_in(items, weights, prefix) >= threshold {
    any branch in branches { paths.stands_for(items, labels, branch, prefix) }
  }

  if items.find_where(item => paths.lies_in(item, prefix)) is some(start)
      and items.find_last_where(item => paths.lies_in(item, prefix)) is some(last) {
    run = Run { depth: prefix.size, start, end: last + 1 }
    prove every at in start..last + 1 { paths.lies_in(items[at], prefix) } by {
      between_lies_in(paths, items, prefix, start, at, last)
    }

    prove paths.is_run(items, run)

    // None of the prefix's weight comes before the run.
    prove paths.weight_in(items[..start], weights, prefix) == 0

    // None comes after it.
    prove paths.weight_in(items[run.end..], weights, prefix) == 0
    prove paths.weight_in(items[start..run.end], weights, prefix)
      == weight_of(weights, items[start..run.end])
  }
}
