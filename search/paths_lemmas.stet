// Why the paths that start alike are side by side once their codes are sorted.

part of paths

proof fn codes_match_steps<Step: Key + Copy + Owned>(paths: Paths<Step>, a: Size, b: Size) {
  require a < paths.item_count(), b < paths.item_count()
  claim paths.coded(a).size == paths.path(a).size and paths.coded(b).size == paths.path(b).size
  claim every i in 0..min(paths.path(a).size, paths.path(b).size) {
    (paths.coded(a)[i] == paths.coded(b)[i]) == (paths.path(a)[i] == paths.path(b)[i])
  }
}

proof fn codes_are_ordered<Step: Key + Copy + Owned>(paths: Paths<Step>, items: [Size]) {
  require every item in items { item < paths.item_count() }
  claim is_strict_weak_order(items, (a, b) => paths.coded(a) < paths.coded(b))
}

// A list that sorts between two others starts as they both do.
proof fn between_shares_start(a: [Size], b: [Size], c: [Size], depth: Int) {
  require a.size <= 1 << 48, b.size <= 1 << 48, c.size <= 1 << 48
  require not (b < a), not (c < b)
  require 0 <= depth <= min(a.size, c.size), a[..depth] == c[..depth]
  decreases depth
  claim depth <= b.size and a[..depth] == b[..depth]

  if depth > 0 { between_shares_start(a, b, c, depth - 1) }
}

pub proof fn between_lies_in<Step: Key + Copy + Owned>(
  paths: Paths<Step>,
  items: [Size],
  prefix: [Step],
  low: Int,
  middle: Int,
  high: Int,
) {
  require paths.is_sorted(items), 0 <= low <= middle <= high < items.size
  require paths.lies_in(items[low], prefix), paths.lies_in(items[high], prefix)
  claim paths.lies_in(items[middle], prefix)

  (a, b, c) = (items[low], items[middle], items[high])
  codes_match_steps(paths, a, c)
  codes_match_steps(paths, a, b)
  between_shares_start(paths.coded(a), paths.coded(b), paths.coded(c), prefix.size)
}
