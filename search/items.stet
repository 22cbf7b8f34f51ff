// Terms for claims about lists of item numbers.

pub spec fn are_different_items(items: [Size], count: Int) -> Bool {
  items.all_distinct(item => item) and every item in items { item < count }
}

pub spec fn weight_of(weights: [Int], items: [Size]) -> Int {
  items.sum(item => weights.get(item) else 0)
}
