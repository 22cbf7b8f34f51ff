// Gives each word a path of its letters and a weight of 1, and describes the heavy branches.
fn branches_of(words: [Str], threshold: Int) -> List<Text> {
  var paths = Paths<Char>.new()
  for word in words { paths.push(word.char_list()) }
  items = paths.sorted_items()
  paths.heavy_branches(items, List.filled(words.size, 1), threshold).map(branch => {
    prefix = paths.prefix(items[branch.start], branch.depth).map(letter => "{letter}").join("")
    "{prefix}: {items[branch.start..branch.end].sorted()} weigh {branch.total}"
  })
}

expect branches_of([], 1).is_empty()

test "a branch has all the items that share its steps, wherever they were in the input" {
  expect branches_of(["ab", "b", "ac", "ab", "a"], 2)
    == ["ab: [0, 3] weigh 2", "a: [0, 2, 3, 4] weigh 4", ": [0, 1, 2, 3, 4] weigh 5"]
}

test "of branches with the same items, only the deepest is listed" {
  expect branches_of(["abc", "abc"], 1) == ["abc: [0, 1] weigh 2"]
}

test "the same step under two parents makes two branches" {
  expect branches_of(["ax", "bx"], 1) == ["ax: [0] weigh 1", "bx: [1] weigh 1", ": [0, 1] weigh 2"]
}
