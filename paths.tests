// Gives each word a path of its letters and a weight of 1, and describes the heavy branches.
fn branches_of(words: [Str], threshold: Int, labels: [Size] = []) -> List<Text> {
  var paths = Paths<Char>.new()
  for word in words { paths.push(word.char_list()) }
  items = paths.sorted_items()
  paths.heavy_branches(items, List.filled(words.size, 1), labels, threshold).map(branch => {
    prefix = paths.prefix(items[branch.start], branch.depth).map(letter => "{letter}").join("")
    "{prefix}: {items[branch.start..branch.end].sorted()} weigh {branch.total}"
  })
}

expect branches_of([], 1).is_empty()

test "a branch has all the items that share its steps, wherever they were in the input" {
  expect branches_of(["ab", "b", "ac", "ab", "a"], 2)
    == ["ab: [0, 3] weigh 2", "a: [0, 2, 3, 4] weigh 4", ": [0, 1, 2, 3, 4] weigh 5"]
}

test "of branches with the same items, only the deepest is listed" {
  expect branches_of(["abc", "abc"], 1) == ["abc: [0, 1] weigh 2"]
}

test "a branch with the same items as a deeper one is listed if their labels differ" {
  expect branches_of(["ab", "ab", "cd", "cd"], 2, labels: [0, 1, 2, 2])
    == ["ab: [0, 1] weigh 2", "a: [0, 1] weigh 2", "cd: [2, 3] weigh 2", ": [0, 1, 2, 3] weigh 4"]
}

test "items share a label just when both of their paths are the same" {
  var firsts = Paths<Char>.new(), seconds = Paths<Char>.new()
  for (first, second) in [("a", "x"), ("a", "y"), ("b", "x"), ("a", "x"), ("aa", ""), ("a", "y")] {
    firsts.push(first.char_list())
    seconds.push(second.char_list())
  }

  expect firsts.labels(seconds) == [0, 1, 2, 0, 4, 1]
}

test "the same step under two parents makes two branches" {
  expect branches_of(["ax", "bx"], 1) == ["ax: [0] weigh 1", "bx: [1] weigh 1", ": [0, 1] weigh 2"]
}
