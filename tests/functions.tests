// How the package uses the caller's functions, and the types of step that they can return.

import hotspots

// Returns the item, and counts the call.
fn counted(edit calls: Int, item: Int) -> Int {
  calls += 1
  item
}

test "each function is called once an item, even when a share or a limit lifts the threshold" {
  (max_lines, share, share_against) = each<(Int?, Int, Int)>((some(1), 0, 0), (none, 3000, 10_000))
  items = [2, 3, 4]
  var weighed = 0, expected = 0, firsts = 0, seconds = 0
  one = hotspots.find(
    items,
    item => counted(edit weighed, item),
    item => [counted(edit firsts, item)],
    1,
    max_lines,
    share,
  )
  expect (weighed, firsts) == (3, 3)

  two = hotspots.find_crossed(
    items,
    item => counted(edit weighed, item),
    item => [counted(edit firsts, item)],
    item => [counted(edit seconds, item)],
    1,
    max_lines,
    share,
  )
  expect (weighed, firsts, seconds) == (6, 6, 3)

  against = hotspots.find_against(
    items,
    item => counted(edit weighed, item),
    _ => counted(edit expected, 1),
    item => [counted(edit firsts, item)],
    1,
    max_lines,
    least_share: share_against,
  )
  expect (weighed, expected, firsts) == (9, 3, 9)

  for threshold in [one.threshold, two.threshold, against.threshold] {
    expect if max_lines is none { threshold == 3 } else { threshold > 1 }
  }
}

data Unreadable { item: Int }

fn read_item(item: Int, is_strict: Bool) -> Int {
  if is_strict and item >= 2 { fail Unreadable { item } }
  item
}

test "a failure of the caller's function is passed on" {
  texts: List<Text> = ["1", "x"]
  expect hotspots.find(
    texts,
    text => text.to_int() else fail Unreadable { item: 1 },
    text => [text],
    1,
  ) fails Unreadable { item: 1 }
  expect hotspots.find(
    texts,
    _ => 1,
    text => [text.to_int() else fail Unreadable { item: 1 }],
    1,
  ) fails Unreadable { item: 1 }
}

test "with two paths, the first failure of any of the caller's functions is passed on" {
  strict = each("weight", "first", "second")
  expect hotspots.find_crossed(
    [1, 2, 3],
    item => read_item(item, strict == "weight"),
    item => [read_item(item, strict == "first")],
    item => [read_item(item, strict == "second")],
    1,
  ) fails Unreadable { item: 2 }
}

test "against a baseline, the first failure of any of the caller's functions is passed on" {
  strict = each("weight", "expected", "first", "second")
  expect hotspots.find_crossed_against(
    [1, 2, 3],
    item => read_item(item, strict == "weight"),
    item => read_item(item, strict == "expected"),
    item => [read_item(item, strict == "first")],
    item => [read_item(item, strict == "second")],
    1,
  ) fails Unreadable { item: 2 }
  expect hotspots.find_against(
    [1, 2, 3],
    _ => 1,
    item => read_item(item, true),
    item => [item],
    1,
  ) fails Unreadable { item: 2 }
}

type Kind = noise | litter

test "a step can be a case of a variant" {
  report = hotspots.find([Kind.noise, Kind.litter, Kind.noise], _ => 1, kind => [kind], 2)
  expect report.spots.map(spot => spot.place) == [[Kind.noise]]
}

test "the two hierarchies can have steps of different types" {
  items: List<(Text, u16)> = [("alice", 443), ("bob", 443), ("bob", 22)]
  report = hotspots.find_crossed(items, _ => 1, item => [item.1], item => [item.0], 2)
  expect report.spots.map(spot => spot.place) == [([443], [])]
  by_letter = hotspots.find_crossed(items, _ => 1, item => item.0.char_list(), item => [item.1], 2)
  expect by_letter.spots.map(spot => spot.place) == [(['b', 'o', 'b'], [])]
}
