// Checks that inputs which could take minutes take only seconds.

import hotspots { BaselineReport }

type Place = (List<Int>, List<Int>)
data Item { first: List<Int>, second: List<Int>, weight: Int, expected: Int }
data WrongReport { what: Text }
data TooSlow { what: Text, ms: Int }

const time_limit = 10s

fn timed(what: Str, items: [Item], threshold: Int, max_lines: Int?) -> BaselineReport<Place> {
  start = Clock.monotonic()
  report = hotspots.find_crossed_against(
    items,
    item => item.weight,
    item => item.expected,
    item => item.first,
    item => item.second,
    threshold,
    max_lines,
  )

  elapsed = Clock.monotonic() - start
  Console.print("{what}: {report.spots.size} spots at {report.threshold} in {elapsed.ms()} ms")
  if elapsed > time_limit { fail TooSlow { what, ms: elapsed.ms() } }
  report
}

// `first` and `second` each make a path from one of 100 steps.
fn grid(first: fn(Int) -> List<Int>, second: fn(Int) -> List<Int>) -> List<Item> {
  List.filled_by(100_000, i => Item {
    first: first(i % 100),
    second: second(i / 100 % 100),
    weight: i * 7919 % 1_000_003,
    expected: i * 104_729 % 1_000_003,
  })
}

// Streets and kinds take turns in a chain. Each is 18 up, but shares a fall of 5 with each
// neighbor, so it stands out only once one of them is reported. That takes a round for every four
// spots.
fn chain(links: Int, shared: [Int], unit: Int) -> List<Item> {
  var items = [
    Item { first: shared + [-1], second: shared + [-1], weight: 0, expected: 20 * links * unit },
  ].list()
  for at in 0..links {
    for (other, weight, expected) in [
      (links + 1 + 2 * at, 9, 0),
      (links + 2 + 2 * at, 9, 0),
      (at + 1, 0, 5),
    ] {
      (street, kind) = if at % 2 == 0 { (at, other) } else { (other, at) }
      items.push(Item {
        first: shared + [street],
        second: shared + [kind],
        weight: weight * unit,
        expected: expected * unit,
      })
    }
  }

  items
}

fn check_chain(what: Str, links: Int, shared: [Int], unit: Int) {
  items = chain(links, shared, unit)
  whole = timed(what, items, 10 * unit, none)
  if whole.spots.size != links or whole.remainder != 0 { fail WrongReport { what } }
  fitted = timed("{what}, in 20 lines", items, 10 * unit, 20)
  if fitted.threshold != 13 * unit + 1 or not fitted.spots.is_empty() { fail WrongReport { what } }
}

fn check_without_baseline(what: Str, items: [Item]) {
  start = Clock.monotonic()
  _ = hotspots.find_crossed(
    items,
    item => item.weight,
    item => item.first,
    item => item.second,
    1,
    20,
  )
  elapsed = Clock.monotonic() - start
  if elapsed > time_limit { fail TooSlow { what, ms: elapsed.ms() } }
}

fn main() {
  // Steps that never fork can be anywhere in either path.
  shared = List.filled_by(100, step => step)
  for before in [100, 50, 0] {
    items = grid(
      step => shared[..before] + [step] + shared[before..],
      step => shared[..before] + [step] + shared[before..],
    )
    check_without_baseline("{before} of 100 shared steps first, with no baseline", items)
    for max_lines in [some(20), none] {
      _ = timed("{before} of 100 shared steps first", items, 1, max_lines)
    }
  }

  _ = timed("shared steps in one path", grid(_ => [], step => shared + [step]), 1, 20)

  check_chain("a million items in a chain", 333_333, [], 1)
  check_chain("a chain of large weights", 333_333, [], 1_000_000_000)
  check_chain("a chain with shared steps", 33_333, shared, 1)
}
