// Checks that inputs which could take minutes take only seconds.

import hotspots { BaselineReport }

type Place = (List<Int>, List<Int>)
data Item { first: List<Int>, second: List<Int>, weight: Int, expected: Int }
data TooSlow { what: Text, ms: Int }

const time_limit = 10s

fn timed(what: Str, items: [Item], threshold: Int, max_lines: Int?) -> BaselineReport<Place> {
  start = Clock.monotonic()
  report = hotspots.find_crossed_against(
    items,
    item => item.weight,
    item => item.expected,
    item => item.first,
    item => item.second,
    threshold,
    max_lines,
  )

  elapsed = Clock.monotonic() - start
  Console.print("{what}: {report.spots.size} spots at {report.threshold} in {elapsed.ms()} ms")
  if elapsed > time_limit { fail TooSlow { what, ms: elapsed.ms() } }
  report
}

// `first` and `second` each make a path from one of 100 steps.
fn grid(first: fn(Int) -> List<Int>, second: fn(Int) -> List<Int>) -> List<Item> {
  List.filled_by(100_000, i => Item {
    first: first(i % 100),
    second: second(i / 100 % 100),
    weight: i * 7919 % 1_000_003,
    expected: i * 104_729 % 1_000_003,
  })
}

fn main() {
  // Steps that never fork can be anywhere in either path.
  shared = List.filled_by(100, step => step)
  for before in [100, 50, 0] {
    items = grid(
      step => shared[..before] + [step] + shared[before..],
      step => shared[..before] + [step] + shared[before..],
    )
    for max_lines in [some(20), none] {
      _ = timed("{before} of 100 shared steps first", items, 1, max_lines)
    }
  }

  _ = timed("shared steps in one path", grid(_ => [], step => shared + [step]), 1, 20)
}
