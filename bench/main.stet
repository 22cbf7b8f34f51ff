// Times the package on made-up items.
import hotspots
import random

data Item { first: List<u8>, second: List<u8>, weight: Int, expected: Int = 0 }

// Low steps are likelier than high ones, so that there are heavy spots at every level.
fn skewed_path(edit rng: random.Rng, depth: Size, fan_out: Int) -> List<u8> {
  List.filled_by(depth, _ => u8(rng.below(1 + rng.below(fan_out))))
}

fn time_shape(count: Size, first_depth: Size, second_depth: Size, fan_out: Int) {
  var rng = random.new(1)
  items = List.filled_by(count, _ => Item {
    first: skewed_path(edit rng, first_depth, fan_out),
    second: skewed_path(edit rng, second_depth, fan_out),
    weight: rng.below(1_000_000),
  })

  Console.print(
    "{count} items, paths of {first_depth} and {second_depth} steps, {fan_out} choices a step"
  )
  time_call(items, 1 + items.sum(item => item.weight) / 100, none)
  time_call(items, 1, none, share: 100)
  for max_lines in [20, 1000] { time_call(items, 1, max_lines) }

  // Each weight is expected to be another item's, so only chance makes a place stand out.
  compared =
    List.filled_by(count, at => Item { ..items[at], expected: items[count - 1 - at].weight })
  time_against(compared, 1 + items.sum(item => item.weight) / 10_000, none, 0)
  time_against(compared, 1, none, 0, share: 1)
  for least_rise in [0, 20] { time_against(compared, 1, 20, least_rise) }
}

fn time_call(items: [Item], threshold: Int, max_lines: Int?, share: Int = 0) {
  start = Clock.monotonic()
  report = hotspots.find_crossed(
    items,
    item => item.weight,
    item => item.first,
    item => item.second,
    threshold,
    max_lines,
    share,
  )
  elapsed = Clock.monotonic() - start
  call = "share {share}, threshold {threshold} to {report.threshold}"
  Console.print("  {call}: {report.spots.size} spots in {elapsed.ms()} ms")
}

fn time_against(items: [Item], threshold: Int, max_lines: Int?, least_rise: Int, share: Int = 0) {
  start = Clock.monotonic()
  report = hotspots.find_crossed_against(
    items,
    item => item.weight,
    item => item.expected,
    item => item.first,
    item => item.second,
    threshold,
    max_lines,
    least_rise,
    share,
  )
  elapsed = Clock.monotonic() - start
  call = "least rise {least_rise}, share {share}, threshold {threshold} to {report.threshold}"
  Console.print("  against a baseline, {call}: {report.spots.size} spots in {elapsed.ms()} ms")
}

// Paths of every pair of lengths up to 300, where fitting is slow even from a high start.
fn time_recursion() {
  items = List.filled_by(90_000, i => Item {
    first: List.filled_by(i % 300, step => u8(step % 256)),
    second: List.filled_by(i / 300, step => u8(step % 256)),
    weight: i * 7919 % 1_000_003,
  })

  Console.print("{items.size} items, paths of up to 300 steps that never fork")
  time_call(items, 1, none, share: 100)
  for share in [100, 500] { time_call(items, 1, 20, share) }
}

fn main() {
  time_shape(1_000_000, 0, 4, 40)
  time_shape(1_000_000, 3, 2, 40)
  time_shape(1_000_000, 4, 4, 10)
  time_shape(1_000_000, 0, 32, 2)
  time_shape(100_000, 32, 32, 2)
  time_recursion()
}
