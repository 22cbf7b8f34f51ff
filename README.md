# hotspots
This Stet package finds where weight concentrates among items that belong to a hierarchy. Complaints
might cluster on one street, across a town or thinly over a region. It reports each heavy spot at its
most specific level, and doesn't count the same weight toward two of them. It can also find where
weight is above a baseline, such as last month or a budget.

Add it to your program with `stet add DIR local/hotspots`, where DIR is this folder. Then put this in
src/main.stet, and run it with `stet run src/main.stet`.

```stet
import local/hotspots

data Complaints { address: List<Text>, count: Int }

fn main() {
  rows = [
    Complaints { address: ["Ashby", "Mill Lane"], count: 42 },
    Complaints { address: ["Ashby", "High Street"], count: 12 },
    Complaints { address: ["Ashby", "Park Row"], count: 11 },
    Complaints { address: ["Dale", "The Green"], count: 9 },
  ]

  report = hotspots.find(rows, row => row.count, row => row.address, threshold: 20)
  for spot in report.spots { Console.print("{spot.place.join("/")}: {spot.own} of {spot.total}") }
  Console.print("remainder: {report.remainder}")
}
```
```text
Ashby/Mill Lane: 42 of 42
Ashby: 23 of 65
remainder: 9
```
Each row is an *item*, with a *weight* and a *path*. Any start of a path is a *place*, and the empty
one means everywhere. Places take *turns*, the most specific first. Mill Lane reaches the threshold,
so it's reported as a *spot*, and its items are *charged* to it. That leaves 23 of Ashby's 65
*unexplained*, which is enough for a second spot. The 9 that no spot takes are the *remainder*.

demo/main.stet is a longer example.

## What you pass
| | With no baseline | Against a baseline |
|-|-|-|
| One path for each item | `find` | `find_against` |
| Two paths for each item | `find_crossed` | `find_crossed_against` |

- **A weight** is an Int of 0 or more, so count in your smallest unit, such as cents.
- **A path** is a list of steps from general to specific. Paths may differ in length. A step is any
  owned value that can be a Map's key, such as a Text, a number or a case of a variant.
- **`threshold`** is the unexplained weight at which a place is reported.
- **`least_share`** is optional. It's a share of all the items' weight, in hundredths of a percent, so
  500 is 5%. That amount is rounded up, and the *starting threshold* is that or `threshold`, whichever
  is larger. To go by the share alone, pass a threshold of 1.
- **`max_lines`** is optional. If the report would have more spots, the threshold is raised to one
  that fits, where 1 less doesn't. With one path and no least rise (see below), that's the lowest that
  fits. Otherwise a lower one may fit too and show more, as an example in NOTES.md does.

A call fails with a `Problem` if a weight or `max_lines` is negative, the threshold is below 1, the
share is below 0 or above 10,000, or the weights add up to 2^63 - 1 or more. A failure of one of your
functions is passed on.

## What you get
| Field | What it holds |
|-|-|
| `spots` | The reported places, most specific first |
| `spot.place` | Its path, or with two paths a pair of them |
| `spot.own` | The weight that's charged to it |
| `spot.total` | All the weight that lies in it, whatever that's charged to |
| `remainder` | The weight that's charged to no spot |
| `threshold` | The threshold that was used |
| `was_raised` | Whether that was raised to fit `max_lines`. A share that lifts it doesn't count |
| `charged_to` | For each item, its spot's position in `spots`, or none for the remainder |

A report that was cut to fit may be empty, as when two towns tie for one line. So check `was_raised`
before you read an empty report as "nothing stands out".

## Two paths
`find_crossed` takes a second path function after the first, such as the kind of complaint. Places
can then overlap, as "Mill Lane, any kind" and "Ashby, noise" do, and the earlier turn takes the items
that they share. The place with more steps in its two paths together goes first. On a tie, the one
with the longer first path does, so pass the hierarchy that matters more first.

## Against a baseline
Big places win just for being big. To find what's unusual, give each item an expected weight as well,
which is an Int of 0 or more. An item may have both weights, or last month's rows may be added as
items of weight 0, as here.

```stet
import local/hotspots

data Complaints { address: List<Text>, this_month: Int = 0, last_month: Int = 0 }

fn main() {
  rows = [
    Complaints { address: ["North", "Ashby", "Mill Lane"], this_month: 28 },
    Complaints { address: ["North", "Ashby", "High Street"], this_month: 520 },
    Complaints { address: ["South", "Dale", "The Green"], this_month: 30 },
    Complaints { address: ["North", "Ashby", "Mill Lane"], last_month: 1 },
    Complaints { address: ["North", "Ashby", "High Street"], last_month: 495 },
    Complaints { address: ["South", "Dale", "The Green"], last_month: 60 },
  ]

  report = hotspots.find_against(
    rows,
    row => row.this_month,
    row => row.last_month,
    row => row.address,
    threshold: 20,
    least_rise: 10,
  )

  for spot in report.spots {
    Console.print("{spot.place.join("/")}: {spot.own} against {spot.expected_own}")
  }

  Console.print("remainder: {report.remainder} against {report.expected_remainder}")
}
```
```text
North/Ashby/Mill Lane: 28 against 1
remainder: 550 against 555
```
A place's *excess* is the weight of its unexplained items less their expected weight, so an item
below expectation offsets one above. At its turn, a place is reported if its excess reaches the
threshold, and is at least `least_rise` percent of those items' expected weight, with no rounding.

- **`least_rise`** is a whole percentage, and 0 if it's left out. It keeps out a big place's small
  wobble, such as High Street's 25 above. `max_lines` never changes it.
- **`least_share`** is here a share of the *expected* weight, so that a bad month doesn't raise its own
  bar. If every expected weight is 0, it's a share of the actual weight, as with no baseline.
- **The report** is a `BaselineReport`, which adds `expected_own`, `expected_total` and
  `expected_remainder` beside the actual weights.
- **To find falls, swap the two weights.** The spot above is then "South/Dale/The Green: 60 against
  30". The least rise becomes a percentage of this month's weight, so a fall by half counts as 100.
- **A call fails** with a `BaselineProblem` if the least rise or an expected weight is negative, or
  the expected weights add up to 2^63 - 1 or more. Any `Problem` comes first.

With two paths, a spot may take items out of a place whose turn is over, and leave it with a rise. So
all places take their turns again, on the items in the remainder, until a *round* reports nothing.
Spots are listed round by round, so a specific one may follow a vaguer one. `max_lines` counts them
all.

**A vaguer spot can take a rise first,** since no item is taken back from a spot. Say that Mill Lane
is up 16 in noise and dogs, but down 10 in litter, so it misses a threshold of 10. If "anywhere,
litter" then takes its litter, the 16 may be reported as "everywhere" in the same round. Mill Lane is
reported in the next round only if no such place took them.

## Speed
A million items with paths of up to four steps take about a second. Raising the threshold all the way
from 1 takes 1 to 3 seconds, or up to 8 against a baseline. bench/main.stet measures this.

- **Two long paths cost more,** since the work can grow with the product of their lengths. A million
  pairs of 32-step paths take 4 seconds at a threshold of 1% of their weight. Raising it from 1 takes
  16 seconds and 5 GB, or against a baseline, 35 seconds and 7 GB.
- **Fitting `max_lines` can cost many times as much as one report,** since it may try over 60
  thresholds. A higher start saves memory, but saves those tries only if it fits. With a share of 1%,
  90,000 items whose two paths each have up to 300 steps take 3 seconds, but 45 in 20 lines. From 5%,
  which already fits, they take 4.
- **Shared steps can cost memory against a baseline.** 100,000 pairs of paths that share 100 steps
  take under a second, but just two items whose paths both fork after 3,000 steps take 700 MB.

## What's proved
The proofs cover any weights and any paths of Text steps, given by functions that just read an item's
fields. They assume the claims of Stet's standard library, such as that its sorts sort.

**Each report is right.** This is proved of all four calls, in the terms of rules.stet.
- With no baseline, the report has just the places whose unexplained weight reaches its threshold,
  once each. With a baseline, it has just those that reach both the threshold, by their excess, and
  the least rise, at their turn in some round.
- Spots are listed in the order of their turns. Each item is charged to the first spot that it lies
  in, or to the remainder if there's none.
- A spot's own weight and its total are exact, and the own weights and the remainder add up to the
  weight of all the items. The same goes for expected weights.
- The starting threshold is worked out exactly, and is never lowered. `was_raised` is true just if the
  threshold is above it.
- There are no more spots than `max_lines`. The threshold is raised only if the report would be too
  long, and to one where 1 less would be too long. With one path and no least rise, that's the lowest
  that fits.
- A call is refused for just the reasons that are given above.

**A call always ends and never panics,** unless memory runs out. A program that says `must not panic`
can call the package. Its release proves that again for its own types and functions, which takes up to
a minute the first time.

**These harms can't happen.** proved.stet rules them out for the two-path calls, which the one-path
calls use. It has terms of its own, so that a slip in rules.stet can't hide one.
- No spot is charged with an item that lies outside it, or in a reported place inside it.
- No heavy place is hidden: the weight that a place leaves to the remainder, or to vaguer spots around
  it, is below the threshold. With a baseline that's proved of its excess, but only for one path and
  no least rise.
- With a baseline, no place's items in the remainder reach both the threshold, by their excess, and
  the least rise. A spot's items always weigh at least your threshold more than was expected of them.
- No cut is silent: `was_raised` is true just if the report has fewer spots than it would with no
  `max_lines`.
- The threshold that's used is never below the one that you passed, or below your share before it's
  rounded. With no `max_lines`, it's the lowest such threshold.

**Calls agree with one another.** proved.stet shows this too for the two-path calls.
- A share gives just the report that you'd get by passing the starting threshold yourself.
- At the same threshold, the items give the same spots and weights in any order.
- If nothing is expected, you get the same starting threshold as with no baseline. At the same
  threshold you get the same spots and weights too, whatever the least rise.

With two paths, that each report is right is also proved for Int and u8 steps. To have it proved for
your own types and functions, claim it of your function that calls the package, which adds about a
minute to your first `stet prove`. slow/importer.sh has claims to copy, and proves them for Text,
Char, u16 and variant steps.

## What's only tested
- A failure of your function is passed on, and each function is called once an item.
- A refusal gives the right `Problem` or `BaselineProblem`, with the right text.
- One round's spots at the same depths are in the order that NOTES.md gives.
- A raised threshold is the same in any order of the items. With nothing expected, it's the same as
  with no baseline.

The tests also compare whole reports with slow models, on paths of up to 70 steps, on weights near the
largest total, and on 150,000 items. They check that shared steps, and a million items that take
80,000 rounds, take under 10 seconds. Other speeds are only measured by hand.

To check it all, run `stet prove --thorough` and then `stet test --thorough --scripts` in this folder.
AGENTS.md says where the code and the tests are.
