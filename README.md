# hotspots
A Stet package that finds where weight concentrates among items with hierarchical keys. Complaints
might cluster on one street, across a town or thinly over a region. Each spot is reported at its most
specific level, and weight that one spot explains doesn't count toward another. It can also find where
weight is above a baseline, such as last month or a budget.

Add it to your program with `stet add DIR local/hotspots`, where DIR is this folder.

```stet
import local/hotspots

data Complaints { address: List<Text>, kind: List<Text>, count: Int }

fn main() {
  rows = [
    Complaints { address: ["North", "Ashby", "Mill Lane"], kind: ["noise"], count: 42 },
    Complaints { address: ["North", "Ashby", "High Street"], kind: ["litter"], count: 12 },
    Complaints { address: ["North", "Ashby", "Park Row"], kind: ["dogs"], count: 11 },
    Complaints { address: ["South", "Dale", "The Green"], kind: ["litter"], count: 9 },
  ]

  report = hotspots.find(rows, row => row.count, row => row.address, threshold: 20)
  for spot in report.spots { Console.print("{spot.place.join("/")}: {spot.own} of {spot.total}") }
  Console.print("remainder: {report.remainder}")

  // Two hierarchies at once, in no more than two lines.
  crossed = hotspots.find_crossed(
    rows,
    row => row.count,
    row => row.address,
    row => row.kind,
    threshold: 1,
    max_lines: 2,
  )

  for spot in crossed.spots {
    (address, kind) = spot.place
    Console.print("{address} {kind}: {spot.own} reaches {crossed.threshold}")
  }

  // Anything with 25% or more, however many complaints there are.
  by_share =
    hotspots.find(rows, row => row.count, row => row.address, threshold: 1, least_share: 2500)
  Console.print("25% is {by_share.threshold}, which {by_share.spots.size} places reach")
}
```
```text
North/Ashby/Mill Lane: 42 of 42
North/Ashby: 23 of 65
remainder: 9
["North", "Ashby", "Mill Lane"] ["noise"]: 42 reaches 13
["North", "Ashby"] []: 23 reaches 13
25% is 19, which 2 places reach
```
demo/main.stet is a longer example.

## What you pass
- **A weight** is an Int of 0 or more, so count in your smallest unit, such as cents.
- **A path** is a list of steps from general to specific. Paths may differ in length. A step is any
  owned value that can be a Map's key, such as a Text, a number or a case of a variant.
- **`threshold`** is the unexplained weight at which a place is reported.
- **`max_lines`** is optional. If the report would have more spots, the threshold is raised to one
  that fits, where 1 less doesn't. With one path, that's the lowest that fits. With two, a lower one
  may fit as well and show more detail, since there a higher threshold can give more spots. NOTES.md
  has an example. A report that was cut to fit may be empty, as when two towns tie for one line. So
  check `was_raised` before you read an empty report as "nothing stands out". If it's true, there are
  more spots at your starting threshold than you had room for.
- **`least_share`** is optional, and gives the threshold as a share of all the items' weight. It's in
  hundredths of a percent, from 0 to 10,000, so 500 is 5%. That amount is rounded up, and the
  *starting threshold* is that or `threshold`, whichever is larger. You get just the report that you'd
  get by passing it yourself, so `max_lines` may still raise it. To go by the share alone, pass a
  threshold of 1.

A call fails with a `Problem` if a weight or `max_lines` is negative, the threshold is below 1, the
share is below 0 or above 10,000, or the weights add up to 2^63 - 1 or more. A failure of one of your
functions is passed on.

## What you get
| Field | What it holds |
|-|-|
| `spots` | The reported places, most specific first |
| `spot.place` | Its path, or from `find_crossed` a pair of paths. An empty path means everywhere |
| `spot.own` | The weight that's charged to it |
| `spot.total` | All the weight that lies in it, whatever that's charged to |
| `remainder` | The weight that's charged to no spot |
| `threshold` | The threshold that was used |
| `was_raised` | Whether that was raised to fit `max_lines`. A share that lifts it doesn't count |
| `charged_to` | For each item, its spot's position in `spots`, or none for the remainder |

With two paths, places can overlap, as "Mill Lane, any kind" and "Ashby, noise" do. The place with
more steps in its two paths together gets the first chance at the items that they share. On a tie,
the one with the longer first path does, so pass the hierarchy that matters more first.

## Against a baseline
Big places win just for being big. To find what's unusual, give `find_against` or
`find_crossed_against` each item's expected weight as well. An item may have both weights, or last
month's rows may be added as items of weight 0, as here.

```stet
import local/hotspots

data Complaints { address: List<Text>, this_month: Int = 0, last_month: Int = 0 }

fn main() {
  rows = [
    Complaints { address: ["North", "Ashby", "Mill Lane"], this_month: 28 },
    Complaints { address: ["North", "Ashby", "High Street"], this_month: 520 },
    Complaints { address: ["South", "Dale", "The Green"], this_month: 30 },
    Complaints { address: ["North", "Ashby", "Mill Lane"], last_month: 1 },
    Complaints { address: ["North", "Ashby", "High Street"], last_month: 495 },
    Complaints { address: ["South", "Dale", "The Green"], last_month: 60 },
  ]

  report = hotspots.find_against(
    rows,
    row => row.this_month,
    row => row.last_month,
    row => row.address,
    threshold: 20,
    least_rise: 10,
  )

  for spot in report.spots {
    Console.print("{spot.place.join("/")}: {spot.own} against {spot.expected_own}")
  }

  Console.print("remainder: {report.remainder} against {report.expected_remainder}")
}
```
```text
North/Ashby/Mill Lane: 28 against 1
remainder: 550 against 555
```
**To find falls, swap the two weights.** With `row => row.last_month` first, the spot is
"South/Dale/The Green: 60 against 30". The least rise is then a percentage of this month's weight, so
a fall by half counts as 100.

- **An expected weight** is an Int of 0 or more.
- **`least_rise`** is a whole percentage of 0 or more, and 0 if it's left out. It keeps out a big
  place's small wobble, such as High Street's 25 above.
- **`least_share`** is here a share of all the items' *expected* weight, so that a bad month doesn't
  raise its own bar. "Over by 5% of the whole budget" is `least_share: 500`. If every expected weight
  is 0, you get the report that you'd get with no baseline, so the share is then of the actual weight.
- **What's reported.** Places take their turns in the same order as without a baseline. At its turn,
  a place's *excess* is the weight less the expected weight of its items that no earlier spot was
  charged with, so an item below expectation offsets one above. The place is reported just if the
  excess reaches the threshold, and is at least `least_rise` percent of those items' expected weight,
  with no rounding. It's then charged with all of them, with both their weights.
- **Rounds.** With two paths, a spot may take items out of a place whose turn is over, and leave it
  with a rise. So after the last turn, all places take their turns again, on the items that are still
  in the remainder, until a round reports nothing. Spots are listed round by round, so a specific one
  may follow a vaguer one.
- **What you get** is a `BaselineReport`. It has all that a `Report` has, and `own`, `total` and
  `remainder` are still actual weights. Beside them are `expected_own`, `expected_total` and
  `expected_remainder`.
- **`max_lines`** raises the threshold as before, and never changes the least rise. It counts the
  spots of all rounds. With one path and a least rise of 0, it finds the lowest that fits. Otherwise a
  lower one may fit too.
- **Refusals.** Any `Problem` comes first. Then a call fails with a `BaselineProblem` if the least
  rise or an expected weight is negative, or the expected weights add up to 2^63 - 1 or more.

**A limit with two paths: a vaguer spot can take a rise first.** No item is taken back from a spot.
Say that Mill Lane is up 16 in noise and dogs together, but down 10 in litter, so it misses a
threshold of 10. If "anywhere, litter" is reported next, it takes Mill Lane's litter. The 16 then count
toward the places whose turns are still to come in that round, and may be reported as "everywhere".
Only if none of those takes them is Mill Lane reported, in the next round.

## Speed
A million items with paths of up to four steps take about a second, or 1 to 3 when the threshold has
to be raised all the way from 1. Against a baseline, raising it takes up to 8. bench/main.stet
measures this.

With two paths, the work can grow with the product of their lengths. A million pairs of 32-step paths
take 4 seconds at a threshold of 1% of their weight, but 16 seconds and 5 GB when it's raised from 1.
Against a baseline, raising it takes 35 seconds and 7 GB.

**Fitting can cost many times as much as one report, even from a high start.** If the starting
threshold doesn't fit `max_lines`, the items are charged again for each threshold that's tried, which
can be over 60. A higher start saves memory, and saves those tries only if it fits. Take 90,000 items
whose two paths each have up to 300 steps, as pairs of recursive call stacks may. With a share of 1%,
the report takes 3 seconds, but 45 in 20 lines. From 5%, which already fits, it takes 4.

Against a baseline, each pair of steps at which no paths fork has a turn too, but its items aren't
added up again. So 100,000 pairs of call stacks that share 100 steps take under a second, though just
two items whose paths both fork after 3,000 steps take 700 MB.

## What's proved, and what's tested
The proofs cover any weights and any paths of Text steps, given by functions that just read an item's
fields. They assume the claims of Stet's standard library, such as that its sorts sort. For other
types and functions, see "Proofs for your own types" below.

**Proved of each report,** from all four calls. At its turn, a place's *unexplained* items are those
that lie in it, and in no place that was reported at an earlier turn. rules.stet defines the terms.
- With no baseline, the report has just the places whose unexplained weight reaches its threshold,
  once each. So no heavy place is missed, and no parent is reported for its child.
- With a baseline, it has just the places whose unexplained items, at their turn in some round, reach
  both the threshold, by their excess, and the least rise.
- Spots are listed round by round in the order of their turns, most specific first. Each item is
  charged to the first spot that it lies in, or to the remainder if there's none.
- A spot's own weight is just what's charged to it, and its total is all the weight that lies in it.
  The own weights and the remainder add up to the weight of all the items. The same goes for expected
  weights.
- The starting threshold is worked out exactly, and is never lowered.
- There are no more spots than `max_lines`. The threshold is raised only if the report would be too
  long, and to one where 1 less would be too long. With one path and no least rise, that's the lowest
  that fits. Otherwise a lower one may fit too, and show spots where your report has none.
- `was_raised` is true just if the threshold is above the starting threshold.
- A call is refused for just the reasons that are given above.

**Also proved,** in proved.stet. A call always ends and never panics, unless memory runs out. A
program that says `must not panic` can call the package. Its release proves that again for its own
types and functions, which takes up to a minute the first time. The rules below are stated of the
two-path calls, which the one-path calls use. The first six are put in terms of their own, so that a
slip in rules.stet can't hide a breach of them.
- No spot is charged with an item that lies outside it, or in a reported place inside it.
- No heavy place is hidden: the weight that a place leaves to the remainder, or to vaguer spots around
  it, is below the threshold. With a baseline that's proved of its excess, but only for one path and
  no least rise.
- With a baseline, no place's items in the remainder reach both the threshold, by their excess, and
  the least rise.
- `was_raised` is true just if the report has fewer spots than it would with no `max_lines`.
- With a baseline, a spot's items weigh at least your threshold more than was expected of them.
- The threshold that's used is never below the one that you passed, or below your share before it's
  rounded. With no `max_lines`, it's the lowest such threshold.
- A share gives just the report that you'd get by passing the starting threshold yourself.
- At the same threshold, the items give the same spots and weights in any order.
- If nothing is expected, you get the same starting threshold as with no baseline. At the same
  threshold you get the same spots and weights too, whatever the least rise.

**Proofs for your own types.** With two paths, the first list is also proved for Int and u8 steps. To
have it proved for your own types and functions, claim it of your function that calls the package,
which adds about a minute to your first `stet prove`. slow/importer.sh has claims to copy. It proves
them, and that a call ends without a panic, for Text, Char, u16 and variant steps.

**Only tested:**
- That a failure of your function is passed on, and that each function is called once an item.
- Which `Problem` or `BaselineProblem` a refusal gives, and its text.
- The order among one round's spots at the same depths.
- That a raised threshold is the same in any order of the items, and with nothing expected, the same
  as with no baseline.

The tests also compare whole reports with slow models, on paths of up to 70 steps, on weights near the
largest total, and in test/large.stet on 150,000 items. test/speed.stet checks that shared steps, and a
million items that take 80,000 rounds, take under 10 seconds. Other speeds are only measured by hand.
