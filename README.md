# hotspots
A Stet package that finds where weight concentrates among items with hierarchical keys. Complaints
might cluster on one street, across a town or thinly over a region. Each spot is reported at its most
specific level, and weight that one spot explains doesn't count toward another.

Add it to your program with `stet add DIR local/hotspots`, where DIR is this folder.

```stet
import local/hotspots

data Complaints { address: List<Text>, kind: List<Text>, count: Int }

fn main() {
  rows = [
    Complaints { address: ["North", "Ashby", "Mill Lane"], kind: ["noise"], count: 42 },
    Complaints { address: ["North", "Ashby", "High Street"], kind: ["litter"], count: 12 },
    Complaints { address: ["North", "Ashby", "Park Row"], kind: ["dogs"], count: 11 },
    Complaints { address: ["South", "Dale", "The Green"], kind: ["litter"], count: 9 },
  ]

  report = hotspots.find(rows, row => row.count, row => row.address, threshold: 20)
  for spot in report.spots { Console.print("{spot.place.join("/")}: {spot.own} of {spot.total}") }
  Console.print("remainder: {report.remainder}")

  // Two hierarchies at once, in no more than two lines.
  crossed = hotspots.find_crossed(
    rows,
    row => row.count,
    row => row.address,
    row => row.kind,
    threshold: 1,
    max_lines: 2,
  )

  for spot in crossed.spots {
    (address, kind) = spot.place
    Console.print("{address} {kind}: {spot.own} reaches {crossed.threshold}")
  }
}
```
```text
North/Ashby/Mill Lane: 42 of 42
North/Ashby: 23 of 65
remainder: 9
["North", "Ashby", "Mill Lane"] ["noise"]: 42 reaches 13
["North", "Ashby"] []: 23 reaches 13
```
demo/main.stet is a longer example.

## What you pass
- **A weight** is an Int of 0 or more, so count in your smallest unit, such as cents.
- **A path** is a list of steps from general to specific. Paths may differ in length. A step is any
  owned value that can be a Map's key, such as a Text, a number or a case of a variant.
- **`threshold`** is the unexplained weight at which a place is reported.
- **`max_lines`** is optional. If the report would have more spots, the threshold is raised to one
  that fits, where 1 less doesn't. With one path, that's the lowest that fits. With two, a lower one
  may fit as well, since there a higher threshold can give more spots.

A call fails with a `Problem` if a weight or `max_lines` is negative, the threshold is below 1, or the
weights add up to 2^63 - 1 or more. A failure of one of your functions is passed on.

## What you get
| Field | What it holds |
|-|-|
| `spots` | The reported places, most specific first |
| `spot.place` | Its path, or from `find_crossed` a pair of paths. An empty path means everywhere |
| `spot.own` | The weight that's charged to it |
| `spot.total` | All the weight that lies in it, whatever that's charged to |
| `remainder` | The weight that's charged to no spot |
| `threshold` | The threshold that was used |
| `charged_to` | For each item, its spot's position in `spots`, or none for the remainder |

With two paths, places can overlap, as "Mill Lane, any kind" and "Ashby, noise" do. The place with
more steps in its two paths together gets the first chance at the items that they share. On a tie,
the one with the longer first path does, so pass the hierarchy that matters more first.

## Speed
A million items with paths of up to four steps take 1 to 2 seconds, or 2 to 9 when the threshold has
to be raised all the way from 1. With two paths, the work can grow with the product of their lengths.
bench/main.stet measures this.

## What's proved, and what's tested
These are proved of `find` and `find_crossed`, for calls that return. The proofs are checked for Int
items and steps, and for functions that don't fail.
- Each item is charged to exactly one spot or to the remainder. Each of those weighs just what's
  charged to it, and together they add up to the weight of all the items.
- Each spot's own weight reaches the report's threshold, so no place is reported for weight that's
  charged to another, such as its child.
- There are no more spots than `max_lines`. The threshold is never lowered, and without `max_lines`
  it's never raised.
- A call is refused for just the reasons that are given above.

The package lists the candidate places with their items, and then charges them in turn. Given that
list, it's also proved that an item is only charged to a place that has it, that no place passes on
weight that reaches the threshold, and that a threshold is raised only if it has to be, to one where
1 less doesn't fit.

Making that list from the paths is only tested, against a slow model that tries every place. So these
rest on tests: that no heavy place is missed, that each spot is as specific as it can be and has the
right path and total, that the order of the items changes no spot, and that with one path the raised
threshold is the lowest that fits. Indexes and sums that aren't proved safe are checked at run time.
