# Notes

## Rules that must always hold
README.md explains the terms.

1. Each of my items is charged exactly once, to a reported place that it lies in or to the
   remainder, so the own weights and the remainder add up to exactly what I put in. With a baseline,
   an item's two weights are charged together, so the expected weights add up exactly too.
2. A place is reported only if the weight charged to it reaches the threshold, and so never merely
   because a reported place inside it is heavy. With a baseline, it's never reported for weight that
   was expected there, or for excess that another spot explains.
3. Nothing heavy is missed: no place that's left out has unexplained weight reaching the threshold.
   With a baseline, no place's items in the remainder reach both the threshold, by their excess, and
   the least rise.
4. A spot is reported at its most specific level, and its total is all the weight that lies in it.
5. A report never has more lines than I asked for. Its threshold is never below the one that I passed,
   or below my share before it's rounded. It's above my starting threshold only if it has to be, and
   then 1 less wouldn't fit. The report says that it was raised in just that case. My least rise is
   never changed.
6. The order of my items doesn't change which places are reported, or their weights.
7. If every expected weight is 0, I get the report that I'd get with no baseline, whatever the least
   rise.
8. With a share, I get just the report that I'd get by passing the starting threshold myself.

## Other rules
- Everywhere takes a line like any other place, and the remainder takes none. If one street has 45 of
  100 and the rest is spread thinly, a report in one line says just "everywhere: 100".
- A threshold that fits can be passed over, even if it shows more. Say that two streets each have 7
  complaints of each of four kinds, and 16 more of each kind have no address. From a threshold of 16,
  three lines give just "everywhere: 120", at 31, though both streets fit at 17.
- An item of weight 0 is charged like any other.
- One round's spots at the same depths are listed by where their steps first appear in the input, so
  that order does depend on the order of the items.
- A place has its own turn even if it has just the same items as a deeper one. So with a baseline and
  two paths, a town of one street can be reported where the street wasn't, if a spot in between took
  the items that were below expectation.
- A threshold below 1 is refused even if the share would lift it.
- A call with several faults is refused for the first of these:
  1. A threshold below 1.
  2. A negative limit on lines.
  3. A share out of range.
  4. A negative weight or too large a total, whichever is met first in the order of the items.
  5. A negative least rise.
  6. The first negative expected weight.
  7. Too large an expected total.
