# Notes

## Open questions about the spec
None.

## Rules that must always hold
1. Each of my items is charged exactly once, to a reported place that it lies in or to the
   remainder, so the own weights and the remainder add up to exactly what I put in. With a baseline,
   an item's two weights are charged together, so the expected weights add up exactly too.
2. A place is reported only if the weight charged to it reaches the threshold, and so never merely
   because a reported place inside it is heavy. With a baseline, it's never reported for weight that
   was expected there, or for excess that another spot explains.
3. Nothing heavy is missed: no place that's left out has unexplained weight reaching the threshold.
   With a baseline, no place's items in the remainder reach both the threshold, by their excess, and
   the least rise.
4. A spot is reported at its most specific level, and its total is all the weight that lies in it.
5. A report never has more lines than I asked for, and my starting threshold is raised only if it has
   to be, to one where 1 less wouldn't fit. My least rise is never changed.
6. The order of my items doesn't change which places are reported, or their weights.
7. If every expected weight is 0, I get the report that I'd get with no baseline, whatever the least
   rise.
8. With a share, I get just the report that I'd get by passing the starting threshold myself.
9. The threshold that's used is never below the one that I passed, or below my share before it's
   rounded.
10. A report says that its threshold was raised if, and only if, it's above my starting threshold.

The starting threshold is the one that I passed or my share of the whole, whichever is larger. The
share is in hundredths of a percent, and its amount is rounded up, exactly. The whole is the weight of
all the items. Against a baseline it's their expected weight, unless that's 0, when rule 7 applies.

With a baseline, rules 2 to 4 mean this test, which a place takes at each of its turns. Take its
items that no earlier spot was charged with. Their excess is their weight less their expected weight.
The place is reported, and charged with all of them, if and only if the excess reaches the threshold,
and 100 times the excess is at least the least rise times their expected weight, with no rounding.
After the last turn, all places take their turns again in the same order, until a round reports
nothing. No item is taken back from a spot, and the limit on lines counts the spots of all rounds.

## Other rules
- Places take turns. The one with more steps in its two paths together goes first, and on a tie, the
  one with the longer first path. Weight that an earlier place took counts as explained for every
  later one, even one that doesn't contain that place.
- With one path and no least rise, a raised threshold is the lowest that fits. Otherwise a higher
  threshold can give a longer report, and a fit may be passed over. Say that two streets each have 7
  complaints of each of four kinds, and 16 more of each kind have no address. From a threshold of 16,
  three lines give just "everywhere: 120", at 31, though both streets fit at 17.
- Everywhere, the empty path, is a place, and takes a line. If one street has 45 of 100 and the rest
  is spread thinly, a report in one line says just "everywhere: 100".
- The remainder isn't one of the lines.
- A weight is a whole number of 0 or more, and so is an expected weight.
- An item of weight 0 is charged like any other.
- Spots are listed round by round, in the order of their turns. Those of one round at the same depths
  are listed by where their steps first appear in the input, so that order does depend on the order
  of the items.
- A place has its own turn even if it has just the same items as a deeper one. So with a baseline and
  two paths, a town of one street can be reported where the street wasn't, if a spot in between took
  the items that were below expectation.
- A share below 0 or above 10,000 is refused after a bad threshold or limit on lines, and before
  anything else. A threshold below 1 is refused even if the share would lift it.
- A call with a baseline is first refused for whatever a call without one would be. Then come a
  negative least rise, the first negative expected weight, and an expected total of 2^63 - 1 or more,
  in that order.
