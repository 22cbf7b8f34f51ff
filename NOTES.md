# Notes

## Open questions about the spec
- **With two paths, must the threshold stop at the first one that fits?** Decided: no. It's raised to
  one that fits, where 1 less doesn't. With one path that's the lowest that fits. With two, a higher
  threshold can give a longer report, so a lower one may fit too.
  - What that loses: say that two streets each have 7 complaints of each of four kinds, and 16 more
    of each kind have no address. From a threshold of 16, three lines give just "everywhere: 120", at
    31, though both streets fit at 17. On random data a fit was passed over in 0 to 7% of calls,
    depending on its shape, and the threshold was at worst 34% too high.
  - What the alternative costs: a search for the first fit took up to 6 times as long on a million
    items with short paths, and four minutes for 20,000 items with two 32-step paths in 1,000 lines.
    It could be a caller's option.
- **With two paths, which of two overlapping places gets the items that they share?** Neither of
  "Mill Lane, any kind" and "Ashby, noise" is inside the other, and an item may be charged only once.
  Decided: places take turns. The one with more steps in its two paths together goes first, and on a
  tie, the one with the longer first path. Weight that an earlier place took counts as explained for
  every later one, even one that doesn't contain that place.
- **Is "everywhere", the empty path, a place?** Decided: yes. So weight that is spread thinly over
  all regions is reported there if it reaches the threshold, and the remainder never reaches it.
  But it takes one of the lines. If one street has 45 of 100 and the rest is spread thinly, a report
  in one line says just "everywhere: 100". The alternative is to leave that weight in the remainder.
- **Is the remainder one of the lines?** Decided: no. A line is a reported place.
- **May a weight be a fraction, or negative?** Decided: no. Floats wouldn't add up exactly, and a
  negative weight could hide a heavy place. Callers count in their smallest unit, such as cents.

## Rules that must always hold
1. Each of my items is charged exactly once, to a reported place that it lies in or to the
   remainder, so the own weights and the remainder add up to exactly what I put in.
2. A place is reported only if the weight charged to it reaches the threshold, and so never merely
   because a reported place inside it is heavy.
3. Nothing heavy is missed: no place that's left out has unexplained weight reaching the threshold.
4. A spot is reported at its most specific level, and its total is all the weight that lies in it.
5. A report never has more lines than I asked for, and my threshold is raised only if it has to be,
   to one where 1 less wouldn't fit.
6. The order of my items doesn't change which places are reported, or their weights.

## Other rules
- An item of weight 0 is charged like any other.
- Spots are listed in the order of their turns. Those at the same depths are listed by where their
  steps first appear in the input, so that order does depend on the order of the items.
