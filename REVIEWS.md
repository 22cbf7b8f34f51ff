# Reviews

## 2027-01-09, at 0ab376b
**No bug found.** I called the package from a separate program, and tried:
- 40,000 random calls of the four functions, against a model written apart from the tests' own. They
  had ties, repeated items, empty and uneven paths, odd text, weights near the largest total, and the
  edges of shares, least rises and `max_lines`. Each was run again shuffled, and again with the
  starting threshold in place of its share. All agreed.
- Refusals, a failing path function, a call inside a weight function, and steps that are optionals,
  lists, Decimals and `()`.
- A million items with two paths of four Text steps (2 to 9 s), a million ties, and a million Int
  steps that differ only in their high bits (under 1 s).
- README's two examples, slow/importer.sh, and some of its claims for Int steps. All pass.

### For the owner to decide
README.md or NOTES.md names each of these gaps, but they could hurt a user. The worst is first.

1. **Two long paths against a baseline take minutes, even if nearly all their steps are shared,** as
   pairs of call stacks' are. Take 100,000 items. Item i weighs `i * 7919 % 1000003`, against
   `i * 104729 % 1000003`. Each path is the same 100 steps and then one more, which is `i % 100` in
   the first and `i / 100 % 100` in the second. From threshold 1 in 20 lines, `find_crossed_against`
   took 96 s, and 144 s with random weights and last steps. It took 7 s with 30 shared steps, and
   under 0.1 s with none. `find_crossed` takes 0.8 s with all 100. Just two items that fork after
   6,000 steps take 6 s and 2.5 GB. Should shared steps cost this much?
2. **A fit that's passed over can leave a report against a baseline empty,** which reads as "nothing
   rose". Take NOTES.md's two streets, each with 7 of each of four kinds, and 16 more of each kind with
   no address, all against 0. Add a third street with a fifth kind, at 0 against 100. From threshold
   16 in three lines, there's no spot, at threshold 31. From 1 or from 17, both streets are reported,
   at 17. The owner allowed passing over a fit, on an example that still had a spot. Is an empty
   report allowed too?
3. **A place that's judged once can leave its rise in no spot at all.** In README's example of that
   limit, Mill Lane's 16 are reported as "everywhere". In full, Mill Lane has noise and dogs each at 9
   against 1 and litter at 0 against 10, three other streets have litter at 9 against 0, and the
   threshold is 10. Add another street and kind at 0 against 7. The one spot is then "anywhere,
   litter", and the remainder of 18 against 9 hides the 16. Or instead put one common step, such as
   "complaint", ahead of every kind. Mill Lane then gets a second turn, and is reported. Should a step
   that all items share change what's found?
4. **With nothing expected, a share is of the actual weight,** which is NOTES.md's open question.
   README's first four rows, against 0 with a share of 2,500, give threshold 19 and two spots. The
   ticket's words give threshold 1 and all four streets, and so does expecting 1 of one row. So with
   no budget yet, a bad month does raise its own bar.
