# Reviews

## 2027-01-09, at 0ab376b
**No bug found.** I called the package from a separate program, and tried:
- 40,000 random calls of the four functions, against a model written apart from the tests' own. They
  had ties, repeated items, empty and uneven paths, odd text, weights near the largest total, and the
  edges of shares, least rises and `max_lines`. Each was run again shuffled, and again with the
  starting threshold in place of its share. All agreed.
- Refusals, a failing path function, a call inside a weight function, and steps that are optionals,
  lists, Decimals and `()`.
- A million items with two paths of four Text steps (2 to 9 s), a million ties, and a million Int
  steps that differ only in their high bits (under 1 s).
- README's two examples, slow/importer.sh, and some of its claims for Int steps. All pass.

### For the owner to decide
README.md or NOTES.md names each of these gaps, but they could hurt a user. The worst is first.

1. **Two long paths against a baseline take minutes, even if nearly all their steps are shared,** as
   pairs of call stacks' are. Take 100,000 items. Item i weighs `i * 7919 % 1000003`, against
   `i * 104729 % 1000003`. Each path is the same 100 steps and then one more, which is `i % 100` in
   the first and `i / 100 % 100` in the second. From threshold 1 in 20 lines, `find_crossed_against`
   took 96 s, and 144 s with random weights and last steps. It took 7 s with 30 shared steps, and
   under 0.1 s with none. `find_crossed` takes 0.8 s with all 100. Just two items that fork after
   6,000 steps take 6 s and 2.5 GB. Should shared steps cost this much?
2. **A fit that's passed over can leave a report against a baseline empty,** which reads as "nothing
   rose". Take NOTES.md's two streets, each with 7 of each of four kinds, and 16 more of each kind with
   no address, all against 0. Add a third street with a fifth kind, at 0 against 100. From threshold
   16 in three lines, there's no spot, at threshold 31. From 1 or from 17, both streets are reported,
   at 17. The owner allowed passing over a fit, on an example that still had a spot. Is an empty
   report allowed too?
3. **A place that's judged once can leave its rise in no spot at all.** In README's example of that
   limit, Mill Lane's 16 are reported as "everywhere". In full, Mill Lane has noise and dogs each at 9
   against 1 and litter at 0 against 10, three other streets have litter at 9 against 0, and the
   threshold is 10. Add another street and kind at 0 against 7. The one spot is then "anywhere,
   litter", and the remainder of 18 against 9 hides the 16. Or instead put one common step, such as
   "complaint", ahead of every kind. Mill Lane then gets a second turn, and is reported. Should a step
   that all items share change what's found?
4. **With nothing expected, a share is of the actual weight,** which is NOTES.md's open question.
   README's first four rows, against 0 with a share of 2,500, give threshold 19 and two spots. The
   ticket's words give threshold 1 and all four streets, and so does expecting 1 of one row. So with
   no budget yet, a bad month does raise its own bar.

## 2027-01-09, a second review, at 16fb1a6
**No bug found.** The code is the same as above, so I looked elsewhere. From separate programs, I
tried:
- Optimized calls of `find_crossed_against` on 300 to 400,000 items with uneven paths and many ties,
  fitted to 20 and to 3,000 lines, against a model of my own. The spots, their weights and each item's
  charge all agreed.
- Three rises planted at different levels in a million rows. Just those were found, also by four tasks
  at once.
- Items that borrow or are `unique`, steps that are records, tuples, recursive variants and `Frozen`,
  and two functions with different types of failure.
- Times for a million items that are sorted, reversed or near the largest total, and for 100,000 with
  one path of up to 1,000 steps (each under 6 s). README's times for a million pairs of 32-step paths
  hold.
- `stet release` of the package and of README's first example, and an importer's `stet prove deps`.
  All pass.

### For the owner to decide
The four gaps above are still open. These are new, and the worst is first.

5. **Fitting two deep paths takes a minute with no baseline, even from a share of 1%.** Take 90,000
   items. Item i weighs `i * 7919 % 1000003`. Its first path is the first `i % 300` steps of 0, 1,
   2, …, and its second is the first `i / 300` of them, as in a pair of recursive call stacks. With a
   share of 100, `find_crossed` gives 99 spots in 3 s. With `max_lines: 20` as well, it takes 57 s, or
   29 s if each item weighs 1. From a share of 500, which already fits, it takes 4.5 s. README warns of
   the product of the lengths, but its advice to start high helps little here unless the start fits.
   Should fitting cost 19 times the report?
6. **A program that says `must not panic` can't be released with this package,** though README says
   that a call never panics. Put that line above a call of `find`. `stet release` refuses it, for an
   unproved guard at baseline.stet:29 "and 33 other places". It does so even if the caller's function
   says `claim never panics`, and that claim is proved. I saw no panic, and `must only panic
   explicitly` and `must terminate` both pass. Should such programs be able to use the package, or
   should README say that they can't?
7. **With one path and a least rise, where the threshold starts can change which place is named.**
   README allows this. In Ashby, Mill Lane is 5 against 0, and High Street 115 against 100. Dale and
   Elm are each 18 against 15. Ask `find_against` for one line, with a least rise of 20. From threshold
   1 or 3, the spot is Mill Lane, at 4. From 2, it's all of Ashby, at 7. It seems rare: in 900 calls on
   random months of 2,000 complaints, I found no fit passed over with one path. With two paths I found
   one in 3 of 900 calls against a baseline, and in 6 of 90 with nothing expected. Those thresholds
   were at most 23% too high, and none of those reports was empty, as gap 2's is.
