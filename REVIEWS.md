# Reviews

## 2027-01-08, at 2c9a2be
**No bug found.** Everything below was run through a built caller of the package.

### What was tried
- 2,000 random surveys against a separate Python version that rakes household by household. That
  compared every sample's weights, iterations and unmet totals, the thin categories, and every kind
  of estimate, including each village's own. They had 2 to 33 villages, up to 70 variables, ties,
  zeros, missing answers, contradictory totals, and empty or look-alike names. All agreed but 15,
  which mixed totals of 1e-50 and 1e50, so that weights lost their digits near the smallest floats.
- Not a number, infinity, -0 and 2e50 as input. Student's t for 2 to 20,000 villages, which is right
  to six digits up to a confidence of 1 − 1e-10. One core against four, with the same output.
- Up to 600,000 households, with 2 to 200,000 villages, 40 variables, 900 categories or shuffled
  rows. No `rake` took over 4 s, and `by_village` took about as long as one estimate, or less.
- README.md's three examples in a user's project, and the demo.

### For the owner to decide
The package does what README.md and NOTES.md say in each of these, but a user could be hurt.
1. **Should the margin be wider when a few villages carry much of the weight?** Its degrees of
   freedom count every village alike. With 30 villages of 20 households, and two of them raked up to
   40% of the population, 86% of the 95% intervals held the true mean. Every total was met and
   nothing was thin. With two villages of 30 households and twenty of one, it was 82%, and with equal
   villages 96%. Each is from at least 1,500 simulated surveys, with a standard deviation of 10
   between villages and 5 within them.
2. **Should a tiny miss withhold villages that have enough households?** This is NOTES.md's open
   question. Take 30 villages, each with 5 old and 25 young households, and totals of 40,000 old and
   60,000 young. With two districts of 50,000 the villages get their figures. Make one 50,001, and
   they're withheld as `:too_few_effective_households`, though the weights have barely moved. The
   ticket promises a value to any village with the minimum of households.
3. **Should uneven weights matter when the totals are met?** This is the other side of 2. With one
   old household in each village of 25, and half the population old, that household is half of its
   village's figure. It's published as from 25 households, with no warning and no margin to show it.
4. **Is withholding meant to keep answers private?** It doesn't. Villages of 25, 25 and 1 households,
   all weighing 10, gave totals of 5,000, 10,000 and "withheld", and the survey's was 15,950. So the
   lone household answered 95.
5. **Should one village name in two districts be refused?** A Tala in the north with no nets, and one
   in the south with nets for all, were listed as one village at 0.500, with no warning.
6. **Should a loose tolerance be refused?** With 900 villages, a share of 0.506 ± 0.011 became
   0.504 ± 0.062 at an unlucky tolerance near 0.006, and 0.496 ± 0.309 at one near 0.03.
7. **Should margins allow for strata, or for shares near 100%?** With strata at 20% and 80% that
   weren't raked to, the standard error was nearly four times too large. For a true share of 98% and
   200 households, 90% of the 95% intervals held it.
8. **Is a breakdown fast enough for thousands of labels?** Ratios for about 9,000 labels took 18 s
   with 27,000 households and a minimum of 2, and so did 200 labels with 600,000 households.

## 2027-01-08, at 76e4fd9
**No bug found.** This review looked where the one above didn't, through built callers of the package.

### What was tried
- 300 larger random surveys against a new Python version that rakes household by household. They had
  39 to 257 villages and 1,023 to 3,000 households, around the edges of batches and chunks, with
  nested districts, villages with no weight, rounded totals, and as few as one iteration allowed.
  Iterations, counts of unmet totals, thin categories, the weights of the full sample and a few
  replicates, and all 150,000 estimates agreed. In the 178 that met totals built from known weights,
  those weights came back.
- The same surveys with AVX-512, with only AVX2, in a development build, in JavaScript and in Wasm.
  They were also run from tasks, inside a parallel loop, and with 16 callers sharing one `Weighting`.
  The output was the same, byte for byte.
- The ends of each option's range, a replicate that doesn't exist, an empty survey, two variables
  that are nearly the same, and printing tiny, huge and negative values.
- `stet release` of a user's program, and both benchmarks.

### For the owner to decide
These follow on from the eight above. None gives an answer that README.md or NOTES.md rules out.

9. **Should an estimate warn when many households didn't answer?** The weights aren't raked again for
   those that did. Half the population was young, with 80% using a net, and half was old, with 20%.
   When 60% of the old didn't answer, the true share of 0.50 came out as 0.63, and none of 2,000 95%
   intervals held it. Every total was met and nothing was thin. README.md says that these households
   are left out, but doesn't list this among the results that can mislead.
10. **Should a district that wasn't reached swell the others?** Take districts of 4,000, 4,000 and
    2,000, with no households in the third, and two ages of 5,000. With district as the first variable,
    the first district had 2,844 net users, and with it last, 2,276. Counting its households gave
    5000 ± 0 in the first order, though the census says 4,000. Each warns that totals are unmet.
11. **Should a total get a margin when a district has only one village?** With one of 30 villages in
    that third district, the margin depends on the variables' order. The survey's total was
    5933 ± 427 with district first, and ± 2166 with it last. The first district's was 2467 ± 1335, and
    ± 255. Raking to each village's own population does this in every replicate: 30 identical villages
    gave 4500 ± 1652, and ± 0 when raked to their sum. Each warns that totals are unmet.
12. **Should a total of 0 be refused for a category that has households?** A blank in the census that's
    read as 0 drops them. With no nets in that district's 300 households, and nets in the other 600,
    the share was 1.000 ± 0.000 with every total met. The only sign was that the district was thin,
    with "0 households in 0 villages".
13. **Should README.md's memory figure count the unmet totals?** It gives 8 bytes for each cell in each
    replicate when totals contradict each other. That's 0.64 GB for 600,000 households in 20,000
    villages, raked to 2,000 wards and two sexes. But adding 100 to one sex's 3,000,000 took the
    caller's peak from 1.5 GB to 5.2 GB, with all 2,000 wards named as unmet.
14. **Do 1, 5 and 7 above need wider answers?** Each has another form. The rates are from 2,000 surveys.
    - A group with 25 of its 30 households in one village had 90% of its 95% intervals hold the
      truth, though every village had the same size and weight.
    - A district's only village, spelled "Tala" and "Tala ", counted as two. So the district wasn't
      thin, and its estimate was published with no warning.
    - Even when raked to its strata, a survey with two villages in each had a standard error 1.4
      times too large. With three it was 1.2 times, and with ten it was right.
