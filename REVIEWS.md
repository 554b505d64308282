# Reviews

## 2027-01-08, at 2c9a2be
**No bug found.** Everything below was run through a built caller of the package.

### What was tried
- 2,000 random surveys against a separate Python version that rakes household by household. That
  compared every sample's weights, iterations and unmet totals, the thin categories, and every kind
  of estimate, including each village's own. They had 2 to 33 villages, up to 70 variables, ties,
  zeros, missing answers, contradictory totals, and empty or look-alike names. All agreed but 15,
  which mixed totals of 1e-50 and 1e50, so that weights lost their digits near the smallest floats.
- Not a number, infinity, -0 and 2e50 as input. Student's t for 2 to 20,000 villages, which is right
  to six digits up to a confidence of 1 − 1e-10. One core against four, with the same output.
- Up to 600,000 households, with 2 to 200,000 villages, 40 variables, 900 categories or shuffled
  rows. No `rake` took over 4 s, and `by_village` took about as long as one estimate, or less.
- README.md's three examples in a user's project, and the demo.

### For the owner to decide
The package does what README.md and NOTES.md say in each of these, but a user could be hurt.
1. **Should the margin be wider when a few villages carry much of the weight?** Its degrees of
   freedom count every village alike. With 30 villages of 20 households, and two of them raked up to
   40% of the population, 86% of the 95% intervals held the true mean. Every total was met and
   nothing was thin. With two villages of 30 households and twenty of one, it was 82%, and with equal
   villages 96%. Each is from at least 1,500 simulated surveys, with a standard deviation of 10
   between villages and 5 within them.
2. **Should a tiny miss withhold villages that have enough households?** This is NOTES.md's open
   question. Take 30 villages, each with 5 old and 25 young households, and totals of 40,000 old and
   60,000 young. With two districts of 50,000 the villages get their figures. Make one 50,001, and
   they're withheld as `:too_few_effective_households`, though the weights have barely moved. The
   ticket promises a value to any village with the minimum of households.
3. **Should uneven weights matter when the totals are met?** This is the other side of 2. With one
   old household in each village of 25, and half the population old, that household is half of its
   village's figure. It's published as from 25 households, with no warning and no margin to show it.
4. **Is withholding meant to keep answers private?** It doesn't. Villages of 25, 25 and 1 households,
   all weighing 10, gave totals of 5,000, 10,000 and "withheld", and the survey's was 15,950. So the
   lone household answered 95.
5. **Should one village name in two districts be refused?** A Tala in the north with no nets, and one
   in the south with nets for all, were listed as one village at 0.500, with no warning.
6. **Should a loose tolerance be refused?** With 900 villages, a share of 0.506 ± 0.011 became
   0.504 ± 0.062 at an unlucky tolerance near 0.006, and 0.496 ± 0.309 at one near 0.03.
7. **Should margins allow for strata, or for shares near 100%?** With strata at 20% and 80% that
   weren't raked to, the standard error was nearly four times too large. For a true share of 98% and
   200 households, 90% of the 95% intervals held it.
8. **Is a breakdown fast enough for thousands of labels?** Ratios for about 9,000 labels took 18 s
   with 27,000 households and a minimum of 2, and so did 200 labels with 600,000 households.
