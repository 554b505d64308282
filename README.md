# raking
This Stet package turns a household survey's answers into estimates for the whole population, with
margins of error.

A survey reaches some districts and ages more than others, so its plain averages lean toward the people
who were easy to reach. The remedy is to give each household a *weight*, which is how many households it
stands for. *Raking* finds those weights from totals that you already know, such as a census's. It scales
the weights until each district adds up to its total, and then does the same for each age. That upsets
the districts a little, so it repeats until every total is met. District and age are called *variables*,
and "north" and "young" are among their *categories*.

Neighbors tend to answer alike, so an estimate also depends on which villages were visited. To measure
that, the package rakes the survey again with each village left out in turn. Those copies are called
*replicates*, and their spread gives each estimate its margin of error. An estimate from too few
households is withheld, and any total that the weights miss is named.

## Estimating a share
Add the package to a program with `stet add PATH/TO/THIS/FOLDER survey/raking`. That doesn't check all
of its proofs. Your first `stet prove` checks those that your program needs, and `stet prove deps` checks
them all. Each of these commands can take a minute or two.

This program estimates the share of households that use a bed net.

```stet
import survey/raking { Household, Options, Variable }

fn main() {
  // Each interview has a village, the age of the household's head, and 1 if it uses a net.
  interviews: List<(Text, Text, F64?)> = [
    ("Tala", "young", 1.0), ("Tala", "old", 0.0), ("Tala", "old", 1.0),
    ("Oru", "young", 1.0), ("Oru", "old", 0.0), ("Oru", "old", 0.0),
    ("Kisi", "young", 1.0), ("Kisi", "old", 1.0), ("Kisi", "old", 0.0),
    ("Mbale", "young", 1.0), ("Mbale", "old", 0.0), ("Mbale", "old", 0.0),
  ]

  households = interviews.map(((village, age, _)) => Household { village, categories: [age] })
  census = Variable { name: "age", totals: [("young", 600.0), ("old", 400.0)] }

  // The minimum is this low only because the survey is tiny.
  weighting = raking.rake(households, [census], Options { minimum_households: 5 })
  Console.print("weights in Tala: {weighting.weights[..3]}")
  for unmet in weighting.unmet { Console.print("unmet: {unmet}") }
  for thin in weighting.thin { Console.print("too thin to trust: {thin}") }

  uses_net = interviews.map(((_, _, answer)) => answer)
  share = weighting.estimate(:mean, uses_net)
  Console.print("share that use a net: {share}")
  if share is :published(figure) and figure.value - figure.margin_of_error > 0.5 {
    Console.print("that's more than half, even allowing for the margin")
  }

  for (age, own) in weighting.estimate_by("age", :mean, uses_net) { Console.print("{age}: {own}") }
}
```
```text
weights in Tala: [150, 50, 50]
too thin to trust: age young has 4 households in 4 villages
share that use a net: 0.700 ± 0.184
that's more than half, even allowing for the margin
young: withheld: too few households
old: 0.250 ± 0.459
```

Only half of these households use a net. But the young are a third of the survey and 60% of the census,
so each of them gets three times the weight, and the estimate is 70%. Its margin of error is 18 points,
at 95% confidence. Read "Limits", below, before you publish a figure.

demo/main.stet is a fuller program to start from, which reads its survey from CSV. Build it with
`stet build demo/main.stet -o tmp/demo`.

## Using it
A `Household` has a village, a category for each variable and, if you like, a starting `weight`.
**A village's name has to be unique in the whole survey,** since households that give the same name
are left out together. A total of 0 is refused, as `:zero_total(variable, category)`, if one of its
households starts with a weight above 0. To drop a category on purpose, give its households a weight of
0. `rake` returns a `Weighting`:

| | |
|-|-|
| `weights`, `iterations` | Each household's raked weight, and how many iterations that took |
| `unmet` | The totals that those weights miss, with what they came to instead |
| `thin` | The categories with fewer households than the minimum, or with just one village. See also "When totals can't be met" |
| `replicates` | Each village, with its replicate's `iterations` and `unmet` |
| `replicate_weights(n)` | Each household's weight in one replicate |
| `meets_totals()` | Whether the full sample and every replicate meet all the totals |
| `estimate(statistic, answers)` | A `:mean` or a `:total`, which is published or withheld |
| `estimate_by(variable, statistic, answers)` | The same for each category of a variable |
| `ratio(numerators, denominators)` | One weighted total over another |
| `ratio_by(variable, numerators, denominators)` | A ratio for each category of a variable |
| `breakdown(labels, measure)` | A mean, a total or a ratio for each label |
| `gap(labels, first, second, measure)` | One label's mean, total or ratio minus another's |
| `by_village(measure)` | Each village's own mean, total or ratio, with no margin of error |

For a share of households, take the mean of answers that are 1 or 0. For a share of people, take a
ratio. An answer of `none` leaves a household out, which is also how to ask about any subgroup. A
total covers only the households that answered.

| Option | Default | |
|-|-|-|
| `minimum_households` | 25 | Below this, a category is thin and an estimate is withheld |
| `confidence` | 0.95 | The confidence level of a margin of error |
| `tolerance` | 1e-6 | How far a category may be from its total, as a fraction of that total. It's from 0 to 0.001 |
| `max_iterations` | 100 | When to give up, and name the totals that are still unmet |

An option that's out of range panics where you set it. Check one that comes from outside first, as in
`raking.Confidence.of(number)`.

## Ratios, breakdowns and gaps
These all come from a weighting that you already have, and are printed like any other estimate.

```stet
import survey/raking { Household, Measure, Options, Variable }

fn main() {
  villages = ["A", "A", "B", "B", "C", "C", "D", "D", "D"]
  ages = ["young", "old", "young", "old", "old", "young", "old", "young", "old"]
  households = List.filled_by(9, h => Household { village: villages[h], categories: [ages[h]] })
  age = Variable { name: "age", totals: [("young", 80.0), ("old", 50.0)] }
  weighting = raking.rake(households, [age], Options { minimum_households: 3 })

  under_net: List<F64?> = [1.0, 1.0, 2.0, 2.0, 0.0, 1.0, 0.0, 3.0, 1.0]
  children: List<F64?> = [4.0, 1.0, 3.0, 2.0, 2.0, 2.0, 0.0, 3.0, 2.0]
  Console.print("all children: {weighting.ratio(under_net, children)}")

  wealth: List<Text?> = ["poor", "rich", "poor", "rich", "poor", "rich", "poor", "rich", none]
  coverage: Measure = :ratio(under_net, children)  // Or :mean(answers), or :total(answers).
  for (label, share) in weighting.breakdown(wealth, coverage) { Console.print("{label}: {share}") }
  Console.print("poor minus rich: {weighting.gap(wealth, "poor", "rich", coverage)}")

  _ = weighting.gap(wealth, "poor", "Rich", coverage) catch raking.BadGap(why) {
    Console.print("refused: {why}")
  }
}
```
```text
all children: 0.581 ± 0.450
poor: 0.375 ± 0.837
rich: 0.846 ± 0.703
poor minus rich: -0.471 ± 0.920
refused: no household has the label "Rich"
```

- **A ratio** leaves out a household if either of its numbers is `none`, or if both are 0. It has the
  counts and degrees of freedom of a mean of the remaining households, and is withheld when that would
  be. A numerator is from -1e50 to 1e50, like an answer. **A denominator is 0, or from 1e-50 to 1e50,**
  and only 0 may be over 0.
- **A breakdown** lists every label in the order that they first appear, each with the estimate that
  you'd get if nobody else had answered. A label of `none` puts a household in no group. Labels are
  compared exactly, and add nothing to `thin`.
- **A gap** takes its margin from each replicate's own gap, so it allows for the villages that the
  groups share. It has the smaller of the two groups' degrees of freedom, and counts the households
  and villages behind either. If either group is withheld, so is the gap, for the first of these that
  either has: `:too_few_households`, `:no_margin_of_error`, `:too_few_effective_households`.
- **A negligible gap** has a value and a margin that are both at most a billionth of the larger of its
  groups' values, ignoring signs. If everyone gave the same answer, rounding error can leave one such
  as -4e-15 ± 0, and that's no difference. It's printed with three decimal places and no minus sign on
  a zero, as "0.000 ± 0.000". Its numbers aren't rounded, so test its `is_negligible_gap` before you
  compare them.

A bad number is refused even in a household that would be left out. These are the refusals:

| Type | Cases |
|-|-|
| `BadAnswers` | `:wrong_count(answers, households)`, `:out_of_range(household)` |
| `BadRatio` | `:wrong_counts(numerators, denominators, households)`, `:bad_numerator(household)`, `:bad_denominator(household)`, `:zero_denominator(household)` |
| `BadLabels` | `:wrong_label_count(labels, households)` |
| `BadGap` | `:same_label(label)`, `:unknown_label(label)` |
| `UnknownVariable` | It has the `name` that you gave |

## Each village's own figure
`by_village` lists every village in the order that they first appear, with the mean, total or ratio
of its own households under the full sample's weights. **These figures have no margin of error, so
they can't tell whether two villages really differ.**

```stet
import survey/raking { Household, Options, Variable }

fn main() {
  villages = ["A", "A", "B", "B", "C", "C", "D", "D", "D"]
  ages = ["young", "old", "young", "old", "old", "young", "old", "young", "old"]
  households = List.filled_by(9, h => Household { village: villages[h], categories: [ages[h]] })
  age = Variable { name: "age", totals: [("young", 80.0), ("old", 50.0)] }
  weighting = raking.rake(households, [age], Options { minimum_households: 2 })

  minutes: List<F64?> = [30.0, 20.0, 60.0, 45.0, none, 10.0, 70.0, 55.0, 40.0]
  for (village, mean) in weighting.by_village(:mean(minutes)) {
    Console.print("{village}: {mean}")
    if mean is :published(figure) and figure.value > 30.0 {
      Console.print("  over half an hour, from {figure.households} households")
    }
  }
}
```
```text
A: 26.667 (no margin of error)
B: 55.000 (no margin of error)
  over half an hour, from 2 households
C: withheld: too few households
D: 55.000 (no margin of error)
  over half an hour, from 3 households
```

Each is a `VillageEstimate`, which is published or withheld. A published one has only its `value`,
`households` and `meets_totals`, and prints the usual warning if the full sample or any replicate
misses a total. Households are left out and counted, and bad input is refused, as in a breakdown. A
village is withheld for the first of these that's true:
- `:too_few_households`, if it has fewer than your minimum.
- `:no_margin_of_error`, only for a mean or a ratio whose households have less than 1e-200 of weight
  in the full sample.
- `:too_few_effective_households`, if the full sample has an unexplained miss and their effective
  count is below your minimum.

## How margins of error are worked out
With G villages, the variance is (G − 1) / G times the sum of the replicates' squared differences
from the full sample's estimate. This is the plain jackknife (JK1), with no strata and no correction
for a small population. Answers that are all from one village have no margin of error, so their
estimate is withheld, however many there are. For just the number, use `by_village`.

The margin of error is the variance's square root times Student's t, whose *degrees of freedom* come
from `weights`. The weight of the households that answered is divided by the part of it that's in
their heaviest village, and rounded to the nearest whole number. The degrees of freedom are one fewer,
and at least 1. So 30 villages of equal weight have 29, but only 4 if one has a fifth of the weight.

## When totals can't be met
Totals that can't all be met may leave nearly all the weight on a few households. The *effective
count* of some households is the square of the sum of their `weights`, over the sum of those weights'
squares, to the nearest whole number, or 0 if they have no weight.

Census tables often add up to different sums, and then the last variable's wins. A miss is *explained*
if that total would be met, within the tolerance, were its variable's totals scaled to add up to the
same as the last variable's. It's still named in `unmet`, and estimates still warn of it. While the
full sample has any other miss, an *unexplained* one, the effective count has to reach the minimum too:
- An estimate is withheld as `:too_few_effective_households` if the households that answered fall
  short, unless it's already withheld as `:too_few_households` or `:no_margin_of_error`.
- A category that falls short is thin. If that's its only reason, its `is_only_uneven` is true, and it
  reads "district north has 25 households in 5 villages, but an effective count of 2".

Every thin category gives its count as `effective_households`, whether or not the totals are met.

## Limits
The results can mislead in these cases:
- **Many households didn't answer.** The weights don't make up for them, unless you rake only those that
  did. When 60% of the old didn't answer, a true share of 0.50 came out as 0.63, with no warning.
- **A village's name is spelled in two ways.** "Tala" and "Tala " count as two villages, so an estimate
  from that one village can be published.
- **A category has no households, or just one village.** The variables' order then moves totals, or
  their margins. With an empty district, a total was 2,844 in one order and 2,276 in the other. With a
  district of one village, a margin was 427 or 2,166. Each of those warns that totals are unmet.
- **Everyone, or nearly everyone, gave the same answer.** The margin is too narrow, and isn't widened.
  One of 0 shows no spread in the sample, and not certainty. For a true share of 98% and 200
  households, only 86% of the 95% intervals held it.
- **A few villages carry much of the weight.** The margin can still be too narrow, since the rule for
  the degrees of freedom is a guess. With 2 of 30 villages raked up to 40% of the population, only 92%
  of the 95% intervals held the true mean. With a degree of freedom for every village but one, 86% did.
- **The villages were drawn within strata.** The margin can be several times too wide, unless you
  rake to those strata. With two whose shares were 20% and 80%, it was three times too wide. With only
  two or three villages in each stratum, it's too wide even if you do: 1.4 times with two, and 1.2
  times with three.
- **The tolerance is loose, and there are very many villages.** Even 0.001 can widen the margin, since
  a replicate that stops an iteration after the full sample adds to the spread. At unlucky tolerances
  just under that, it was a few percent too wide with 900 villages, four times with 20,000, and 19
  times with 100,000.
- **The tolerance is about 1e-12 or less.** Totals are checked on sums that round differently from
  those of the returned weights, so a miss that small may go unnamed.
- **Some totals are unmet.** Estimates are still published, and say so, unless a miss is unexplained
  and they have too few effective households. A sum that's far out, such as a table in thousands,
  explains its misses just as well. If that table is the last, every weight and total has its scale.
- **The full sample has no unexplained miss, but has very uneven weights.** A figure can then rest on a
  few households. The effective count withholds and lists nothing, even if a replicate misses a total.
- **Positive and negative answers cancel.** A mean that's really 0 can print as rounding error, with an
  exponent, as in "1.850371707708594e-17 ± 0".

**Withholding doesn't keep answers private.** A withheld total can be found by subtracting the published
ones from the whole survey's, even if it's a single household's.

## Speed
Households with the same categories are raked as one *cell*. Eight replicates run side by side in
SIMD lanes, each stopping when it settles, and those batches are spread over the cores. On four
shared cores with AVX-512, for six variables and 19,200 possible cells:

| Households | Villages | `rake` | Every replicate's weights | 40 calls for estimates | Peak memory |
|-:|-:|-:|-:|-:|-:|
| 27,000 | 900 | 21 ms | 13 ms | 23 ms | 45 MB |
| 600,000 | 20,000 | 0.9 s | 4.7 s | 0.7 s | 750 MB |

The smaller job takes about 70 ms with only AVX2, and 160 ms on one core. The memory includes the
caller's own data. A `Weighting` usually keeps a little over 1 byte for each cell in each replicate,
and up to 8 if there's only one variable, or so many that most households have a cell to themselves.
Totals that contradict each other, even slightly, also take 8, and use every iteration. The larger
`rake` then needs 7 s and 3 GB. **With thousands of categories, such totals need much more memory than
that,** since every replicate names each one that it misses. With 2,000 wards and 20,000 villages, one
small contradiction took the peak from 1.5 GB to 5.2 GB.

To time 60 surveys of 900 villages:

    stet build bench/job.stet -o tmp/job && tmp/job 60 900

It also prints a checksum of the results. bench/main.stet times the package beside a plain version.

A ratio takes about twice as long as a mean, and a gap twice as long as one group's estimate. A
breakdown takes about as long as one estimate for each label, apart from labels with too few
households or just one village, which cost almost nothing. For means, that's 1 ms a label in the
smaller survey and 30 ms in the larger, where ratios for 1,000 labels took 51 s and 900 MB in all.
All the villages' own figures together take no longer than one estimate. For means, that's 0.4 ms in
the smaller survey and 10 ms in the larger.

## What's proved
These rules hold for every call that returns. A *sample* is the full sample or a replicate, and a
*cell* is a set of households with the same categories. A household *counts* if the full sample gives
it any weight, however little. The proofs share three limits:
- They work from the cells' sums, for whether a total is missed and for every figure but a village's
  own. That adding up the returned weights gives the same, apart from rounding, is only tested.
- They show that a margin of error follows the formula above, with those degrees of freedom. That
  its Student's t is right, and that the intervals hold the truth as often as they should, is only
  tested.
- They're about the values that you get back. How those are printed is only tested.

For weights:
- **A replicate leaves out its own village, and no other.** Each village has exactly one replicate.
  Its households weigh 0 there, and their starting weights and answers change nothing in it. Every
  other household has its starting weight times what raking scaled its cell by.
- **No household that starts with some weight is in a category whose total is 0.** Such a survey is
  refused. Totals that contradict each other can still take a household's weight to 0.
- **Iteration counts match the plain version.** Each sample takes as many iterations as
  core/plain.stet would from the same cells, and its cells end with the same weights, bit for bit.
- **Unmet totals are named,** with their own numbers, and no others are. That's for each sample, at
  the tolerance that you chose.
- **The effective count applies exactly while the full sample has an unexplained miss,** among those
  that it names. Adding up a variable's totals is shared with the claim, and so is only tested.
- **Thin categories are listed,** with their own counts, and no others are. A category is thin if
  fewer than your minimum of its households count, or if those are in fewer than two villages. While
  the full sample has an unexplained miss, it's also thin if its effective count is below your minimum.

For estimates with a margin of error:
- **An estimate is withheld for the first of these that's true, and is otherwise published.** They
  look only at its own households that answered.
  1. `:too_few_households`: fewer than your minimum of them count.
  2. `:no_margin_of_error`: those that count are all in one village, or some sample gives no number
     for them. A sample gives no mean or ratio from less than 1e-200 of weight. That it gives no total
     from no weight, and a finite number in every other case, is only tested.
  3. `:too_few_effective_households`: the full sample has an unexplained miss, and their effective
     count is below your minimum.
- **A published figure** has the full sample's value, the margin from its replicates' values, and the
  right counts of households and villages. Its `meets_totals` is false just when some sample misses a
  total.
- **A ratio** is, in each sample, the mean numerator over the mean denominator of the households that
  aren't left out.
- **`estimate_by` and `ratio_by`** have one estimate for each category, in order and under its name.
- **A breakdown** has each label once, in the order that they first appear. Each has the estimate that
  these rules would give if nobody else had answered.
- **A gap is published exactly when both groups' estimates in a breakdown are,** and is the first minus
  the second, bit for bit. Its margin comes from each replicate's own gap. Its counts, and any reason
  for withholding it, are as "Ratios, breakdowns and gaps" describes.

For each village's own figure:
- **Every village is listed exactly once,** in the same order as `replicates`, and nothing else is.
- **A village's value is the weighted mean, total or ratio of its own households,** from the returned
  weights, and no other village's answers change it. It has the right count and `meets_totals`, and
  is withheld exactly for the three reasons under "Each village's own figure".

For every call:
- **Input is refused exactly when it breaks the rules** here and in NOTES.md, or has a list of the
  wrong length or an unknown variable, or asks for a gap without two different labels that are in use.
- **In the package's own code, no index is out of range, no integer overflows, and every loop ends.**
  It can panic only for an option that's out of range, a replicate that doesn't exist, running out of
  memory, or one of the checks below.

The claims are in raking.stet, ratios.stet, groups.stet and villages.stet, in words that rules.stet
defines. They rest on the definitions of the arithmetic in core/, which fix every rounding, and they
trust Stet's own library, including its parallel loops. The `must terminate` line in
test/termination.stet, which makes every call, has `stet prove` show that the loops end.

## What's checked on every call
- Every weight that's returned is finite and not negative. That this check never fails is only tested.
- An effective count and the degrees of freedom come out as numbers. That these checks never fail is
  only tested too.
- The survey is small enough to number in 32 bits. One with billions of households panics.

## What's only tested
- That the definitions are the right ones. Against a textbook version that rakes household by
  household, every replicate has the same iteration count, and the same weights and estimates apart
  from rounding. The weights and counts are also compared on a survey of 600 villages. The two add in
  different orders, so a count or an unmet total could differ if a sum landed within rounding error of
  the tolerance, as it will if the tolerance is near 1e-15.
- That the effective count's definition gives the whole number nearest to the exact formula's, from
  the smallest weights that a float can hold to the largest.
- A total that the returned weights miss by more than the tolerance, plus rounding error, is named.
  That error is under 1e-13 in the tests' small surveys, but reached 2e-12 with 600,000 households.
- Households with the same categories all share one cell, and the cells are in a fixed order. Every
  weight, and every result of `estimate` and `estimate_by`, is the same, bit for bit, as that of
  bench/reference.stet, which works one sample at a time. That includes a survey of 900 villages, on
  the built program's real vector instructions.
- Ratios and gaps are the textbook's, from totals taken household by household, apart from rounding.
- A ratio is a finite number whenever its mean is, so it's never withheld when that would be published.
- A village's value is the textbook's, and is finite for the most extreme input that's accepted. It's
  printed as it would be in an estimate whose margin is 0.
- Swapping a gap's groups changes only its sign.
- Which gaps are negligible, and that groups who all gave one answer have a gap that prints as 0.
- A total is always withheld if a replicate gives its answers no weight, and the most extreme
  input that's accepted gives finite results.
- The values of Student's t, and that margins of error are honest. In 1,000 simulated surveys, about
  95% of the 95% intervals hold the true share. That's for a share of 60%, in 15 villages of equal
  size and weight. The same goes for a gap of 20 points between two ratios. With 2 of 30 villages
  raked up to 40% of the population, about 92% do.
- No margin is narrower than it would be with a degree of freedom for each of its villages but one.
- Printing an estimate moves its numbers by no more than 5% of its margin, unless that's only rounding
  or it's a negligible gap.
- Which problem a refusal names, that replicates and villages are in the order that they first appear,
  and that thin categories and unmet totals are listed in order and just once.
- The text of a thin category, of a reason for withholding, and of the warning that totals are unmet.

## Changing the package
AGENTS.md says where things are in the code, and which checks to run. NOTES.md has the rules that a change
has to keep.
