# raking
A Stet package that adjusts a household survey's weights to known population totals, by raking. It
repeats the adjustment with each village left out in turn, and the spread of those *replicates*
gives each estimate a margin of error that allows for both the weighting and the villages.

Add it to a program with `stet add PATH/TO/THIS/FOLDER survey/raking`, and then:

```stet
import survey/raking { Household, Options, Variable }

fn main() {
  households = [
    Household { village: "Tala", categories: ["young"] },
    Household { village: "Tala", categories: ["old"] },
    Household { village: "Oru", categories: ["young"] },
    Household { village: "Oru", categories: ["old"] },
    Household { village: "Kisi", categories: ["old"] },
  ]

  age = Variable { name: "age", totals: [("young", 600.0), ("old", 300.0)] }

  // The minimum is this low only because the survey is tiny.
  weighting = raking.rake(households, [age], Options { minimum_households: 3 })
  Console.print("{weighting.weights}")
  for unmet in weighting.unmet { Console.print("unmet: {unmet}") }
  for thin in weighting.thin { Console.print("thin: {thin}") }

  minutes_to_water: List<F64?> = [20.0, 26.0, 22.0, 29.0, none]
  match weighting.estimate(:mean, minutes_to_water) {
    :published(mean) => Console.print("{mean.value.round()} ± {mean.margin_of_error.round()}")
    :withheld(reason) => Console.print("withheld: {reason}")
  }
}
```
```text
[300, 100, 300, 100, 100]
thin: age young has 2 households in 2 villages
23 ± 18
```

demo/main.stet is a fuller program to start from, which reads its survey from CSV. Build it with
`stet build demo/main.stet -o tmp/demo`.

## Using it
A `Household` has a village, a category for each variable and, if you like, a starting `weight`.
**A village's name has to be unique in the whole survey,** since households that give the same name
are left out together. `rake` returns a `Weighting`:

| | |
|-|-|
| `weights`, `iterations` | Each household's raked weight, and how many iterations that took |
| `unmet` | The totals that those weights miss, with what they came to instead |
| `thin` | The categories with fewer households than the minimum, or with just one village |
| `replicates` | Each village, with its replicate's `iterations` and `unmet` |
| `replicate_weights(n)` | Each household's weight in one replicate |
| `meets_totals()` | Whether the full sample and every replicate meet all the totals |
| `estimate(statistic, answers)` | A `:mean` or a `:total`, which is published or withheld |
| `estimate_by(variable, statistic, answers)` | The same for each category of a variable |

For a share, take the mean of answers that are 1 or 0. An answer of `none` leaves a household out,
which is also how to ask about any subgroup. A total covers only the households that answered.

| Option | Default | |
|-|-|-|
| `minimum_households` | 25 | Below this, a category is thin and an estimate is withheld |
| `confidence` | 0.95 | The confidence level of a margin of error |
| `tolerance` | 1e-6 | How far a category may be from its total, as a fraction of that total |
| `max_iterations` | 100 | When to give up, and name the totals that are still unmet |

With G villages, the variance is (G − 1) / G times the sum of the replicates' squared differences
from the full sample's estimate. The margin of error is its square root times Student's t, with one
degree of freedom fewer than there are villages among the households that answered. If they all
gave the same answer, a mean's margin is 0, which shows no spread in the sample and not certainty.

## Speed
Households with the same categories are raked as one *cell*. Eight replicates run side by side in
SIMD lanes, each stopping when it settles, and those batches are spread over the cores. On four
shared cores with AVX-512, for six variables and 19,200 possible cells:

| Households | Villages | `rake` | Every replicate's weights | 40 calls for estimates | Peak memory |
|-:|-:|-:|-:|-:|-:|
| 27,000 | 900 | 21 ms | 13 ms | 23 ms | 45 MB |
| 600,000 | 20,000 | 0.9 s | 4.7 s | 0.7 s | 750 MB |

The smaller job takes about 70 ms with only AVX2, and 160 ms on one core. The memory includes the
caller's own data. A `Weighting` usually keeps a little over 1 byte for each cell in each replicate,
and up to 8 if there's only one variable, or so many that most households have a cell to themselves.
To time 60 surveys of 900 villages:

    stet build bench/job.stet -o tmp/job && tmp/job 60 900

It also prints a checksum of the results. bench/main.stet times the package beside a plain version.

## What's proved
These hold for every call that returns.
- Each household is left out by exactly one replicate, the one that's named for its village, and its
  weight there is 0.
- An estimate is published only if at least the chosen minimum of its households answered and have
  some weight, and is withheld for too few only if there are too few.
- Given what each category's weights came to, every total that they miss is named.
- Given which category each household is in, every category with fewer households than the minimum
  is listed as thin.

Every weight that's returned is checked, on every call, to be finite and not negative. So is the
list of each village's households, when `rake` makes it, to have them all.

## What's only tested
- The SIMD code gives the same weights and iteration counts as a plain version, bit for bit, when
  both start from the same cells. So does its search for Student's t.
- Every weight, iteration count, unmet total, estimate and margin of error is the same, bit for bit,
  as that of bench/reference.stet, which works one sample at a time. That includes a survey of 900
  villages.
- Against a textbook version that rakes household by household, every replicate has the same
  iteration count, and the same weights apart from rounding. That includes a survey of 600 villages.
  The two add in different orders, so a count could differ if a sum landed within rounding error of
  the tolerance, as it will if the tolerance is near 1e-15.
- A replicate keeps the weight of every other village, and its estimates leave out its own.
- Sorting households into categories, adding up what each category came to, counting villages, and
  passing those on to `unmet`, `thin` and `estimate_by`.
- No total that's met is named, and no sound category is listed as thin.
- The values of estimates and margins of error. In 1,000 simulated surveys, about 95% of the 95%
  intervals hold the true share.
- Bad input is refused, and the most extreme input that's accepted gives finite results.
