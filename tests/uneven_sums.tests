// Census tables often add up to slightly different sums. The misses that this explains are named,
// but don't bring in the effective count.

import raking { Estimate, Measure, Options, Reason, Variable, Weighting }
import random
import ./surveys { home, random_case, random_labels, random_ratio }

// Thirty villages each have 5 old households and 25 young ones, and half of them are in the north.
fn census(districts: [(Text, F64)]) -> Weighting {
  households = List.filled_by(900, h => {
    home("v{h / 30}", [
      if h < 450 { "north" } else { "south" },
      if h % 30 < 5 { "old" } else { "young" },
    ])
  })

  raking.rake(households, [
    Variable { name: "district", totals: districts },
    Variable { name: "age", totals: [("old", 40_000.0), ("young", 60_000.0)] },
  ])
}

const is_old: List<F64?> = List<F64?>.filled_by(900, h => F64(Int(h % 30 < 5)))

fn villages(weighting: Weighting) -> List<Text> {
  weighting.by_village(:mean(is_old)).map(((_, mean)) => "{mean}")
}

test "tables with different sums don't withhold the villages" {
  weighting = census([("north", 50_000.0), ("south", each(50_001.0, 60_000.0))])
  expect villages(weighting)
    == List<Text>.filled(30, "0.400 (no margin of error) (some totals are unmet)")
}

test "their misses are still named against the totals that were given" {
  weighting = census([("north", 50_000.0), ("south", 50_001.0)])
  expect weighting.unmet.map(unmet => "{unmet.category} {unmet.reached.to_fixed(1)} {unmet.total}")
    == ["north 49999.5 50000", "south 50000.5 50001"]
  expect weighting.iterations == 100
}

test "a district with no households isn't explained by the sums, however small it is" {
  weighting = census([("north", 50_000.0), ("south", 50_000.0), ("east", 1.0)])
  expect weighting.by_village(:mean(is_old)).map(((_, mean)) => mean)
    == List<raking.VillageEstimate>.filled(30, :withheld(:too_few_effective_households))
}

test "a miss that the sums explain doesn't excuse another" {
  weighting = census([("north", 50_000.0), ("south", 60_000.0), ("east", 0.01)])
  expect weighting.unmet.size == 3
  expect weighting.by_village(:mean(is_old))[0].1 == :withheld(:too_few_effective_households)
}

// Returns why each estimate of every kind is withheld, if it is.
fn reasons(weighting: Weighting, seed: u64) -> List<Reason?> {
  (answers, denominators) = random_ratio(seed, weighting.weights.size)
  var labels = random_labels(seed, answers.size)
  (labels[0], labels[1]) = ("g0", "g1")
  measure: Measure = :ratio(answers, denominators)
  named = weighting.estimate_by("x0", :total, answers)
    + weighting.ratio_by("x0", answers, denominators)
    + weighting.breakdown(labels, measure)
  estimates: List<Estimate> = named.map(each => each.1) + [
    weighting.estimate(:mean, answers),
    weighting.ratio(answers, denominators),
    weighting.gap(labels, "g0", "g1", measure),
  ]

  var found = List<Reason?>()
  for estimate in estimates {
    found.push(if estimate is :withheld(why) { why } else { none })
  }

  for (_, own) in weighting.by_village(measure) {
    found.push(if own is :withheld(why) { why } else { none })
  }

  found
}

test "scaling the tables of a survey that meets them withholds and lists nothing more" (seed: u64) {
  surveys.Case { households, variables } = random_case(seed)
  var rng = random.stream(seed, 4), scaled = copy variables
  for edit variable in scaled {
    scale = [1.0, 1.00001, 0.9, 1000.0][rng.below(4)]
    for edit entry in variable.totals { entry.1 *= scale }
  }

  options = Options { minimum_households: rng.between(2, 12), max_iterations: 30 }
  agreeing = raking.rake(households, variables, options)
  if agreeing.iterations == options.max_iterations { return }
  differing = raking.rake(households, scaled, options)
  expect differing.thin == agreeing.thin
  expect reasons(differing, seed) == reasons(agreeing, seed)
}
