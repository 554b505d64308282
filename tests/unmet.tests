import raking { Options, Unmet, Variable }
import random
import ./surveys { age, balanced, crowded_case, district, home, random_case }
import ./textbook

fn names(unmet: [Unmet]) -> List<(Text, Text)> { unmet.map(each => (each.variable, each.category)) }

const three_districts = Variable {
  name: "district",
  totals: [("north", 50.0), ("south", 40.0), ("lake", 10.0)],
}

expect raking.rake(balanced(["Tala", "Oru"]), [district, age]).meets_totals()

test "a category with no households is named" {
  households = [home("Tala", ["north"]), home("Oru", ["south"])]
  weighting = raking.rake(households, [three_districts], Options { max_iterations: 7 })
  expect weighting.unmet.map(unmet => "{unmet}") == ["district lake comes to 0 instead of 10"]
  expect weighting.weights == [50.0, 40.0] and weighting.iterations == 7
  expect not weighting.meets_totals()
}

test "when two variables' totals contradict each other, the last one is met" {
  doubled = Variable { name: "age", totals: [("young", 60.0), ("old", 140.0)] }
  expect raking.rake(balanced(["Tala", "Oru"]), [district, doubled]).unmet == [
    Unmet { variable: "district", category: "north", total: 60.0, reached: 120.0 },
    Unmet { variable: "district", category: "south", total: 40.0, reached: 80.0 },
  ]
}

// Returns the total of an answer of 1 from everyone, and then each total that's unmet.
fn head_count(variables: [Variable], households: [raking.Household]) -> List<Text> {
  weighting = raking.rake(households, variables, Options { minimum_households: 2 })
  total = weighting.estimate(:total, List<F64?>.filled(households.size, 1.0))
  ["{total}"] + weighting.unmet.map(unmet => "{unmet.category} at {unmet.reached}")
}

test "if a category has no households, the variables' order decides which totals are met" {
  districts = Variable {
    name: "district",
    totals: [("north", 40.0), ("south", 40.0), ("east", 20.0)],
  }

  ages = Variable { name: "age", totals: [("young", 50.0), ("old", 50.0)] }
  var households = balanced(["Tala", "Oru"])
  expect head_count([districts, ages], households)
    == ["100.000 ± 0.000 (some totals are unmet)", "north at 50", "south at 50", "east at 0"]

  for edit household in households { household.categories.reverse() }
  expect head_count([ages, districts], households)
    == ["80.000 ± 0.000 (some totals are unmet)", "young at 40", "old at 40", "east at 0"]
}

test "a replicate that loses a whole category names it, though the full sample meets it" {
  households = balanced(["Tala", "Oru"]) + [home("Kisi", ["lake", "old"])]
  weighting = raking.rake(households, [three_districts, age])
  expect weighting.unmet.is_empty() and not weighting.meets_totals()
  expect weighting.replicates.map(replicate => replicate.unmet.size) == [0, 0, 3]
  expect names(weighting.replicates[2].unmet).has(("district", "lake"))
}

test "a total that's met in the last iteration isn't named" {
  options = Options { max_iterations: 1 }
  expect raking.rake(balanced(["Tala", "Oru"]), [district, age], options).meets_totals()
}

test "the totals that are named are the ones that the returned weights miss" (seed: u64) {
  case = random_case(seed)
  options = Options { max_iterations: 1 + Int(seed % 12), tolerance: 1e-3 }
  weighting = raking.rake(case.households, case.variables, options)
  expect names(weighting.unmet)
    == textbook.unmet(case.households, case.variables, weighting.weights, options.tolerance)

  for at, replicate in weighting.replicates {
    weights = weighting.replicate_weights(at)
    expect names(replicate.unmet)
      == textbook.unmet(case.households, case.variables, weights, options.tolerance)
  }
}

// The proof stops at the raked cells, and adding up the households rounds differently.
test "whatever the tolerance and the amounts, only rounding can hide a miss" (seed: u64) {
  var rng = random.new(seed)
  extreme = [0.0, 0.05, 0.6][rng.below(3)]
  case = crowded_case(edit rng, extreme)
  options = Options {
    max_iterations: rng.between(1, 30),
    tolerance: [0.0, 1e-15, 1e-6, 1e-3][rng.below(4)],
  }

  wider = options.tolerance + 1e-13
  weighting = raking.rake(case.households, case.variables, options)
  samples = [(weighting.weights, weighting.unmet)] + List.filled_by(
    weighting.replicates.size,
    at => (weighting.replicate_weights(at), weighting.replicates[at].unmet),
  )
  for (weights, unmet) in samples {
    missed = textbook.unmet(case.households, case.variables, weights, wider)
    expect Set.of(names(unmet)).has_all(Set.of(missed))
  }
}
