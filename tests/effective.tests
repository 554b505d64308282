// Totals that can't all be met may leave nearly all the weight on a few households.

import raking { Estimate, Household, Options, Statistic, Variable, Weighting }
import random
import ./surveys { Case, crowded_case, home, random_answers, random_case }
import ./textbook

fn dealt(count: Size, categories: [Str]) -> List<Household> {
  List.filled_by(count, at => home("v{at % 5}", categories))
}

// The only two young households are in the north, and need at least the north's whole total.
fn lopsided(options: Options = Options {}, young: F64 = 150.0) -> Weighting {
  households =
    dealt(23, ["north", "old"]) + dealt(2, ["north", "young"]) + dealt(25, ["south", "old"])
  variables = [
    Variable { name: "district", totals: [("north", 100.0), ("south", 200.0)] },
    Variable { name: "age", totals: [("young", young), ("old", 300.0 - young)] },
  ]

  raking.rake(households, variables, options)
}

const lopsided_answers: List<F64?> = List<F64?>.filled(23, 0.0)
  + List<F64?>.filled(2, 1.0)
  + List<F64?>.filled_by(25, at => F64(at % 2))

fn north(weighting: Weighting, statistic: Statistic = :mean) -> Estimate {
  weighting.estimate_by("district", statistic, lopsided_answers)[0].1
}

test "two households that carry all the weight aren't published as twenty-five" {
  expect "{north(lopsided(), each(Statistic.all))}"
    == "withheld: some totals are unmet, and too few households carry the weight"
}

test "a category is thin if two of its twenty-five households carry all the weight" {
  expect lopsided().thin.map(thin => "{thin}") == [
    "district north has 25 households in 5 villages, but an effective count of 2",
    "age young has 2 households in 2 villages",
  ]
}

// Most of these miss a total, and some go on until their weights are near the smallest float.
fn random_weighting(seed: u64) -> (Case, Weighting) {
  var rng = random.stream(seed, 1)
  extreme = [0.0, 0.05, 0.6][rng.below(3)]
  case = if rng.chance(0.5) { random_case(seed) } else { crowded_case(edit rng, extreme) }
  options = Options {
    minimum_households: rng.between(1, 12),
    max_iterations: [1, 10, 100, 600][rng.below(4)],
  }

  (case, raking.rake(case.households, case.variables, options))
}

// Whether households with these weights may be found too few, or enough. Near a half, both may.
fn is_fair(is_too_few: Bool, weights: [F64], weighting: Weighting) -> Bool {
  if weighting.unmet.is_empty() { return not is_too_few }
  spare = textbook.effective_count(weights) - (F64(weighting.options.minimum_households) - 0.5)
  if is_too_few { spare < 1e-9 } else { spare > -1e-9 }
}

test "uneven weights withhold an estimate just when a total is unmet and too few carry them" (
  seed: u64,
  statistic: Statistic,
) {
  (case, weighting) = random_weighting(seed)
  answers = random_answers(seed, case.households.size)
  answered = List.filled_by(answers.size, h => h).filter(h => answers[h] is not none)
  var estimates: List<(Estimate, List<Int>)> = [(weighting.estimate(statistic, answers), answered)]
  for at, variable in case.variables {
    for (category, estimate) in weighting.estimate_by(variable.name, statistic, answers) {
      estimates.push(
        (estimate, answered.filter(h => case.households[h].categories[at] == category))
      )
    }
  }

  for (estimate, members) in estimates {
    if estimate is :withheld(:too_few_households | :no_margin_of_error) { continue }
    expect is_fair(estimate is :withheld(_), members.map(h => weighting.weights[h]), weighting)
  }
}

test "uneven weights make a category thin just when a total is unmet and too few carry them" (
  seed: u64,
) {
  (case, weighting) = random_weighting(seed)
  weighted = List.filled_by(case.households.size, h => h).filter(h => weighting.weights[h] > 0.0)
  for at, variable in case.variables {
    for (category, _) in variable.totals {
      members = weighted.filter(h => case.households[h].categories[at] == category)
      villages = Set.of(members.map(h => case.households[h].village)).size
      weights = members.map(h => weighting.weights[h])
      listed = weighting.thin.first_where(
        thin => thin.variable == variable.name and thin.category == category
      )
      if members.size >= weighting.options.minimum_households and villages >= 2 {
        expect is_fair(listed is not none, weights, weighting)
      }
    }
  }
}
