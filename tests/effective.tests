// Totals that can't all be met may leave nearly all the weight on a few households.

import raking { Estimate, Household, Options, Statistic, Variable, Weighting }
import ./surveys { Case, home, random_answers, random_weighting }
import ./textbook

fn dealt(count: Size, categories: [Str]) -> List<Household> {
  List.filled_by(count, at => home("v{at % 5}", categories))
}

// The only two young households are in the north, and need at least the north's whole total.
fn lopsided(options: Options = Options {}, young: F64 = 150.0) -> Weighting {
  households =
    dealt(23, ["north", "old"]) + dealt(2, ["north", "young"]) + dealt(25, ["south", "old"])
  variables = [
    Variable { name: "district", totals: [("north", 100.0), ("south", 200.0)] },
    Variable { name: "age", totals: [("young", young), ("old", 300.0 - young)] },
  ]

  raking.rake(households, variables, options)
}

const lopsided_answers: List<F64?> = List<F64?>.filled(23, 0.0)
  + List<F64?>.filled(2, 1.0)
  + List<F64?>.filled_by(25, at => F64(at % 2))

fn north(weighting: Weighting, statistic: Statistic = :mean) -> Estimate {
  weighting.estimate_by("district", statistic, lopsided_answers)[0].1
}

test "two households that carry all the weight aren't published as twenty-five" {
  expect "{north(lopsided(), each(Statistic.all))}"
    == "withheld: some totals are unmet, and too few households carry the weight"
}

test "a category is thin if two of its twenty-five households carry all the weight" {
  expect lopsided().thin.map(thin => "{thin}") == [
    "district north has 25 households in 5 villages, but an effective count of 2",
    "age young has 2 households in 2 villages",
  ]
}

const too_uneven: Estimate = :withheld(:too_few_effective_households)

fn thin_counts(weighting: Weighting) -> List<(Text, Int)> {
  weighting.thin.map(thin => (thin.category, thin.effective_households))
}

expect thin_counts(lopsided()) == [("north", 2), ("young", 2)]
expect lopsided().estimate(each(Statistic.all), lopsided_answers) == too_uneven

test "a category with even weights is still published, with its warning" {
  (_, south) = lopsided().estimate_by("district", :mean, lopsided_answers)[1]
  expect "{south}" == "0.480 ± 0.136 (some totals are unmet)"
}

test "weights needn't vanish to count for little" {
  weighting = lopsided(young: 100.0)
  expect weighting.weights[0].is_near(0.029, 0.0005)
  expect north(weighting) == too_uneven
}

test "a small miss still counts if the tables have the same sum" {
  weighting = lopsided(Options { max_iterations: 10_000 }, young: 100.0)
  expect weighting.unmet[0].category == "north"
    and weighting.unmet[0].reached.is_near(100.007, 0.0005)
  expect thin_counts(weighting)[0] == ("north", 2)
  expect north(weighting) == too_uneven
}

test "an effective count of exactly the minimum is enough" {
  mean = lopsided(Options { minimum_households: 7 }).estimate(:mean, lopsided_answers)
  expect "{mean}" == "0.740 ± 0.105 (some totals are unmet)"
  expect mean is :published(figure) and figure.households == 50 and figure.villages == 5
  expect lopsided(Options { minimum_households: 8 }).estimate(:mean, lopsided_answers) == too_uneven
}

test "too few households is the reason, even if the effective count is low too" {
  weighting = lopsided(Options { minimum_households: 26 })
  expect north(weighting) == :withheld(:too_few_households)
  expect "{weighting.thin[0]}" == "district north has 25 households in 5 villages"
}

test "equal weights all count, though their squares are too small for a float" {
  weighting = lopsided(Options { minimum_households: 23, max_iterations: 570 })
  answers = List<F64?>.filled_by(50, at => if at < 23 { 0.4 } else { none })
  expect weighting.weights[0].is_near(5e-172, 1e-172)
  expect "{weighting.estimate(:mean, answers)}" == "0.400 ± 0.000 (some totals are unmet)"
}

// Each is in a village of its own.
fn houses(weights: [F64]) -> List<Household> {
  List.filled_by(weights.size, at => home("v{at}", ["house"], weights[at]))
}

fn by_home(households: [Household], camp: F64 = 5.0) -> Weighting {
  variable = Variable { name: "home", totals: [("house", 6.0), ("camp", camp)] }
  raking.rake(households, [variable], Options { minimum_households: 4 })
}

const house_answers: List<F64?> = [0.0, 0.0, 1.0, 1.0]

test "an effective count of 3.6 rounds up to 4" {
  weighting = by_home(houses([1.0, 1.0, 2.0, 2.0]))
  expect "{weighting.estimate(:mean, house_answers)}" == "0.667 ± 1.125 (some totals are unmet)"
  expect thin_counts(weighting) == [("camp", 0)]
}

test "any unexplained miss brings in the effective count, even another category's" {
  weighting = by_home(houses([1.0, 1.0, 1.0, 3.0]))
  expect weighting.estimate(:mean, house_answers) == too_uneven
  expect thin_counts(weighting) == [("house", 3), ("camp", 0)]
}

test "uneven weights are published if every total is met" {
  weighting = by_home(houses([1.0, 1.0, 1.0, 3.0]), camp: 0.0)
  expect "{weighting.estimate(:mean, house_answers)}" == "0.667 ± 4.278"
  expect thin_counts(weighting) == [("camp", 0)]
}

test "uneven weights are published if only a replicate misses a total" {
  weighting = by_home(houses([1.0, 1.0, 1.0, 3.0]) + [home("v0", ["camp"])])
  expect "{weighting.estimate(:mean, house_answers + [none])}"
    == "0.667 ± 4.278 (some totals are unmet)"
  expect thin_counts(weighting) == [("camp", 1)]
}

test "a thin category gives its effective count even if every total is met" {
  expect thin_counts(by_home(houses([1.0, 1.0, 4.0]), camp: 0.0)) == [("house", 2), ("camp", 0)]
}

test "a single village is the reason, even if the effective count is low too" {
  together = [1.0, 1.0, 1.0, 3.0].map(weight => home("v0", ["house"], weight))
  weighting = by_home(together + [home("v1", ["house"], 0.0)])
  expect weighting.estimate(:mean, house_answers + [none]) == :withheld(:no_margin_of_error)
  expect "{weighting.thin[0]}" == "home house has 4 households in 1 village"
}

// Whether these households may be found too few, or enough. Near a half, both may.
fn is_fair(is_too_few: Bool, members: [Int], case: Case, weighting: Weighting) -> Bool {
  if not textbook.has_unexplained_miss(case, weighting) { return not is_too_few }
  count = textbook.effective_count(weighting.weights, members)
  spare = count - (F64(weighting.options.minimum_households) - 0.5)
  if is_too_few { spare < 1e-9 } else { spare > -1e-9 }
}

test "uneven weights withhold an estimate just when a miss is unexplained and too few carry them" (
  seed: u64,
  statistic: Statistic,
) {
  (case, weighting) = random_weighting(seed)
  answers = random_answers(seed, case.households.size)
  answered = textbook.counted(:mean(answers), weighting.weights)
  var estimates: List<(Estimate, List<Int>)> = [(weighting.estimate(statistic, answers), answered)]
  for at, variable in case.variables {
    for (category, estimate) in weighting.estimate_by(variable.name, statistic, answers) {
      estimates.push(
        (estimate, answered.filter(h => case.households[h].categories[at] == category))
      )
    }
  }

  for (estimate, members) in estimates {
    if estimate is :withheld(:too_few_households | :no_margin_of_error) { continue }
    expect is_fair(estimate is :withheld(_), members, case, weighting)
  }
}

test "uneven weights make a category thin just when a miss is unexplained and too few carry them" (
  seed: u64,
) {
  (case, weighting) = random_weighting(seed)
  weighted = textbook.weighted(weighting.weights)
  for at, variable in case.variables {
    for (category, _) in variable.totals {
      members = weighted.filter(h => case.households[h].categories[at] == category)
      villages = textbook.village_count(case.households, members)
      listed = weighting.thin.first_where(
        thin => thin.variable == variable.name and thin.category == category
      )
      if members.size >= weighting.options.minimum_households and villages >= 2 {
        expect is_fair(listed is not none, members, case, weighting)
      }
    }
  }
}
