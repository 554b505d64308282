import raking { Options, Statistic, Variable, Weighting }
import random
import ./nets
import ./surveys {
  Case, figure, home, in_one_category, is_close, only, random_answers, random_case,
}
import ./textbook
import ./vanishing { few_young }

const any_count = Options { minimum_households: 1 }

test "with one household to a village, the margin of error is the usual t interval's" {
  weighting = in_one_category(["a", "b", "c", "d"], any_count)
  mean = weighting.estimate(:mean, [1.0, 2.0, 3.0, 6.0])
  expect is_close(figure(mean).standard_error, (14.0 / 3.0 / 4.0).sqrt())
  expect "{mean}" == "3.000 ± 3.437"
  expect "{weighting.estimate(:total, [1.0, 2.0, 3.0, 6.0])}" == "300.000 ± 343.743"
}

test "the confidence that's chosen sets the margin of error" {
  weighting = in_one_category(["a", "b"], Options { ..any_count, confidence: 0.5 })
  expect "{weighting.estimate(:mean, [0.0, 2.0])}" == "1.000 ± 1.000"
}

test "only the villages that answered add degrees of freedom" {
  mean =
    figure(in_one_category(["a", "b", "c", "d"], any_count).estimate(:mean, [1.0, none, 3.0, none]))
  expect mean.villages == 2 and (mean.margin_of_error / mean.standard_error).is_near(12.706, 0.001)
}

test "an estimate is withheld below the minimum, and published at it" {
  statistic = each(Statistic.all)
  weighting = in_one_category(["a", "b", "c", "d"], Options { minimum_households: 3 })
  expect weighting.estimate(statistic, [1.0, none, 0.0, none]) == :withheld(:too_few_households)
  expect weighting.estimate(statistic, [none, none, none, none]) == :withheld(:too_few_households)
  expect figure(weighting.estimate(statistic, [1.0, none, 0.0, 0.0])).households == 3
}

test "a household with no weight doesn't make up the minimum" {
  households = [home("a", ["all"]), home("b", ["all"]), home("c", ["all"], 0.0)]
  weighting = raking.rake(households, [surveys.everyone(100.0)], Options { minimum_households: 3 })
  expect weighting.estimate(:mean, [1.0, 1.0, 1.0]) == :withheld(:too_few_households)
}

test "answers from one village have no margin of error, so they're withheld" {
  estimate =
    in_one_category(["a", "a", "b"], any_count).estimate(each(Statistic.all), [1.0, 0.0, none])
  expect estimate == :withheld(:no_margin_of_error)
}

test "one village's answers are published if its name is spelled in three ways" {
  answers = only(nets.minutes, h => nets.villages[h] == "D")
  expect "{nets.weighting().estimate(:mean, answers)}"
    == "withheld: a replicate has none of its households, or they have almost no weight"

  var households = nets.households()
  households[7].village = "d"
  households[8].village = "D "
  weighting = nets.rake(households, Options { minimum_households: 3 })
  expect weighting.replicates.size == 6
  expect "{weighting.estimate(:mean, answers)}" == "55.000 ± 94.636"
}

test "an estimate says so if a total is unmet" {
  households = [home("a", ["north"]), home("b", ["south"])]
  weighting = raking.rake(households, [surveys.district], Options { minimum_households: 1 })
  expect "{weighting.estimate(:mean, [1.0, 1.0])}" == "1.000 ± 0.000 (some totals are unmet)"
}

test "answers that don't fit the survey are refused" {
  weighting = in_one_category(["a", "b"], any_count)
  expect weighting.estimate(:mean, [1.0]) fails :wrong_count(1, 2)
  expect weighting.estimate(:mean, [
    1.0,
    each(F64.nan(), F64.infinity(), -2e50),
  ]) fails :out_of_range(1)
}

test "an estimate is the textbook's, from the weights that are returned" (
  seed: u64,
  statistic: Statistic,
) {
  case = random_case(seed)
  minimum = [1, 1, 5, 20][seed % 4]
  options = Options { max_iterations: 10, minimum_households: minimum }
  weighting = raking.rake(case.households, case.variables, options)
  answers = random_answers(seed, case.households.size)
  members = textbook.counted(:mean(answers), weighting.weights)
  villages = textbook.village_count(case.households, members)

  estimate = weighting.estimate(statistic, answers)
  if members.size < minimum {
    expect estimate == :withheld(:too_few_households)
  } else if villages == 1 {
    expect estimate == :withheld(:no_margin_of_error)
  } else if textbook.has_unexplained_miss(case, weighting)
      and textbook.effective_count(weighting.weights, members).round() < F64(minimum) {
    expect estimate == :withheld(:too_few_effective_households)
  } else {
    value = textbook.statistic(statistic, weighting.weights, answers)
    replicates = List.filled_by(weighting.replicates.size, at => {
      textbook.statistic(statistic, weighting.replicate_weights(at), answers)
    })

    found = figure(estimate)
    expect is_close(found.value, value)
    expect is_close(found.standard_error, textbook.standard_error(value, replicates))
    expect (found.households, found.villages) == (members.size, villages)
    expect found.meets_totals == weighting.meets_totals()
  }
}

test "each category is published or withheld by its own households" {
  households = surveys.balanced(["a", "b"])
  weighting =
    raking.rake(households, [surveys.district, surveys.age], Options { minimum_households: 4 })
  answers: List<F64?> = [1.0, 1.0, 1.0, none, 1.0, 1.0, 0.0, 0.0]
  expect weighting.estimate_by("district", :total, answers).map(((name, total)) => "{name} {total}")
    == ["north 60.000 ± 0.000", "south withheld: too few households"]

  expect weighting.estimate_by("sex", :mean, answers) fails raking.UnknownVariable { name: "sex" }
  expect weighting.estimate_by("age", :mean, [1.0]) fails :wrong_count(1, 8)
}

test "a category's estimate is the one from its answers alone" (seed: u64, statistic: Statistic) {
  case = random_case(seed)
  options = Options { max_iterations: 5, minimum_households: 4 }
  weighting = raking.rake(case.households, case.variables, options)
  answers = random_answers(seed, case.households.size)
  for at, variable in case.variables {
    expected = variable.totals.map(((category, _)) => {
      inside = List<F64?>.filled_by(answers.size, h => {
        if case.households[h].categories[at] == category { answers[h] } else { none }
      })

      (category, weighting.estimate(statistic, inside))
    })

    expect weighting.estimate_by(variable.name, statistic, answers) == expected
  }
}

test "the most extreme inputs give a finite figure, or none" (
  picks: [u8; 13],
  statistic: Statistic,
) {
  amounts = picks.map(pick => [0.0, 1e-50, 1.0, 1e50][pick % 4])
  households = [
    home("a", ["north", "young"], amounts[0]),
    home("b", ["north", "old"], amounts[1]),
    home("b", ["south", "young"], amounts[2]),
    home("c", ["north", "old"], amounts[3]),
    home("c", ["south", "young"], amounts[4]),
  ]

  variables = [
    Variable { name: "district", totals: [("north", amounts[5]), ("south", amounts[6])] },
    Variable { name: "age", totals: [("young", amounts[7]), ("old", amounts[8])] },
  ]

  case = surveys.acceptable(households, variables)
  weighting = raking.rake(case.households, variables, Options { minimum_households: 1 })
  answers: List<F64?> = [amounts[9], -amounts[10], amounts[11], -amounts[12], 1e50]
  if weighting.estimate(statistic, answers) is :published(found) {
    expect found.value.is_finite() and 0.0 <= found.margin_of_error < F64.infinity()
  }
}

// Without the south's village, the young of the north have the whole young total.
test "a replicate keeps a household that only the full sample takes to 0" {
  households = vanishing.households(["a"], ["a", "b"], ["c"])
  options = Options { minimum_households: 1, max_iterations: each(100, 500) }
  weighting = raking.rake(households, [surveys.district, few_young], options)
  expect (weighting.weights[0] == 0.0) == (options.max_iterations == 500)
  expect is_close(weighting.replicate_weights(2)[0], 10.0)

  statistic = each(Statistic.all)
  answers: List<F64?> = [50.0, 1.0, 2.0, 3.0]
  value = textbook.statistic(statistic, weighting.weights, answers)
  replicates =
    [0, 1, 2].map(at => textbook.statistic(statistic, weighting.replicate_weights(at), answers))
  found = figure(weighting.estimate(statistic, answers))
  expect is_close(found.standard_error, textbook.standard_error(value, replicates))
}

// Village c has the south's only old household, so weights vanish in just its replicate.
test "an estimate is withheld if a replicate takes all its households to 0" {
  households = vanishing.households(["a", "b"], ["a", "b"], ["b"]) + [home("c", ["south", "old"])]
  options = Options { minimum_households: 1, max_iterations: 500 }
  weighting = raking.rake(households, [surveys.district, few_young], options)
  expect weighting.weights[0] > 1.0 and weighting.replicate_weights(2)[..2] == [0.0, 0.0]
  expect weighting.estimate(each(Statistic.all), [1.0, 2.0, none, none, none, none])
    == :withheld(:no_margin_of_error)
}

test "a mean is withheld once its households' weights are too small to work it out" {
  villages = List.filled_by(30, at => "v{at % 6}")
  Case { households, variables } = vanishing.with_clinics(villages, 15, surveys.age)
  answers = List<F64?>.filled_by(90, h => if h < 30 { 0.4 } else { none })
  early = raking.rake(households, variables, Options { max_iterations: 1000 })
  expect "{early.estimate(:mean, answers)}" == "0.400 ± 0.000 (some totals are unmet)"

  late = raking.rake(households, variables, Options { max_iterations: 2000 })
  expect late.weights[0] > 0.0
  expect late.estimate(:mean, answers) == :withheld(:no_margin_of_error)
}

test "however small the weights become, a mean is the textbook's or is withheld" (seed: u64) {
  var rng = random.new(seed)
  young = 5.0 + 30.0 * rng.float()
  age = Variable { name: "age", totals: [("young", young), ("old", 100.0 - young)] }
  var case = vanishing.with_clinics(List.filled_by(6, at => "v{at % 3}"), 6, age)
  scale = [1e-49, 0.01, 1.0, 1.0, 1e49][rng.below(5)]
  for edit household in case.households { household.weight = scale * (0.5 + rng.float()) }
  answers = List<F64?>.filled_by(18, h => if h < 6 { rng.float() } else { none })

  options = Options { minimum_households: 1, max_iterations: rng.between(1, 3000) }
  weighting = raking.rake(case.households, case.variables, options)
  samples = [weighting.weights] + [0, 1, 2].map(at => weighting.replicate_weights(at))
  :published(found) = weighting.estimate(:mean, answers) else {
    expect weighting.weights[0] < 1e-190
    return
  }

  // A mean doesn't depend on the weights' scale, and this one keeps the textbook's digits.
  means = samples.map(weights => textbook.statistic(:mean, weights.map(w => w * 1e200), answers))
  expect found.value.is_near(means[0], 1e-10)
  expect found.standard_error.is_near(textbook.standard_error(means[0], means[1..]), 1e-10)
}

test "a rare answer's share and margin aren't printed as 0" {
  weighting = in_one_category(List.filled_by(10_000, at => "v{at % 20}"), Options {})
  answers = List<F64?>.filled_by(10_000, at => F64(Int(at < 2)))
  expect "{weighting.estimate(:mean, answers)}" == "0.00020 ± 0.00029"
}
