// Rakes a national survey on all the cores, and compares its results with the plain reference's,
// bit for bit. It then does the same with the variables reversed and the households in no order,
// and with raking stopped so early that effective counts withhold some of the districts.

import raking { Options }
import random
import ../bench/national { National }
import ../bench/reference { Reference }

fn is_exact(survey: National, options: Options = Options {}) -> Bool {
  weighting = raking.rake(survey.households, survey.variables, options)
  expected = Reference.new(survey.households, survey.variables, options)
  expected.has_samples_of(weighting) and survey.questions[..2].all(question => {
    expected.has_estimates_of(weighting, question.statistic, question.answers)
  })
}

fn main() -> u8 {
  var jumbled = national.survey(2, 300), rng = random.new(2)
  rng.shuffle(edit jumbled.households)
  jumbled.variables.reverse()
  for edit household in jumbled.households { household.categories.reverse() }

  unsettled = Options { max_iterations: 1, minimum_households: 160 }
  results = [
    is_exact(national.survey(1, 900)),
    is_exact(jumbled),
    is_exact(national.survey(3, 300), unsettled),
  ]
  Console.print("the same as the reference: {results}")
  if results.has(false) { 1 } else { 0 }
}
