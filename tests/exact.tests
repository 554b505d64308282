// Compares every result with the plain reference's, bit for bit.

import raking { Options, Statistic }
import random
import ../bench/reference { Reference }
import ./surveys { Case, crowded_case, random_answers, random_case }

fn is_exact(case: Case, options: Options, statistic: Statistic, answers: [F64?]) -> Bool {
  weighting = raking.rake(case.households, case.variables, options)
  expected = Reference.new(case.households, case.variables, options)
  expected.has_samples_of(weighting) and expected.has_estimates_of(weighting, statistic, answers)
}

// At the smallest tolerances, one rounding error decides an iteration count.
fn random_options(edit rng: random.Rng) -> Options {
  Options {
    minimum_households: rng.between(1, 4),
    tolerance: [0.0, 2e-16, 1e-15, 1e-6, 1e-4, 1e-3][rng.below(6)],
    max_iterations: rng.between(1, 8),
  }
}

test "a small survey has the reference's results" (seed: u64, statistic: Statistic) {
  var rng = random.stream(seed, 1)
  case = random_case(seed)
  answers = random_answers(seed, case.households.size)
  expect is_exact(case, random_options(edit rng), statistic, answers)
}

test "a crowded survey has the reference's results" (seed: u64, statistic: Statistic) {
  var rng = random.new(seed)
  extreme = [0.0, 0.0, 0.05, 0.6][rng.below(4)]
  case = crowded_case(edit rng, extreme)
  scale = [1.0, 1.0, -1e49, 1e-300][rng.below(4)]
  answers = random_answers(seed, case.households.size).map(answer => answer.map(a => a * scale))
  expect is_exact(case, random_options(edit rng), statistic, answers)
}
