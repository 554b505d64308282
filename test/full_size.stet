// Rakes a survey of national size on all the cores, and checks every replicate against the plain
// version, which works household by household.

import raking
import ../bench/synthetic

fn main() -> u8 {
  survey = synthetic.survey(18_000, 600)
  weighting = raking.rake(survey.households, survey.variables)
  axes = survey.axes()
  var differing = 0
  for at, replicate in weighting.replicates {
    (expected, iterations) = survey.rake_plainly(axes, replicate.village)
    var agrees = replicate.iterations == iterations
    for household, weight in weighting.replicate_weights(at) {
      if not weight.is_near(expected[household], 1e-10 * expected[household]) { agrees = false }
    }

    if not agrees { differing += 1 }
  }

  Console.print("{differing} of {weighting.replicates.size} replicates differ")
  if differing == 0 and weighting.replicates.size == 600 and weighting.meets_totals() {
    0
  } else {
    1
  }
}
