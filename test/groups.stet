// Checks the ratios, a breakdown and a gap of a national survey, on all the cores, against sums of
// each replicate's own weights. It then gives every household a label of its own.

import raking { Estimate, Measure }
import ../bench/national

const names: List<Text> = ["a", "b", "c"]

// Returns each group's ratio, the whole survey's, and the gap between the first two groups. The
// households take the labels in turn.
fn figures(weights: [F64], numerators: [F64?], denominators: [F64?]) -> List<F64> {
  var above = List.filled(names.size, 0.0), below = List.filled(names.size, 0.0)
  for h, weight in weights {
    (some(numerator), some(denominator)) = (numerators[h], denominators[h]) else continue
    above[h % names.size] += weight * numerator
    below[h % names.size] += weight * denominator
  }

  ratios = List.filled_by(names.size, at => above[at] / below[at])
  ratios + [above.sum() / below.sum(), ratios[0] - ratios[1]]
}

fn agrees(estimate: Estimate, value: F64, replicates: [F64]) -> Bool {
  count = F64(replicates.size)
  error = (replicates.sum(each => (each - value).powi(2)) * (count - 1.0) / count).sqrt()
  estimate is :published(figure)
    and figure.value.is_near(value, 1e-9 * error)
    and figure.standard_error.is_near(error, 1e-9 * error)
}

fn main() -> u8 {
  survey = national.survey(1, 900)
  weighting = raking.rake(survey.households, survey.variables)
  (numerators, denominators) = (survey.questions[0].answers, survey.questions[1].answers)
  ratio: Measure = :ratio(numerators, denominators)
  labels = List<Text?>.filled_by(numerators.size, h => names[h % names.size])
  found = weighting.breakdown(labels, ratio).map(((_, estimate)) => estimate)
    + [weighting.ratio(numerators, denominators), weighting.gap(labels, "a", "b", ratio)]

  full = figures(weighting.weights, numerators, denominators)
  replicates = List.filled_by(weighting.replicates.size, at => {
    figures(weighting.replicate_weights(at), numerators, denominators)
  })

  var results =
    List.filled_by(full.size, at => agrees(found[at], full[at], replicates.map(each => each[at])))

  singly = weighting.breakdown(List<Text?>.filled_by(labels.size, h => "{h}"), ratio)
  results.push(singly.count(each => each.1 == :withheld(:too_few_households)) == labels.size)
  Console.print("as expected: {results}")
  if results.has(false) { 1 } else { 0 }
}
