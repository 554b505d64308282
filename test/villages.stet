// Checks each village's own ratio in a national survey against sums of the returned weights.

import raking
import ../bench/national

data Sums { above: F64 = 0.0, below: F64 = 0.0, households: Int = 0 }

fn main() -> u8 {
  survey = national.survey(1, 900)
  weighting = raking.rake(survey.households, survey.variables)
  (numerators, denominators) = (survey.questions[0].answers, survey.questions[1].answers)

  var villages = Map<Text, Sums>()
  for h, household in survey.households {
    edit sums = villages.get_or_insert(household.village, Sums {})
    (some(numerator), some(denominator)) = (numerators[h], denominators[h]) else continue
    sums.above += weighting.weights[h] * numerator
    sums.below += weighting.weights[h] * denominator
    sums.households += 1
  }

  expected: List<(Text, raking.VillageEstimate)> =
    villages.map((name, sums) => { (name, estimate_from(sums)) })

  found = weighting.by_village(:ratio(numerators, denominators))
  published = found.count(each => each.1 is :published(_))
  Console.print(
    "{published} of {found.size} villages are published, as expected: {found == expected}"
  )
  if found == expected and 0 < published < found.size { 0 } else { 1 }
}

fn estimate_from(sums: Sums) -> raking.VillageEstimate {
  if sums.households < 25 { return :withheld(:too_few_households) }
  value = sums.above / sums.below
  :published(raking.VillageFigure { value, households: sums.households, meets_totals: true })
}
