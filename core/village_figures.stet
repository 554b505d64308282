// A village's own figure. Its replicate leaves out all of its households, so it has no margin of
// error, and its type has no field that could be read as one.

import ./jackknife { Estimate, Reason, Terms }
import ./measures { Measure }
import ./tally { least_weight_for_a_mean }

pub type VillageEstimate = published(VillageFigure) | withheld(Reason)

pub data VillageFigure {
  value: F64,
  // The village's households that answered and have some weight.
  households: Int,
  // This is false if the full sample or a replicate missed a total.
  meets_totals: Bool,
}

VillageEstimate is Shown {
  fn text(self) -> Text {
    match self {
      :published(figure) => {
        value = jackknife.written(figure.value, figure.value.abs())
        "{value} (no margin of error){jackknife.warning(figure.meets_totals)}"
      }
      :withheld(reason) => "{Estimate.withheld(reason)}"
    }
  }
}

// `value` is none if the households have too little weight to have one. `effective_households` is
// none if the full sample meets its totals.
pub fn estimate(
  value: F64?,
  households: Int,
  effective_households: Int?,
  terms: Terms,
) -> VillageEstimate {
  if households < terms.minimum_households { return :withheld(:too_few_households) }
  number = value else return :withheld(:no_margin_of_error)
  if effective_households is some(count) and count < terms.minimum_households {
    return :withheld(:too_few_effective_households)
  }

  :published(VillageFigure { value: number, households, meets_totals: terms.meets_totals })
}

// Returns each village's value among its households that count, or none if they have too little
// weight for a mean or a ratio. The three lists have an item for each household.
pub fn values(
  measure: Measure,
  weights: [F64],
  village_of: [u32],
  villages: Size,
  counts: [Bool],
) -> List<F64?> {
  match measure {
    :mean(answers) =>
      add_up(answers, weights, village_of, villages, counts).map(sum => sum.over(sum.weight))
    :total(answers) =>
      add_up(answers, weights, village_of, villages, counts).map(sum => some(sum.total))
    :ratio(numerators, denominators) => {
      above = add_up(numerators, weights, village_of, villages, counts)
      below = add_up(denominators, weights, village_of, villages, counts)
      List<F64?>.filled_by(villages, village => above[village].over(below[village].total))
    }
  }
}

// The weight of some households, and the weighted total of their numbers.
data Sum { weight: F64, total: F64 }

fn Sum.over(self, divisor: F64) -> F64? {
  if @weight < least_weight_for_a_mean { none } else { @total / divisor }
}

fn add_up(
  numbers: [F64?],
  weights: [F64],
  village_of: [u32],
  villages: Size,
  counts: [Bool],
) -> List<Sum> {
  var sums = List.filled(villages, Sum { weight: 0.0, total: 0.0 })
  for h, village in village_of {
    if counts[h] and numbers[h] is some(number) {
      sums[village].weight += weights[h]
      sums[village].total += weights[h] * number
    }
  }

  sums
}
