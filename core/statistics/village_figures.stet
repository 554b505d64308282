// A village's own figure. Its replicate leaves out all of its households, so it has no margin of
// error, and its type has no field that could be read as one.

import ../input/measures { Measure }
import ../speed/tally { least_weight_for_a_mean }
import ./estimates { Estimate, Reason }
import ./evidence { Terms }
import ./printing
import ./support { in_group }

pub type VillageEstimate = published(VillageFigure) | withheld(Reason)

pub data VillageFigure {
  value: F64,
  // The village's households that answered and have some weight.
  households: Int,
  // This is false if the full sample or a replicate missed a total.
  meets_totals: Bool,
}

VillageEstimate is Shown {
  fn text(self) -> Text {
    match self {
      :published(figure) => {
        value = printing.written(figure.value, figure.value.abs())
        "{value} (no margin of error){printing.warning(figure.meets_totals)}"
      }
      :withheld(reason) => "{Estimate.withheld(reason)}"
    }
  }
}

// A village is withheld only for a reason that's true, and otherwise has its value and its count.
pub spec fn is_right(
  estimate: VillageEstimate,
  value: F64?,
  households: Int,
  effective_households: Int?,
  terms: Terms,
) -> Bool {
  has_enough = households >= terms.minimum_households
  is_uneven = effective_households is some(count) and count < terms.minimum_households
  match estimate {
    :withheld(:too_few_households) => not has_enough
    :withheld(:no_margin_of_error) => has_enough and value is none
    :withheld(:too_few_effective_households) => has_enough and value is not none and is_uneven
    :published(figure) => has_enough
      and not is_uneven
      and value is some(number)
      and identical(figure.value, number)
      and figure.households == households
      and figure.meets_totals == terms.meets_totals
  }
}

// `value` is none if the households have too little weight to have one. `effective_households` is
// none if the full sample has no unexplained miss.
pub fn estimate(
  value: F64?,
  households: Int,
  effective_households: Int?,
  terms: Terms,
) -> VillageEstimate {
  claim is_right(result, value, households, effective_households, terms)

  if households < terms.minimum_households { return :withheld(:too_few_households) }
  number = value else return :withheld(:no_margin_of_error)
  if effective_households is some(count) and count < terms.minimum_households {
    return :withheld(:too_few_effective_households)
  }

  :published(VillageFigure { value: number, households, meets_totals: terms.meets_totals })
}

// The weighted mean, total or ratio of the households that are counted. There's no mean or ratio if
// they weigh less than 1e-200 in all.
pub spec fn value_of(measure: Measure, weights: [F64], counted: [Bool]) -> F64? {
  opaque

  match measure {
    :mean(answers) => {
      sum = sum_of(answers, weights, counted, counted.size)
      if sum.weight < 1e-200 { none } else { sum.total / sum.weight }
    }
    :total(answers) => sum_of(answers, weights, counted, counted.size).total
    :ratio(numerators, denominators) => {
      above = sum_of(numerators, weights, counted, counted.size)
      below = sum_of(denominators, weights, counted, counted.size)
      if above.weight < 1e-200 { none } else { above.total / below.total }
    }
  }
}

// Adds up the households before `end` that are counted, in order.
spec fn sum_of(numbers: [F64?], weights: [F64], counted: [Bool], end: Int) -> Sum {
  if not 1 <= end <= min(weights.size, counted.size) { return Sum { weight: 0.0, total: 0.0 } }
  (before, h) = (sum_of(numbers, weights, counted, end - 1), end - 1)
  if counted[h] and numbers.get(h) is some(some(number)) {
    Sum { weight: before.weight + weights[h], total: before.total + weights[h] * number }
  } else {
    before
  }
}

pub proof fn others_add_nothing(a: Measure, b: Measure, weights: [F64], counted: [Bool]) {
  require measures.agree(a, b, counted)
  claim identical(value_of(a, weights, counted), value_of(b, weights, counted))

  // A value is made from sums alone, and each of those reads only the households that are counted.
  match (a, b) {
    (:mean(x), :mean(y)) | (:total(x), :total(y)) =>
      sums_agree(x, y, weights, counted, counted.size)
    (:ratio(x, x_below), :ratio(y, y_below)) => {
      sums_agree(x, y, weights, counted, counted.size)
      sums_agree(x_below, y_below, weights, counted, counted.size)
    }
    else => {}
  }
}

proof fn sums_agree(a: [F64?], b: [F64?], weights: [F64], counted: [Bool], end: Int) {
  require measures.are_same_for(a, b, counted)
  claim identical(sum_of(a, weights, counted, end), sum_of(b, weights, counted, end))

  if end > 0 { sums_agree(a, b, weights, counted, end - 1) }
}

// Returns each village's value among its households that count, or none if they have too little
// weight for a mean or a ratio. The lists have an item for each household.
pub fn values(
  measure: Measure,
  weights: [F64],
  village_of: [u32],
  villages: Size,
  counted: [Bool],
) -> List<F64?> {
  proved require measures.is_valid(measure, weights.size)
  proved require village_of.size == weights.size and counted.size == weights.size
  proved require every village in village_of { village < villages }
  claim result.size == villages
  claim every village, value in result {
    identical(value, value_of(measure, weights, in_group(village_of, village, counted)))
  }

  match measure {
    :mean(answers) =>
      add_up(answers, weights, village_of, villages, counted).map(sum => sum.over(sum.weight))
    :total(answers) =>
      add_up(answers, weights, village_of, villages, counted).map(sum => some(sum.total))
    :ratio(numerators, denominators) => {
      above = add_up(numerators, weights, village_of, villages, counted)
      below = add_up(denominators, weights, village_of, villages, counted)
      List<F64?>.filled_by(villages, village => above[village].over(below[village].total))
    }
  }
}

// The weight of some households, and the weighted total of their numbers.
data Sum { weight: F64, total: F64 }

fn Sum.over(self, divisor: F64) -> F64? {
  if @weight < least_weight_for_a_mean { none } else { @total / divisor }
}

fn add_up(
  numbers: [F64?],
  weights: [F64],
  village_of: [u32],
  villages: Size,
  counted: [Bool],
) -> List<Sum> {
  require numbers.size == village_of.size,
    weights.size == village_of.size,
    counted.size == village_of.size
  proved require every village in village_of { village < villages }
  claim result.size == villages
  claim every village, sum in result {
    identical(sum, sum_of(numbers, weights, in_group(village_of, village, counted), counted.size))
  }

  var sums = List.filled(villages, Sum { weight: 0.0, total: 0.0 })
  for h, village in village_of {
    // Each village has the sum of its own households so far.
    invariant every each, sum in sums {
      identical(sum, sum_of(numbers, weights, in_group(village_of, each, counted), h))
    }

    if counted[h] and numbers[h] is some(number) {
      sums[village].weight += weights[h]
      sums[village].total += weights[h] * number
    }
  }

  sums
}
