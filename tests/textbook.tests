// Raking as a textbook gives it, a household at a time and by name. It has no cells or lanes, and
// calls none of the code that it checks.

import raking { Household, Measure, Options, Variable, Weighting }
import ../core/plain
import ./surveys { Case }

pub data Raked { weights: List<F64>, iterations: Int }

pub fn rake(
  households: [Household],
  variables: [Variable],
  options: Options,
  left_out: Str? = none,
) -> Raked {
  var weights = households.map(h => if left_out == h.village { 0.0 } else { h.weight })
  for iteration in 1..=options.max_iterations {
    for at, variable in variables {
      for (category, total) in variable.totals {
        sum = weight_of(households, weights, at, category)
        for h, household in households {
          if sum > 0.0 and household.categories[at] == category { weights[h] *= total / sum }
        }
      }
    }

    if unmet(households, variables, weights, options.tolerance).is_empty() {
      return Raked { weights, iterations: iteration }
    }
  }

  Raked { weights, iterations: options.max_iterations }
}

// Returns the variable and the category of each total that the weights miss.
pub fn unmet(
  households: [Household],
  variables: [Variable],
  weights: [F64],
  tolerance: F64,
) -> List<(Text, Text)> {
  var missed = List<(Text, Text)>()
  for at, variable in variables {
    for (category, total) in variable.totals {
      distance = (weight_of(households, weights, at, category) - total).abs()
      if not distance <= tolerance * total { missed.push((variable.name, category)) }
    }
  }

  missed
}

// Whether the weights miss a total, and would still miss it if every variable's totals were scaled
// to add up to the same as the last one's.
pub fn has_unexplained_miss(case: Case, weighting: Weighting) -> Bool {
  Case { households, variables } = case
  sums = variables.map(variable => variable.totals.sum(((_, total)) => total))
  scaled = List.filled_by(variables.size, at => Variable {
    name: variables[at].name,
    totals: variables[at].totals.map(
      ((name, total)) => (name, total / sums[at] * sums[sums.size - 1])
    ),
  })

  still_missed = unmet(households, scaled, weighting.weights, weighting.options.tolerance)
  unmet(households, variables, weighting.weights, weighting.options.tolerance)
    .any(miss => still_missed.has(miss))
}

fn weight_of(households: [Household], weights: [F64], variable: Int, category: Str) -> F64 {
  var sum = 0.0
  for h, household in households {
    if household.categories[variable] == category { sum += weights[h] }
  }

  sum
}

pub fn statistic(kind: raking.Statistic, weights: [F64], answers: [F64?]) -> F64 {
  var total = 0.0, weight = 0.0
  for h, answer in answers {
    number = answer else continue
    total += weights[h] * number
    weight += weights[h]
  }

  if kind is :mean { total / weight } else { total }
}

// The total of the numerators over that of the denominators, among households that have both.
pub fn ratio(weights: [F64], numerators: [F64?], denominators: [F64?]) -> F64 {
  var above = 0.0, below = 0.0
  for h, weight in weights {
    (some(numerator), some(denominator)) = (numerators[h], denominators[h]) else continue
    above += weight * numerator
    below += weight * denominator
  }

  above / below
}

pub fn value_of(measure: Measure, weights: [F64]) -> F64 {
  match measure {
    :mean(answers) => statistic(:mean, weights, answers)
    :total(answers) => statistic(:total, weights, answers)
    :ratio(numerators, denominators) => ratio(weights, numerators, denominators)
  }
}

// The delete-one jackknife, from each replicate's value.
pub fn standard_error(full: F64, replicates: [F64]) -> F64 {
  count = F64(replicates.size)
  var variance = 0.0
  for value in replicates { variance += (count - 1.0) / count * (value - full).powi(2) }
  variance.sqrt()
}

// Returns the households that have some weight, by their positions.
pub fn weighted(weights: [F64]) -> List<Int> {
  List.filled_by(weights.size, h => h).filter(h => weights[h] > 0.0)
}

// Returns the households that count toward a figure's minimum.
pub fn counted(measure: Measure, weights: [F64]) -> List<Int> {
  weighted(weights).filter(h => match measure {
    :mean(answers) | :total(answers) => answers[h] is not none
    :ratio(above, below) => above[h] is not none and below[h] is some(number) and number > 0.0
  })
}

pub fn village_count(households: [Household], members: [Int]) -> Int {
  Set.of(members.map(h => households[h].village)).size
}

// Kish's effective sample size, before it's rounded, from each member's share of the weight.
pub fn effective_count(weights: [F64], members: [Int]) -> F64 {
  total = members.sum(h => weights[h])
  if total == 0.0 { 0.0 } else { 1.0 / members.sum(h => (weights[h] / total).powi(2)) }
}

// The weight of some households over the part of it that's in their heaviest village.
pub fn villages_worth(households: [Household], weights: [F64], members: [Int]) -> F64 {
  var villages = Map<Text, F64>()
  for h in members {
    villages.get_or_insert(households[h].village, 0.0) += weights[h]
  }

  villages.values().sum() / (villages.values().max() else panic("there's a household"))
}

// Student's t at 95%, for households that are worth this many villages.
pub fn t_for(villages: F64) -> F64 {
  whole = villages.round().to_int() else panic("it's a number")
  plain.critical_value(0.95, max(whole - 1, 1))
}
