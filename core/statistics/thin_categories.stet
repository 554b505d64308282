// Finds the categories that are too thin to trust.

import ../input/survey { Household, Survey }
import ./effective
import ./support { Support, household_count, in_group, village_count }

// A category that has too few households to trust, or has them all in one village.
// While the full sample has an unexplained miss, too low an effective count also makes it thin.
pub data Thin {
  variable: Text,
  category: Text,
  households: Int,
  villages: Int,
  // How many households of equal weight these are worth.
  effective_households: Int,
  // Whether it has enough households and villages, and is thin only for its effective count.
  is_only_uneven: Bool = false,
}

Thin is Shown {
  fn text(self) -> Text {
    households = @households.with_noun("household", "households")
    villages = @villages.with_noun("village", "villages")
    ending = if @is_only_uneven {
      ", but an effective count of {@effective_households}"
    } else {
      ""
    }

    "{@variable} {@category} has {households} in {villages}{ending}"
  }
}

// Whether each household has some weight, and gave this name as its category of variable `at`.
spec fn in_category(households: [Household], weights: [F64], at: Int, category: Text) -> [Bool] {
  opaque

  claim result.size == weights.size
  claim every h in 0..min(weights.size, households.size) {
    result[h] == (weights[h] > 0.0 and households[h].categories.get(at) == category)
  }

  range_list(0, weights.size).map(
    h => weights[h] > 0.0 and h < households.size and households[h].categories.get(at) == category
  )
}

spec fn has_too_few(survey: Survey, counted: [Bool], minimum: Int) -> Bool {
  household_count(counted) < minimum or village_count(survey, counted) < 2
}

// `has_unexplained_miss` is whether the full sample has a miss that the tables' sums don't explain.
spec fn is_thin(
  survey: Survey,
  counted: [Bool],
  weights: [F64],
  minimum: Int,
  has_unexplained_miss: Bool,
) -> Bool {
  has_too_few(survey, counted, minimum)
    or (has_unexplained_miss and effective.is_below(weights, counted, minimum))
}

// Every thin category is listed with its own counts, and nothing else is.
pub spec fn are_the_thin(
  listed: [Thin],
  survey: Survey,
  households: [Household],
  weights: [F64],
  minimum: Int,
  has_unexplained_miss: Bool,
) -> Bool {
  (every at, variable in survey.variables {
    every (category, _) in variable.totals {
      not is_thin(
        survey,
        in_category(households, weights, at, category),
        weights,
        minimum,
        has_unexplained_miss,
      ) or any thin in listed { thin.variable == variable.name and thin.category == category }
    }
  })
    and every thin in listed {
      thin.is_true(survey, households, weights, minimum, has_unexplained_miss)
    }
}

spec fn Thin.is_true(
  self,
  survey: Survey,
  households: [Household],
  weights: [F64],
  minimum: Int,
  has_unexplained_miss: Bool,
) -> Bool {
  opaque

  any at, variable in survey.variables {
    counted = in_category(households, weights, at, @category)
    variable.name == @variable
      and (any (category, _) in variable.totals { category == @category })
      and is_thin(survey, counted, weights, minimum, has_unexplained_miss)
      and @households == household_count(counted)
      and @villages == village_count(survey, counted)
      and effective.count_of(weights, counted) == @effective_households
      and @is_only_uneven == not has_too_few(survey, counted, minimum)
  }
}

// A household whose weight is 0 adds nothing to the full sample's estimates, so it isn't counted.
pub fn find(
  survey: Survey,
  weights: [F64],
  minimum: Int,
  has_unexplained_miss: Bool,
  given: ProofOnly<List<Household>>,
) -> List<Thin> {
  proved require survey.describes(given) and weights.size == given.size
  claim are_the_thin(result, survey, given, weights, minimum, has_unexplained_miss)

  counted = weights.map(weight => weight > 0.0)
  var found = List<Thin>()
  for at, variable in survey.variables {
    prove every number, (category, _) in variable.totals {
      in_group(survey.category_of[at], number, counted) == in_category(given, weights, at, category)
    } by {
      // A household has a category's number exactly if it gave that category's name.
      survey.numbers_match_names(given, at, number)
    }

    supports = support.by_group(survey, survey.category_of[at], variable.totals.size, counted)

    // Most variables have no thin category, and so no need of effective counts.
    if not has_unexplained_miss and supports.all(each => is_enough(each, minimum)) { continue }

    effective_counts =
      effective.by_group(weights, survey.category_of[at], variable.totals.size, counted)
    for number, (category, _) in variable.totals {
      Support { households, villages } = supports[number]
      effective_households = effective_counts[number]
      has_enough = is_enough(supports[number], minimum)
      if not has_enough or (has_unexplained_miss and effective_households < minimum) {
        thin = Thin {
          variable: variable.name,
          category,
          households,
          villages,
          effective_households,
          is_only_uneven: has_enough,
        }

        prove thin.is_true(survey, given, weights, minimum, has_unexplained_miss)
        found.push(thin)
      }
    }
  }

  found
}

fn is_enough(support: Support, minimum: Int) -> Bool {
  support.households >= minimum and support.villages >= 2
}
