// Counts the households and villages that a category or an estimate rests on.

import ./survey { Survey, Variable }

pub data Support { households: Int, villages: Int }

// A category that has too few households to trust, or has them all in one village.
pub data Thin { variable: Text, category: Text, households: Int, villages: Int }

Thin is Shown {
  fn text(self) -> Text {
    households = @households.with_noun("household", "households")
    "{@variable} {@category} has {households} in {@villages.with_noun("village", "villages")}"
  }
}

// Returns the support of each group. `group_of` and `counts` have an item for each household.
pub fn by_group(survey: Survey, group_of: [u32], groups: Size, counts: [Bool]) -> List<Support> {
  require counts.size == group_of.size

  claim result.size == groups
  claim every group, support in result {
    support.households
      == range_list(0, group_of.size).count(h => group_of[h] == group and counts[h])
  }

  var households = List.filled(groups, 0)
  for household, group in group_of {
    invariant every each, count in households {
      count == range_list(0, household).count(h => group_of[h] == each and counts[h])
    }

    households[group] += Int(counts[household])
  }

  // A village's households come together here, so it's new to a group unless it was the last one.
  var villages = List.filled(groups, 0), last_village = List.filled(groups, -1)
  for household in survey.roster.by_village {
    group = group_of[household]
    village = survey.village_of[household]
    if counts[household] {
      villages[group] += Int(last_village[group] != village)
      last_village[group] = village
    }
  }

  List.filled_by(groups, group => Support {
    households: households[group],
    villages: villages[group],
  })
}

// A household whose weight is 0 adds nothing to any estimate, so it isn't counted.
pub fn thin(survey: Survey, variables: [Variable], weights: [F64], minimum: Int) -> List<Thin> {
  claim every at, variable in variables {
    every number, (category, _) in variable.totals {
      range_list(0, weights.size)
            .count(h => survey.category_of[at][h] == number and weights[h] > 0.0)
          >= minimum
        or result.any(listed => listed.variable == variable.name and listed.category == category)
    }
  }

  claim every listed in result { listed.households < minimum or listed.villages < 2 }

  counts = weights.map(weight => weight > 0.0)
  var found = List<Thin>()
  for at, variable in variables {
    supports = by_group(survey, survey.category_of[at], variable.totals.size, counts)
    for number, (category, _) in variable.totals {
      Support { households, villages } = supports[number]
      if households < minimum or villages < 2 {
        found.push(Thin { variable: variable.name, category, households, villages })
      }
    }
  }

  found
}
