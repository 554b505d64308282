// Counts the households and villages that a category or an estimate rests on.

import ../input/survey { Survey }
import ../speed/roster { Roster }

pub data Support { households: Int, villages: Int }

// How many of the households are counted, and how many villages they're in.
pub spec fn Support.is_of(self, survey: Survey, counted: [Bool]) -> Bool {
  @households == household_count(counted) and @villages == village_count(survey, counted)
}

pub spec fn household_count(counted: [Bool]) -> Int {
  range_list(0, counted.size).count(h => counted[h])
}

pub spec fn village_count(survey: Survey, counted: [Bool]) -> Int {
  range_list(0, survey.villages.size).count(village => has_any(survey, counted, village))
}

spec fn has_any(survey: Survey, counted: [Bool], village: Int) -> Bool {
  opaque

  any h in 0..min(counted.size, survey.village_of.size) {
    counted[h] and survey.village_of[h] == village
  }
}

// Whether each household counts, and is in this group.
pub spec fn in_group(group_of: [u32], group: Int, counted: [Bool]) -> [Bool] {
  opaque

  claim result.size == counted.size
  claim every h, is_in in result { is_in == (counted[h] and group_of.get(h) == group) }

  range_list(0, counted.size).map(h => counted[h] and group_of.get(h) == group)
}

// Returns the support of each group. `group_of` and `counted` have an item for each household.
pub fn by_group(survey: Survey, group_of: [u32], groups: Size, counted: [Bool]) -> List<Support> {
  require counted.size == group_of.size
  proved require counted.size == survey.weights.size and every group in group_of { group < groups }
  claim result.size == groups
  claim every group, support in result { support.is_of(survey, in_group(group_of, group, counted)) }

  var households = List.filled(groups, 0)
  for household, group in group_of {
    invariant every each, count in households {
      count <= household
        and count == range_list(0, household).count(h => in_group(group_of, each, counted)[h])
    }

    households[group] += Int(counted[household])
  }

  villages = count_villages(survey, group_of, groups, counted)
  List.filled_by(groups, group => Support {
    households: households[group],
    villages: villages[group],
  })
}

fn count_villages(survey: Survey, group_of: [u32], groups: Size, counted: [Bool]) -> List<Int> {
  require counted.size == group_of.size
  proved require counted.size == survey.weights.size and every group in group_of { group < groups }
  claim result.size == groups
  claim every group, count in result {
    count == range_list(0, survey.villages.size)
      .count(village => has_any(survey, in_group(group_of, group, counted), village))
  }

  Roster { by_village, starts, .. } = survey.roster
  var villages = List.filled(groups, 0), last_village = List.filled(groups, -1)
  for village in 0..survey.villages.size {
    invariant every group, count in villages {
      last_village[group] < village
        and count <= village
        and count == range_list(0, village)
          .count(each => has_any(survey, in_group(group_of, group, counted), each))
    }

    spec before = villages
    for place in Int(starts[village])..Int(starts[village + 1]) {
      invariant every group, last in last_village {
        last <= village
          and villages[group] == before[group] + Int(last == village)
          and (last < village or has_any(survey, in_group(group_of, group, counted), village))
      }

      invariant every h, group in group_of {
        if counted[h] and survey.village_of[h] == village and survey.roster.place_of[h] < place {
          last_village[group] == village
        }
      }

      household = by_village[place]
      group = group_of[household]
      if counted[household] {
        villages[group] += Int(last_village[group] != village)
        last_village[group] = village
      }
    }
  }

  villages
}
