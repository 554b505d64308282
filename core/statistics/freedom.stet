// A margin of error's degrees of freedom. Some households are worth as many villages as their
// weight, over the part of it that's in their heaviest village. That's rounded to the nearest whole
// number, and the degrees of freedom are one fewer, but at least 1.

import ../input/survey { Survey }
import ../speed/roster { Roster }
import ./support { in_group }

pub type Degrees = Int where it >= 1

pub spec fn degrees_of(survey: Survey, weights: [F64], counted: [Bool]) -> Int? {
  opaque

  all = weight_of(survey.roster, weights, counted, 0, counted.size)
  heaviest = heaviest_of(survey.roster, weights, counted, survey.villages.size)
  if heaviest == 0.0 { return 1 }
  villages = (all / heaviest).round().to_int() else return none
  max(villages - 1, 1)
}

// The weight of the households that are counted, from one place in the roster up to another.
spec fn weight_of(roster: Roster, weights: [F64], counted: [Bool], start: Int, end: Int) -> F64 {
  if not 0 <= start < end <= roster.by_village.size { return 0.0 }
  (before, h) = (weight_of(roster, weights, counted, start, end - 1), roster.by_village[end - 1])
  if counted.get(h) == true and weights.get(h) is some(weight) { before + weight } else { before }
}

// The most weight that's counted in any one village before `end`.
spec fn heaviest_of(roster: Roster, weights: [F64], counted: [Bool], end: Int) -> F64 {
  claim result >= 0.0

  if not 1 <= end < roster.starts.size { return 0.0 }
  before = heaviest_of(roster, weights, counted, end - 1)
  own = weight_of(roster, weights, counted, roster.starts[end - 1], roster.starts[end])
  if own > before { own } else { before }
}

// A group's weight in all, in the latest village where it has any, and in the heaviest before that.
data Load { all: F64 = 0.0, village: Int = -1, in_village: F64 = 0.0, heaviest_before: F64 = 0.0 }

fn Load.heaviest(self) -> F64 {
  if @in_village > @heaviest_before { @in_village } else { @heaviest_before }
}

// Returns each group's degrees of freedom. The three lists have an item for each household. It goes
// a village at a time, so that it needs no sum for every group in every village.
pub fn by_group(
  survey: Survey,
  weights: [F64],
  group_of: [u32],
  groups: Size,
  counted: [Bool],
) -> List<Degrees> {
  require weights.size == group_of.size, counted.size == group_of.size
  proved require counted.size == survey.weights.size and every group in group_of { group < groups }
  claim result.size == groups
  claim every group, degrees in result {
    degrees_of(survey, weights, in_group(group_of, group, counted)) == degrees
  }

  roster = survey.roster
  var loads = List.filled(groups, Load {})
  for village in 0..survey.villages.size {
    // Each load has its group's weight in the villages so far, and in the heaviest of them.
    invariant every group, load in loads {
      members = in_group(group_of, group, counted)
      load.village < village
        and identical(load.all, weight_of(roster, weights, members, 0, roster.starts[village]))
        and identical(load.heaviest(), heaviest_of(roster, weights, members, village))
    }

    start = Int(roster.starts[village])
    for place in start..Int(roster.starts[village + 1]) {
      invariant every group, load in loads {
        members = in_group(group_of, group, counted)
        before = heaviest_of(roster, weights, members, village)
        own = weight_of(roster, weights, members, start, place)
        identical(load.all, weight_of(roster, weights, members, 0, place))
          and if load.village == village {
            identical(load.heaviest_before, before) and identical(load.in_village, own)
          } else {
            load.village < village and identical(load.heaviest(), before) and identical(own, 0.0)
          }
      }

      h = roster.by_village[place]
      if counted[h] { loads[group_of[h]].add(village, weights[h]) }
    }
  }

  loads.map(load => load.degrees())
}

inline fn Load.add(edit self, village: Int, weight: F64) {
  if @village != village {
    self = Load { all: @all, village, heaviest_before: @heaviest() }
  }

  @all += weight
  @in_village += weight
}

fn Load.degrees(self) -> Degrees {
  if @heaviest() == 0.0 { return 1 }
  villages = (@all / @heaviest()).round().to_int() else panic("a group's weight isn't a number")
  max(villages, 2) - 1
}
