// Surveys whose weights vanish. The south is all young, and needs more than the young total. So
// each iteration shrinks the young of the north, until their weights lose their digits and then
// reach 0.

import raking { Household, Options, Variable, Weighting }
import ./surveys { district, home }

// With this, they reach 0 within 500 iterations. With `surveys.age`, they pass 1e-200 after 1,000.
pub const few_young = Variable { name: "age", totals: [("young", 10.0), ("old", 90.0)] }

// Each list has the village of every household in one cell. The young of the north come first.
pub fn households(north_young: [Text], north_old: [Text], south_young: [Text]) -> List<Household> {
  north_young.map(village => home(village, ["north", "young"]))
    + north_old.map(village => home(village, ["north", "old"]))
    + south_young.map(village => home(village, ["south", "young"]))
}

// Villages a and b each have a household in each cell, so the first two of the six vanish.
pub fn in_two_villages(age: Variable, options: Options) -> Weighting {
  both: List<Text> = ["a", "b"]
  raking.rake(households(both, both, both), [district, age], options)
}

// Each cell has a household in each of `villages`, and those are shared evenly among the clinics,
// which are a third variable.
pub fn with_clinics(villages: [Text], clinics: Size, age: Variable) -> surveys.Case {
  var all = households(villages, villages, villages)
  for h, edit household in all {
    household.categories.push("c{h % villages.size * clinics / villages.size}")
  }

  totals = List.filled_by(clinics, at => ("c{at}", 100.0 / F64(clinics)))
  surveys.Case { households: all, variables: [district, age, Variable { name: "clinic", totals }] }
}
