// Lists each village's households.

// A village's households are in `by_village`, from its start to the next one's. `place_of` says
// where each household is in that list.
pub data Roster { by_village: List<u32>, starts: List<u32>, place_of: List<u32> }

// The full sample's number comes after the last village's, and has no households.
pub fn Roster.new(village_of: [u32], villages: Size) -> Roster {
  var starts = List<u32>.filled(villages + 2, 0)
  for village in village_of { starts[village + 1] += 1 }
  for village in 0..=villages { starts[village + 1] += starts[village] }

  var next = copy starts, by_village = List<u32>.filled(village_of.size, 0)
  var place_of = List<u32>.filled(village_of.size, 0)
  for household, village in village_of {
    by_village[next[village]] = u32(household)
    place_of[household] = next[village]
    next[village] += 1
  }

  Roster { by_village, starts, place_of }
}

pub fn Roster.lists(self, village: Int, household: Int) -> Bool {
  @place_of.get(household) is some(place)
    and 0 <= village < @starts.size - 1
    and @starts[village] <= place < @starts[village + 1]
    and place < @by_village.size
    and @by_village[place] == household
}

expect Roster.new([0, 1, 0], 2)
  == Roster { by_village: [0, 2, 1], starts: [0, 2, 3, 3], place_of: [0, 2, 1] }
