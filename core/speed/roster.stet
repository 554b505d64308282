// Lists each village's households.

import ./numbering { narrow }

// A village's households are in `by_village`, from its start to the next one's.
pub data Roster { by_village: List<u32>, starts: List<u32>, place_of: ProofOnly<List<Int>> }

// Each village has all of its own households, and no others. The full sample's number comes after
// the last village's, and has none.
pub spec fn Roster.is_of(self, village_of: [u32], villages: Int) -> Bool {
  @starts.size == villages + 2
    and @by_village.size == village_of.size
    and @place_of.size == village_of.size
    and (every b, start in @starts {
      start <= village_of.size and every a in 0..b { @starts[a] <= start }
    })
    and (every household, village in village_of {
      village < villages
        and @starts[village] <= @place_of[household] < @starts[village + 1]
        and @by_village[@place_of[household]] == household
    })
    and every place, household in @by_village {
      household < village_of.size and @place_of[household] == place
    }
}

pub fn Roster.new(village_of: [u32], villages: Size) -> Roster {
  proved require every village in village_of { village < villages }
  claim result.is_of(village_of, villages)

  starts = find_starts(village_of, villages)
  var next = copy starts, by_village = List<u32>.filled(village_of.size, 0)
  spec var place_of = List<Int>()
  for household, village in village_of {
    invariant next.size == starts.size,
      by_village.size == village_of.size,
      place_of.size == household
    invariant every each in 0..villages + 1 {
      next[each] == starts[each] + village_of[..household].count(other => other == each)
        and starts[each] <= next[each] <= starts[each + 1]
    }

    invariant every done, place in place_of {
      starts[village_of[done]] <= place < next[village_of[done]] and by_village[place] == done
    }

    invariant every each in 0..villages + 1 {
      every place in Int(starts[each])..Int(next[each]) {
        by_village[place] < household and place_of[by_village[place]] == place
      }
    }

    prove next[village] < starts[village + 1]
    by_village[next[village]] = narrow(household)
    spec place_of = place_of + [Int(next[village])]
    next[village] += 1
  }

  prove every each in 0..villages + 2 {
    every place in 0..Int(starts[each]) {
      by_village[place] < village_of.size and place_of[by_village[place]] == place
    }
  }

  Roster { by_village, starts, place_of: proof_only(place_of) }
}

fn find_starts(village_of: [u32], villages: Size) -> List<u32> {
  proved require every village in village_of { village < villages }
  claim result.size == villages + 2 and result[0] == 0 and result[villages + 1] == village_of.size
  claim every each in 0..villages + 1 {
    result[each + 1] == result[each] + village_of.count(other => other == each)
  }

  claim every b, start in result {
    every a in 0..b { result[a] <= start }
  }

  var starts = List<u32>.filled(villages + 2, 0)
  for household, village in village_of {
    invariant starts.size == villages + 2 and starts[0] == 0
    invariant every each in 0..villages + 1 {
      starts[each + 1] == village_of[..household].count(other => other == each)
    }

    starts[Int(village) + 1] = narrow(starts[Int(village) + 1] + 1)
  }

  for village in 0..villages + 1 {
    invariant starts[village] == village_of.count(other => other < village)
    invariant every each in 0..villages + 1 {
      starts[each + 1]
        == (if each < village { starts[each] } else { 0 })
          + village_of.count(other => other == each)
    }

    // Each start is the one before it plus a count, so they never fall.
    invariant every b in 0..village + 1 {
      every a in 0..b { starts[a] <= starts[b] }
    }

    starts[village + 1] = narrow(starts[village + 1] + starts[village])
  }

  starts
}

test "households are listed by village, and the full sample has none" {
  roster = Roster.new([0, 1, 0], 2)
  expect roster.by_village == [0, 2, 1] and roster.starts == [0, 2, 3, 3]
}
