// Census tables often add up to slightly different sums. The misses that this explains are named,
// but don't bring in the effective count.

import raking { Variable, Weighting }
import ./surveys { home }

// Thirty villages each have 5 old households and 25 young ones, and half of them are in the north.
fn census(districts: [(Text, F64)]) -> Weighting {
  households = List.filled_by(900, h => {
    home("v{h / 30}", [
      if h < 450 { "north" } else { "south" },
      if h % 30 < 5 { "old" } else { "young" },
    ])
  })

  raking.rake(households, [
    Variable { name: "district", totals: districts },
    Variable { name: "age", totals: [("old", 40_000.0), ("young", 60_000.0)] },
  ])
}

const is_old: List<F64?> = List<F64?>.filled_by(900, h => F64(Int(h % 30 < 5)))

fn villages(weighting: Weighting) -> List<Text> {
  weighting.by_village(:mean(is_old)).map(((_, mean)) => "{mean}")
}

test "tables with different sums don't withhold the villages" {
  weighting = census([("north", 50_000.0), ("south", each(50_001.0, 60_000.0))])
  expect villages(weighting)
    == List<Text>.filled(30, "0.400 (no margin of error) (some totals are unmet)")
}

test "their misses are still named against the totals that were given" {
  weighting = census([("north", 50_000.0), ("south", 50_001.0)])
  expect weighting.unmet.map(unmet => "{unmet.category} {unmet.reached.to_fixed(1)} {unmet.total}")
    == ["north 49999.5 50000", "south 50000.5 50001"]
  expect weighting.iterations == 100
}

test "a district with no households isn't explained by the sums, however small it is" {
  weighting = census([("north", 50_000.0), ("south", 50_000.0), ("east", 1.0)])
  expect weighting.by_village(:mean(is_old)).map(((_, mean)) => mean)
    == List<raking.VillageEstimate>.filled(30, :withheld(:too_few_effective_households))
}
