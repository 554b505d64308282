import raking { Options, Variable }
import ./surveys { age, balanced, district, home, is_close, random_case }
import ./textbook

test "weights are scaled to the totals" {
  weighting = raking.rake(balanced(["Tala", "Oru"]), [district, age])
  expect weighting.weights == [9.0, 21.0, 6.0, 14.0, 9.0, 21.0, 6.0, 14.0]
  expect weighting.iterations == 1
  expect weighting.replicates.map(replicate => replicate.village) == ["Tala", "Oru"]
  expect weighting.replicate_weights(0) == [0.0, 0.0, 0.0, 0.0, 18.0, 42.0, 12.0, 28.0]
  expect weighting.replicate_weights(1) == [18.0, 42.0, 12.0, 28.0, 0.0, 0.0, 0.0, 0.0]
}

test "a bad survey is refused" {
  expect raking.rake(balanced(["Tala"]), [district, age]) fails :too_few_villages
}

fn are_close(weights: [F64], expected: [F64]) -> Bool {
  weights.size == expected.size
    and List.filled_by(weights.size, h => is_close(weights[h], expected[h])).all(close => close)
}

test "every sample has the textbook's weights and iteration count" (seed: u64) {
  case = random_case(seed)
  options = Options { max_iterations: 15, tolerance: 1e-4 }
  weighting = raking.rake(case.households, case.variables, options)
  full = textbook.rake(case.households, case.variables, options)
  expect weighting.iterations == full.iterations and are_close(weighting.weights, full.weights)

  for at, replicate in weighting.replicates {
    expected = textbook.rake(case.households, case.variables, options, replicate.village)
    expect replicate.iterations == expected.iterations
    expect are_close(weighting.replicate_weights(at), expected.weights)
  }
}

test "each village has one replicate, which loses its households and no others" (seed: u64) {
  case = random_case(seed)
  weighting = raking.rake(case.households, case.variables, Options { max_iterations: 5 })
  for household in case.households {
    expect weighting.replicates.count(replicate => replicate.village == household.village) == 1
  }

  for at, replicate in weighting.replicates {
    for h, weight in weighting.replicate_weights(at) {
      is_kept = case.households[h].village != replicate.village
      expect (weight > 0.0) == (is_kept and weighting.weights[h] > 0.0)
    }
  }
}

test "the most extreme inputs give weights from 0 to the largest total" (picks: [u8; 9]) {
  amounts = picks.map(pick => [0.0, 1e-50, 1.0, 1e50][pick % 4])
  households = [
    home("a", ["north", "young"], amounts[0]),
    home("a", ["north", "old"], amounts[1]),
    home("b", ["north", "old"], amounts[2]),
    home("b", ["south", "young"], amounts[3]),
    home("c", ["south", "old"], amounts[4]),
  ]

  case = surveys.acceptable(households, [
    Variable { name: "district", totals: [("north", amounts[5]), ("south", amounts[6])] },
    Variable { name: "age", totals: [("young", amounts[7]), ("old", amounts[8])] },
  ])

  weighting = raking.rake(case.households, case.variables)
  all = weighting.weights + [0, 1, 2].flat_map(at => weighting.replicate_weights(at))
  expect all.all(weight => 0.0 <= weight <= 1.000001 * max(amounts[7], amounts[8]))
}

test "a village's starting weights make no difference to its own replicate" (seed: u64) {
  case = random_case(seed)
  options = Options { max_iterations: 8, tolerance: 1e-3 }
  before = raking.rake(case.households, case.variables, options)
  at = Int(seed % u64(before.replicates.size))
  var changed = copy case.households
  for h, edit household in changed {
    if household.village == before.replicates[at].village {
      household.weight = [1e50, 0.0, 7.0][h % 3]
    }
  }

  after =
    raking.rake(surveys.acceptable(changed, case.variables).households, case.variables, options)
  expect after.replicates[at] == before.replicates[at]
  expect after.replicate_weights(at) == before.replicate_weights(at)
}
