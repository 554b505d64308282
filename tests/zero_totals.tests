// A total of 0 would take its category's households to a weight of 0, and out of every estimate.

import raking { Household, Options, Variable }
import random
import ./surveys { home }

// Each district has 10 villages of 30 households.
fn three_districts(east_weight: F64 = 1.0) -> List<Household> {
  List.filled_by(900, h => {
    home(
      "v{h / 30}",
      [["north", "south", "east"][h / 300]],
      if h < 600 { 1.0 } else { east_weight },
    )
  })
}

const district = Variable {
  name: "district",
  totals: [("north", 4000.0), ("south", 4000.0), ("east", 0.0)],
}

fn refusal(households: [Household], variables: [Variable]) -> Text? {
  _ = raking.rake(households, variables) catch problem { return "{problem}" }
  none
}

test "a district whose total is 0 doesn't vanish" {
  expect refusal(three_districts(), [district])
    == "the total for district east is 0, but it has a household with some weight"
}

test "a total of 0 is accepted if its households have no weight, or there are none" {
  var variable = copy district
  if each(false, true) { variable.totals.push(("west", 0.0)) }
  has_net = List<F64?>.filled_by(900, h => F64(Int(h < 600)))
  expect "{raking.rake(three_districts(0.0), [variable]).estimate(:mean, has_net)}"
    == "1.000 ± 0.000"
}

test "any other problem is named before a total of 0" {
  var households = three_districts()
  expect raking.rake(households[870..], [district]) fails :too_few_villages
  expect raking.rake(households, [district, district]) fails :repeated_variable("district")
  households[899].weight = -1.0
  expect raking.rake(households, [district]) fails :bad_weight(899)
}

test "a survey is refused for its first total of 0 that has weight, or else loses no household" (
  seed: u64,
) {
  surveys.Case { households, variables } = surveys.random_case(seed)
  var rng = random.stream(seed, 4), census = copy variables, first: raking.Problem? = none
  for at, edit variable in census {
    for edit entry in variable.totals {
      if not rng.chance(0.2) { continue }
      entry.1 = if rng.chance(0.5) { 0.0 } else { -0.0 }
      if first is none and households.any(h => h.weight > 0.0 and h.categories[at] == entry.0) {
        first = :zero_total(variable.name, entry.0)
      }
    }
  }

  weighting = raking.rake(households, census, Options { max_iterations: 3 }) catch problem {
    expect first == problem
    return
  }

  expect first is none
  expect weighting.weights.map(weight => weight > 0.0) == households.map(h => h.weight > 0.0)
}
