// A total of 0 would take its category's households to a weight of 0, and out of every estimate.

import raking { Household, Variable }
import ./surveys { home }

// Each district has 10 villages of 30 households.
fn three_districts(east_weight: F64 = 1.0) -> List<Household> {
  List.filled_by(900, h => {
    home(
      "v{h / 30}",
      [["north", "south", "east"][h / 300]],
      if h < 600 { 1.0 } else { east_weight },
    )
  })
}

const district = Variable {
  name: "district",
  totals: [("north", 4000.0), ("south", 4000.0), ("east", 0.0)],
}

fn refusal(households: [Household], variables: [Variable]) -> Text? {
  _ = raking.rake(households, variables) catch problem { return "{problem}" }
  none
}

test "a district whose total is 0 doesn't vanish" {
  expect refusal(three_districts(), [district])
    == "the total for district east is 0, but it has a household with some weight"
}

test "a total of 0 is accepted if its households have no weight, or there are none" {
  var variable = copy district
  if each(false, true) { variable.totals.push(("west", 0.0)) }
  has_net = List<F64?>.filled_by(900, h => F64(Int(h < 600)))
  expect "{raking.rake(three_districts(0.0), [variable]).estimate(:mean, has_net)}"
    == "1.000 ± 0.000"
}

test "any other problem is named before a total of 0" {
  var households = three_districts()
  expect raking.rake(households[870..], [district]) fails :too_few_villages
  expect raking.rake(households, [district, district]) fails :repeated_variable("district")
  households[899].weight = -1.0
  expect raking.rake(households, [district]) fails :bad_weight(899)
}
