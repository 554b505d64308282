import raking { Options, Thin, Variable }
import ./surveys { age, balanced, district, home, random_case }
import ./textbook
import ./vanishing

fn at_least(minimum_households: raking.Minimum) -> Options {
  Options { minimum_households, max_iterations: 3 }
}

test "a category with exactly the minimum isn't thin" {
  households = balanced(["Tala", "Oru"]) + [home("Oru", ["north", "old"])]
  expect raking.rake(households, [district, age], at_least(4)).thin.is_empty()
  expect raking.rake(households, [district, age], at_least(5)).thin.map(thin => "{thin}")
    == ["district south has 4 households in 2 villages", "age young has 4 households in 2 villages"]
}

test "a category that's empty, or all in one village, is thin whatever the minimum" {
  households = [home("Tala", ["north"]), home("Oru", ["north"], 0.0), home("Tala", ["north"])]
  expect raking.rake(households, [district], at_least(1)).thin == [
    Thin {
      variable: "district",
      category: "north",
      households: 2,
      villages: 1,
      effective_households: 2,
    },
    Thin {
      variable: "district",
      category: "south",
      households: 0,
      villages: 0,
      effective_households: 0,
    },
  ]
}

test "households that start with no weight aren't counted" {
  nobody_young = Variable { name: "age", totals: [("young", 0.0), ("old", 100.0)] }
  case = surveys.acceptable(balanced(["Tala", "Oru"]), [district, nobody_young])
  weighting = raking.rake(case.households, case.variables, at_least(3))
  expect weighting.thin.map(thin => (thin.category, thin.households))
    == [("north", 2), ("south", 2), ("young", 0)]
}

test "households that raking takes to 0 aren't counted" {
  options = Options { minimum_households: 3, max_iterations: 500 }
  weighting = vanishing.in_two_villages(vanishing.few_young, options)
  expect weighting.thin.map(thin => (thin.category, thin.households))
    == [("north", 2), ("south", 2), ("young", 2), ("old", 2)]
}

test "the thin categories are the ones that a plain count finds" (seed: u64) {
  case = random_case(seed)
  minimum = 1 + Int(seed % 20)
  weighting = raking.rake(case.households, case.variables, at_least(minimum))
  is_unexplained = textbook.has_unexplained_miss(case, weighting)
  weighted = textbook.weighted(weighting.weights)
  var expected = List<Thin>()
  for at, variable in case.variables {
    for (category, _) in variable.totals {
      members = weighted.filter(h => case.households[h].categories[at] == category)
      villages = textbook.village_count(case.households, members)
      effective = textbook.effective_count(weighting.weights, members).round().to_int()
        else panic("it's a number")
      has_enough = members.size >= minimum and villages > 1
      if has_enough and (not is_unexplained or effective >= minimum) { continue }
      expected.push(Thin {
        variable: variable.name,
        category,
        households: members.size,
        villages,
        effective_households: effective,
        is_only_uneven: has_enough,
      })
    }
  }

  expect weighting.thin == expected
}
