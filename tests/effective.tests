// Totals that can't all be met may leave nearly all the weight on a few households.

import raking { Estimate, Household, Options, Statistic, Variable, Weighting }
import ./surveys { home }

fn dealt(count: Size, categories: [Str]) -> List<Household> {
  List.filled_by(count, at => home("v{at % 5}", categories))
}

// The only two young households are in the north, and need at least the north's whole total.
fn lopsided(options: Options = Options {}, young: F64 = 150.0) -> Weighting {
  households =
    dealt(23, ["north", "old"]) + dealt(2, ["north", "young"]) + dealt(25, ["south", "old"])
  variables = [
    Variable { name: "district", totals: [("north", 100.0), ("south", 200.0)] },
    Variable { name: "age", totals: [("young", young), ("old", 300.0 - young)] },
  ]

  raking.rake(households, variables, options)
}

const lopsided_answers: List<F64?> = List<F64?>.filled(23, 0.0)
  + List<F64?>.filled(2, 1.0)
  + List<F64?>.filled_by(25, at => F64(at % 2))

fn north(weighting: Weighting, statistic: Statistic = :mean) -> Estimate {
  weighting.estimate_by("district", statistic, lopsided_answers)[0].1
}

test "two households that carry all the weight aren't published as twenty-five" {
  expect "{north(lopsided(), each(Statistic.all))}"
    == "withheld: some totals are unmet, and too few households carry the weight"
}

test "a category is thin if two of its twenty-five households carry all the weight" {
  expect lopsided().thin.map(thin => "{thin}") == [
    "district north has 25 households in 5 villages, but an effective count of 2",
    "age young has 2 households in 2 villages",
  ]
}
