// A replicate that stops an iteration after the full sample adds to the spread, and the looser the
// tolerance is, the more it adds.

import raking { Estimate, Household, Options, Tolerance, Variable, Weighting }
import ./surveys { figure, home }

// There are 900 villages of four households.
fn households() -> List<Household> {
  cells = [
    [["north", "old"], ["north", "old"], ["north", "young"], ["south", "young"]],
    [["north", "old"], ["south", "old"], ["south", "young"], ["south", "young"]],
  ]

  List.filled_by(3600, h => home("v{h / 4}", cells[h / 4 % 2][h % 4]))
}

fn survey(options: Options) -> Weighting {
  variables = [
    Variable { name: "district", totals: [("north", 585.0), ("south", 415.0)] },
    Variable { name: "age", totals: [("old", 500.0), ("young", 500.0)] },
  ]

  raking.rake(households(), variables, options)
}

// Those in the north of every third village say yes.
fn share(tolerance: Tolerance) -> Estimate {
  is_north = households().map(household => household.categories[0] == "north")
  answers = List<F64?>.filled_by(3600, h => F64(Int(is_north[h] and h / 4 % 3 == 0)))
  survey(Options { tolerance }).estimate(:mean, answers)
}

test "a tolerance is from 0 to 0.001" {
  expect Tolerance.of(each(0.05, 0.0011, -1e-9, F64.nan())) is none
  expect Tolerance.of(each(0.0, 0.001)) is not none
}

expect "{share(0.001)}" == "0.195 ± 0.020"

// The tolerances that do harm are in narrow bands, where an iteration only just meets the totals.
// So this finds each tolerance at which the full sample stops an iteration sooner, and tries it.
test "no tolerance that's allowed widens the margin of 900 villages by much" {
  set_time_limit(120s)
  tight = figure(share(1e-12))
  misses = survey(Options { tolerance: 0.0, max_iterations: each(1..=12) }).unmet
  worst =
    misses.map(miss => (miss.reached / miss.total - 1.0).abs()).max() else panic("one is unmet")
  tolerance = Tolerance.of(worst * each(0.99, 0.999, 1.0, 1.001, 1.01)) else return
  expect figure(share(tolerance)).margin_of_error < 1.1 * tight.margin_of_error
}
