// A replicate that stops an iteration after the full sample adds to the spread, and the looser the
// tolerance is, the more it adds.

import raking { Estimate, Options, Tolerance, Variable }
import ./surveys { home }

// There are 900 villages of four households. Those in the north of every third village say yes.
fn share(tolerance: Tolerance) -> Estimate {
  cells = [
    [["north", "old"], ["north", "old"], ["north", "young"], ["south", "young"]],
    [["north", "old"], ["south", "old"], ["south", "young"], ["south", "young"]],
  ]

  households = List.filled_by(3600, h => home("v{h / 4}", cells[h / 4 % 2][h % 4]))
  answers = List<F64?>.filled_by(3600, h => {
    F64(Int(households[h].categories[0] == "north" and h / 4 % 3 == 0))
  })

  variables = [
    Variable { name: "district", totals: [("north", 585.0), ("south", 415.0)] },
    Variable { name: "age", totals: [("old", 500.0), ("young", 500.0)] },
  ]

  raking.rake(households, variables, Options { tolerance }).estimate(:mean, answers)
}

test "a tolerance is from 0 to 0.001" {
  expect Tolerance.of(each(0.05, 0.0011, -1e-9, F64.nan())) is none
  expect Tolerance.of(each(0.0, 0.001)) is not none
}

expect "{share(0.001)}" == "0.195 ± 0.020"
