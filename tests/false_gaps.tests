// A gap that's only rounding error in its groups' values isn't printed as a difference.

import raking { Estimate, Measure, Options, Variable }
import random
import ./surveys { figure, home, random_case, random_labels }

// Four villages each have a poor young household, a poor old one and two rich young ones.
fn gap(poor: F64, rich: F64, first: Str = "poor", second: Str = "rich") -> Estimate {
  households = List.filled_by(16, h => home("v{h / 4}", [if h % 4 == 1 { "old" } else { "young" }]))
  wealth = List<Text?>.filled_by(16, h => Text(if h % 4 < 2 { "poor" } else { "rich" }))
  answers = List<F64?>.filled_by(16, h => if h % 4 < 2 { poor } else { rich })
  age = Variable { name: "age", totals: [("young", 80.0), ("old", 50.0)] }
  weighting = raking.rake(households, [age], Options { minimum_households: 2 })
  weighting.gap(wealth, first, second, :mean(answers))
}

test "groups that gave the same answer have no gap, either way round" {
  (first, second) = each(("poor", "rich"), ("rich", "poor"))
  expect "{gap(30.0, 30.0, first, second)}" == "0.000 ± 0.000"
}

test "a real gap between small values keeps its digits" {
  expect "{gap(0.000001, 0.000003)}" == "-0.0000020 ± 0.0000000"
}

test "a gap is negligible up to a billionth of the larger value, whatever the signs" {
  (one, other) = (each(1.0, -1.0), each(1.0, -1.0))
  expect "{gap(one, one + other * 0.99e-9)}" == "0.000 ± 0.000"
  expect not figure(gap(one, one + other * 1.01e-9)).is_negligible_gap
}

test "a gap of 0 keeps the digits of a margin that's real" {
  weighting = surveys.in_one_category(["a", "a", "b", "b"], Options { minimum_households: 2 }, 4.0)
  answers: List<F64?> = [1.0, 1.00001, 1.00001, 1.0]
  expect "{weighting.gap(["x", "y", "x", "y"], "x", "y", :mean(answers))}" == "0.00000 ± 0.00013"
}

test "only the printing changes" {
  expect figure(gap(30.0, 30.0)).value == -3.552713678800501e-15
}

fn printed(value: F64, margin_of_error: F64) -> Text {
  "{Estimate.published(raking.Figure { ..figure(gap(30.0, 30.0)), value, margin_of_error })}"
}

// A negligible gap between large values needn't round to 0.
test printed {
  -500.0, 0.004 => "-500.000 ± 0.004"
  -0.0006, 0.0  => "-0.001 ± 0.000"
  -0.0004, 2.0  => "0.000 ± 2.000"
  -0.0, 0.0     => "0.000 ± 0.000"
}

test "whatever the survey and the answer, groups that all gave it have no gap" (seed: u64) {
  surveys.Case { households, variables } = random_case(seed)
  weighting =
    raking.rake(households, variables, Options { minimum_households: 1, max_iterations: 5 })
  var rng = random.stream(seed, 4), labels = random_labels(seed, households.size)
  (labels[0], labels[1]) = ("g0", "g1")
  answer = rng.normal() * 10.0.powi(rng.between(-30, 8))
  sizes = List<F64?>.filled_by(labels.size, _ => F64(rng.between(1, 8)))
  answers = List<F64?>.filled(labels.size, answer)
  in_all = sizes.map(size => size.map(people => people * answer))

  measures: List<Measure> = [:mean(answers), :ratio(in_all, sizes)]
  for measure in measures {
    found = weighting.gap(labels, "g0", "g1", measure)
    if found is :withheld(_) { continue }
    warning = if weighting.meets_totals() { "" } else { " (some totals are unmet)" }
    expect "{found}" == "0.000 ± 0.000{warning}"
  }
}
