// A survey of nine households in four villages, whose figures the owner worked out.

import raking { Estimate, Household, Options, Variable, Weighting }
import ./surveys { figure, home }

pub const villages: List<Text> = ["A", "A", "B", "B", "C", "C", "D", "D", "D"]
const ages: List<Text> = ["young", "old", "young", "old", "old", "young", "old", "young", "old"]
pub const under_net: List<F64?> = [1.0, 1.0, 2.0, 2.0, 0.0, 1.0, 0.0, 3.0, 1.0]
pub const children: List<F64?> = [4.0, 1.0, 3.0, 2.0, 2.0, 2.0, 0.0, 3.0, 2.0]
pub const minutes: List<F64?> = [30.0, 20.0, 60.0, 45.0, 25.0, 10.0, 70.0, 55.0, 40.0]

pub const wealth: List<Text?> =
  List<Text?>.filled_by(9, h => if h == 8 { none } else { Text(["poor", "better off"][h % 2]) })

// The same groups, under the labels that README.md gives them.
pub const poor_or_rich: List<Text?> = [
  "poor",
  "rich",
  "poor",
  "rich",
  "poor",
  "rich",
  "poor",
  "rich",
  none,
]

pub fn households() -> List<Household> { List.filled_by(9, h => home(villages[h], [ages[h]])) }

// `has_unmet` adds a category that has a total and no households.
pub fn rake(given: [Household], options: Options, has_unmet: Bool = false) -> Weighting {
  var age = Variable { name: "age", totals: [("young", 80.0), ("old", 50.0)] }
  if has_unmet { age.totals.push(("unknown", 5.0)) }
  raking.rake(given, [age], options)
}

pub fn weighting(
  minimum_households: raking.Minimum = 3,
  has_unmet: Bool = false,
  first_weight: F64 = 1.0,
) -> Weighting {
  var given = households()
  given[0].weight = first_weight
  rake(given, Options { minimum_households }, has_unmet)
}

pub fn changed(take answers: List<F64?>, household: Size, answer: F64?) -> List<F64?> {
  answers[household] = answer
  answers
}

pub fn with_counts(estimate: Estimate) -> Text {
  "{estimate}, {figure(estimate).households} in {figure(estimate).villages}"
}

pub fn lines(estimates: [(Text, Estimate)]) -> List<Text> {
  estimates.map(((name, estimate)) => "{name} {estimate}")
}
