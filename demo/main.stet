// Weights a small, made-up survey of water access and bed net use, and prints what it found.

import csv
import raking { Household, Measure, Variable }

// An empty cell is a question that wasn't answered.
data Interview {
  village: Text,
  district: Text,
  age: Text,
  weight: F64,
  uses_net: F64?,
  minutes_to_water: F64?,
  wealth: Text?,
  children: F64?,
  children_under_net: F64?,
}

Interview is csv.Csv

const interviews_csv: Str = embed "households.csv"

// The number of households in the last census, by district and by the age of their head.
const census: List<Variable> = [
  Variable { name: "district", totals: [("north", 2100.0), ("south", 2400.0), ("lake", 700.0)] },
  Variable { name: "age", totals: [("under 40", 2900.0), ("40 and over", 2300.0)] },
]

fn report() -> List<Text> {
  interviews = csv.decode<Interview>(interviews_csv, ',')
  households = interviews.map(each => Household {
    village: each.village,
    categories: [each.district, each.age],
    weight: each.weight,
  })

  weighting = raking.rake(households, census, raking.Options { minimum_households: 25 })
  var lines: List<Text> = [
    "Raked {households.size} households in {weighting.iterations} iterations",
  ]
  for thin in weighting.thin { lines.push("Too thin to trust: {thin}") }
  for unmet in weighting.unmet { lines.push("Unmet: {unmet}") }
  for replicate in weighting.replicates {
    for unmet in replicate.unmet { lines.push("Unmet without {replicate.village}: {unmet}") }
  }

  minutes = interviews.map(each => each.minutes_to_water)
  lines.push("Minutes to water: {weighting.estimate(:mean, minutes)}")

  uses_net = interviews.map(each => each.uses_net)
  lines.push("Share that use a net: {weighting.estimate(:mean, uses_net)}")
  for (district, share) in weighting.estimate_by("district", :mean, uses_net) {
    lines.push("  {district}: {share}")
  }

  // A ratio counts every child, where a mean of households' shares would count every household.
  under_net = interviews.map(each => each.children_under_net)
  children = interviews.map(each => each.children)
  lines.push("Share of children under a net: {weighting.ratio(under_net, children)}")

  // The census has no totals for wealth, so it's a label and not a variable.
  wealth = interviews.map(each => each.wealth)
  coverage: Measure = :ratio(under_net, children)
  for (label, share) in weighting.breakdown(wealth, coverage) { lines.push("  {label}: {share}") }
  lines.push("  poor minus better off: {weighting.gap(wealth, "poor", "better off", coverage)}")

  lines
}

fn main() {
  for line in report() { Console.print(line) }
}
