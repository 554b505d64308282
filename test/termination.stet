// Has `stet prove` show that every loop in the package ends. The line below covers only the code
// that this program reaches, so it makes every call, and prints every kind of result and refusal.
//
// The line could go in raking.stet, but then `stet add` warns users of guards that `stet prove`
// proves.

must terminate

import raking { Household, Measure, Options, Variable }

fn make_every_call() {
  households = List.filled_by(8, h => Household { village: "v{h / 2}", categories: ["all"] })
  variable = Variable { name: "all", totals: [("all", 80.0)] }
  weighting = raking.rake(households, [variable], Options { minimum_households: 2 })
  Console.print("{weighting.unmet} {weighting.thin} {weighting.meets_totals()}")
  Console.print("{weighting.replicate_weights(0)}")

  answers = List<F64?>.filled_by(8, h => F64(h + 1))
  Console.print("{weighting.estimate(:mean, answers)}")
  Console.print("{weighting.estimate_by("all", :total, answers)}")
  Console.print("{weighting.ratio(answers, answers)}")
  Console.print("{weighting.ratio_by("all", answers, answers)}")

  labels = List<Text?>.filled_by(8, h => "g{h % 2}")
  measure: Measure = :mean(answers)
  Console.print("{weighting.breakdown(labels, measure)}")
  Console.print("{weighting.gap(labels, "g0", "g1", measure)}")
  Console.print("{weighting.by_village(measure)}")
}

fn main() -> u8 {
  make_every_call() catch refusal {
    Console.print("{refusal}")
    return 1
  }

  0
}
