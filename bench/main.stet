// Times the package on a made-up survey, beside a plain version that rakes household by household.
// Its arguments are the numbers of households and of villages.

import raking
import extra/timing
import ./synthetic

fn main() -> u8 {
  [some(count), some(villages)] = Env.args().map(arg => arg.to_int()) else {
    Log.line("usage: bench HOUSEHOLDS VILLAGES")
    return 2
  }

  if not 2 <= villages <= count {
    Log.line("there have to be two villages, and a household for each")
    return 2
  }

  survey = synthetic.survey(count, villages)
  weighting = raking.rake(survey.households, survey.variables)
  axes = survey.axes()
  Console.print("{weighting.iterations} iterations, all totals met: {weighting.meets_totals()}")

  inputs = timing.inputs([survey])
  report = timing.run(timing.Options { rounds: 10 }, (edit bench) => {
    bench.time("plain, one replicate", inputs, s => s.rake_plainly(axes, "v0"))
    bench.time("rake, all replicates", inputs, s => raking.rake(s.households, s.variables).weights)
    bench.time("estimate", inputs, s => weighting.estimate(:mean, s.uses_net))
    bench.time("estimate_by", inputs, s => weighting.estimate_by("district", :mean, s.uses_net))
  })

  Console.print(report.text())
  0
}
