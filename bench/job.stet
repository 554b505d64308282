// Times a whole job on fresh national surveys: raking, every replicate's weights, and forty calls
// for estimates. Its arguments are the numbers of surveys and of villages.
//
// It prints a checksum of the results, to compare two builds by, and logs the times.

import math
import raking { Estimate }
import ./national { National }

data Totals {
  checksum: u64 = 0,
  raking: Duration = 0s,
  weights: Duration = 0s,
  estimates: Duration = 0s,
}

fn Totals.add(edit self, number: F64) {
  @checksum = (@checksum.rotate_left(5) ^ number.bits()) *% 0x9e37_79b9_7f4a_7c15
}

fn Totals.add_estimate(edit self, estimate: Estimate) {
  :published(figure) = estimate else return
  @add(figure.value)
  @add(figure.margin_of_error)
}

fn Totals.run_job(edit self, survey: National) {
  start = Clock.monotonic()
  weighting = raking.rake(survey.households, survey.variables)
  raked = Clock.monotonic()
  for at, replicate in weighting.replicates {
    @add(F64(replicate.iterations))
    @add(math.sum(weighting.replicate_weights(at)))
  }

  weighted = Clock.monotonic()
  for question in survey.questions {
    @add_estimate(weighting.estimate(question.statistic, question.answers))
    for variable in ["district", "setting", "wealth"] {
      for (_, estimate) in weighting.estimate_by(variable, question.statistic, question.answers) {
        @add_estimate(estimate)
      }
    }
  }

  @raking += raked - start
  @weights += weighted - raked
  @estimates += Clock.monotonic() - weighted
}

fn main() -> u8 {
  [some(surveys), some(villages)] = Env.args().map(arg => arg.to_int()) else {
    Log.line("usage: job SURVEYS VILLAGES")
    return 2
  }

  if surveys < 1 or villages < 2 {
    Log.line("there has to be a survey, with two villages")
    return 2
  }

  var totals = Totals {}
  for seed in 0..surveys { totals.run_job(national.survey(seed, villages)) }
  Console.print("checksum {totals.checksum}")
  Log.line("rake {totals.raking / surveys}")
  Log.line("replicate weights {totals.weights / surveys}")
  Log.line("estimates {totals.estimates / surveys}")
  Log.line("whole job {(totals.raking + totals.weights + totals.estimates) / surveys}")
  0
}
