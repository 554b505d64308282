// Adjusts a household survey's weights to known population totals, and repeats the adjustment with
// each village left out in turn, to give honest margins of error.

pub module

must only panic explicitly

part gathering, groups, ratios, rules, villages

import parallel
import ./core/definitions/job { Job }
import ./core/input/labeling { Labeling }
import ./core/input/measures
import ./core/input/survey { Survey }
import ./core/speed/blocks { Axis }
import ./core/speed/cells { Cells }
import ./core/speed/lanes
import ./core/speed/roster { Roster }
import ./core/speed/samples { Outcomes, Samples, Tallies }
import ./core/speed/sums { Sums, Values }
import ./core/speed/tally { Sample }
import ./core/speed/weights
import ./core/statistics/effective
import ./core/statistics/estimates
import ./core/statistics/evidence { Backing, Evidence, Terms }
import ./core/statistics/freedom
import ./core/statistics/gaps
import ./core/statistics/jackknife
import ./core/statistics/student
import ./core/statistics/support { Support }
import ./core/statistics/thin_categories
import ./core/statistics/totals
import ./core/statistics/village_figures
import ./core/statistics/withholding

pub type Household = survey.Household
pub type Variable = survey.Variable
pub type Problem = survey.Problem
pub type Unmet = totals.Unmet
pub type Thin = thin_categories.Thin
pub type Statistic = estimates.Statistic
pub type Estimate = estimates.Estimate
pub type Figure = estimates.Figure
pub type Reason = estimates.Reason
pub type BadAnswers = measures.BadAnswers

pub type Confidence = student.Confidence
pub type Iterations = lanes.Iterations
pub type Minimum = Int where it >= 1

// A replicate that stops an iteration after the full sample adds to the spread. With a looser
// tolerance, that can make a margin of error many times too wide.
pub type Tolerance = F64 where 0.0 <= it <= 0.001
pub type Weight = weights.Weight

pub data Options {
  // Below this, a category is thin and an estimate is withheld. While the full sample has an
  // unexplained miss, that goes for their effective count too.
  minimum_households: Minimum = 25,
  confidence: Confidence = 0.95,
  // How far a category's weight may be from its total, as a fraction of that total.
  tolerance: Tolerance = 1e-6,
  // An iteration scales the weights to each variable in turn.
  max_iterations: Iterations = 100,
}

// The survey without the households of one village, raked to the same totals. It can miss a total
// that the full sample meets, as when a category has no households in any other village.
pub data Replicate { village: Text, iterations: Int, unmet: List<Unmet> }

pub type Weighting {
  // A weight for each household, in the order that they were given.
  pub readonly weights: List<Weight>,
  pub readonly iterations: Int,
  // The totals that `weights` miss by more than the tolerance.
  pub readonly unmet: List<Unmet>,
  pub readonly thin: List<Thin>,
  // A replicate for each village, in the order that the villages first appear.
  pub readonly replicates: List<Replicate>,
  pub readonly options: Options,
  has_unexplained_miss: Bool,
  survey: Survey,
  cells: Cells,
  samples: Samples,
  households: ProofOnly<List<Household>>,
}
  // The numbers inside stand for the caller's own households, villages and categories.
  claim @survey.describes(@households) and @cells.are_of(@survey) and @samples.fit(@cells)
  // Each village has one replicate.
  claim @replicates.size == @survey.villages.size
    and every at, replicate in @replicates { replicate.village == @survey.villages[at] }
  // Each sample is raked as the plain version would rake it, from every household but those of its
  // village.
  claim every sample in 0..@replicates.size + 1 { @is_raked(sample) }
  claim @has_weights(@replicates.size, @weights)
  // Each sample names the totals that its raked cells miss, and no others.
  claim every sample in 0..@replicates.size + 1 { @names_the_unmet(sample) }
  // The effective count applies just while the tables' different sums don't explain all of `unmet`.
  claim @has_unexplained_miss
    == totals.is_any_unexplained(@unmet, @survey.variables, @options.tolerance)
  // The thin categories are the ones with too few households, or with fewer than two villages.
  // While there's an unexplained miss, so are those with too low an effective count.
  claim thin_categories.are_the_thin(
    @thin, @survey, @households, @weights, @options.minimum_households, @has_unexplained_miss,
  )

// Rakes the survey and each of its replicates, until every total is met or the iterations run out.
pub fn rake(
  households: [Household],
  variables: [Variable],
  options: Options = Options {},
) -> Weighting fails Problem {
  claim succeeds == survey.is_valid(households, variables)
  claim if succeeds {
    identical(result.households, households)
      and identical(result.survey.variables, variables)
      and identical(result.options, options)
  }

  // Each household is left out by exactly one replicate.
  claim if succeeds {
    every household in households {
      result.replicates.any(replicate => replicate.village == household.village)
        and every at in 0..result.replicates.size {
          every other in 0..at {
            not (result.leaves_out(at, household) and result.leaves_out(other, household))
          }
        }
    }
  }

  // No household that starts with some weight is raked to a total of 0.
  claim if succeeds {
    every household in households {
      household.weight == 0.0 or every at, variable in variables {
        every (category, total) in variable.totals {
          total > 0.0 or household.categories.get(at) != category
        }
      }
    }
  }

  survey = Survey.new(households, variables)
  cells = Cells.new(survey)
  (raked, outcomes) = rake_samples(survey, cells, options)
  full = survey.villages.size
  weights = sample_weights(survey, cells, raked, full)
  job: ProofOnly<Job> = proof_only(job_for(survey, cells, options))
  (iterations, unmet) = ending(survey, outcomes, full, options, job)
  has_unexplained_miss = totals.has_unexplained(unmet, survey.variables, options.tolerance)
  thin = thin_categories.find(
    survey,
    weights,
    options.minimum_households,
    has_unexplained_miss,
    proof_only(households),
  )
  replicates = List.filled_by(full, at => {
    end = ending(survey, outcomes, at, options, job)
    Replicate { village: survey.villages[at], iterations: end.0, unmet: end.1 }
  })

  Weighting {
    weights,
    thin,
    iterations,
    unmet,
    replicates,
    options,
    has_unexplained_miss,
    survey,
    cells,
    samples: raked,
    households: proof_only(households),
  }
}

fn rake_samples(survey: Survey, cells: Cells, options: Options) -> (Samples, Outcomes) {
  spec job = job_for(survey, cells, options)

  proved require cells.are_of(survey)
  claim result.0.fit(cells) and has_axes_for(job, survey)
  claim every sample in 0..survey.villages.size + 1 {
    result.1.follows(job, sample) and result.0.follows(cells, job, sample, result.1.count(sample))
  }

  axes = List.filled_by(survey.variables.size, at => Axis {
    totals: survey.variables[at].totals.map(((_, total)) => total),
    category_of: cells.category_of[at],
  })

  samples.rake(
    cells,
    survey.weights,
    axes,
    options.tolerance,
    options.max_iterations,
    proof_only(job),
  )
}

// Returns a sample's iteration count, and the totals that it misses.
fn ending(
  survey: Survey,
  outcomes: Outcomes,
  sample: Size,
  options: Options,
  job: ProofOnly<Job>,
) -> (Int, List<Unmet>) {
  proved require outcomes.follows(job, sample) and has_axes_for(job, survey)
  claim result.0 == outcomes.count(sample) and job.stops_at(sample, result.0)
  claim totals.are_the_unmet(
    result.1,
    survey.variables,
    job.reached(sample, result.0),
    options.tolerance,
  )

  unmet = totals.unmet(survey.variables, outcomes.reached(sample, job), options.tolerance)
  (outcomes.iterations(sample, job), unmet)
}

// Whether the full sample and every replicate meet all the totals.
pub fn Weighting.meets_totals(self) -> Bool {
  claim result == @misses_no_total()

  @unmet.is_empty() and @replicates.all(replicate => replicate.unmet.is_empty())
}

// Returns each household's weight in one of `replicates`. It's 0 in the village that's left out.
pub fn Weighting.replicate_weights(self, replicate: Size) -> List<Weight> {
  require replicate < @replicates.size
  claim @has_weights(replicate, result)

  sample_weights(@survey, @cells, @samples, replicate)
}

// Estimates a mean or a total from each household's answer to a question. A household whose answer
// is none is left out, which is also how to ask about only some of them.
pub fn Weighting.estimate(self, statistic: Statistic, answers: [F64?]) -> Estimate
    fails BadAnswers {
  claim succeeds == measures.are_answers(answers, @weights.size)
  claim if succeeds { @gives(result, statistic, answers, none, 0) }

  @check_and_estimate(statistic, answers, none)[0]
}

pub data UnknownVariable { name: Text }

UnknownVariable is Shown {
  fn text(self) -> Text { "the survey wasn't raked to a variable named {@name}" }
}

// Returns an estimate for each category of a variable, in the order of its totals. All of them
// together take about as long as one.
pub fn Weighting.estimate_by(
  self,
  variable: Str,
  statistic: Statistic,
  answers: [F64?],
) -> List<(Text, Estimate)> fails BadAnswers | UnknownVariable {
  claim succeeds
    == (measures.are_answers(answers, @weights.size)
      and any each in @survey.variables { each.name == variable })
  claim if succeeds and @survey.variables.find_where(each => each.name == variable) is some(at) {
    result.size == @survey.variables[at].totals.size and every number, (name, estimate) in result {
      name == @survey.variables[at].totals[number].0
        and @gives(estimate, statistic, answers, at, number)
    }
  }

  at = @find_variable(variable)
  @name_categories(at, @check_and_estimate(statistic, answers, at))
}

fn Weighting.find_variable(self, name: Str) -> Size fails UnknownVariable {
  @survey.variables.find_where(each => each.name == name) else fail UnknownVariable { name }
}

// Pairs each of a variable's categories with its estimate.
fn Weighting.name_categories(self, at: Size, estimates: [Estimate]) -> List<(Text, Estimate)> {
  proved require @has_variable(at) and estimates.size == @group_count(at)

  categories = @survey.variables[at].totals
  List.filled_by(categories.size, number => (categories[number].0, estimates[number]))
}

fn Weighting.check_and_estimate(
  self,
  statistic: Statistic,
  answers: [F64?],
  variable: Size?,
) -> List<Estimate> fails BadAnswers {
  proved require @has_variable(variable)
  claim succeeds == measures.are_answers(answers, @weights.size)
  claim if succeeds {
    result.size == @group_count(variable)
      and every group, estimate in result { @gives(estimate, statistic, answers, variable, group) }
  }

  // While there's an unexplained miss, no figure rests on too few effective households.
  claim if succeeds and @has_unexplained_miss {
    every group, estimate in result {
      if estimate is :published(_) {
        effective.count_of(@weights, @basis(answers, variable, group)) is some(count)
          and count >= @options.minimum_households
      }
    }
  }

  measures.check_count(answers, @weights.size)

  // Gathering an answer that's out of range does no harm, so one core checks them meanwhile.
  (findings, _) = parallel.both_complete(
    () => @gather(statistic, answers, variable),
    () => measures.check_range(answers),
  )

  @judge(findings)
}

fn sample_weights(survey: Survey, cells: Cells, raked: Samples, sample: Size) -> List<Weight> {
  proved require sample <= survey.villages.size and cells.are_of(survey) and raked.fit(cells)
  claim result.size == survey.weights.size
  claim every h, weight in result {
    if survey.village_of[h] == sample {
      weight == 0.0
    } else {
      identical(weight, survey.weights[h] * raked.factor(cells, sample, cells.cell_of[h]))
    }
  }

  factors = raked.factors(cells, sample)
  var found = weights.scaled(survey.weights, cells.members, factors)
  leave_out(edit found, survey, sample)
  found
}

// Sets the weights of one village's households to 0, and leaves all the others as they are.
fn leave_out(edit found: [Weight], survey: Survey, village: Size) {
  proved require found.size == survey.weights.size and village <= survey.villages.size
  claim every h, weight in found {
    identical(weight, if survey.village_of[h] == village { 0.0 } else { (old found)[h] })
  }

  Roster { by_village, starts, .. } = survey.roster
  for place in Int(starts[village])..Int(starts[village + 1]) {
    invariant every h, weight in found {
      identical(
        weight,
        if survey.village_of[h] == village and survey.roster.place_of[h] < place {
          0.0
        } else {
          (old found)[h]
        },
      )
    }

    found[by_village[place]] = 0.0
  }
}
