// The words that the claims of raking.stet and its parts use. Sample n is replicate n, and the full
// sample comes after the last of them.

part of raking

spec fn Weighting.job(self) -> Job { job_for(@survey, @cells, @options) }

spec fn job_for(survey: Survey, cells: Cells, options: Options) -> Job {
  opaque

  Job {
    grouping: cells.grouping(),
    weights: survey.weights,
    axes: axes_for(survey, cells),
    tolerance: options.tolerance,
    limit: options.max_iterations,
  }
}

spec fn axes_for(survey: Survey, cells: Cells) -> [Axis] {
  range_list(0, min(survey.variables.size, cells.category_of.size)).map(at => Axis {
    totals: survey.variables[at].totals.map(((_, total)) => total),
    category_of: cells.category_of[at],
  })
}

spec fn has_axes_for(job: Job, survey: Survey) -> Bool {
  job.axes.size == survey.variables.size
    and every at, axis in job.axes { axis.totals.size == survey.variables[at].totals.size }
}

spec fn Weighting.iterations_of(self, sample: Int) -> Int {
  if 0 <= sample < @replicates.size { @replicates[sample].iterations } else { @iterations }
}

spec fn Weighting.unmet_of(self, sample: Int) -> [Unmet] {
  if 0 <= sample < @replicates.size { @replicates[sample].unmet } else { @unmet }
}

spec fn Weighting.leaves_out(self, sample: Int, household: Household) -> Bool {
  0 <= sample < @replicates.size and @replicates[sample].village == household.village
}

// The sample stops when the model does, and its factors are the model's.
spec fn Weighting.is_raked(self, sample: Int) -> Bool {
  iterations = @iterations_of(sample)
  @job().stops_at(sample, iterations) and @samples.follows(@cells, @job(), sample, iterations)
}

// The households that the sample leaves out have 0, and all the others are scaled by their factors.
spec fn Weighting.has_weights(self, sample: Int, weights: [F64]) -> Bool {
  weights.size == @households.size
    and weights.size == @cells.cell_of.size
    and every h, household in @households {
      if @leaves_out(sample, household) {
        weights[h] == 0.0
      } else {
        identical(weights[h], household.weight * @samples.factor(@cells, sample, @cells.cell_of[h]))
      }
    }
}

spec fn Weighting.names_the_unmet(self, sample: Int) -> Bool {
  reached = @job().reached(sample, @iterations_of(sample))
  totals.are_the_unmet(@unmet_of(sample), @survey.variables, reached, @options.tolerance)
}

spec fn Weighting.misses_no_total(self) -> Bool {
  every sample in 0..@replicates.size + 1 { @unmet_of(sample).is_empty() }
}

spec fn Weighting.has_variable(self, variable: Size?) -> Bool {
  if variable is some(at) { at < @survey.variables.size } else { true }
}

// Whether each household answered, has some weight, and gave this category's name. With no
// variable, every household is in the category.
spec fn Weighting.basis(self, answers: [F64?], variable: Size?, category: Int) -> [Bool] {
  opaque

  claim result.size == @households.size
  claim every h, is_in in result { is_in == @is_in_basis(answers, variable, category, h) }

  range_list(0, @households.size).map(h => @is_in_basis(answers, variable, category, h))
}

spec fn Weighting.is_in_basis(
  self,
  answers: [F64?],
  variable: Size?,
  category: Int,
  h: Int,
) -> Bool {
  if not (0 <= h < @households.size and answers.get(h) is some(some(_)) and @weights[h] > 0.0) {
    return false
  }

  at = variable else return true
  at < @survey.variables.size and survey.is_in(@households[h], at, @survey.variables[at], category)
}

// The estimate rests on the category's own households, and on its statistic in each sample.
spec fn Weighting.gives(
  self,
  estimate: Estimate,
  statistic: Statistic,
  answers: [F64?],
  variable: Size?,
  category: Int,
) -> Bool {
  opaque

  any evidence: Evidence {
    @is_evidence(evidence, statistic, answers, variable, category) and @follows(estimate, evidence)
  }
}

spec fn Weighting.terms(self) -> Terms {
  Terms {
    minimum_households: @options.minimum_households,
    confidence: @options.confidence,
    meets_totals: @misses_no_total(),
  }
}

// The findings have this many groups, and a value for each in every sample.
spec fn Weighting.are_complete(self, findings: Findings, groups: Int) -> Bool {
  findings.backings.size == groups
    and findings.tallies.groups == groups
    and findings.tallies.samples == @replicates.size + 1
}

spec fn Findings.at(self, group: Int) -> Evidence {
  require 0 <= group < @backings.size, @tallies.samples <= Size.max_items()

  Evidence { values: @tallies.in_each_sample(group), backing: @backings[group] }
}

spec fn Weighting.is_evidence(
  self,
  evidence: Evidence,
  statistic: Statistic,
  answers: [F64?],
  variable: Size?,
  category: Int,
) -> Bool {
  summed = Values { weights: @survey.weights, answers }
  @is_backing(evidence.backing, @basis(answers, variable, category))
    and evidence.values.size == @replicates.size + 1
    and every sample, value in evidence.values {
      @samples.one(@cells, summed, sample)
        .has_value(@cells.groups_by(variable), category, statistic, value)
    }
}

// An estimate is judged by its effective count exactly while there's an unexplained miss.
spec fn Weighting.has_effective_count(self, counted: [Bool], count: Int?) -> Bool {
  if not @has_unexplained_miss { return count is none }
  count is not none and count == effective.count_of(@weights, counted)
}

spec fn Weighting.follows(self, estimate: Estimate, evidence: Evidence) -> Bool {
  withholding.is_right(estimate, evidence, @terms())
}

// The ratio has the counts that a mean of its remaining households has, and its own values.
spec fn Weighting.gives_ratio(
  self,
  estimate: Estimate,
  numerators: [F64?],
  denominators: [F64?],
  variable: Size?,
  category: Int,
) -> Bool {
  opaque

  any evidence: Evidence {
    @is_ratio_evidence(evidence, numerators, denominators, variable, category)
      and @follows(estimate, evidence)
  }
}

spec fn Weighting.is_ratio_evidence(
  self,
  evidence: Evidence,
  numerators: [F64?],
  denominators: [F64?],
  variable: Size?,
  category: Int,
) -> Bool {
  remaining = measures.remaining(numerators, denominators)
  (above, below) = (measures.only(numerators, remaining), measures.only(denominators, remaining))
  @is_backing(evidence.backing, @ratio_basis(numerators, denominators, variable, category))
    and evidence.values.size == @replicates.size + 1
    and every sample, value in evidence.values {
      @sample_of(above, sample)
        .has_ratio(@sample_of(below, sample), @cells.groups_by(variable), category, value)
    }
}

spec fn Weighting.ratio_basis(
  self,
  numerators: [F64?],
  denominators: [F64?],
  variable: Size?,
  category: Int,
) -> [Bool] {
  @basis(
    measures.only(numerators, measures.remaining(numerators, denominators)),
    variable,
    category,
  )
}

spec fn Weighting.sample_of(self, answers: [F64?], sample: Int) -> Sample {
  @samples.one(@cells, Values { weights: @survey.weights, answers }, sample)
}

spec fn Weighting.is_backing(self, backing: Backing, counted: [Bool]) -> Bool {
  backing.support.is_of(@survey, counted)
    and @has_effective_count(counted, backing.effective_households)
    and freedom.degrees_of(@survey, @weights, counted) == backing.degrees_of_freedom
}

spec fn Weighting.rests_on_enough(self, estimate: Estimate, counted: [Bool]) -> Bool {
  estimate is :withheld(_) or @are_enough(counted)
}

// These households reach the minimum. So does their effective count, while there's an unexplained
// miss.
spec fn Weighting.are_enough(self, counted: [Bool]) -> Bool {
  minimum = @options.minimum_households
  support.household_count(counted) >= minimum
    and (not @has_unexplained_miss
      or (effective.count_of(@weights, counted) is some(count) and count >= minimum))
}

spec fn Weighting.accepts(self, labels: [Text?], measure: Measure) -> Bool {
  labels.size == @weights.size and measures.is_valid(measure, @weights.size)
}

// The estimate is the whole survey's, with the answers of all but the members made missing.
spec fn Weighting.gives_group(self, estimate: Estimate, measure: Measure, members: [Bool]) -> Bool {
  opaque

  any evidence: Evidence {
    @is_group_evidence(evidence, measure, members) and @follows(estimate, evidence)
  }
}

spec fn Weighting.is_group_evidence(
  self,
  evidence: Evidence,
  measure: Measure,
  members: [Bool],
) -> Bool {
  opaque

  match measure {
    :mean(answers) => @is_evidence(evidence, :mean, measures.only(answers, members), none, 0)
    :total(answers) => @is_evidence(evidence, :total, measures.only(answers, members), none, 0)
    :ratio(numerators, denominators) =>
      @is_ratio_evidence(evidence, measures.only(numerators, members), denominators, none, 0)
  }
}

// Whether each household is a member, isn't left out of the measure, and has some weight.
spec fn Weighting.group_basis(self, measure: Measure, members: [Bool]) -> [Bool] {
  opaque

  claim result.size == @weights.size
  claim every h, is_in in result {
    is_in == (members.get(h) == true and @is_counted(measure, h))
  }

  range_list(0, @weights.size).map(h => members.get(h) == true and @is_counted(measure, h))
}

spec fn Weighting.is_counted(self, measure: Measure, h: Int) -> Bool {
  0 <= h < @weights.size and @weights[h] > 0.0 and measures.has_answered(measure, h)
}

// Each sample's gap is between the two groups' own values there, and the counts are of both groups.
spec fn Weighting.gives_gap(
  self,
  figure: Figure,
  labels: [Text?],
  first: Str,
  second: Str,
  measure: Measure,
) -> Bool {
  opaque

  any a: Evidence, b: Evidence, gap: Evidence {
    both = @group_basis(measure, labeling.in_either(labels, first, second))
    @is_group_evidence(a, measure, labeling.members(labels, first))
      and @is_group_evidence(b, measure, labeling.members(labels, second))
      and are_differences(gap.values, a.values, b.values)
      and gap.backing.support.is_of(@survey, both)
      and gap.backing.degrees_of_freedom
        == min(a.backing.degrees_of_freedom, b.backing.degrees_of_freedom)
      and jackknife.is_from(figure, gap, @terms())
  }
}

spec fn are_differences(gaps: [F64], first: [F64], second: [F64]) -> Bool {
  first.size == gaps.size
    and second.size == gaps.size
    and every sample, gap in gaps { identical(gap, first[sample] - second[sample]) }
}

// Whether each household gave this name as its village.
spec fn Weighting.residents(self, village: Text) -> [Bool] {
  opaque

  claim result.size == @households.size
  claim every h, is_in in result { is_in == (@households[h].village == village) }

  @households.map(household => household.village == village)
}

spec fn Weighting.village_basis(self, measure: Measure, village: Text) -> [Bool] {
  @group_basis(measure, @residents(village))
}

// The value and the counts are from the returned weights of the village's own households.
spec fn Weighting.gives_village(
  self,
  estimate: VillageEstimate,
  measure: Measure,
  village: Text,
) -> Bool {
  opaque

  counted = @village_basis(measure, village)
  village_figures.is_right(
    estimate,
    village_figures.value_of(measure, @weights, counted),
    support.household_count(counted),
    if @has_unexplained_miss { effective.count_of(@weights, counted) } else { none },
    @terms(),
  )
}
