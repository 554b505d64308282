// The route from answers to estimates with margins of error. `gather` finds what each group's
// estimate rests on, and `judge` publishes or withholds it. The groups are the categories of a
// variable. With no variable, everyone is in group 0.

part of raking

// The evidence for every group. Its values stay in their batches until a group is judged, since a
// copy for thousands of groups at once would double the memory.
data Findings { tallies: Tallies, backings: List<Backing> }

fn Findings.evidence(self, group: Size) -> Evidence {
  proved require group < @tallies.groups and group < @backings.size
  claim identical(result, @at(group))

  Evidence { values: @tallies.of(group), backing: @backings[group] }
}

fn Weighting.gather(self, statistic: Statistic, answers: [F64?], variable: Size?) -> Findings {
  proved require answers.size == @weights.size and @has_variable(variable)
  claim @are_complete(result, @group_count(variable))
  claim every group in 0..@group_count(variable) {
    @is_evidence(result.at(group), statistic, answers, variable, group)
  }

  (tallies, backings) = parallel.both_complete(
    () => @tally(statistic, answers, variable),
    () => @find_backings(answers, variable),
  )

  Findings { tallies, backings }
}

fn Weighting.judge(self, findings: Findings) -> List<Estimate> {
  proved require @are_complete(findings, findings.backings.size)
  claim result.size == findings.backings.size
  claim every group, estimate in result { @follows(estimate, findings.at(group)) }

  terms = @find_terms()
  parallel.filled_by(findings.backings.size, group => {
    withholding.estimate(findings.evidence(group), terms)
  })
}

fn Weighting.find_terms(self) -> Terms {
  Terms {
    minimum_households: @options.minimum_households,
    confidence: @options.confidence,
    meets_totals: @meets_totals(),
  }
}

fn Weighting.tally(self, statistic: Statistic, answers: [F64?], variable: Size?) -> Tallies {
  proved require answers.size == @weights.size and @has_variable(variable)
  claim result.groups == @group_count(variable) and result.samples == @replicates.size + 1
  claim every group in 0..result.groups {
    every sample in 0..result.samples {
      @sample_of(answers, sample)
        .has_value(@cells.groups_by(variable), group, statistic, result.at(group, sample))
    }
  }

  // A household that the full sample takes to 0 may still have weight in a replicate.
  values = Values { weights: @survey.weights, answers }
  sums = Sums.new(@cells, values)
  @samples.tally(@cells, sums, variable, @group_count(variable), statistic, proof_only(values))
}

fn Weighting.find_backings(self, answers: [F64?], variable: Size?) -> List<Backing> {
  require answers.size == @weights.size
  proved require @has_variable(variable)
  claim result.size == @group_count(variable)
  claim every group, backing in result { @is_backing(backing, @basis(answers, variable, group)) }

  everyone = List<u32>.filled(if variable is none { answers.size } else { 0 }, 0)
  group_of = if variable is some(at) { @survey.category_of[at][..] } else { everyone[..] }
  counted = List.filled_by(answers.size, h => (answers[h] is not none) & (@weights[h] > 0.0))
  prove every group in 0..@group_count(variable) {
    support.in_group(group_of, group, counted) == @basis(answers, variable, group)
  }

  supports = support.by_group(@survey, group_of, @group_count(variable), counted)
  degrees = freedom.by_group(@survey, @weights, group_of, @group_count(variable), counted)
  effective_counts = @effective_counts(group_of, @group_count(variable), counted)
  List.filled_by(@group_count(variable), group => Backing {
    support: supports[group],
    effective_households: effective_counts[group],
    degrees_of_freedom: degrees[group],
  })
}

// Returns each group's effective count, or none for each if there's no unexplained miss.
fn Weighting.effective_counts(self, group_of: [u32], groups: Size, counted: [Bool]) -> List<Int?> {
  proved require group_of.size == @weights.size and counted.size == @weights.size
  proved require every group in group_of { group < groups }
  claim result.size == groups
  claim every group, count in result {
    @has_effective_count(support.in_group(group_of, group, counted), count)
  }

  if not @has_unexplained_miss { return List<Int?>.filled(groups, none) }
  effective.by_group(@weights, group_of, groups, counted).map(count => some(count))
}

fn Weighting.group_count(self, variable: Size?) -> Size {
  proved require @has_variable(variable)

  if variable is some(at) { @survey.variables[at].totals.size } else { 1 }
}
