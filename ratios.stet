// The ratio of two weighted totals, such as children under a net over children.

part of raking

pub type BadRatio = measures.BadRatio

// Estimates the total of the numerators over the total of the denominators. A household is left
// out if either of its numbers is none, or if both are 0.
pub fn Weighting.ratio(self, numerators: [F64?], denominators: [F64?]) -> Estimate fails BadRatio {
  claim succeeds == measures.is_ratio(numerators, denominators, @weights.size)
  claim if succeeds {
    @gives_ratio(result, numerators, denominators, none, 0)
      and @rests_on_enough(result, @ratio_basis(numerators, denominators, none, 0))
  }

  measures.check_ratio(numerators, denominators, @weights.size)
  @judge(@gather_ratios(numerators, denominators, none))[0]
}

// Returns a ratio for each category of a variable, in the order of its totals.
pub fn Weighting.ratio_by(
  self,
  variable: Str,
  numerators: [F64?],
  denominators: [F64?],
) -> List<(Text, Estimate)> fails BadRatio | UnknownVariable {
  claim succeeds
    == (measures.is_ratio(numerators, denominators, @weights.size)
      and any each in @survey.variables { each.name == variable })
  claim if succeeds and @survey.variables.find_where(each => each.name == variable) is some(at) {
    result.size == @survey.variables[at].totals.size and every number, (name, estimate) in result {
      name == @survey.variables[at].totals[number].0
        and @gives_ratio(estimate, numerators, denominators, at, number)
        and @rests_on_enough(estimate, @ratio_basis(numerators, denominators, at, number))
    }
  }

  at = @find_variable(variable)
  measures.check_ratio(numerators, denominators, @weights.size)
  @name_categories(at, @judge(@gather_ratios(numerators, denominators, at)))
}

// This divides two means, which comes to the same as dividing their totals. Unlike a total, a mean
// isn't a number where its households have too little weight, and that has to withhold a ratio too.
fn Weighting.gather_ratios(
  self,
  numerators: [F64?],
  denominators: [F64?],
  variable: Size?,
) -> Findings {
  proved require numerators.size == @weights.size and denominators.size == @weights.size
  proved require @has_variable(variable)
  claim @are_complete(result, @group_count(variable))
  claim every group in 0..@group_count(variable) {
    @is_ratio_evidence(result.at(group), numerators, denominators, variable, group)
  }

  remaining = measures.find_remaining(numerators, denominators)
  (above, below) = (measures.keep(numerators, remaining), measures.keep(denominators, remaining))
  var found = @gather(:mean, above, variable)
  divisors = @tally(:mean, below, variable)
  spec means = found
  found.tallies.divide_by(divisors)

  spec group_of = @cells.groups_by(variable)
  prove every group in 0..divisors.groups {
    every sample in 0..divisors.samples {
      value = found.tallies.at(group, sample)
      @sample_of(above, sample).has_ratio(@sample_of(below, sample), group_of, group, value)
    }
  } by {
    (a, b) = (means.at(group).values[sample], divisors.at(group, sample))
    @sample_of(above, sample).divides(@sample_of(below, sample), group_of, group, a, b)
  }

  found
}
