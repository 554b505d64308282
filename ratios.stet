// The ratio of two weighted totals, such as children under a net over children.

part of raking

pub type BadRatio = measures.BadRatio

// Estimates the total of the numerators over the total of the denominators. A household is left
// out if either of its numbers is none, or if both are 0.
pub fn Weighting.ratio(self, numerators: [F64?], denominators: [F64?]) -> Estimate fails BadRatio {
  measures.check_ratio(numerators, denominators, @weights.size)
  of_household = List<u32>.filled(@weights.size, 0)
  everyone = Groups { count: 1, of_household, variable: none }
  @judge(@gather_ratios(numerators, denominators, everyone)[0])
}

// Returns a ratio for each category of a variable, in the order of its totals.
pub fn Weighting.ratio_by(
  self,
  variable: Str,
  numerators: [F64?],
  denominators: [F64?],
) -> List<(Text, Estimate)> fails BadRatio | UnknownVariable {
  at = @survey.variables.find_where(each => each.name == variable)
    else fail UnknownVariable { name: variable }
  measures.check_ratio(numerators, denominators, @weights.size)
  categories = @survey.variables[at].totals
  groups = Groups { count: categories.size, of_household: @survey.category_of[at], variable: at }

  evidence = @gather_ratios(numerators, denominators, groups)
  parallel.filled_by(categories.size, number => (categories[number].0, @judge(evidence[number])))
}

// This divides two means, which comes to the same as dividing their totals. Unlike a total, a mean
// isn't a number where its households have too little weight, and that has to withhold a ratio too.
fn Weighting.gather_ratios(
  self,
  numerators: [F64?],
  denominators: [F64?],
  groups: Groups,
) -> List<Evidence> {
  remaining = measures.find_remaining(numerators, denominators)
  var found = @gather(:mean, measures.keep(numerators, remaining), groups)
  below = @tally(:mean, measures.keep(denominators, remaining), groups)
  for group, edit evidence in found { divide(edit evidence.values, below.of(group)) }

  found
}

fn divide(edit values: [F64], divisors: [F64]) {
  require values.size == divisors.size

  for sample, edit value in values { value /= divisors[sample] }
}
