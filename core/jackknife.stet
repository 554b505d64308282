// Turns the statistics of the full sample and its replicates into an estimate, or withholds it.

import ./evidence { Backing, Evidence, Terms }
import ./student
import ./support { Support }

// The mean of answers that are each 1 or 0 is the share that said yes.
pub type Statistic = mean | total

pub type Estimate = published(Figure) | withheld(Reason)

pub data Figure {
  value: F64,
  standard_error: F64,
  // The confidence interval is the value plus or minus this.
  margin_of_error: F64,
  // The households that answered and have some weight, and the villages that they're in.
  households: Int,
  villages: Int,
  // This is false if the full sample or a replicate missed a total, which may distort the figure.
  meets_totals: Bool,
  // Whether this is a gap whose value and margin are both at most a billionth of the larger of its
  // groups' values, ignoring signs. Rounding error alone can make such a gap.
  is_negligible_gap: Bool = false,
}

// There's no margin of error if a replicate leaves none of the households with any weight, as
// happens when they're all in one village. Nor is there for a mean, if raking takes their weights
// so near to 0 that it can't be worked out. The effective count is only a reason while the full
// sample has a miss that the tables' different sums don't explain, and only if neither of the
// others is.
pub type Reason = too_few_households | no_margin_of_error | too_few_effective_households

Estimate is Shown {
  fn text(self) -> Text {
    match self {
      :published(figure) => "{figure.interval()}{warning(figure.meets_totals)}"
      :withheld(:too_few_households) => "withheld: too few households"
      :withheld(:no_margin_of_error) =>
        "withheld: a replicate has none of its households, or they have almost no weight"
      :withheld(:too_few_effective_households) =>
        "withheld: some totals are unmet, and too few households carry the weight"
    }
  }
}

pub fn warning(meets_totals: Bool) -> Str {
  if meets_totals { "" } else { " (some totals are unmet)" }
}

// Shows two digits of the margin. A margin that's only rounding error has no digits worth showing,
// so then it's two of the value's. In a negligible gap, neither has any.
fn Figure.interval(self) -> Text {
  if @is_negligible_gap {
    return "{three_places(@value)} ± {three_places(@margin_of_error)}"
  }

  is_rounding_error = @margin_of_error <= 1e-9 * @value.abs()
  to_show = if is_rounding_error { @value.abs() } else { @margin_of_error }
  "{written(@value, to_show)} ± {written(@margin_of_error, to_show)}"
}

fn three_places(number: F64) -> Text {
  text = number.to_fixed(3)
  if text == "-0.000" { "0.000" } else { text }
}

// Has three decimal places, or more if it takes more to show two digits of `to_show`.
pub fn written(number: F64, to_show: F64) -> Text {
  for places in 3..=12 {
    if to_show == 0.0 or to_show * 10.0.powi(places) >= 10.0 { return number.to_fixed(places) }
  }

  "{number}"  // This is small enough to need an exponent.
}

// An estimate is withheld only for a reason that's true, and is otherwise the jackknife's.
pub spec fn is_right(estimate: Estimate, evidence: Evidence, terms: Terms) -> Bool {
  Backing { support, effective_households, .. } = evidence.backing
  has_enough = support.households >= terms.minimum_households
  has_margin = support.villages >= 2 and every value in evidence.values { not value.is_nan() }
  is_uneven = effective_households is some(count) and count < terms.minimum_households
  match estimate {
    :withheld(:too_few_households) => not has_enough
    :withheld(:no_margin_of_error) => has_enough and not has_margin
    :withheld(:too_few_effective_households) => has_enough and has_margin and is_uneven
    :published(figure) => has_enough
      and has_margin
      and not is_uneven
      and not figure.is_negligible_gap
      and is_from(figure, evidence, terms)
  }
}

// The figure has the full sample's value, the jackknife's margin of error and the right counts.
pub spec fn is_from(figure: Figure, evidence: Evidence, terms: Terms) -> Bool {
  Evidence { values, backing } = evidence
  replicates = values.size - 1
  0 <= replicates <= Int.max_value()
    and 1 <= backing.degrees_of_freedom <= Int.max_value()
    and identical(figure.value, values[replicates])
    and identical(figure.standard_error, spread(figure.value, values[..replicates]))
    and identical(
      figure.margin_of_error,
      figure.standard_error * student.critical_value(terms.confidence, backing.degrees_of_freedom),
    )
    and figure.households == backing.support.households
    and figure.villages == backing.support.villages
    and figure.meets_totals == terms.meets_totals
}

spec fn spread(value: F64, replicates: [F64]) -> F64 {
  require replicates.size <= Int.max_value()

  count = F64(replicates.size)
  (sum_of_squares(value, replicates, replicates.size) * (count - 1.0) / count).sqrt()
}

spec fn sum_of_squares(value: F64, replicates: [F64], count: Int) -> F64 {
  if not 1 <= count <= replicates.size { return 0.0 }
  difference = replicates[count - 1] - value
  sum_of_squares(value, replicates, count - 1) + difference * difference
}

pub fn estimate(evidence: Evidence, terms: Terms) -> Estimate {
  require evidence.values.size >= 1
  claim is_right(result, evidence, terms)

  minimum = terms.minimum_households
  if shortfall(evidence.backing.support, minimum) is some(reason) { return :withheld(reason) }
  if evidence.values.any(value => value.is_nan()) { return :withheld(:no_margin_of_error) }
  if evidence.backing.effective_households is some(count) and count < minimum {
    return :withheld(:too_few_effective_households)
  }

  :published(figure_from(evidence, terms))
}

// Returns the reason to withhold an estimate, if its counts alone give one.
pub fn shortfall(support: Support, minimum_households: Int) -> Reason? {
  if support.households < minimum_households { return :too_few_households }
  if support.villages < 2 { :no_margin_of_error } else { none }
}

// A gap is published exactly when both estimates are, and is the first minus the second. Otherwise
// it has the earliest reason that either has.
pub spec fn is_difference(gap: Estimate, first: Estimate, second: Estimate) -> Bool {
  has_too_few = either_has(:too_few_households, first, second)
  has_no_margin = either_has(:no_margin_of_error, first, second)
  match gap {
    :withheld(:too_few_households) => has_too_few
    :withheld(:no_margin_of_error) => has_no_margin and not has_too_few
    :withheld(reason) => either_has(reason, first, second) and not (has_too_few or has_no_margin)
    :published(figure) => first is :published(a)
      and second is :published(b)
      and identical(figure.value, a.value - b.value)
      and figure.is_negligible_gap == figure.is_negligible_beside(a, b)
  }
}

fn Figure.is_negligible_beside(self, first: Figure, second: Figure) -> Bool {
  limit = max(first.value.abs(), second.value.abs()) / 1e9
  @value.abs() <= limit and @margin_of_error <= limit
}

spec fn either_has(reason: Reason, first: Estimate, second: Estimate) -> Bool {
  first == :withheld(reason) or second == :withheld(reason)
}

// Returns the gap between two groups' estimates. `evidence` has each sample's own gap.
pub fn difference(first: Estimate, second: Estimate, evidence: Evidence, terms: Terms) -> Estimate {
  require evidence.values.size >= 1
  proved require if first is :published(a) and second is :published(b) {
    identical(evidence.values[evidence.values.size - 1], a.value - b.value)
  }

  claim is_difference(result, first, second)
  claim if result is :published(figure) { is_from(figure, evidence, terms) }

  if first is :published(a) and second is :published(b) {
    var gap = figure_from(evidence, terms)
    gap.is_negligible_gap = gap.is_negligible_beside(a, b)
    return :published(gap)
  }

  :withheld(reason_for_gap(first, second))
}

table reason_for_gap(first: Estimate, second: Estimate) -> Reason {
  :withheld(:too_few_households) | _                              => :too_few_households
  _                              | :withheld(:too_few_households) => :too_few_households
  :withheld(:no_margin_of_error) | _                              => :no_margin_of_error
  _                              | :withheld(:no_margin_of_error) => :no_margin_of_error
  _                              | _                              => :too_few_effective_households
}

fn figure_from(evidence: Evidence, terms: Terms) -> Figure {
  require evidence.values.size >= 1
  claim is_from(result, evidence, terms)

  Evidence { values, backing } = evidence
  value = values[values.size - 1]
  error = standard_error(value, values[..values.size - 1])
  Figure {
    value,
    standard_error: error,
    margin_of_error: error * student.critical_value(terms.confidence, backing.degrees_of_freedom),
    households: backing.support.households,
    villages: backing.support.villages,
    meets_totals: terms.meets_totals,
  }
}

// This measures the replicates from the full sample's value. Their own mean would give a spread
// that's never larger.
fn standard_error(value: F64, replicates: [F64]) -> F64 {
  claim identical(result, spread(value, replicates))

  var squares = 0.0
  for _at, replicate in replicates {
    invariant identical(squares, sum_of_squares(value, replicates, _at))

    squares += (replicate - value) * (replicate - value)
  }

  count = F64(replicates.size)
  (squares * (count - 1.0) / count).sqrt()
}
