// Turns the statistics of the full sample and its replicates into an estimate, or withholds it.

import ./student { Confidence }
import ./support { Support }

// The mean of answers that are each 1 or 0 is the share that said yes.
pub type Statistic = mean | total

pub type Estimate = published(Figure) | withheld(Reason)

pub data Figure {
  value: F64,
  standard_error: F64,
  // The confidence interval is the value plus or minus this.
  margin_of_error: F64,
  // The households that answered and have some weight, and the villages that they're in.
  households: Int,
  villages: Int,
  // This is false if the full sample or a replicate missed a total, which may distort the figure.
  meets_totals: Bool,
}

// There's no margin of error if a replicate leaves none of the households with any weight, as
// happens when they're all in one village.
pub type Reason = too_few_households | no_margin_of_error

Estimate is Shown {
  fn text(self) -> Text {
    match self {
      :published(figure) => {
        warning = if figure.meets_totals { "" } else { " (some totals are unmet)" }
        "{figure.value.to_fixed(3)} ± {figure.margin_of_error.to_fixed(3)}{warning}"
      }
      :withheld(:too_few_households) => "withheld: too few households"
      :withheld(:no_margin_of_error) => "withheld: a replicate has none of its households"
    }
  }
}

// What's the same for all the estimates from one weighting.
pub data Terms { minimum_households: Int, confidence: Confidence, meets_totals: Bool }

// `values` has the statistic of every replicate, and then the full sample's. It's not a number in a
// sample that gives the households no weight.
pub fn estimate(values: [F64], support: Support, terms: Terms) -> Estimate {
  claim (result is :withheld(:too_few_households))
    == (support.households < terms.minimum_households)
  claim if result is :published(figure) { figure.households == support.households }

  if support.households < terms.minimum_households { return :withheld(:too_few_households) }
  if support.villages < 2 or values.any(value => value.is_nan()) {
    return :withheld(:no_margin_of_error)
  }

  value = values[values.size - 1]
  error = standard_error(value, values[..values.size - 1])
  :published(Figure {
    value,
    standard_error: error,
    // Villages with none of these households say nothing about them, so they add no freedom.
    margin_of_error: error * student.critical_value(terms.confidence, support.villages - 1),
    households: support.households,
    villages: support.villages,
    meets_totals: terms.meets_totals,
  })
}

// This measures the replicates from the full sample's value. Their own mean would give a spread
// that's never larger.
fn standard_error(value: F64, replicates: [F64]) -> F64 {
  var squares = 0.0
  for replicate in replicates { squares += (replicate - value) * (replicate - value) }
  count = F64(replicates.size)
  (squares * (count - 1.0) / count).sqrt()
}
