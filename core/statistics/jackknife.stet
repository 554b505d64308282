// Works out a figure's margin of error from the spread of its replicates.

import ./estimates { Figure }
import ./evidence { Evidence, Terms }
import ./student

// The figure has the full sample's value, the jackknife's margin of error and the right counts.
pub spec fn is_from(figure: Figure, evidence: Evidence, terms: Terms) -> Bool {
  Evidence { values, backing } = evidence
  replicates = values.size - 1
  0 <= replicates <= Int.max_value()
    and 1 <= backing.degrees_of_freedom <= Int.max_value()
    and identical(figure.value, values[replicates])
    and identical(figure.standard_error, spread(figure.value, values[..replicates]))
    and identical(
      figure.margin_of_error,
      figure.standard_error * student.critical_value(terms.confidence, backing.degrees_of_freedom),
    )
    and figure.households == backing.support.households
    and figure.villages == backing.support.villages
    and figure.meets_totals == terms.meets_totals
}

spec fn spread(value: F64, replicates: [F64]) -> F64 {
  require replicates.size <= Int.max_value()

  count = F64(replicates.size)
  (sum_of_squares(value, replicates, replicates.size) * (count - 1.0) / count).sqrt()
}

spec fn sum_of_squares(value: F64, replicates: [F64], count: Int) -> F64 {
  if not 1 <= count <= replicates.size { return 0.0 }
  difference = replicates[count - 1] - value
  sum_of_squares(value, replicates, count - 1) + difference * difference
}

pub fn figure_from(evidence: Evidence, terms: Terms) -> Figure {
  require evidence.values.size >= 1
  claim is_from(result, evidence, terms)

  Evidence { values, backing } = evidence
  value = values[values.size - 1]
  error = standard_error(value, values[..values.size - 1])
  Figure {
    value,
    standard_error: error,
    margin_of_error: error * student.critical_value(terms.confidence, backing.degrees_of_freedom),
    households: backing.support.households,
    villages: backing.support.villages,
    meets_totals: terms.meets_totals,
  }
}

// This measures the replicates from the full sample's value. Their own mean would give a spread
// that's never larger.
fn standard_error(value: F64, replicates: [F64]) -> F64 {
  claim identical(result, spread(value, replicates))

  var squares = 0.0
  for _at, replicate in replicates {
    invariant identical(squares, sum_of_squares(value, replicates, _at))

    squares += (replicate - value) * (replicate - value)
  }

  count = F64(replicates.size)
  (squares * (count - 1.0) / count).sqrt()
}
