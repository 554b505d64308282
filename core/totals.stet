// Names the totals that a sample misses.

import ./lanes
import ./survey { Variable }

// `reached` is what the category's weights add up to.
pub data Unmet { variable: Text, category: Text, total: F64, reached: F64 }

Unmet is Shown {
  fn text(self) -> Text {
    "{@variable} {@category} comes to {@reached} instead of {@total}"
  }
}

// `reached` has the weight of each category of each variable.
pub fn unmet(variables: [Variable], reached: [List<F64>], tolerance: F64) -> List<Unmet> {
  require reached.size == variables.size
  require every at, variable in variables { reached[at].size == variable.totals.size }

  claim every at, variable in variables {
    every number, (category, total) in variable.totals {
      (reached[at][number] - total).abs() <= tolerance * total
        or result.any(named => named.variable == variable.name and named.category == category)
    }
  }

  claim every named in result {
    not (named.reached - named.total).abs() <= tolerance * named.total
  }

  var missed = List<Unmet>()
  for at, variable in variables {
    for number, (category, total) in variable.totals {
      sum = reached[at][number]
      if not lanes.is_met(sum, total, tolerance) {
        missed.push(Unmet { variable: variable.name, category, total, reached: sum })
      }
    }
  }

  missed
}
