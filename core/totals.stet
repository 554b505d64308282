// Names the totals that a sample misses.

import ./lanes
import ./survey { Variable }

// `reached` is what the category's weights add up to.
pub data Unmet { variable: Text, category: Text, total: F64, reached: F64 }

Unmet is Shown {
  fn text(self) -> Text {
    "{@variable} {@category} comes to {@reached} instead of {@total}"
  }
}

spec fn is_missed(reached: F64, total: F64, tolerance: F64) -> Bool {
  not (reached - total).abs() <= tolerance * total
}

spec fn are_sums_for(reached: [List<F64>], variables: [Variable]) -> Bool {
  reached.size == variables.size
    and every at, variable in variables { reached[at].size == variable.totals.size }
}

// Every total that's missed is named with its own numbers, and no other is.
pub spec fn are_the_unmet(
  named: [Unmet],
  variables: [Variable],
  reached: [List<F64>],
  tolerance: F64,
) -> Bool {
  opaque

  are_sums_for(reached, variables)
    and (every at, variable in variables {
      every number, (category, total) in variable.totals {
        not is_missed(reached[at][number], total, tolerance) or any unmet in named {
          unmet.variable == variable.name and unmet.category == category
        }
      }
    })
    and every unmet in named {
      is_missed(unmet.reached, unmet.total, tolerance) and unmet.is_from(variables, reached)
    }
}

spec fn Unmet.is_from(self, variables: [Variable], reached: [List<F64>]) -> Bool {
  opaque

  are_sums_for(reached, variables) and any at, variable in variables {
    variable.name == @variable and any number, (category, total) in variable.totals {
      category == @category
        and identical(total, @total)
        and identical(reached[at][number], @reached)
    }
  }
}

// `reached` has the weight of each category of each variable.
pub fn unmet(variables: [Variable], reached: [List<F64>], tolerance: F64) -> List<Unmet> {
  proved require are_sums_for(reached, variables)
  claim are_the_unmet(result, variables, reached, tolerance)

  var missed = List<Unmet>()
  for at, variable in variables {
    for number, (category, total) in variable.totals {
      sum = reached[at][number]
      if not lanes.is_met(sum, total, tolerance) {
        named = Unmet { variable: variable.name, category, total, reached: sum }
        prove named.is_from(variables, reached)
        missed.push(named)
      }
    }
  }

  missed
}
