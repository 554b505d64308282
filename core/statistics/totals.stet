// Names the totals that a sample misses, and finds whether the tables' different sums explain them.

import ../input/survey { Variable }
import ../speed/lanes

// `reached` is what the category's weights add up to.
pub data Unmet { variable: Text, category: Text, total: F64, reached: F64 }

Unmet is Shown {
  fn text(self) -> Text {
    "{@variable} {@category} comes to {@reached} instead of {@total}"
  }
}

spec fn is_missed(reached: F64, total: F64, tolerance: F64) -> Bool {
  not (reached - total).abs() <= tolerance * total
}

spec fn are_sums_for(reached: [List<F64>], variables: [Variable]) -> Bool {
  reached.size == variables.size
    and every at, variable in variables { reached[at].size == variable.totals.size }
}

// Every total that's missed is named with its own numbers, and no other is.
pub spec fn are_the_unmet(
  named: [Unmet],
  variables: [Variable],
  reached: [List<F64>],
  tolerance: F64,
) -> Bool {
  opaque

  are_sums_for(reached, variables)
    and (every at, variable in variables {
      every number, (category, total) in variable.totals {
        not is_missed(reached[at][number], total, tolerance) or any unmet in named {
          unmet.variable == variable.name and unmet.category == category
        }
      }
    })
    and every unmet in named {
      is_missed(unmet.reached, unmet.total, tolerance) and unmet.is_from(variables, reached)
    }
}

spec fn Unmet.is_from(self, variables: [Variable], reached: [List<F64>]) -> Bool {
  opaque

  are_sums_for(reached, variables) and any at, variable in variables {
    variable.name == @variable and any number, (category, total) in variable.totals {
      category == @category
        and identical(total, @total)
        and identical(reached[at][number], @reached)
    }
  }
}

// `reached` has the weight of each category of each variable.
pub fn unmet(variables: [Variable], reached: [List<F64>], tolerance: F64) -> List<Unmet> {
  proved require are_sums_for(reached, variables)
  claim are_the_unmet(result, variables, reached, tolerance)

  var missed = List<Unmet>()
  for at, variable in variables {
    for number, (category, total) in variable.totals {
      sum = reached[at][number]
      if not lanes.is_met(sum, total, tolerance) {
        named = Unmet { variable: variable.name, category, total, reached: sum }
        prove named.is_from(variables, reached)
        missed.push(named)
      }
    }
  }

  missed
}

// A miss is explained if its total would be met, were its variable's totals scaled to add up to the
// same as the last variable's.
pub spec fn is_any_unexplained(misses: [Unmet], variables: [Variable], tolerance: F64) -> Bool {
  opaque

  any variable in variables {
    scale = sum_of(variables[variables.size - 1]) / sum_of(variable)
    any miss in misses {
      miss.variable == variable.name and is_missed(miss.reached, miss.total * scale, tolerance)
    }
  }
}

// Raking ends with the last variable, so the weights add up to its totals and not to the others'.
pub fn has_unexplained(misses: [Unmet], variables: [Variable], tolerance: F64) -> Bool {
  require variables.size >= 1
  claim result == is_any_unexplained(misses, variables, tolerance)

  population = sum_of(variables[variables.size - 1])
  for variable in variables {
    // This is exactly 1 if the sums are equal, so that rounding can't explain a miss.
    scale = population / sum_of(variable)
    for miss in misses {
      if miss.variable == variable.name
          and not lanes.is_met(miss.reached, miss.total * scale, tolerance) {
        return true
      }
    }
  }

  false
}

fn sum_of(variable: Variable) -> F64 { variable.totals.sum(((_, total)) => total) }
