// A simple survey for comparing the package with plain raking, and that plain way to rake it.
// Unlike national.stet's, it has exactly as many households as are asked for, so its villages can
// be of any size, and its categories are named by the numbers that the plain version takes.

import raking { Household, Options, Variable }
import random
import ../core/plain
import ../core/speed/blocks { Axis }

pub data Synthetic { households: List<Household>, variables: List<Variable>, uses_net: List<F64?> }

// Each variable's name and number of categories. A village shares the first two.
const shape: List<(Text, Int)> = [
  ("district", 30),
  ("setting", 2),
  ("age", 6),
  ("size", 5),
  ("wealth", 5),
]

// Age, size and wealth go together, and the survey reaches too many of the higher categories.
pub fn survey(count: Size, villages: Size) -> Synthetic {
  var rng = random.new(2027), households = List<Household>(), uses_net = List<F64?>()
  var totals = shape.map(((_, size)) => List.filled(size, 0.0))
  for at in 0..count {
    village = at * villages / count
    standing = rng.float()
    var numbers: List<Int> = [village * 30 / villages, Int(village % 3 == 0)]
    for (_, size) in shape[2..] {
      numbers.push((F64(size) * (0.3 * standing + 0.7 * rng.float())).to_int_clamped(0, size - 1))
    }

    weight = 200.0 + 100.0 * rng.float()
    stands_for = weight * (2.0 - standing) * (1.0 + F64(numbers[0] % 4) / 4.0)
    for variable, number in numbers { totals[variable][number] += stands_for }
    households.push(Household {
      village: "v{village}",
      categories: numbers.map(n => "{n}"),
      weight,
    })

    uses_net.push(F64(Int(rng.chance(0.2 + 0.4 * standing + F64(village % 7) / 20.0))))
  }

  variables = List.filled_by(shape.size, at => Variable {
    name: shape[at].0,
    totals: List.filled_by(totals[at].size, number => ("{number}", totals[at][number])),
  })

  Synthetic { households, variables, uses_net }
}

// The plain version treats each household as a cell of its own.
pub fn Synthetic.axes(self) -> List<Axis> {
  List.filled_by(@variables.size, at => Axis {
    totals: @variables[at].totals.map(((_, total)) => total),
    category_of: @households.map(household => {
      u32(household.categories[at].to_int() else panic("a category is named by its number"))
    }),
  })
}

// Returns a replicate's weights and its iteration count.
pub fn Synthetic.rake_plainly(self, axes: [Axis], left_out: Str) -> (List<F64>, Int) {
  options = Options {}
  var weights = @households.map(each => if each.village == left_out { 0.0 } else { each.weight })
  iterations = plain.rake(edit weights, axes, options.tolerance, options.max_iterations)
  (weights, iterations)
}
