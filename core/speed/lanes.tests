import random
import ../plain

// Plans and rakes a single batch, with spare cells to fill its last block.
fn rake(edit weights: [Row], axes: [Axis], tolerance: F64, limit: Iterations) -> Outcome {
  var rows = copy weights, padded = copy axes
  rows.grow_to(weights.size.round_up(block_size), [0.0; width])
  for edit axis in padded {
    if axis.category_of.last() is some(last) { axis.category_of.grow_to(rows.size, last) }
  }

  (outcome, _) = Plan.new(padded).rake(edit rows, tolerance, limit)
  weights.copy_from(rows[..weights.size])
  outcome
}

fn rake_each_lane(edit weights: [Row], axes: [Axis], tolerance: F64, limit: Iterations) -> Outcome {
  require axes.size >= 1, axes.all(axis => axis.category_of.size == weights.size)

  var iterations = [0; width]
  var reached = axes.map(axis => List.filled(axis.totals.size, [0.0; width]))
  for lane in 0..width {
    var sample = weights.map(row => row[lane])
    iterations[lane] = plain.rake(edit sample, axes, tolerance, limit)
    for cell, weight in sample { weights[cell][lane] = weight }
    for at, axis in axes {
      for category, sum in plain.sums(sample, axis) { reached[at][category][lane] = sum }
    }
  }

  Outcome { iterations, reached }
}

// The cells of a table with two rows and two columns, whose totals each come to 100.
const two_by_two: List<Axis> = [
  Axis { totals: [60.0, 40.0], category_of: [0, 0, 1, 1] },
  Axis { totals: [30.0, 70.0], category_of: [0, 1, 0, 1] },
]

test "each lane stops by itself" {
  var weights = List.filled(4, [1.0; width])
  weights[0][1] = 9.0                          // This lane's rows and columns depend on each other.
  (weights[0][2], weights[1][2]) = (0.0, 0.0)  // This one has nothing in its first row.
  outcome = rake(edit weights, two_by_two, 1e-9, 50)

  expect outcome.iterations[0] == 1 and weights.map(row => row[0]) == [18.0, 42.0, 12.0, 28.0]

  // Raking keeps a table's odds ratio.
  [a, b, c, d] = weights.map(row => row[1]) else panic("there are four cells")
  expect 1 < outcome.iterations[1] < 50
  expect (a + b).is_near(60.0, 1e-7) and (a + c).is_near(30.0, 1e-7)
  expect (a * d / (b * c)).is_near(9.0, 1e-12)

  expect outcome.iterations[2] == 50 and weights.map(row => row[2]) == [0.0, 0.0, 30.0, 70.0]
  expect outcome.reached[0].map(row => row[2]) == [0.0, 100.0]
}

test "a ratio that would overflow isn't applied" {
  var weights = List.filled(1, [1e-300; width])
  outcome = rake(edit weights, [Axis { totals: [1e50], category_of: [0] }], 1e-6, 3)
  expect weights[0][0] == 1e-300 and outcome.iterations[0] == 3
}

// Its totals come from a table that exists, so most lanes can meet them. Half of these are steady.
fn random_axis(edit rng: random.Rng, population: [F64]) -> Axis {
  var totals = List.filled(rng.between(1, 4), 0.0), category_of = List<u32>()
  is_steady = rng.chance(0.5)
  for cell, amount in population {
    is_repeat = is_steady and cell % block_size > 0
    category = if is_repeat { Int(category_of[cell - 1]) } else { rng.below(totals.size) }
    totals[category] += amount
    category_of.push(u32(category))
  }

  Axis { totals, category_of }
}

test "the lanes agree with the plain version, bit for bit" (seed: u64) {
  var rng = random.new(seed)
  population = List.filled_by(rng.between(1, 30), _ => F64(rng.below(20)))
  axes = List.filled_by(rng.between(1, 4), _ => random_axis(edit rng, population))
  tolerance = [0.0, 1e-15, 1e-6, 1e-3, 0.1][rng.below(5)]
  limit = rng.between(1, 30)

  var fast = List.filled(population.size, [0.0; width])
  for edit row in fast {
    for edit weight in row {
      weight = if rng.chance(0.1) { 0.0 } else { rng.normal().exp() }
    }
  }

  var slow = copy fast
  outcome = rake(edit fast, axes, tolerance, limit)
  expect outcome == rake_each_lane(edit slow, axes, tolerance, limit)
  expect fast == slow
}
