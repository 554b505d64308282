// What lanes.stet has to compute, a sample at a time. Only tests and the benchmark run this, and it
// shares no arithmetic with the code that it checks.

import ./lanes { Axis, Iterations, Outcome, Row, width }

pub fn rake_each_lane(
  edit weights: [Row],
  axes: [Axis],
  tolerance: F64,
  limit: Iterations,
) -> Outcome {
  require axes.size >= 1, axes.all(axis => axis.category_of.size == weights.size)

  var iterations = [0; width]
  var reached = axes.map(axis => List.filled(axis.totals.size, [0.0; width]))
  for lane in 0..width {
    var sample = weights.map(row => row[lane])
    iterations[lane] = rake(edit sample, axes, tolerance, limit)
    for cell, weight in sample { weights[cell][lane] = weight }
    for at, axis in axes {
      for category, sum in sums(sample, axis) { reached[at][category][lane] = sum }
    }
  }

  Outcome { iterations, reached }
}

// Returns the number of iterations that it took.
pub fn rake(edit weights: [F64], axes: [Axis], tolerance: F64, limit: Iterations) -> Int {
  for iteration in 1..=limit {
    for axis in axes {
      var ratios = sums(weights, axis)
      for category, edit ratio in ratios { ratio = axis.totals[category] / ratio }
      for at, edit weight in weights {
        ratio = ratios[axis.category_of[at]]
        if ratio.is_finite() { weight *= ratio }
      }
    }

    if axes.all(axis => meets_totals(weights, axis, tolerance)) { return iteration }
  }

  limit
}

fn sums(weights: [F64], axis: Axis) -> List<F64> {
  var by_category = List.filled(axis.totals.size, 0.0)
  for at, weight in weights { by_category[axis.category_of[at]] += weight }
  by_category
}

fn meets_totals(weights: [F64], axis: Axis, tolerance: F64) -> Bool {
  for category, sum in sums(weights, axis) {
    total = axis.totals[category]
    if not sum.is_near(total, tolerance * total) { return false }
  }

  true
}
