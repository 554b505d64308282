// What lanes.stet and student.stet have to compute, a number at a time. Only tests and the
// benchmark run this, and it shares no arithmetic with the code that it checks.

import math { pi }
import ./blocks { Axis }
import ./lanes { Iterations, Outcome, Row, width }
import ./series
import ./student { Confidence }

pub fn rake_each_lane(
  edit weights: [Row],
  axes: [Axis],
  tolerance: F64,
  limit: Iterations,
) -> Outcome {
  require axes.size >= 1, axes.all(axis => axis.category_of.size == weights.size)

  var iterations = [0; width]
  var reached = axes.map(axis => List.filled(axis.totals.size, [0.0; width]))
  for lane in 0..width {
    var sample = weights.map(row => row[lane])
    iterations[lane] = rake(edit sample, axes, tolerance, limit)
    for cell, weight in sample { weights[cell][lane] = weight }
    for at, axis in axes {
      for category, sum in sums(sample, axis) { reached[at][category][lane] = sum }
    }
  }

  Outcome { iterations, reached }
}

// Returns the number of iterations that it took.
pub fn rake(edit weights: [F64], axes: [Axis], tolerance: F64, limit: Iterations) -> Int {
  for iteration in 1..=limit {
    for axis in axes {
      var ratios = sums(weights, axis)
      for category, edit ratio in ratios { ratio = axis.totals[category] / ratio }
      for at, edit weight in weights {
        ratio = ratios[axis.category_of[at]]
        if ratio.is_finite() { weight *= ratio }
      }
    }

    if axes.all(axis => meets_totals(weights, axis, tolerance)) { return iteration }
  }

  limit
}

pub fn sums(weights: [F64], axis: Axis) -> List<F64> {
  var by_category = List.filled(axis.totals.size, 0.0)
  for at, weight in weights { by_category[axis.category_of[at]] += weight }
  by_category
}

fn meets_totals(weights: [F64], axis: Axis, tolerance: F64) -> Bool {
  for category, sum in sums(weights, axis) {
    total = axis.totals[category]
    if not sum.is_near(total, tolerance * total) { return false }
  }

  true
}

pub fn critical_value(confidence: Confidence, degrees_of_freedom: Int) -> F64 {
  require degrees_of_freedom >= 1

  // This searches for the angle of t, since that has an upper bound and t doesn't.
  var low = 0.0, high = pi / 2.0
  for _ in 0..60 {
    middle = (low + high) / 2.0
    if coverage(middle, degrees_of_freedom) < confidence { low = middle } else { high = middle }
  }

  F64(degrees_of_freedom).sqrt() * high.tan()
}

// Returns the chance of a value from -t to t, where tan(angle) = t / sqrt(degrees_of_freedom). The
// series is exact. It's 26.7.3 and 26.7.4 in Abramowitz and Stegun's handbook.
fn coverage(angle: F64, degrees_of_freedom: Int) -> F64 {
  claim identical(result, series.coverage(angle, degrees_of_freedom))

  is_odd = degrees_of_freedom % 2 == 1
  sum = series_sum(angle.cos(), degrees_of_freedom)
  if is_odd { (angle + angle.sin() * sum) * 2.0 / pi } else { angle.sin() * sum }
}

fn series_sum(cosine: F64, degrees_of_freedom: Int) -> F64 {
  require degrees_of_freedom >= 1
  claim identical(result, series.sum(cosine, degrees_of_freedom))

  first = degrees_of_freedom % 2
  var sum = 0.0, term = if first == 1 { cosine } else { 1.0 }
  for number in 0..degrees_of_freedom / 2 {
    invariant identical(sum, series.sum(cosine, first + 2 * number))
    invariant identical(term, series.term(cosine, first + 2 * number))

    power = first + 2 * number
    sum += term
    term *= cosine * cosine * F64(power + 1) / F64(power + 2)
  }

  sum
}
