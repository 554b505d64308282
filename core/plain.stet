// What lanes.stet and student.stet have to compute, a number at a time. Only tests and the
// benchmark run this, and it shares no arithmetic with the code that it checks.

import math { pi }
import ./definitions/model
import ./definitions/series
import ./speed/blocks { Axis }
import ./speed/lanes { Iterations }
import ./statistics/student { Confidence }

// Returns the number of iterations that it took.
pub fn rake(edit weights: [F64], axes: [Axis], tolerance: F64, limit: Iterations) -> Int {
  require every axis in axes {
    axis.category_of.size == weights.size
      and every each in axis.category_of { each < axis.totals.size }
  }

  claim model.stops_at(old weights, axes, tolerance, limit, result)
  claim identical(weights, model.after(old weights, axes, result))

  for done in 0..limit {
    invariant every earlier in 1..done + 1 {
      not model.is_settled(model.after(old weights, axes, earlier), axes, tolerance)
    }

    for turn, axis in axes {
      invariant identical(
        weights,
        model.after_turns(model.after(old weights, axes, done), axes, turn),
      )

      scale(edit weights, axis)
    }

    if axes.all(axis => meets_totals(weights, axis, tolerance)) { return done + 1 }
  }

  limit
}

fn scale(edit weights: [F64], axis: Axis) {
  proved require axis.fits(weights.size)
  claim identical(weights, model.scaled(old weights, axis))

  var ratios = add_up(weights, axis)
  for category, edit ratio in ratios { ratio = axis.totals[category] / ratio }
  for at, edit weight in weights {
    invariant every cell in 0..at {
      identical(weights[cell], model.scaled(old weights, axis)[cell])
    }

    ratio = ratios[axis.category_of[at]]
    proof model.one_changes_nothing(weight)
    if ratio.is_finite() { weight *= ratio }
  }
}

pub fn sums(weights: [F64], axis: Axis) -> List<F64> {
  require axis.category_of.size == weights.size,
    every each in axis.category_of { each < axis.totals.size }

  add_up(weights, axis)
}

fn add_up(weights: [F64], axis: Axis) -> List<F64> {
  proved require axis.fits(weights.size)
  claim result.size == axis.totals.size
  claim every category, sum in result { identical(sum, model.reached(weights, axis, category)) }

  var by_category = List.filled(axis.totals.size, 0.0)
  for at, weight in weights { by_category[axis.category_of[at]] += weight }

  by_category
}

fn meets_totals(weights: [F64], axis: Axis, tolerance: F64) -> Bool {
  proved require axis.fits(weights.size)
  claim result == model.meets(weights, axis, tolerance)

  for category, sum in add_up(weights, axis) {
    total = axis.totals[category]
    if not sum.is_near(total, tolerance * total) { return false }
  }

  true
}

pub fn critical_value(confidence: Confidence, degrees_of_freedom: Int) -> F64 {
  require degrees_of_freedom >= 1

  // This searches for the angle of t, since that has an upper bound and t doesn't.
  var low = 0.0, high = pi / 2.0
  for _ in 0..60 {
    middle = (low + high) / 2.0
    if coverage(middle, degrees_of_freedom) < confidence { low = middle } else { high = middle }
  }

  F64(degrees_of_freedom).sqrt() * high.tan()
}

// Returns the chance of a value from -t to t, where tan(angle) = t / sqrt(degrees_of_freedom). The
// series is exact. It's 26.7.3 and 26.7.4 in Abramowitz and Stegun's handbook.
fn coverage(angle: F64, degrees_of_freedom: Int) -> F64 {
  require degrees_of_freedom >= 1

  claim identical(result, series.coverage(angle, degrees_of_freedom))

  is_odd = degrees_of_freedom % 2 == 1
  sum = series_sum(angle.cos(), degrees_of_freedom)
  if is_odd { (angle + angle.sin() * sum) * 2.0 / pi } else { angle.sin() * sum }
}

fn series_sum(cosine: F64, degrees_of_freedom: Int) -> F64 {
  require degrees_of_freedom >= 1
  claim identical(result, series.sum(cosine, degrees_of_freedom))

  first = degrees_of_freedom % 2
  var sum = 0.0, term = if first == 1 { cosine } else { 1.0 }
  for number in 0..degrees_of_freedom / 2 {
    invariant identical(sum, series.sum(cosine, first + 2 * number))
    invariant identical(term, series.term(cosine, first + 2 * number))

    power = first + 2 * number
    sum += term
    term *= cosine * cosine * F64(power + 1) / F64(power + 2)
  }

  sum
}
