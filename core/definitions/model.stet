// Raking one sample, as a definition for proofs. Both lanes.stet and plain.stet are proved to
// follow it, rounding and all.

import ../speed/blocks { Axis }

// Adds up a category's weights in order, among the first few cells.
pub spec fn sum(weights: [F64], category_of: [u32], category: Int, cells: Int) -> F64 {
  if cells <= 0 { return 0.0 }
  before = sum(weights, category_of, category, cells - 1)
  is_inside = cells <= min(weights.size, category_of.size) and category_of[cells - 1] == category
  if is_inside { before + weights[cells - 1] } else { before }
}

pub spec fn reached(weights: [F64], axis: Axis, category: Int) -> F64 {
  sum(weights, axis.category_of, category, weights.size)
}

pub spec fn ratio(weights: [F64], axis: Axis, category: Int) -> F64 {
  if not 0 <= category < axis.totals.size { return 1.0 }
  wanted = axis.totals[category] / reached(weights, axis, category)
  if wanted.is_finite() { wanted } else { 1.0 }
}

pub spec fn scaled(weights: [F64], axis: Axis) -> [F64] {
  opaque

  claim result.size == weights.size
  claim every cell in 0..min(weights.size, axis.category_of.size) {
    identical(result[cell], weights[cell] * ratio(weights, axis, axis.category_of[cell]))
  }

  range_list(0, weights.size).map(cell => {
    weights[cell] * ratio(weights, axis, axis.category_of.get(cell) else 0)
  })
}

// The weights once the first few axes have each had their turn.
pub spec fn after_turns(weights: [F64], axes: [Axis], turns: Int) -> [F64] {
  claim result.size == weights.size

  if not 1 <= turns <= axes.size { return weights }
  scaled(after_turns(weights, axes, turns - 1), axes[turns - 1])
}

pub spec fn after(start: [F64], axes: [Axis], iterations: Int) -> [F64] {
  claim result.size == start.size

  if iterations <= 0 { return start }
  after_turns(after(start, axes, iterations - 1), axes, axes.size)
}

pub spec fn meets(weights: [F64], axis: Axis, tolerance: F64) -> Bool {
  opaque

  every category, total in axis.totals {
    (reached(weights, axis, category) - total).abs() <= tolerance * total
  }
}

pub spec fn is_settled(weights: [F64], axes: [Axis], tolerance: F64) -> Bool {
  every axis in axes { meets(weights, axis, tolerance) }
}

// Raking stops after the first iteration that meets every total, or else at the limit.
pub spec fn stops_at(start: [F64], axes: [Axis], tolerance: F64, limit: Int, count: Int) -> Bool {
  1 <= count <= limit
    and (count == limit or is_settled(after(start, axes, count), axes, tolerance))
    and every earlier in 1..count { not is_settled(after(start, axes, earlier), axes, tolerance) }
}

// So any two versions that follow this model have the same iteration count.
pub proof fn stops_once(start: [F64], axes: [Axis], tolerance: F64, limit: Int, a: Int, b: Int) {
  require stops_at(start, axes, tolerance, limit, a), stops_at(start, axes, tolerance, limit, b)
  claim a == b
}

pub proof fn one_changes_nothing(weight: F64) { claim identical(weight * 1.0, weight) }
