// Rakes a batch of samples side by side, one in each SIMD lane.
//
// A lane does the same arithmetic in the same order as plain.stet, so their results are equal bit
// for bit. Fusing a multiply with an add, or reordering a sum, would change some iteration counts.

import ./plain

// This is two AVX-512 vectors, or four of AVX2. Half as many lanes leave each sum waiting for the
// one before it, and twice as many push a typical batch out of the cache.
pub const width = 16

// A number for each sample in a batch.
pub type Row = [F64; width]

// A variable, with the total of each of its categories and the category of each cell.
pub data Axis { totals: List<F64>, category_of: List<u32> }

pub type Iterations = Int where it >= 1

// `reached` has the weight that each category of each axis ended with.
pub data Outcome { iterations: [Int; width], reached: List<List<Row>> }

// A sample has settled once this is true of every category.
pub inline fn is_met(reached: F64, total: F64, tolerance: F64) -> Bool {
  (reached - total).abs() <= tolerance * total
}

// Scales the cells' weights to each axis in turn, until each lane has settled or the iterations
// run out. A lane that has settled is scaled by exactly 1 while it waits for the others.
pub simd fn rake(edit weights: [Row], axes: [Axis], tolerance: F64, limit: Iterations) -> Outcome {
  require axes.size >= 1
  tested claim same as plain.rake_each_lane

  var sums = axes.map(axis => List.filled(axis.totals.size, [0.0; width]))
  var ratios = List<Row>(), iterations = [0; width], active = all_lanes
  add_up(weights, axes[0], edit sums[0])
  for done in 0..limit {
    for at, axis in axes {
      next = if at + 1 == axes.size { 0 } else { at + 1 }
      find_ratios(edit ratios, sums[at], axis, active)
      scale_and_add_up(edit weights, axis, ratios, axes[next], edit sums[next])
    }

    for lane in 0..width { iterations[lane] += Int((active >> lane) & 1) }

    // The first axis is already added up, and it usually shows that no lane has settled. The others
    // cost a pass each, so they're skipped then, unless the caller is about to be given their sums.
    var settled = active & lanes_that_meet(sums[0], axes[0], tolerance)
    for at in 1..axes.size {
      if settled == 0 and done + 1 < limit { break }
      add_up(weights, axes[at], edit sums[at])
      settled &= lanes_that_meet(sums[at], axes[at], tolerance)
    }

    active &= ~settled
    if active == 0 { break }
  }

  Outcome { iterations, reached: sums }
}

// A set of lanes has a bit for each.
const all_lanes: u32 = (1 << width) - 1

inline fn add_up(weights: [Row], axis: Axis, edit sums: [Row]) {
  require axis.category_of.size == weights.size

  sums.fill([0.0; width])
  for cell, row in weights {
    edit sum = sums[axis.category_of[cell]]
    for lane in 0..width { sum[lane] += row[lane] }
  }
}

// A category with no weight can't be scaled, and nor can one with so little that its ratio
// overflows. Either is left as it is, and so misses its total.
inline fn find_ratios(edit ratios: List<Row>, sums: [Row], axis: Axis, active: u32) {
  ratios.clear()
  for category, total in axis.totals {
    sum = sums[category]
    var row = [1.0; width]
    for lane in 0..width {
      ratio = total / sum[lane]
      row[lane] = if ((active >> lane) & 1) == 1 and ratio.is_finite() { ratio } else { 1.0 }
    }

    ratios.push(row)
  }
}

// One pass over the cells both applies an axis's ratios and finds the sums for the next axis.
inline fn scale_and_add_up(
  edit weights: [Row],
  axis: Axis,
  ratios: [Row],
  next: Axis,
  edit sums: [Row],
) {
  require axis.category_of.size == weights.size, next.category_of.size == weights.size

  sums.fill([0.0; width])
  for cell, edit row in weights {
    ratio = ratios[axis.category_of[cell]]
    edit sum = sums[next.category_of[cell]]
    for lane in 0..width { row[lane] *= ratio[lane] }
    for lane in 0..width { sum[lane] += row[lane] }
  }
}

inline fn lanes_that_meet(sums: [Row], axis: Axis, tolerance: F64) -> u32 {
  var lanes = all_lanes
  for category, total in axis.totals {
    sum = sums[category]
    var meeting: u32 = 0
    for lane in 0..width {
      meeting |= if is_met(sum[lane], total, tolerance) { u32(1) << lane } else { 0 }
    }

    lanes &= meeting
  }

  lanes
}
