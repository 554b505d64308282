// Rakes a batch of samples side by side, one in each SIMD lane.
//
// A lane does the same arithmetic in the same order as plain.stet, so their results are equal bit
// for bit. Fusing a multiply with an add, or reordering a sum, would change some iteration counts.

import ./blocks { Axis, Division, block_size }
import ./pairing { Step }
import ./passes { Pass, Passes }
import ./plain

// This is one AVX-512 vector, or two of AVX2. Twice as many push a typical batch out of the cache.
pub const width = 8

// A number for each sample in a batch.
pub type Row = [F64; width]

pub type Iterations = Int where it >= 1

// `reached` has the weight that each category of each axis ended with.
pub data Outcome { iterations: [Int; width], reached: List<List<Row>> }

// A sample has settled once this is true of every category.
pub inline fn is_met(reached: F64, total: F64, tolerance: F64) -> Bool {
  (reached - total).abs() <= tolerance * total
}

// What all the batches of a survey share.
pub type Plan {
  totals: List<List<F64>>,
  pub readonly divisions: List<Division>,
  passes: List<Passes>,
}

pub fn Plan.new(axes: [Axis]) -> Plan {
  require axes.size >= 1, axes.all(axis => axis.category_of.size == axes[0].category_of.size)

  divisions = axes.map(axis => Division.new(axis.category_of))
  Plan { totals: axes.map(axis => axis.totals), passes: passes.plan(axes, divisions), divisions }
}

// Plans and rakes a single batch, with spare cells to fill its last block, so that one claim covers
// all of that. The package itself shares a plan among its batches.
pub fn rake(edit weights: [Row], axes: [Axis], tolerance: F64, limit: Iterations) -> Outcome {
  require axes.size >= 1, axes.all(axis => axis.category_of.size == weights.size)
  tested claim same as plain.rake_each_lane

  var rows = copy weights, padded = copy axes
  rows.grow_to(weights.size.round_up(block_size), [0.0; width])
  for edit axis in padded {
    if axis.category_of.last() is some(last) { axis.category_of.grow_to(rows.size, last) }
  }

  (outcome, _) = Plan.new(padded).rake(edit rows, tolerance, limit)
  weights.copy_from(rows[..weights.size])
  outcome
}

// Scales the cells' weights to each axis in turn, until each lane has settled or the iterations
// run out. A lane that has settled is scaled by exactly 1 while it waits for the others.
//
// It also returns the product of each category's ratios, for each axis.
pub simd fn Plan.rake(
  self,
  edit weights: [Row],
  tolerance: F64,
  limit: Iterations,
) -> (Outcome, List<List<Row>>) {
  var products = @totals.map(totals => List.filled(totals.size, [1.0; width]))
  var sums = @totals.map(totals => List.filled(totals.size, [0.0; width]))
  var ratios = copy products, iterations = [0; width], active = all_lanes
  @run(@passes[0].checking, edit weights, ratios, edit sums[0])
  for done in 0..limit {
    for at, totals in @totals {
      next = if at + 1 == @totals.size { 0 } else { at + 1 }
      find_ratios(edit ratios[at], sums[at], totals, active)
      for category, edit product in products[at] { product = times(product, ratios[at][category]) }
      @run(@passes[next].scaling, edit weights, ratios, edit sums[next])
    }

    for lane in 0..width { iterations[lane] += Int((active >> lane) & 1) }

    // The first axis is already added up, and it usually shows that no lane has settled. The others
    // cost a pass each, so they're skipped then, unless the caller is about to be given their sums.
    var settled = active & lanes_that_meet(sums[0], @totals[0], tolerance)
    for at in 1..@totals.size {
      if settled == 0 and done + 1 < limit { break }
      @run(@passes[at].checking, edit weights, ratios, edit sums[at])
      settled &= lanes_that_meet(sums[at], @totals[at], tolerance)
    }

    active &= ~settled
    if active == 0 { break }
  }

  if @passes[0].checking.owed is some(axis) and @divisions[axis] is :steady(category_of) {
    for cell, edit row in weights {
      row = times(row, ratios[axis][category_of[cell / block_size]])
    }
  }

  (Outcome { iterations, reached: sums }, products)
}

// A set of lanes has a bit for each.
const all_lanes: u32 = (1 << width) - 1

// Unlike `row = [number; width]`, which stores each lane by itself, this is one vector store.
pub inline fn set_all(edit row: Row, number: F64) {
  var same = [0.0; width]
  for lane in 0..width { same[lane] = number }
  row = same
}

pub inline fn times(a: Row, b: Row) -> Row {
  claim every lane in 0..width { identical(result[lane], a[lane] * b[lane]) }

  var product = a
  for lane in 0..width { product[lane] *= b[lane] }
  product
}

pub inline fn add(edit sum: Row, row: Row) {
  claim every lane in 0..width { identical(sum[lane], (old sum)[lane] + row[lane]) }

  for lane in 0..width { sum[lane] += row[lane] }
}

// `ratios` has the latest ones of each axis.
fn Plan.run(self, pass: Pass, edit weights: [Row], ratios: [List<Row>], edit sums: [Row]) {
  sums.fill([0.0; width])
  ones = [[1.0; width]]
  owed = if pass.owed is some(axis) { ratios[axis][..] } else { ones[..] }
  if pass.own is some(axis) {
    scale_and_add_up(pass, edit weights, owed, ratios[axis], @divisions[axis], edit sums)
  } else {
    add_up(pass, weights, owed, edit sums)
  }
}

simd fn add_up(pass: Pass, weights: [Row], owed: [Row], edit sums: [Row]) {
  require weights.size == pass.limits.cells, owed.size == pass.limits.owed

  add_cells(pass, edit sums, (step, cell) => times(weights[cell], owed[step.owed]))
}

simd fn scale_and_add_up(
  pass: Pass,
  edit weights: [Row],
  owed: [Row],
  own: [Row],
  division: Division,
  edit sums: [Row],
) {
  require weights.size == pass.limits.cells,
    owed.size == pass.limits.owed,
    own.size == pass.limits.own

  if pass.item_size == block_size and division is :mixed(categories) {
    categories_of = categories[..weights.size / block_size]
    add_legs(pass, edit sums, (edit sum, step) => {
      for k in 0..block_size {
        ratio = own[categories_of[step.cell / block_size][k]]
        add(edit sum, rescale(edit weights[Int(step.cell) + k], owed[step.owed], ratio))
      }
    })
  } else {
    add_cells(
      pass,
      edit sums,
      (step, cell) => rescale(edit weights[cell], owed[step.owed], own[step.own]),
    )
  }
}

inline fn rescale(edit weight: Row, owed: Row, own: Row) -> Row {
  row = times(times(weight, owed), own)
  weight = row
  row
}

// Asks for each cell once, and adds up each category's in their order.
inline fn add_cells(pass: Pass, edit sums: [Row], row_at: fn(Step, Int) -> Row) {
  if pass.item_size == block_size {
    add_legs(pass, edit sums, (edit sum, step) => {
      for k in 0..block_size { add(edit sum, row_at(step, Int(step.cell) + k)) }
    })
  } else {
    add_legs(pass, edit sums, (edit sum, step) => add(edit sum, row_at(step, step.cell)))
  }
}

inline fn add_legs(pass: Pass, edit sums: [Row], add_item: fn(edit Row, Step)) {
  for leg in pass.legs {
    var first = sums[leg.categories.0], second = sums[leg.categories.1]
    for (one, other) in leg.pairs {
      add_item(edit first, one)
      add_item(edit second, other)
    }

    for step in leg.rest { add_item(edit first, step) }
    sums[leg.categories.1] = second
    sums[leg.categories.0] = first
  }
}

// A category with no weight can't be scaled, and nor can one with so little that its ratio
// overflows. Either is left as it is, and so misses its total.
inline fn find_ratios(edit ratios: List<Row>, sums: [Row], totals: [F64], active: u32) {
  ratios.clear()
  for category, total in totals {
    sum = sums[category]
    var row = [1.0; width]
    for lane in 0..width {
      ratio = total / sum[lane]
      row[lane] = if ((active >> lane) & 1) == 1 and ratio.is_finite() { ratio } else { 1.0 }
    }

    ratios.push(row)
  }
}

inline fn lanes_that_meet(sums: [Row], totals: [F64], tolerance: F64) -> u32 {
  var lanes = all_lanes
  for category, total in totals {
    sum = sums[category]
    var meeting: u32 = 0
    for lane in 0..width {
      meeting |= if is_met(sum[lane], total, tolerance) { u32(1) << lane } else { 0 }
    }

    lanes &= meeting
  }

  lanes
}
