// Rakes a batch of samples side by side, one in each SIMD lane.
//
// A lane does the same arithmetic in the same order as plain.stet, so their results are equal bit
// for bit. Fusing a multiply with an add, or reordering a sum, would change some iteration counts.

import hint
import ./blocks { Axis, Division, block_size }
import ./plain

// This is one AVX-512 vector, or two of AVX2. Twice as many push a typical batch out of the cache.
pub const width = 8

// A number for each sample in a batch.
pub type Row = [F64; width]

pub type Block = [Row; block_size]

pub type Iterations = Int where it >= 1

// `reached` has the weight that each category of each axis ended with.
pub data Outcome { iterations: [Int; width], reached: List<List<Row>> }

// A sample has settled once this is true of every category.
pub inline fn is_met(reached: F64, total: F64, tolerance: F64) -> Bool {
  (reached - total).abs() <= tolerance * total
}

// What all the batches of a survey share.
pub type Plan { totals: List<List<F64>>, pub readonly divisions: List<Division> }

pub fn Plan.new(axes: [Axis]) -> Plan {
  Plan {
    totals: axes.map(axis => axis.totals),
    divisions: axes.map(axis => Division.new(axis.category_of)),
  }
}

// Plans and rakes a single batch, so that one claim covers both.
pub fn rake(edit weights: [Block], axes: [Axis], tolerance: F64, limit: Iterations) -> Outcome {
  require axes.size >= 1
  tested claim same as plain.rake_each_lane

  Plan.new(axes).rake(edit weights, tolerance, limit).0
}

// Scales the cells' weights to each axis in turn, until each lane has settled or the iterations
// run out. A lane that has settled is scaled by exactly 1 while it waits for the others.
//
// It also returns the product of each category's ratios, for each axis.
pub simd fn Plan.rake(
  self,
  edit weights: [Block],
  tolerance: F64,
  limit: Iterations,
) -> (Outcome, List<List<Row>>) {
  var products = @totals.map(totals => List.filled(totals.size, [1.0; width]))
  var sums = @totals.map(totals => List.filled(totals.size, [0.0; width]))
  var ratios = List<Row>(), iterations = [0; width], active = all_lanes
  var owed = Owed { category_of: List<u32>.filled(weights.size, 0), ratios: [[1.0; width]] }
  add_up(weights, owed, @divisions[0], edit sums[0])
  for done in 0..limit {
    for at, totals in @totals {
      next = if at + 1 == @totals.size { 0 } else { at + 1 }
      find_ratios(edit ratios, sums[at], totals, active)
      for category, edit product in products[at] { product = times(product, ratios[category]) }
      if owed.is_nothing and @divisions[at] is :steady(category_of, _) {
        owed.category_of.copy_from(category_of)
        swap(edit owed.ratios, edit ratios)
        owed.is_nothing = false
        add_up(weights, owed, @divisions[next], edit sums[next])
      } else {
        scale_and_add_up(
          edit weights,
          owed,
          @divisions[at],
          ratios,
          @divisions[next],
          edit sums[next],
        )
        owed.ratios.fill([1.0; width])
        owed.is_nothing = true
      }
    }

    for lane in 0..width { iterations[lane] += Int((active >> lane) & 1) }

    // The first axis is already added up, and it usually shows that no lane has settled. The others
    // cost a pass each, so they're skipped then, unless the caller is about to be given their sums.
    var settled = active & lanes_that_meet(sums[0], @totals[0], tolerance)
    for at in 1..@totals.size {
      if settled == 0 and done + 1 < limit { break }
      add_up(weights, owed, @divisions[at], edit sums[at])
      settled &= lanes_that_meet(sums[at], @totals[at], tolerance)
    }

    active &= ~settled
    if active == 0 { break }
  }

  for at, edit block in weights {
    for cell in 0..block_size { block[cell] = times(block[cell], owed.ratio(at)) }
  }

  (Outcome { iterations, reached: sums }, products)
}

// A set of lanes has a bit for each.
const all_lanes: u32 = (1 << width) - 1

// Storing a weight costs more than multiplying it again. So a pass may leave a steady axis's ratios
// out of the stored weights, for the next pass to apply before its own.
data Owed { category_of: List<u32>, ratios: List<Row>, is_nothing: Bool = true }

inline fn Owed.ratio(self, block: Size) -> Row { @ratios[@category_of[block]] }

pub inline fn times(a: Row, b: Row) -> Row {
  var product = a
  for lane in 0..width { product[lane] *= b[lane] }
  product
}

pub inline fn add(edit sum: Row, row: Row) {
  for lane in 0..width { sum[lane] += row[lane] }
}

simd fn add_up(weights: [Block], owed: Owed, division: Division, edit sums: [Row]) {
  require owed.category_of.size == weights.size

  hint.no_inline()
  add_blocks(division, edit sums, (at, cell) => times(weights[at][cell], owed.ratio(at)))
}

// One pass over the cells both applies an axis's ratios and finds the sums for the next axis.
simd fn scale_and_add_up(
  edit weights: [Block],
  owed: Owed,
  division: Division,
  ratios: [Row],
  next: Division,
  edit sums: [Row],
) {
  require owed.category_of.size == weights.size

  hint.no_inline()
  match division {
    :mixed(categories_of) => add_blocks(next, edit sums, (at, cell) => {
      row = times(times(weights[at][cell], owed.ratio(at)), ratios[categories_of[at][cell]])
      weights[at][cell] = row
      row
    })
    :steady(category_of, _) => add_blocks(next, edit sums, (at, cell) => {
      row = times(times(weights[at][cell], owed.ratio(at)), ratios[category_of[at]])
      weights[at][cell] = row
      row
    })
  }
}

// Asks for each cell of each block once, and adds up each category's cells in their order.
inline fn add_blocks(division: Division, edit sums: [Row], row_at: fn(Size, Size) -> Row) {
  sums.fill([0.0; width])
  match division {
    :mixed(categories_of) => {
      for at, categories in categories_of {
        for cell in 0..block_size { add(edit sums[categories[cell]], row_at(at, cell)) }
      }
    }
    :steady(_, legs) => {
      for leg in legs {
        var first = sums[leg.categories.0], second = sums[leg.categories.1]
        for (one, other) in leg.pairs {
          for cell in 0..block_size { add(edit first, row_at(one, cell)) }
          for cell in 0..block_size { add(edit second, row_at(other, cell)) }
        }

        for at in leg.rest {
          for cell in 0..block_size { add(edit first, row_at(at, cell)) }
        }

        sums[leg.categories.1] = second
        sums[leg.categories.0] = first
      }
    }
  }
}

// A category with no weight can't be scaled, and nor can one with so little that its ratio
// overflows. Either is left as it is, and so misses its total.
inline fn find_ratios(edit ratios: List<Row>, sums: [Row], totals: [F64], active: u32) {
  ratios.clear()
  for category, total in totals {
    sum = sums[category]
    var row = [1.0; width]
    for lane in 0..width {
      ratio = total / sum[lane]
      row[lane] = if ((active >> lane) & 1) == 1 and ratio.is_finite() { ratio } else { 1.0 }
    }

    ratios.push(row)
  }
}

inline fn lanes_that_meet(sums: [Row], totals: [F64], tolerance: F64) -> u32 {
  var lanes = all_lanes
  for category, total in totals {
    sum = sums[category]
    var meeting: u32 = 0
    for lane in 0..width {
      meeting |= if is_met(sum[lane], total, tolerance) { u32(1) << lane } else { 0 }
    }

    lanes &= meeting
  }

  lanes
}
