// Rakes the full sample and every replicate, with the batches spread over the cores.

import parallel
import ./cells { Cells, Sums }
import ./blocks { Axis, block_size }
import ./factors { Factors }
import ./lanes { Block, Iterations, Outcome, Plan, Row, width }

data Batch { factors: Factors, outcome: Outcome }

// Samples are numbered as in cells.stet.
pub type Samples { batches: List<Batch> }

pub fn rake(
  cells: Cells,
  weights: [F64],
  axes: [Axis],
  tolerance: F64,
  limit: Iterations,
) -> Samples {
  start = cells.sums(household => weights[household])
  plan = Plan.new(axes)
  batches = parallel.filled_by(cells.batch_count(), batch => {
    rake_batch(cells, start, batch, plan, tolerance, limit)
  })

  Samples { batches }
}

simd fn rake_batch(
  cells: Cells,
  start: Sums,
  batch: Size,
  plan: Plan,
  tolerance: F64,
  limit: Iterations,
) -> Batch {
  var rows = List.filled(cells.size() / block_size, [[0.0; width]; block_size])
  cells.each_row(start, batch, (cell, row) => { rows[cell / block_size][cell % block_size] = row })
  (outcome, products) = plan.rake(edit rows, tolerance, limit)

  // The raked weights become the factors in place.
  cells.each_row(start, batch, (cell, before) => {
    edit row = rows[cell / block_size][cell % block_size]
    for lane in 0..width { row[lane] = row[lane] / before[lane] }
  })

  Batch { factors: Factors.new(cells, rows, products), outcome }
}

pub fn Samples.iterations(self, sample: Size) -> Int {
  @batches[sample / width].outcome.iterations[sample % width]
}

pub fn Samples.factors(self, cells: Cells, sample: Size) -> List<F64> {
  @batches[sample / width].factors.lane(cells, sample % width)
}

// Returns the weight that each category of each variable ended with.
pub fn Samples.reached(self, sample: Size) -> List<List<F64>> {
  @batches[sample / width].outcome.reached.map(rows => rows.map(row => row[sample % width]))
}

// The weight of some households, and the weighted total of their answers. Each list has an item for
// every replicate, and then one for the full sample.
pub data Tally { weights: List<F64>, answers: List<F64> }

// Applies each sample's factors to the cells' sums, and adds them up within groups of cells.
pub fn Samples.tally(
  self,
  cells: Cells,
  weights: Sums,
  answers: Sums,
  group_of: [u32],
  groups: Size,
) -> List<Tally> {
  // Reading the factors from memory takes most of the time, so both sums are done while a batch's
  // are in the cache.
  by_batch = parallel.filled_by(@batches.size, batch => {
    factors = @batches[batch].factors
    weight_rows = batch_totals(cells, weights, batch, factors, group_of, groups)
    (weight_rows, batch_totals(cells, answers, batch, factors, group_of, groups))
  })

  List.filled_by(groups, group => {
    var tally = Tally { weights: [], answers: [] }
    for sample in 0..cells.sample_count {
      (weight_rows, answer_rows) = by_batch[sample / width]
      tally.weights.push(weight_rows[group][sample % width])
      tally.answers.push(answer_rows[group][sample % width])
    }

    tally
  })
}

simd fn batch_totals(
  cells: Cells,
  sums: Sums,
  batch: Size,
  factors: Factors,
  group_of: [u32],
  groups: Size,
) -> List<Row> {
  var totals = List.filled(groups, [0.0; width])
  cells.each_row(sums, batch, (cell, row) => {
    factor = match factors {
      :packed(packed) => packed.row(cells, cell / block_size, cell % block_size)
      :whole(blocks) => blocks[cell / block_size][cell % block_size]
    }

    edit total = totals[group_of[cell]]
    for lane in 0..width { total[lane] += row[lane] * factor[lane] }
  })

  totals
}
