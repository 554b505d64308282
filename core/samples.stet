// Rakes the full sample and every replicate, with the batches spread over the cores.

import parallel
import ./cells { Cells, Sums }
import ./lanes { Axis, Iterations, Outcome, Row, width }

// A cell's factor is what raking multiplied its households' weights by.
data Batch { factors: List<Row>, outcome: Outcome }

// Samples are numbered as in cells.stet.
pub type Samples { batches: List<Batch> }

pub fn rake(
  cells: Cells,
  weights: [F64],
  axes: [Axis],
  tolerance: F64,
  limit: Iterations,
) -> Samples {
  start = cells.sums(household => weights[household])
  batches = parallel.filled_by(cells.batch_count(), batch => {
    rake_batch(cells, start, batch, axes, tolerance, limit)
  })

  Samples { batches }
}

simd fn rake_batch(
  cells: Cells,
  start: Sums,
  batch: Size,
  axes: [Axis],
  tolerance: F64,
  limit: Iterations,
) -> Batch {
  var rows = List<Row>()
  rows.reserve(cells.size())
  cells.each_row(start, batch, (_, row) => rows.push(row))
  outcome = lanes.rake(edit rows, axes, tolerance, limit)

  // The raked weights become the factors in place. A cell with no weight to scale gets 0.
  cells.each_row(start, batch, (cell, before) => {
    edit row = rows[cell]
    for lane in 0..width {
      row[lane] = if before[lane] > 0.0 { row[lane] / before[lane] } else { 0.0 }
    }
  })

  Batch { factors: rows, outcome }
}

pub fn Samples.iterations(self, sample: Size) -> Int {
  @batches[sample / width].outcome.iterations[sample % width]
}

pub fn Samples.factor(self, sample: Size, cell: Size) -> F64 {
  @batches[sample / width].factors[cell][sample % width]
}

// Returns the weight that each category of each variable ended with.
pub fn Samples.reached(self, sample: Size) -> List<List<F64>> {
  @batches[sample / width].outcome.reached.map(rows => rows.map(row => row[sample % width]))
}

// Applies each sample's factors to the cells' sums, and adds them up within groups of cells.
// Returns a list for each group, with a total for each replicate and then the full sample.
pub fn Samples.totals(
  self,
  cells: Cells,
  sums: Sums,
  group_of: [u32],
  groups: Size,
) -> List<List<F64>> {
  by_batch = parallel.filled_by(@batches.size, batch => {
    batch_totals(cells, sums, batch, @batches[batch].factors, group_of, groups)
  })

  List.filled_by(groups, group => {
    List.filled_by(cells.sample_count, sample => by_batch[sample / width][group][sample % width])
  })
}

simd fn batch_totals(
  cells: Cells,
  sums: Sums,
  batch: Size,
  factors: [Row],
  group_of: [u32],
  groups: Size,
) -> List<Row> {
  var totals = List.filled(groups, [0.0; width])
  cells.each_row(sums, batch, (cell, row) => {
    factor = factors[cell]
    edit total = totals[group_of[cell]]
    for lane in 0..width { total[lane] += row[lane] * factor[lane] }
  })

  totals
}
