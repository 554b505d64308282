// Rakes the full sample and every replicate, with the batches spread over the cores.

import parallel
import ./cells { Cells }
import ./blocks { Axis, Division, block_size }
import ./factors { Factors }
import ./lanes { Iterations, Outcome, Plan, Row, width }
import ./sums { BatchSums, Rows, Sums }
import ./tally

data Batch { factors: Factors, outcome: Outcome }

// Samples are numbered as in cells.stet.
pub type Samples { batches: List<Batch>, plan: Plan, everyone: Division }

pub fn rake(
  cells: Cells,
  weights: [F64],
  axes: [Axis],
  tolerance: F64,
  limit: Iterations,
) -> Samples {
  start = Sums.new(cells, household => [weights[household], 0.0])
  plan = Plan.new(axes)
  batches = parallel.filled_by(cells.batch_count(), batch => {
    rake_batch(cells, start, batch, plan, tolerance, limit)
  })

  Samples { batches, plan, everyone: Division.new(List<u32>.filled(cells.size(), 0)) }
}

simd fn rake_batch(
  cells: Cells,
  start: Sums,
  batch: Size,
  plan: Plan,
  tolerance: F64,
  limit: Iterations,
) -> Batch {
  BatchSums { whole, patched, patches } = start.in_batch(cells.parts.gaps[batch])
  var rows = List.filled(cells.size(), [0.0; width])
  for at, sums in whole {
    edit block = rows.chunk(at, block_size)
    for cell in 0..block_size { lanes.set_all(edit block[cell], sums[cell][0]) }
  }

  for at, cell in patched { rows[cell] = patches[at].weights }
  (outcome, products) = plan.rake(edit rows, tolerance, limit)

  // The raked weights become the factors in place.
  of_patches = List.filled_by(patched.size, at => divided(rows[patched[at]], patches[at].weights))
  for at, sums in whole {
    edit block = rows.chunk(at, block_size)
    for cell in 0..block_size { block[cell] = divided(block[cell], [sums[cell][0]; width]) }
  }

  for at, cell in patched { rows[cell] = of_patches[at] }
  Batch { factors: Factors.new(cells, rows, products), outcome }
}

inline fn divided(a: Row, b: Row) -> Row {
  var quotient = a
  for lane in 0..width { quotient[lane] /= b[lane] }
  quotient
}

pub fn Samples.iterations(self, sample: Size) -> Int {
  @batches[sample / width].outcome.iterations[sample % width]
}

pub fn Samples.factors(self, cells: Cells, sample: Size) -> List<F64> {
  @batches[sample / width].factors.lane(cells, sample % width)
}

// Returns the weight that each category of each variable ended with.
pub fn Samples.reached(self, sample: Size) -> List<List<F64>> {
  @batches[sample / width].outcome.reached.map(rows => rows.map(row => row[sample % width]))
}

// The weight of some households, and the weighted total of their answers. Each list has an item for
// every replicate, and then one for the full sample.
pub data Tally { weights: List<F64>, answers: List<F64> }

// Each group's totals in each batch.
pub type Tallies { samples: Size, by_batch: List<List<Rows>> }

pub fn Tallies.of(self, group: Size) -> Tally {
  var found = Tally { weights: [], answers: [] }
  found.weights.reserve_exact(@by_batch.size * width)
  found.answers.reserve_exact(@by_batch.size * width)
  for totals in @by_batch {
    found.weights.extend(totals[group].weights)
    found.answers.extend(totals[group].answers)
  }

  found.weights.truncate(@samples)
  found.answers.truncate(@samples)
  found
}

// Applies each sample's factors to the cells' sums, and adds them up within groups of cells.
pub fn Samples.tally(self, cells: Cells, sums: Sums, variable: Size?, groups: Size) -> Tallies {
  division = if variable is some(at) { @plan.divisions[at] } else { @everyone }
  by_batch = parallel.filled_by(@batches.size, batch => {
    tally.batch_totals(
      cells,
      sums.in_batch(cells.parts.gaps[batch]),
      @batches[batch].factors,
      division,
      groups,
    )
  })

  Tallies { samples: cells.sample_count, by_batch }
}
