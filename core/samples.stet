// Rakes the full sample and every replicate, with the batches spread over the cores.

import parallel
import ./blocks { Axis, Division, block_size }
import ./cells { Cells }
import ./factors { Factors }
import ./jackknife { Statistic }
import ./lanes { Iterations, Outcome, Plan, Row, width }
import ./sums { BatchSums, Sums, Values }
import ./tally

// Samples are numbered as in cells.stet.
pub type Samples { batches: List<Factors>, divisions: List<Division>, everyone: Division }

// How each sample's raking ended.
pub type Outcomes { batches: List<Outcome> }

pub fn Outcomes.iterations(self, sample: Size) -> Int {
  @batches[sample / width].iterations[sample % width]
}

// Returns the weight that each category of each variable ended with.
pub fn Outcomes.reached(self, sample: Size) -> List<List<F64>> {
  @batches[sample / width].reached.map(rows => rows.map(row => row[sample % width]))
}

pub fn rake(
  cells: Cells,
  weights: [F64],
  axes: [Axis],
  tolerance: F64,
  limit: Iterations,
) -> (Samples, Outcomes) {
  proved require weights.size == cells.cell_of.size

  start = Sums.new(cells, Values { weights })
  summed: ProofOnly<Values> = proof_only(Values { weights })
  plan = Plan.new(axes)
  batches = parallel.filled_by(cells.batch_count(), batch => {
    rake_batch(cells, start, batch, plan, tolerance, limit, summed)
  })

  var factors = List<Factors>(), outcomes = List<Outcome>()
  for (its_factors, outcome) in take batches {
    factors.push(its_factors)
    outcomes.push(outcome)
  }

  everyone = Division.new(List<u32>.filled(cells.size(), 0))
  (
    Samples { batches: factors, divisions: plan.divisions, everyone },
    Outcomes { batches: outcomes },
  )
}

simd fn rake_batch(
  cells: Cells,
  start: Sums,
  batch: Size,
  plan: Plan,
  tolerance: F64,
  limit: Iterations,
  values: ProofOnly<Values>,
) -> (Factors, Outcome) {
  proved require start.are_of(cells, values) and batch < cells.batch_count()

  BatchSums { whole, patched, patches } = start.in_batch(cells, batch, values)
  var rows = List.filled(cells.size(), [0.0; width])
  for at, sums in whole {
    edit block = rows.chunk(at, block_size)
    for cell in 0..block_size { lanes.set_all(edit block[cell], sums[cell][0]) }
  }

  for at, cell in patched { rows[cell] = patches[at].weights }
  (outcome, products) = plan.rake(edit rows, tolerance, limit)

  // The raked weights become the factors in place.
  of_patches = List.filled_by(patched.size, at => divided(rows[patched[at]], patches[at].weights))
  for at, sums in whole {
    edit block = rows.chunk(at, block_size)
    for cell in 0..block_size { block[cell] = divided(block[cell], [sums[cell][0]; width]) }
  }

  for at, cell in patched { rows[cell] = of_patches[at] }
  (Factors.new(cells, rows, products), outcome)
}

inline fn divided(a: Row, b: Row) -> Row {
  var quotient = a
  for lane in 0..width { quotient[lane] /= b[lane] }
  quotient
}

pub fn Samples.factors(self, cells: Cells, sample: Size) -> List<F64> {
  @batches[sample / width].lane(cells, sample % width)
}

// Each group's statistic in each batch.
pub type Tallies { samples: Size, by_batch: List<List<Row>> }

// Returns a group's statistic in every replicate, and then in the full sample.
pub fn Tallies.of(self, group: Size) -> List<F64> {
  var values = List<F64>()
  values.reserve_exact(@by_batch.size * width)
  for rows in @by_batch { values.extend(rows[group]) }
  values.truncate(@samples)
  values
}

// Works out a statistic in each sample, for each category of a variable or else for everyone.
pub fn Samples.tally(
  self,
  cells: Cells,
  sums: Sums,
  variable: Size?,
  groups: Size,
  statistic: Statistic,
  values: ProofOnly<Values>,
) -> Tallies {
  proved require sums.are_of(cells, values)

  division = if variable is some(at) { @divisions[at] } else { @everyone }
  by_batch = parallel.filled_by(cells.batch_count(), batch => {
    batch_sums = sums.in_batch(cells, batch, values)
    tally.batch_values(cells, batch_sums, @batches[batch], division, groups, statistic)
  })

  Tallies { samples: cells.sample_count, by_batch }
}
