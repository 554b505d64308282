// Rakes the full sample and every replicate, with the batches spread over the cores.

import parallel
import ../definitions/job { Job }
import ../definitions/model
import ../statistics/estimates { Statistic }
import ./blocks { Axis, Division, block_size }
import ./cells { Cells }
import ./factors { Factors }
import ./lanes { Iterations, Outcome, Plan, Row, width }
import ./sums { BatchSums, Sums, Values }
import ./tally { Sample }

// Samples are numbered as in cells.stet.
pub type Samples { batches: List<Factors>, divisions: List<Division>, everyone: Division }

// How each sample's raking ended.
pub type Outcomes { batches: List<Outcome> }

pub spec fn Outcomes.has(self, sample: Int) -> Bool { 0 <= sample < @batches.size * width }

pub spec fn Outcomes.count(self, sample: Int) -> Int {
  if @has(sample) { @batches[sample / width].iterations[sample % width] } else { 0 }
}

pub spec fn Outcomes.follows(self, job: Job, sample: Int) -> Bool {
  opaque

  @has(sample)
    and @batches[sample / width].is_from(
      sample % width,
      job.start(sample),
      job.axes,
      job.tolerance,
      job.limit,
    )
}

pub fn Outcomes.iterations(self, sample: Size, job: ProofOnly<Job>) -> Int {
  proved require @follows(job, sample)
  claim result == @count(sample) and job.stops_at(sample, result)

  @batches[sample / width].iterations[sample % width]
}

// Returns the weight that each category of each variable ended with.
pub fn Outcomes.reached(self, sample: Size, job: ProofOnly<Job>) -> List<List<F64>> {
  proved require @follows(job, sample)
  claim identical(result, job.reached(sample, @count(sample)))

  found = @batches[sample / width].reached.map(rows => rows.map(row => row[sample % width]))
  found
}

pub spec fn Samples.fit(self, cells: Cells) -> Bool {
  @batches.size == cells.batch_count()
    and (every each in @batches { each.fit(cells) })
    and @divisions.size == cells.category_of.size
    and (every at, division in @divisions { division.is_of(cells.category_of[at]) })
    and @everyone.is_of(cells.groups_by(none))
}

pub spec fn Samples.factor(self, cells: Cells, sample: Int, cell: Int) -> F64 {
  if not 0 <= sample < @batches.size * width { return 0.0 }
  @batches[sample / width].at(cells, cell, sample % width)
}

// Each cell's factor is its raked weight over its starting weight.
pub spec fn Samples.follows(self, cells: Cells, job: Job, sample: Int, iterations: Int) -> Bool {
  opaque

  every cell, raked in job.raked(sample, iterations) {
    factors.stands_for(@factor(cells, sample, cell), raked / job.start(sample)[cell])
  }
}

pub fn rake(
  cells: Cells,
  weights: [F64],
  axes: [Axis],
  tolerance: F64,
  limit: Iterations,
  job: ProofOnly<Job>,
) -> (Samples, Outcomes) {
  proved require identical(job, Job { grouping: cells.grouping(), weights, axes, tolerance, limit })
  proved require weights.size == cells.cell_of.size and are_axes_of(axes, cells)
  claim result.0.fit(cells)
  claim every sample in 0..cells.sample_count {
    result.1.follows(job, sample) and result.0.follows(cells, job, sample, result.1.count(sample))
  }

  start = Sums.new(cells, Values { weights })
  plan = Plan.new(axes)
  batches = parallel.filled_by(cells.batch_count(), batch => {
    rake_batch(cells, weights, start, batch, plan, tolerance, limit, job)
  })

  prove every batch, each in batches { is_raked(each.0, each.1, cells, job, batch) }
  (by_batch, ends) = unzip(batches)
  everyone = Division.new(List<u32>.filled(cells.size(), 0))
  samples = Samples { batches: by_batch, divisions: plan.divisions, everyone }
  outcomes = Outcomes { batches: ends }
  prove every sample in 0..cells.sample_count {
    outcomes.follows(job, sample) and samples.follows(cells, job, sample, outcomes.count(sample))
  } by {
    (batch, lane) = (sample / width, sample % width)
    prove is_raked(samples.batches[batch], outcomes.batches[batch], cells, job, batch)
  }

  (samples, outcomes)
}

pub spec fn are_axes_of(axes: [Axis], cells: Cells) -> Bool {
  axes.size >= 1 and axes.size == cells.category_of.size and every at, axis in axes {
    axis.category_of == cells.category_of[at] and axis.fits(cells.size())
  }
}

fn unzip(take batches: List<(Factors, Outcome)>) -> (List<Factors>, List<Outcome>) {
  claim identical(result.0, (old batches).map(each => each.0))
  claim identical(result.1, (old batches).map(each => each.1))

  var by_batch = List<Factors>(), outcomes = List<Outcome>()
  for (its_factors, outcome) in take batches {
    by_batch.push(its_factors)
    outcomes.push(outcome)
  }

  (by_batch, outcomes)
}

spec fn is_raked(kept: Factors, outcome: Outcome, cells: Cells, job: Job, batch: Int) -> Bool {
  kept.fit(cells) and every lane in 0..width {
    start = job.start(batch * width + lane)
    outcome.is_from(lane, start, job.axes, job.tolerance, job.limit)
      and every cell, raked in model.after(start, job.axes, outcome.iterations[lane]) {
        factors.stands_for(kept.at(cells, cell, lane), raked / start[cell])
      }
  }
}

simd fn rake_batch(
  cells: Cells,
  _weights: [F64],
  start: Sums,
  batch: Size,
  plan: Plan,
  tolerance: F64,
  limit: Iterations,
  job: ProofOnly<Job>,
) -> (Factors, Outcome) {
  proved require identical(job, Job {
    grouping: cells.grouping(),
    weights: _weights,
    axes: plan.axes,
    tolerance,
    limit,
  })

  proved require start.are_of(cells, Values { weights: _weights })
    and batch < cells.batch_count()
    and are_axes_of(plan.axes, cells)
  claim is_raked(result.0, result.1, cells, job, batch)

  spec values = Values { weights: _weights }
  sums = start.in_batch(cells, batch, proof_only(values))
  var rows = starting_rows(sums)
  spec before = rows
  prove every lane in 0..width {
    identical(lanes.lane_of(rows, lane), job.start(batch * width + lane))
  }

  (outcome, products) = plan.rake(edit rows, tolerance, limit)
  divide(edit rows, sums, proof_only(before))

  (Factors.new(cells, rows, products), outcome)
}

// Each cell has its patch's weights, or if it has none, its whole weight in every lane.
spec fn are_weights_of(rows: [Row], sums: BatchSums) -> Bool {
  sums.has_shape()
    and rows.size == sums.whole.size * block_size
    and (every at, cell in sums.patched { identical(rows[cell], sums.patches[at].weights) })
    and every cell, row in rows {
      (any each in sums.patched { each == cell }) or is_whole(row, sums, cell)
    }
}

spec fn is_whole(row: Row, sums: BatchSums, cell: Int) -> Bool {
  0 <= cell < sums.whole.size * block_size and every lane in 0..width {
    identical(row[lane], sums.whole[cell / block_size][cell % block_size][0])
  }
}

inline fn starting_rows(sums: BatchSums) -> List<Row> {
  proved require sums.has_shape()
  claim are_weights_of(result, sums)

  var rows = List.filled(sums.whole.size * block_size, [0.0; width])
  for at, pairs in sums.whole {
    // Every cell first gets its whole weight, and keeps it unless it has a patch below.
    invariant every cell in 0..at * block_size { is_whole(rows[cell], sums, cell) }

    for k in 0..block_size { lanes.set_all(edit rows[at * block_size + k], pairs[k][0]) }
  }

  for at, cell in sums.patched { rows[cell] = sums.patches[at].weights }

  rows
}

spec fn is_quotient(row: Row, a: Row, b: Row) -> Bool {
  every lane in 0..width { identical(row[lane], a[lane] / b[lane]) }
}

// Turns the raked weights into factors, in place.
inline fn divide(edit rows: [Row], sums: BatchSums, start: ProofOnly<List<Row>>) {
  require rows.size == sums.whole.size * block_size
  proved require are_weights_of(start, sums)
  claim every cell, row in rows { is_quotient(row, (old rows)[cell], start[cell]) }

  BatchSums { whole, patched, patches } = sums
  of_patches = List.filled_by(patched.size, at => divided(rows[patched[at]], patches[at].weights))
  for at, pairs in whole {
    invariant are_divided(rows, old rows, start, patched, at * block_size)

    for k in 0..block_size {
      invariant are_divided(rows, old rows, start, patched, at * block_size + k)

      rows[at * block_size + k] = divided(rows[at * block_size + k], [pairs[k][0]; width])
    }
  }

  for at, cell in patched {
    invariant are_divided(rows, old rows, start, patched, rows.size)
    invariant every done in patched[..at] { is_quotient(rows[done], (old rows)[done], start[done]) }

    rows[cell] = of_patches[at]
  }
}

// The first few cells are done, apart from those that are patched.
spec fn are_divided(rows: [Row], raked: [Row], start: [Row], patched: [u32], count: Int) -> Bool {
  raked.size == rows.size and start.size == rows.size and every cell, row in rows {
    if cell >= count {
      identical(row, raked[cell])
    } else {
      (any each in patched { each == cell }) or is_quotient(row, raked[cell], start[cell])
    }
  }
}

inline fn divided(a: Row, b: Row) -> Row {
  claim is_quotient(result, a, b)

  var quotient = a
  for lane in 0..width { quotient[lane] /= b[lane] }
  quotient
}

pub fn Samples.factors(self, cells: Cells, sample: Size) -> List<F64> {
  proved require @fit(cells) and sample < cells.sample_count
  claim result.size == cells.size()
  claim every cell, factor in result { identical(factor, @factor(cells, sample, cell)) }

  @batches[sample / width].lane(cells, sample % width)
}

pub spec fn Samples.one(self, cells: Cells, values: Values, sample: Int) -> Sample {
  opaque

  kept = if 0 <= sample < @batches.size * width {
    @batches[sample / width]
  } else {
    Factors.whole([])
  }

  Sample.new(cells, values, kept, sample)
}

// Each group's statistic in each batch.
pub type Tallies {
  pub readonly samples: Size,
  pub readonly groups: Size,
  by_batch: List<List<Row>>,
}
  claim @samples <= @by_batch.size * width and every rows in @by_batch { rows.size == @groups }

pub spec fn Tallies.at(self, group: Int, sample: Int) -> F64 {
  require 0 <= group < @groups, 0 <= sample < @samples

  @by_batch[sample / width][group][sample % width]
}

pub spec fn Tallies.in_each_sample(self, group: Int) -> [F64] {
  opaque

  claim result.size == @samples
  claim if 0 <= group < @groups {
    every sample, value in result { identical(value, @at(group, sample)) }
  }

  range_list(0, @samples).map(sample => if 0 <= group < @groups { @at(group, sample) } else { 0.0 })
}

// Returns a group's statistic in every replicate, and then in the full sample.
pub fn Tallies.of(self, group: Size) -> List<F64> {
  require group < @groups
  claim result.size == @samples
  claim every sample, value in result { identical(value, @at(group, sample)) }

  var values = List<F64>()
  values.reserve_exact(@by_batch.size * width)
  for rows in @by_batch {
    invariant every sample, value in values {
      identical(value, @by_batch[sample / width][group][sample % width])
    }

    values.extend(rows[group])
  }

  values.truncate(@samples)
  values
}

pub fn Tallies.divide_by(edit self, divisors: Tallies) {
  proved require divisors.samples == @samples and divisors.groups == @groups
  claim @samples == divisors.samples and @groups == divisors.groups
  claim every group in 0..@groups {
    every sample in 0..@samples {
      identical(@at(group, sample), (old self).at(group, sample) / divisors.at(group, sample))
    }
  }

  for batch in 0..@samples.ceil_div(width) {
    divide_each(edit @by_batch[batch], divisors.by_batch[batch])
  }
}

fn divide_each(edit rows: [Row], divisors: [Row]) {
  proved require rows.size == divisors.size
  claim every at, row in rows { is_quotient(row, (old rows)[at], divisors[at]) }

  for at, edit row in rows { row = divided(row, divisors[at]) }
}

// Works out a statistic in each sample, for each category of a variable or else for everyone.
pub fn Samples.tally(
  self,
  cells: Cells,
  sums: Sums,
  variable: Size?,
  groups: Size,
  statistic: Statistic,
  values: ProofOnly<Values>,
) -> Tallies {
  proved require @fit(cells)
    and sums.are_of(cells, values)
    and (variable else 0) < cells.category_of.size
  proved require tally.are_groups(cells.groups_by(variable), groups, cells.size())
  claim result.samples == cells.sample_count and result.groups == groups
  claim every group in 0..groups {
    every sample in 0..cells.sample_count {
      @one(cells, values, sample)
        .has_value(cells.groups_by(variable), group, statistic, result.at(group, sample))
    }
  }

  division = if variable is some(at) { @divisions[at] } else { @everyone }
  group_of: ProofOnly<List<u32>> = proof_only(cells.groups_by(variable))
  by_batch = parallel.filled_by(@batches.size, batch => {
    @tally_batch(cells, sums, batch, division, groups, statistic, values, group_of)
  })

  Tallies { samples: cells.sample_count, groups, by_batch }
}

spec fn Samples.has_values(
  self,
  cells: Cells,
  values: Values,
  batch: Int,
  group_of: [u32],
  statistic: Statistic,
  rows: [Row],
) -> Bool {
  every group, row in rows {
    every lane in 0..width {
      @one(cells, values, batch * width + lane).has_value(group_of, group, statistic, row[lane])
    }
  }
}

fn Samples.tally_batch(
  self,
  cells: Cells,
  sums: Sums,
  batch: Size,
  division: Division,
  groups: Size,
  statistic: Statistic,
  values: ProofOnly<Values>,
  group_of: ProofOnly<List<u32>>,
) -> List<Row> {
  proved require @fit(cells) and sums.are_of(cells, values) and batch < @batches.size
  proved require division.is_of(group_of) and tally.are_groups(group_of, groups, cells.size())
  claim result.size == groups and @has_values(cells, values, batch, group_of, statistic, result)

  batch_sums = sums.in_batch(cells, batch, values)
  goal = tally.goal_for(cells, batch_sums, @batches[batch], batch, values, group_of)

  tally.batch_values(cells, batch_sums, @batches[batch], division, groups, statistic, goal)
}
