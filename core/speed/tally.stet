// Applies a batch's factors to the cells' sums, and adds them up within groups of cells.

import ../definitions/model
import ../statistics/estimates { Statistic }
import ./blocks { Division, block_size }
import ./cells { Cells }
import ./factors { Factors, Packed }
import ./lanes { Row, add, times, width }
import ./places { Places }
import ./sums { BatchSums, Rows, Values }

// When totals can't all be met, raking shrinks some weights without end. Near the smallest floats
// they lose their digits, and a mean of them is noise. This is far enough above those for their
// factors to keep every digit too, even from the largest starting weights.
pub const least_weight_for_a_mean = 1e-200

// In one sample, each cell has a factor, the weight of its households that answered, and the
// weighted total of their answers.
pub spec data Sample { factors: List<F64>, weights: List<F64>, answers: List<F64> }

pub spec fn Sample.new(cells: Cells, values: Values, kept: Factors, sample: Int) -> Sample {
  Sample {
    factors: range_list(0, cells.size()).map(cell => kept.at(cells, cell, sample % width)),
    weights: cells.grouping().sums_without(values.half(0), sample),
    answers: cells.grouping().sums_without(values.half(1), sample),
  }
}

spec fn scaled(factors: [F64], sums: [F64]) -> [F64] {
  opaque

  claim result.size == min(factors.size, sums.size)
  claim every cell, each in result { identical(each, factors[cell] * sums[cell]) }

  range_list(0, min(factors.size, sums.size)).map(cell => factors[cell] * sums[cell])
}

pub spec fn Sample.weight(self, group_of: [u32], group: Int) -> F64 {
  model.sum(scaled(@factors, @weights), group_of, group, group_of.size)
}

pub spec fn Sample.value(self, group_of: [u32], group: Int, statistic: Statistic) -> F64 {
  total = model.sum(scaled(@factors, @answers), group_of, group, group_of.size)
  if statistic is :mean { total / @weight(group_of, group) } else { total }
}

// It's the group's statistic, or else it's not a number because the group has no weight. A mean is
// never taken from too little.
pub spec fn Sample.has_value(
  self,
  group_of: [u32],
  group: Int,
  statistic: Statistic,
  value: F64,
) -> Bool {
  opaque

  weight = @weight(group_of, group)
  if statistic is :mean and weight < 1e-200 { return value.is_nan() }
  identical(value, @value(group_of, group, statistic)) or (value.is_nan() and weight == 0.0)
}

// It's one mean over another, or else it's not a number because they have too little weight.
pub spec fn Sample.has_ratio(self, below: Sample, group_of: [u32], group: Int, value: F64) -> Bool {
  opaque

  if @weight(group_of, group) < 1e-200 or below.weight(group_of, group) < 1e-200 {
    return value.is_nan()
  }

  identical(value, @value(group_of, group, :mean) / below.value(group_of, group, :mean))
}

pub proof fn Sample.divides(self, below: Sample, group_of: [u32], group: Int, a: F64, b: F64) {
  require @has_value(group_of, group, :mean, a), below.has_value(group_of, group, :mean, b)
  claim @has_ratio(below, group_of, group, a / b)
}

pub spec fn are_groups(group_of: [u32], groups: Int, cells: Int) -> Bool {
  groups >= 1 and group_of.size == cells and every group in group_of { group < groups }
}

// Returns each group's statistic in each lane. A mean isn't a number where the group has too little
// weight. Nor is a total where it has none, if the group has households in two villages.
pub simd fn batch_values(
  cells: Cells,
  sums: BatchSums,
  factors: Factors,
  division: Division,
  groups: Size,
  statistic: Statistic,
  goal: ProofOnly<Goal>,
) -> List<Row> {
  proved require factors.fit(cells)
    and division.is_of(goal.group_of)
    and are_groups(goal.group_of, groups, cells.size())
  proved require goal.has_shape()
    and goal.has_sums(sums)
    and sums.whole.size * block_size == cells.size()
  proved require every lane, sample in goal.samples {
    every cell, factor in sample.factors { identical(factor, factors.at(cells, cell, lane)) }
  }

  claim result.size == groups
  claim every group, row in result {
    every lane, sample in goal.samples {
      sample.has_value(goal.group_of, group, statistic, row[lane])
    }
  }

  totals = match factors {
    // A total only needs the weights to see that they aren't 0.
    :packed(packed) if statistic is :total and packed.keeps_every_weight => {
      answers = add_packed_answers(groups, division, sums, cells.packing(), packed, goal)

      return answers.map(total => total.answers)
    }
    :packed(packed) => add_packed(groups, division, sums, cells.packing(), packed, goal)
    :whole(rows) => add_whole(groups, division, sums, rows, goal)
  }

  found = totals.map(total => value_of(total, statistic))
  prove every group, row in found {
    every lane, sample in goal.samples {
      sample.has_value(goal.group_of, group, statistic, row[lane])
    }
  }

  found
}

inline fn value_of(total: Rows, statistic: Statistic) -> Row {
  claim every lane in 0..width {
    is_value(result[lane], total.weights[lane], total.answers[lane], statistic)
  }

  var values = [0.0; width]
  for lane in 0..width {
    (weight, answer) = (total.weights[lane], total.answers[lane])
    values[lane] = match statistic {
      :mean => if weight < least_weight_for_a_mean { F64.nan() } else { answer / weight }
      :total => if weight == 0.0 { F64.nan() } else { answer }
    }
  }

  values
}

spec fn is_value(value: F64, weight: F64, answer: F64, statistic: Statistic) -> Bool {
  if weight == 0.0 or (statistic is :mean and weight < 1e-200) { return value.is_nan() }
  identical(value, if statistic is :mean { answer / weight } else { answer })
}

// What a batch has to add up: each cell's group, and a sample for each lane.
pub spec data Goal { group_of: List<u32>, samples: List<Sample> }

pub spec fn Goal.has_shape(self) -> Bool {
  cells = @group_of.size
  @samples.size == width and every sample in @samples {
    sample.factors.size == cells and sample.weights.size == cells and sample.answers.size == cells
  }
}

pub spec fn Goal.has_sums(self, sums: BatchSums) -> Bool {
  opaque

  @has_shape()
    and sums.has_shape()
    and sums.whole.size * block_size == @group_of.size
    and every lane, sample in @samples {
      (every at, cell in sums.patched {
        identical(sums.patches[at].weights[lane], sample.weights[cell])
          and identical(sums.patches[at].answers[lane], sample.answers[cell])
      })
        and every cell in 0..@group_of.size {
          pair = sums.whole[cell / block_size][cell % block_size]
          (any each in sums.patched { each == cell })
            or (identical(pair[0], sample.weights[cell])
              and identical(pair[1], sample.answers[cell]))
        }
    }
}

pub fn goal_for(
  _cells: Cells,
  _sums: BatchSums,
  _kept: Factors,
  _batch: Size,
  values: ProofOnly<Values>,
  group_of: ProofOnly<List<u32>>,
) -> ProofOnly<Goal> {
  proved require _sums.are_of(_cells, values, _batch) and group_of.size == _cells.size()
  claim result.group_of == group_of and result.has_shape() and result.has_sums(_sums)
  claim every lane, sample in result.samples {
    identical(sample, Sample.new(_cells, values, _kept, _batch * width + lane))
  }

  proof_only(
    Goal {
      group_of,
      samples: range_list(0, width)
        .map(lane => Sample.new(_cells, values, _kept, _batch * width + lane)),
    }
  )
}

// The rows have a group's totals, among the first few cells.
spec fn Goal.has_total(
  self,
  weights: Row,
  answers: Row,
  group: Int,
  cells: Int,
  with_weights: Bool,
) -> Bool {
  opaque

  @samples.size == width and every lane, sample in @samples {
    identical(
      answers[lane],
      model.sum(scaled(sample.factors, sample.answers), @group_of, group, cells),
    )
      and (not with_weights
        or identical(
          weights[lane],
          model.sum(scaled(sample.factors, sample.weights), @group_of, group, cells),
        ))
  }
}

spec fn Goal.has_totals(self, totals: [Rows], cells: Int, with_weights: Bool) -> Bool {
  every group, total in totals {
    @has_total(total.weights, total.answers, group, cells, with_weights)
  }
}

// Its case is a constant wherever this is used, so each gets a loop of its own.
type Source = packed(read Packed, read Places) | whole([Row])

spec fn Goal.has_factors(self, source: Source) -> Bool {
  opaque

  @has_shape() and match source {
    :packed(packed, places) => packed.fits(places)
      and packed.errors.size * block_size == @group_of.size
      and every lane, sample in @samples {
        every cell, factor in sample.factors { identical(factor, packed.at(places, cell, lane)) }
      }
    :whole(rows) => rows.size == @group_of.size and every lane, sample in @samples {
      every cell, factor in sample.factors { identical(factor, rows[cell][lane]) }
    }
  }
}

spec fn Goal.is_for(
  self,
  groups: Int,
  division: Division,
  sums: BatchSums,
  source: Source,
) -> Bool {
  @has_shape()
    and @has_sums(sums)
    and @has_factors(source)
    and division.is_of(@group_of)
    and are_groups(@group_of, groups, sums.whole.size * block_size)
}

simd fn add_packed(
  groups: Size,
  division: Division,
  sums: BatchSums,
  places: Places,
  packed: Packed,
  goal: ProofOnly<Goal>,
) -> List<Rows> {
  require packed.errors.size == sums.whole.size, packed.fits(places)
  proved require goal.is_for(groups, division, sums, :packed(packed, places))
  claim result.size == groups and goal.has_totals(result, goal.group_of.size, true)

  add_up(groups, division, sums, true, :packed(packed, places), goal)
}

simd fn add_packed_answers(
  groups: Size,
  division: Division,
  sums: BatchSums,
  places: Places,
  packed: Packed,
  goal: ProofOnly<Goal>,
) -> List<Rows> {
  require packed.errors.size == sums.whole.size, packed.fits(places)
  proved require goal.is_for(groups, division, sums, :packed(packed, places))
  claim result.size == groups and goal.has_totals(result, goal.group_of.size, false)

  add_up(groups, division, sums, false, :packed(packed, places), goal)
}

simd fn add_whole(
  groups: Size,
  division: Division,
  sums: BatchSums,
  rows: [Row],
  goal: ProofOnly<Goal>,
) -> List<Rows> {
  proved require goal.is_for(groups, division, sums, :whole(rows))
  claim result.size == groups and goal.has_totals(result, goal.group_of.size, true)

  add_up(groups, division, sums, true, :whole(rows), goal)
}

inline fn add_up(
  groups: Size,
  division: Division,
  sums: BatchSums,
  with_weights: Bool,
  source: Source,
  goal: ProofOnly<Goal>,
) -> List<Rows> {
  proved require goal.is_for(groups, division, sums, source)
  claim result.size == groups and goal.has_totals(result, goal.group_of.size, with_weights)

  var totals = List.filled(groups, Rows { weights: [0.0; width], answers: [0.0; width] })
  var next = cursor(sums, 0)
  match division {
    :mixed(groups_of) => {
      for at, its_groups in groups_of[..sums.whole.size] {
        invariant next.is_at(sums, at * block_size),
          goal.has_totals(totals, at * block_size, with_weights)

        for cell in 0..block_size {
          invariant next.is_at(sums, at * block_size + cell),
            goal.has_totals(totals, at * block_size + cell, with_weights)

          prove its_groups[cell] == goal.group_of[at * block_size + cell]
          proof others_stay(goal, totals, at * block_size + cell, with_weights)
          edit total = totals[its_groups[cell]]
          add_cell(
            edit total.weights,
            edit total.answers,
            edit next,
            sums,
            at,
            cell,
            source,
            with_weights,
            goal,
          )
        }
      }
    }
    :steady(by_block) => {
      // A group's totals stay in registers until a block is in another.
      var group: u32 = 0, weights = [0.0; width], answers = [0.0; width]
      for at, its_group in by_block[..sums.whole.size] {
        invariant next.is_at(sums, at * block_size), group < groups
        invariant goal.has_total(weights, answers, group, at * block_size, with_weights)
        invariant goal.has_others(totals, group, at * block_size, with_weights)

        prove its_group == goal.group_of[at * block_size]
        if its_group != group {
          totals[group].weights = weights
          totals[group].answers = answers
          group = its_group
          weights = totals[group].weights
          answers = totals[group].answers
        }

        for cell in 0..block_size {
          invariant next.is_at(sums, at * block_size + cell)
          invariant goal.has_total(weights, answers, group, at * block_size + cell, with_weights)
          invariant goal.has_others(totals, group, at * block_size + cell, with_weights)

          prove group == goal.group_of[at * block_size + cell]
          proof others_stay(goal, totals, at * block_size + cell, with_weights)
          add_cell(
            edit weights,
            edit answers,
            edit next,
            sums,
            at,
            cell,
            source,
            with_weights,
            goal,
          )
        }
      }

      totals[group].weights = weights
      totals[group].answers = answers
    }
  }

  totals
}

spec fn Goal.has_others(self, totals: [Rows], group: Int, cells: Int, with_weights: Bool) -> Bool {
  every other, total in totals {
    other == group or @has_total(total.weights, total.answers, other, cells, with_weights)
  }
}

// A cell adds nothing to the other groups' totals.
proof fn others_stay(goal: Goal, totals: [Rows], cell: Int, with_weights: Bool) {
  require 0 <= cell < goal.group_of.size,
    goal.has_others(totals, goal.group_of[cell], cell, with_weights)
  claim goal.has_others(totals, goal.group_of[cell], cell + 1, with_weights)
}

// The next patch that a pass over the cells will come to.
data Cursor { patch: Size, cell: Int }

spec fn Cursor.is_at(self, sums: BatchSums, cell: Int) -> Bool {
  @patch <= sums.patched.size
    and (every at, patched in sums.patched { (at < @patch) == (patched < cell) })
    and @cell == if @patch < sums.patched.size { Int(sums.patched[@patch]) } else { -1 }
}

inline fn cursor(sums: BatchSums, patch: Size) -> Cursor {
  Cursor { patch, cell: if patch < sums.patched.size { sums.patched[patch] } else { -1 } }
}

inline fn add_cell(
  edit weights: Row,
  edit answers: Row,
  edit next: Cursor,
  sums: BatchSums,
  block: Size,
  cell: Size,
  source: Source,
  with_weights: Bool,
  goal: ProofOnly<Goal>,
) {
  spec at = block * block_size + cell

  proved require goal.has_shape() and goal.has_sums(sums) and goal.has_factors(source)
  proved require cell < block_size and at < goal.group_of.size and next.is_at(sums, at)
  proved require goal.has_total(weights, answers, goal.group_of[at], at, with_weights)
  claim next.is_at(sums, at + 1)
    and goal.has_total(weights, answers, goal.group_of[at], at + 1, with_weights)

  factor = match source {
    :packed(packed, places) => packed.row(places, block, cell)
    :whole(rows) => rows[block * block_size + cell]
  }

  if block * block_size + cell != next.cell {
    if with_weights {
      add(edit weights, times(factor, [sums.whole[block][cell][0]; width]))
    }

    add(edit answers, times(factor, [sums.whole[block][cell][1]; width]))
  } else {
    if with_weights {
      add(edit weights, times(factor, sums.patches[next.patch].weights))
    }

    add(edit answers, times(factor, sums.patches[next.patch].answers))
    next = cursor(sums, next.patch + 1)
  }
}
