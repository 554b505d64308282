// Runs the passes that have been planned for a survey.
//
// In the proofs, `samples` has each lane's true weights. The stored ones differ from those by any
// ratios that are owed.

part of lanes

// What all the batches of a survey share.
pub type Plan {
  totals: List<List<F64>>,
  pub readonly divisions: List<Division>,
  passes: List<Passes>,
  pub readonly axes: ProofOnly<List<Axis>>,
}
  claim @axes.size >= 1
    and @totals.size == @axes.size
    and @divisions.size == @axes.size
    and @passes.size == @axes.size
  claim every at, axis in @axes {
    identical(@totals[at], axis.totals)
      and axis.fits(@axes[0].category_of.size)
      and @divisions[at].is_of(axis.category_of)
      and @passes[at].are_for(@axes, @divisions, at)
  }

pub fn Plan.new(axes: [Axis]) -> Plan {
  proved require axes.size >= 1 and every axis in axes { axis.fits(axes[0].category_of.size) }
  proved require axes[0].category_of.size % block_size == 0
  claim identical(result.axes, axes)

  divisions = axes.map(axis => Division.new(axis.category_of))
  Plan {
    totals: axes.map(axis => axis.totals),
    passes: passes.plan(axes, divisions),
    divisions,
    axes: proof_only(axes),
  }
}

pub spec fn Plan.cell_count(self) -> Int { @axes[0].category_of.size }

// There's a row for each category of each axis.
pub spec fn Plan.has_shape(self, rows: [List<Row>]) -> Bool {
  rows.size == @axes.size and every at, each in rows { each.size == @axes[at].totals.size }
}

spec fn Plan.owed_before(self, turn: Size) -> Size? {
  require turn < @axes.size

  passes.owed_after(@divisions, passes.previous(turn, @divisions.size))
}

// The stored weights come to the samples', once the ratios that are owed are applied.
spec fn Plan.holds(
  self,
  weights: [Row],
  ratios: [List<Row>],
  owed: Size?,
  samples: [List<F64>],
) -> Bool {
  opaque

  weights.size == @cell_count()
    and samples.size == width
    and (every sample in samples { sample.size == weights.size })
    and if owed is some(axis) {
      axis < @axes.size
        and axis < ratios.size
        and ratios[axis].size == @axes[axis].totals.size
        and every cell, row in weights {
          ratio = ratios[axis][@axes[axis].category_of[cell]]
          every lane in 0..width { identical(samples[lane][cell], row[lane] * ratio[lane]) }
        }
    } else {
      every cell, row in weights {
        every lane in 0..width { identical(samples[lane][cell], row[lane]) }
      }
    }
}

spec fn are_sums(sums: [Row], axis: Axis, samples: [List<F64>]) -> Bool {
  opaque

  samples.size == width and every category, sum in sums {
    every lane in 0..width {
      identical(sum[lane], model.reached(samples[lane], axis, category))
    }
  }
}

spec fn are_scaled(before: [List<F64>], after: [List<F64>], ratios: [Row], axis: Axis) -> Bool {
  opaque

  before.size == width and after.size == width and every lane in 0..width {
    before[lane].size == axis.category_of.size
      and after[lane].size == axis.category_of.size
      and every cell, category in axis.category_of {
        category < ratios.size
          and identical(after[lane][cell], before[lane][cell] * ratios[category][lane])
      }
  }
}

// Applies an axis's ratios, or leaves them owed, and adds up the next axis.
inline fn Plan.scale(
  self,
  next: Size,
  edit weights: [Row],
  ratios: [List<Row>],
  edit sums: [Row],
  before: ProofOnly<List<List<F64>>>,
  after: ProofOnly<List<List<F64>>>,
) {
  spec at = passes.previous(next, @totals.size)

  proved require next < @axes.size and @has_shape(ratios) and sums.size == @axes[next].totals.size
  proved require @holds(weights, ratios, @owed_before(at), before)
    and are_scaled(before, after, ratios[at], @axes[at])
  claim @holds(weights, ratios, @owed_before(next), after) and are_sums(sums, @axes[next], after)

  proof unfold @passes[next].are_for(@axes, @divisions, next)

  spec paid = if @owed_before(next) is none { before } else { after }
  @run(
    @passes[next].scaling,
    edit weights,
    ratios,
    edit sums,
    proof_only(next),
    proof_only(paid),
    after,
  )
}

// Adds up an axis between iterations.
inline fn Plan.check(
  self,
  at: Size,
  edit weights: [Row],
  ratios: [List<Row>],
  edit sums: [Row],
  samples: ProofOnly<List<List<F64>>>,
) {
  proved require at < @axes.size and @has_shape(ratios) and sums.size == @axes[at].totals.size
  proved require @holds(weights, ratios, @owed_before(0), samples)
  claim identical(weights, old weights) and are_sums(sums, @axes[at], samples)

  @run(@passes[at].checking, edit weights, ratios, edit sums, proof_only(at), samples, samples)
}

// Applies the ratios that are still owed when raking ends.
inline fn Plan.pay(
  self,
  edit weights: [Row],
  ratios: [List<Row>],
  samples: ProofOnly<List<List<F64>>>,
) {
  proved require @holds(weights, ratios, @owed_before(0), samples) and samples.size == width
  claim every lane in 0..width { identical(lane_of(weights, lane), samples[lane]) }

  if @passes[0].checking.owed is some(axis) and @divisions[axis] is :steady(category_of) {
    for cell, edit row in weights {
      invariant every done in 0..cell {
        every lane in 0..width { identical(weights[done][lane], samples[lane][done]) }
      }

      row = times(row, ratios[axis][category_of[cell / block_size]])
    }
  }
}

// `ratios` has the latest ones of each axis, and the sums are for axis `at`. `paid` has the samples
// once the pass has applied what's owed, and `after` once it has also applied its own.
fn Plan.run(
  self,
  pass: Pass,
  edit weights: [Row],
  ratios: [List<Row>],
  edit sums: [Row],
  at: ProofOnly<Size>,
  paid: ProofOnly<List<List<F64>>>,
  after: ProofOnly<List<List<F64>>>,
) {
  proved require at < @axes.size and pass.adds_up(@axes, @axes[at])
  proved require @has_shape(ratios) and sums.size == @axes[at].totals.size
  proved require @holds(weights, ratios, pass.owed, paid)
  proved require if pass.owed is some(axis) { @divisions.get(axis) is some(:steady(_)) }
  proved require if pass.own is some(axis) {
    axis < @axes.size and are_scaled(paid, after, ratios[axis], @axes[axis])
  } else {
    identical(paid, after)
  }

  claim are_sums(sums, @axes[at], after)
  claim if pass.own is none {
    identical(weights, old weights)
  } else {
    @holds(weights, ratios, none, after)
  }

  proof { ones_change_nothing(weights) }

  spec task = Task {
    route: pass.schedule.route,
    stores: pass.own is not none,
    before: weights,
    after,
  }

  ones = [[1.0; width]]
  owed = if pass.owed is some(axis) { ratios[axis][..] } else { ones[..] }

  if pass.own is some(axis) {
    sweep.scale_and_add_up(
      pass,
      edit weights,
      owed,
      ratios[axis],
      @divisions[axis],
      edit sums,
      proof_only(task),
    )
    prove every cell, row in weights {
      every lane in 0..width { identical(after[lane][cell], row[lane]) }
    }
  } else {
    sweep.add_up(pass, edit weights, owed, edit sums, proof_only(task))
    prove every cell, row in weights { identical(row, task.before[cell]) }
  }
}
