part of lanes

proof fn stays_on_course(
  start: [F64],
  axes: [Axis],
  tolerance: F64,
  done: Int,
  count: Int,
  is_active: Bool,
) {
  next = model.after(start, axes, count + Int(is_active))

  require done >= 0, is_on_course(start, axes, tolerance, done, count, is_active)

  claim identical(
    next,
    model.after_turns(model.after(start, axes, count), axes, if is_active { axes.size } else { 0 }),
  )
  claim is_on_course(
    start,
    axes,
    tolerance,
    done + 1,
    count + Int(is_active),
    is_active and not model.is_settled(next, axes, tolerance),
  )
}

proof fn owes_ones(
  plan: Plan,
  weights: [Row],
  ratios: [List<Row>],
  owed: Size?,
  samples: [List<F64>],
) {
  require plan.holds(weights, ratios, none, samples),
    plan.has_shape(ratios),
    (owed else 0) < ratios.size
  require every rows in ratios {
    every row in rows { identical(row, [1.0; width]) }
  }

  claim plan.holds(weights, ratios, owed, samples)

  ones_change_nothing(weights)
}

proof fn ones_change_nothing(weights: [Row]) {
  claim every row in weights {
    every lane in 0..width { identical(row[lane] * 1.0, row[lane]) }
  }
}

proof fn takes_its_turn(
  samples: [List<F64>],
  axes: [Axis],
  active: u32,
  at: Int,
  sums: [Row],
  ratios: [Row],
) {
  before = after_turns(samples, axes, active, at)
  after = after_turns(samples, axes, active, at + 1)

  require 0 <= at < axes.size,
    samples.size == width,
    every sample in before { axes[at].fits(sample.size) }
  require are_sums(sums, axes[at], before), are_ratios(ratios, sums, axes[at].totals, active)

  claim are_scaled(before, after, ratios, axes[at])

  prove every lane in 0..width {
    after[lane].size == before[lane].size and every cell, category in axes[at].category_of {
      identical(after[lane][cell], before[lane][cell] * ratios[category][lane])
    }
  } by {
    if not has_lane(active, lane) {
      prove every weight in before[lane] { identical(weight * 1.0, weight) }
    }
  }
}
