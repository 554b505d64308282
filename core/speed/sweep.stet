// Makes one pass over a batch's cells: scales them, and adds up each category's.

import ../definitions/model
import ../definitions/schedule { Route }
import ./blocks { Division, block_size, is_steady }
import ./lanes { Row, add, times, width }
import ./pairing { Leg, Step }
import ./passes { Pass }

// What a pass has to do. `after` has each lane's weights, once its ratios are applied.
pub spec data Task { route: Route, stores: Bool, before: List<Row>, after: List<List<F64>> }

// These ratios take each cell from `before` to `after`.
pub spec fn Task.is_done_by(self, owed: [Row], own: [Row]) -> Bool {
  Route { owed_of, own_of, .. } = @route
  @has_shape() and every cell, row in @before {
    owed_of[cell] < owed.size and own_of[cell] < own.size and every lane in 0..width {
      paid = row[lane] * owed[owed_of[cell]][lane]
      identical(@after[lane][cell], if @stores { paid * own[own_of[cell]][lane] } else { paid })
    }
  }
}

pub spec fn Task.has_shape(self) -> Bool {
  cells = @before.size
  @route.items.category_of.size == cells
    and @route.owed_of.size == cells
    and @route.own_of.size == cells
    and @after.size == width
    and every lane in 0..width { @after[lane].size == cells }
}

// The row has a category's sum in each lane, among the first few cells.
pub spec fn Task.has_sum(self, sum: Row, category: Int, cells: Int) -> Bool {
  opaque

  @after.size == width and every lane in 0..width {
    identical(sum[lane], model.sum(@after[lane], @route.items.category_of, category, cells))
  }
}

// The row is what the pass has to leave in this cell.
pub spec fn Task.leaves(self, row: Row, cell: Int) -> Bool {
  opaque

  if not (0 <= cell < @before.size and @has_shape()) { return false }
  if not @stores { return identical(row, @before[cell]) }
  every lane in 0..width { identical(row[lane], @after[lane][cell]) }
}

pub spec fn Task.is_finished(self, weights: [Row], sums: [Row]) -> Bool {
  (every cell, row in weights { @leaves(row, cell) })
    and every category, sum in sums { @has_sum(sum, category, weights.size) }
}

pub spec fn Task.can_start(self, pass: Pass, weights: [Row], sums: [Row]) -> Bool {
  @route == pass.schedule.route
    and pass.schedule.is_of(pass.legs)
    and @route.items.size == pass.item_size
    and @route.items.cover(weights.size)
    and @route.items.firsts.size == sums.size
    and identical(@before, weights)
    and (pass.item_size == 1 or pass.item_size == block_size)
    and is_steady(@route.owed_of)
}

pub simd fn add_up(
  pass: Pass,
  edit weights: [Row],
  owed: [Row],
  edit sums: [Row],
  task: ProofOnly<Task>,
) {
  require weights.size == pass.limits.cells, owed.size == pass.limits.owed
  proved require task.can_start(pass, weights, sums)
    and not task.stores
    and task.is_done_by(owed, owed)
  claim task.is_finished(weights, sums)

  if pass.item_size == block_size {
    add_legs(
      pass,
      Kernel { item_size: block_size, own_by: :nothing, owed, own: owed },
      edit weights,
      edit sums,
      task,
    )
  } else {
    add_legs(
      pass,
      Kernel { item_size: 1, own_by: :nothing, owed, own: owed },
      edit weights,
      edit sums,
      task,
    )
  }
}

pub simd fn scale_and_add_up(
  pass: Pass,
  edit weights: [Row],
  owed: [Row],
  own: [Row],
  division: Division,
  edit sums: [Row],
  task: ProofOnly<Task>,
) {
  require weights.size == pass.limits.cells,
    owed.size == pass.limits.owed,
    own.size == pass.limits.own
  proved require task.can_start(pass, weights, sums) and task.stores and task.is_done_by(owed, own)
  proved require division.is_of(task.route.own_of)
  claim task.is_finished(weights, sums)

  if pass.item_size != block_size {
    add_legs(pass, Kernel { item_size: 1, own_by: :step, owed, own }, edit weights, edit sums, task)
  } else if division is :mixed(categories) {
    own_by = Lookup.cell(categories[..weights.size / block_size])
    add_legs(
      pass,
      Kernel { item_size: block_size, own_by, owed, own },
      edit weights,
      edit sums,
      task,
    )
  } else {
    add_legs(
      pass,
      Kernel { item_size: block_size, own_by: :step, owed, own },
      edit weights,
      edit sums,
      task,
    )
  }
}

// The size and the lookup are constants wherever this is used, so each kind gets a loop of its own.
data Kernel { item_size: Size, own_by: Lookup, owed: [Row], own: [Row] }

// Where a cell's category on the pass's own axis is found, if it has such an axis.
type Lookup = nothing | step | cell(by_block: [[u32; block_size]])

spec fn Kernel.does(self, task: Task) -> Bool {
  opaque

  own_of = task.route.own_of
  task.is_done_by(@owed, @own)
    and task.route.items.size == @item_size
    and task.route.items.cover(task.before.size)
    and is_steady(task.route.owed_of)
    and match @own_by {
      :nothing => not task.stores
      :step => task.stores and (@item_size == 1 or is_steady(own_of))
      :cell(by_block) => task.stores
        and @item_size == block_size
        and by_block.size * block_size == own_of.size
        and every cell, category in own_of {
          by_block[cell / block_size][cell % block_size] == category
        }
    }
}

// How many items each category has had.
spec data Done { counts: List<Int> }

// The items that are `done` have been scaled, and no others have.
spec fn Task.has_weights(self, weights: [Row], done: [Int]) -> Bool {
  opaque

  items = @route.items
  weights.size == @before.size
    and weights.size == items.category_of.size
    and done.size == items.firsts.size
    and every cell, row in weights {
      category = items.category_of[cell]
      category < done.size
        and if cell < items.end(category, done[category]) {
          @leaves(row, cell)
        } else {
          identical(row, @before[cell])
        }
    }
}

spec fn Task.has_sums(self, sums: [Row], done: [Int]) -> Bool {
  done.size == sums.size and every category, sum in sums {
    @has_sum(sum, category, @route.items.end(category, done[category]))
  }
}

inline fn add_legs(
  pass: Pass,
  kernel: Kernel,
  edit weights: [Row],
  edit sums: [Row],
  task: ProofOnly<Task>,
) {
  proved require task.can_start(pass, weights, sums) and task.has_shape() and kernel.does(task)
  claim task.is_finished(weights, sums)

  sums.fill([0.0; width])
  spec done = pass.schedule.done
  for at, leg in pass.legs {
    add_leg(
      leg,
      kernel,
      edit weights,
      edit sums,
      task,
      proof_only(Done { counts: done[at] }),
      proof_only(Done { counts: done[at + 1] }),
    )
  }

  proof finishes(task, weights, sums, done[pass.legs.size])
}

inline fn add_leg(
  leg: Leg,
  kernel: Kernel,
  edit weights: [Row],
  edit sums: [Row],
  task: ProofOnly<Task>,
  before: ProofOnly<Done>,
  after: ProofOnly<Done>,
) {
  spec start = before.counts
  spec end = after.counts

  proved require kernel.does(task) and task.route.has_leg(leg, start, end)
  proved require task.has_weights(weights, start) and task.has_sums(sums, start)
  claim task.has_weights(weights, end) and task.has_sums(sums, end)

  (one, other) = leg.categories
  spec var done: List<Int> = start
  var first = sums[one], second = sums[other]
  for _at, pair in leg.pairs {
    invariant done
      == start.with_item_at(other, start[other] + _at).with_item_at(one, start[one] + _at)
    invariant task.has_sum(second, other, task.route.items.end(other, start[other] + _at))

    add_item(
      pair.0,
      kernel,
      edit weights,
      edit first,
      task,
      proof_only(Done { counts: done }),
      proof_only(one),
    )
    spec done = done.with_item_at(one, done[one] + 1)
    add_item(
      pair.1,
      kernel,
      edit weights,
      edit second,
      task,
      proof_only(Done { counts: done }),
      proof_only(other),
    )
    spec done = done.with_item_at(other, done[other] + 1)
  }

  spec paired = done
  for _at, step in leg.rest {
    invariant done == paired.with_item_at(one, paired[one] + _at)

    add_item(
      step,
      kernel,
      edit weights,
      edit first,
      task,
      proof_only(Done { counts: done }),
      proof_only(one),
    )
    spec done = done.with_item_at(one, done[one] + 1)
  }

  sums[other] = second
  sums[one] = first
}

inline fn add_item(
  step: Step,
  kernel: Kernel,
  edit weights: [Row],
  edit sum: Row,
  task: ProofOnly<Task>,
  so_far: ProofOnly<Done>,
  category: ProofOnly<u32>,
) {
  spec done = so_far.counts
  spec items = task.route.items

  proved require kernel.does(task) and task.has_weights(weights, done)
  proved require category < done.size and task.route.has_step(category, done[category], step)
  proved require task.has_sum(sum, category, items.end(category, done[category]))
  claim task.has_weights(weights, done.with_item_at(category, done[category] + 1))
  claim task.has_sum(sum, category, items.end(category, done[category] + 1))

  spec start = items.end(category, done[category])
  prove task.has_shape()
    and items.size == kernel.item_size
    and schedule.is_next(items.category_of, items.size, category, start, step.cell)

  proof skips(task, sum, category, start, step.cell)
  for k in 0..kernel.item_size {
    add_cell(step, k, kernel, edit weights[Int(step.cell) + k], edit sum, task, category)
  }
}

inline fn add_cell(
  step: Step,
  k: Size,
  kernel: Kernel,
  edit weight: Row,
  edit sum: Row,
  task: ProofOnly<Task>,
  category: ProofOnly<u32>,
) {
  spec cell = step.cell + k
  spec route = task.route

  proved require kernel.does(task)
    and task.has_shape()
    and k < kernel.item_size
    and cell < task.before.size
  proved require kernel.item_size == 1
    or (kernel.item_size == block_size and step.cell % block_size == 0)
  proved require step.owed == route.owed_of[step.cell] and step.own == route.own_of[step.cell]
  proved require route.items.category_of[cell] == category
  proved require identical(weight, task.before[cell]) and task.has_sum(sum, category, cell)
  claim task.leaves(weight, cell) and task.has_sum(sum, category, cell + 1)

  var row = times(weight, kernel.owed[step.owed])
  if kernel.own_by is not :nothing {
    own = if kernel.own_by is :cell(by_block) {
      by_block[step.cell / block_size][k]
    } else {
      step.own
    }

    row = times(row, kernel.own[own])
    weight = row
  }

  add(edit sum, row)
}

// Other categories' cells add nothing to a sum.
proof fn skips(task: Task, sum: Row, category: Int, start: Int, end: Int) {
  require 0 <= start <= end <= task.route.items.category_of.size, task.has_sum(sum, category, start)
  require every cell in start..end { task.route.items.category_of[cell] != category }
  decreases end
  claim task.has_sum(sum, category, end)

  if start < end { skips(task, sum, category, start, end - 1) }
}

proof fn finishes(task: Task, weights: [Row], sums: [Row], done: [Int]) {
  items = task.route.items

  require task.has_shape(), items.cover(task.before.size), sums.size == items.firsts.size
  require task.has_weights(weights, done), task.has_sums(sums, done)
  require every category, firsts in items.firsts { done[category] == firsts.size }

  claim task.is_finished(weights, sums)

  prove every category, sum in sums { task.has_sum(sum, category, weights.size) } by {
    count = done[category]

    skips(task, sum, category, items.end(category, count), weights.size)
  }
}
