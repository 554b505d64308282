// Plans the passes that raking makes over the cells. Each applies one axis's ratios, and finds the
// sums for another.
//
// Storing a weight costs more than multiplying it again. So a pass may leave a steady axis's ratios
// out of the stored weights. They're then *owed*, and the next pass applies them before its own.

import parallel
import ./blocks { Axis, block_size }

// An item is a block, or a single cell if the axis that's added up is mixed. A step has its first
// cell, and its categories on the pass's other two axes, so that finding its ratios takes one load
// less.
pub data Step { cell: u32, owed: u32, own: u32 }

// Each addition to a sum has to wait for the one before it, so two categories are added up side by
// side. A leg has the next few items of each, or else those that only the first has left.
pub data Leg { categories: (u32, u32), pairs: List<(Step, Step)>, rest: List<Step> }

// A pass only stores the weights if it has an axis of its `own`.
pub data Pass {
  owed: Size?,
  own: Size?,
  item_size: Size where it >= 1,
  limits: Limits,
  legs: List<Leg>,
}
  where every leg in legs {
    (every pair in leg.pairs {
      limits.allow(pair.0, item_size) and limits.allow(pair.1, item_size)
    }) and every step in leg.rest { limits.allow(step, item_size) }
  }

// The sizes of the lists that a step indexes. Testing them once here spares the hot loops.
pub data Limits { cells: Size, owed: Size, own: Size }

pub inline fn Limits.allow(self, step: Step, item_size: Size) -> Bool {
  step.cell + item_size <= @cells and step.owed < @owed and step.own < @own
}

// The two passes that add up an axis: the one in an iteration, and one for between iterations.
pub data Passes { scaling: Pass, checking: Pass }

// Returns the passes of each axis.
pub fn plan(axes: [Axis]) -> List<Passes> {
  is_steady = axes.map(axis => blocks.is_steady(axis.category_of))

  // What's owed once each axis has had its turn. The first never is, so all iterations are alike.
  var owed_after: List<Size?> = [none]
  for at in 1..axes.size {
    owed_after.push(if is_steady[at] and owed_after[at - 1] is none { at } else { none })
  }

  parallel.filled_by(axes.size, at => {
    item_size = if is_steady[at] { block_size } else { 1 }
    items = items_by_category(axes[at], item_size)
    previous = (at - 1).floor_mod(axes.size)
    scaling = if owed_after[previous] is none {
      Pass.new(axes, owed_after[(at - 2).floor_mod(axes.size)], previous, item_size, items)
    } else {
      Pass.new(axes, previous, none, item_size, items)
    }

    Passes { scaling, checking: Pass.new(axes, owed_after[axes.size - 1], none, item_size, items) }
  })
}

// Returns the first cell of each of each category's items.
fn items_by_category(axis: Axis, item_size: Size) -> List<List<u32>> {
  var items = List.filled(axis.totals.size, List<u32>())
  for item in 0..axis.category_of.size / item_size {
    items[axis.category_of[item * item_size]].push(u32(item * item_size))
  }

  items
}

// Every item is in one leg, and each category's come in their own order.
fn Pass.new(axes: [Axis], owed: Size?, own: Size?, item_size: Size, items: [List<u32>]) -> Pass {
  // The longest go first, which leaves the least to be added up alone at the end.
  var waiting = List.filled_by(items.size, category => (u32(category), items[category][..]))
  waiting.retain(each => each.1.size > 0)
  waiting.sort_by(each => each.1.size)

  var legs = List<Leg>()
  while waiting.pop() is some((one, first)) {
    (other, second) = waiting.pop() else (one, first[..0])
    shared = min(first.size, second.size)
    legs.push(Leg {
      categories: (one, other),
      pairs: List.filled_by(
        shared,
        at => (step(axes, owed, own, first[at]), step(axes, owed, own, second[at])),
      ),
      rest: if shared == 0 { first.map(item => step(axes, owed, own, item)) } else { [] },
    })

    if 0 < shared < first.size { waiting.push((one, first[shared..])) }
    if shared < second.size { waiting.push((other, second[shared..])) }
  }

  limits = Limits {
    cells: axes[0].category_of.size,
    owed: ratio_count(axes, owed),
    own: ratio_count(axes, own),
  }

  Pass { owed, own, item_size, limits, legs }
}

fn ratio_count(axes: [Axis], axis: Size?) -> Size {
  if axis is some(at) { axes[at].totals.size } else { 1 }
}

inline fn step(axes: [Axis], owed: Size?, own: Size?, cell: u32) -> Step {
  Step {
    cell,
    owed: if owed is some(axis) { axes[axis].category_of[cell] } else { 0 },
    own: if own is some(axis) { axes[axis].category_of[cell] } else { 0 },
  }
}
