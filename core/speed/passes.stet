// Plans the passes that raking makes over the cells. Each applies one axis's ratios, and finds the
// sums for another.
//
// Storing a weight costs more than multiplying it again. So a pass may leave a steady axis's ratios
// out of the stored weights. They're then *owed*, and the next pass applies them before its own.

import parallel
import ../definitions/schedule { Items, Route, Schedule }
import ./blocks { Axis, Division, block_size }
import ./numbering { narrow }
import ./pairing { Leg, Step }

// A pass only stores the weights if it has an axis of its `own`.
pub data Pass {
  owed: Size?,
  own: Size?,
  item_size: Size where it >= 1,
  limits: Limits,
  legs: List<Leg>,
  schedule: ProofOnly<Schedule>,
}
  where every leg in legs {
    (every pair in leg.pairs {
      limits.allow(pair.0, item_size) and limits.allow(pair.1, item_size)
    }) and every step in leg.rest { limits.allow(step, item_size) }
  }

// The sizes of the lists that a step indexes. Testing them once here spares the hot loops.
pub data Limits { cells: Size, owed: Size, own: Size }

pub inline fn Limits.allow(self, step: Step, item_size: Size) -> Bool {
  step.cell + item_size <= @cells and step.owed < @owed and step.own < @own
}

// The two passes that add up an axis: the one in an iteration, and one for between iterations.
pub data Passes { scaling: Pass, checking: Pass }

// The axis whose turn comes before this one's.
pub inline fn previous(axis: Size, axes: Size) -> Size {
  require axis < axes

  if axis == 0 { axes - 1 } else { axis - 1 }
}

// What's owed once an axis has had its turn. The first never is, so all iterations are alike.
pub spec fn owed_after(divisions: [Division], axis: Size) -> Size? {
  claim result is none
    or (result == axis and 0 < axis < divisions.size and divisions[axis] is :steady(_))

  if axis == 0 or axis >= divisions.size { return none }
  if divisions[axis] is :steady(_) and owed_after(divisions, axis - 1) is none {
    axis
  } else {
    none
  }
}

// The pass visits every cell in order, by its category on this axis.
pub spec fn Pass.adds_up(self, axes: [Axis], axis: Axis) -> Bool {
  opaque

  Route { items, owed_of, own_of } = @schedule.route
  cells = axis.category_of.size
  (@item_size == 1 or @item_size == block_size)
    and (@owed else 0) < axes.size
    and (@own else 0) < axes.size
    and @limits.cells == cells
    and @limits.owed == ratio_count(axes, @owed)
    and @limits.own == ratio_count(axes, @own)
    and owed_of == categories_on(axes, @owed, cells)
    and own_of == categories_on(axes, @own, cells)
    and items.category_of == axis.category_of
    and items.size == @item_size
    and items.firsts.size == axis.totals.size
    and items.cover(cells)
    and @schedule.is_of(@legs)
}

pub spec fn categories_on(axes: [Axis], axis: Size?, cells: Int) -> [u32] {
  if axis is some(at) and at < axes.size {
    axes[at].category_of
  } else {
    range_list(0, cells).map(_ => u32(0))
  }
}

// The scaling pass takes the turn of the axis before this one. It applies whatever was owed,
// unless it leaves that turn's own ratios owed.
pub spec fn Passes.are_for(self, axes: [Axis], divisions: [Division], axis: Size) -> Bool {
  opaque

  require axis < axes.size

  turn = previous(axis, axes.size)
  @scaling.adds_up(axes, axes[axis])
    and @checking.adds_up(axes, axes[axis])
    and @checking.owed == owed_after(divisions, axes.size - 1)
    and @checking.own is none
    and if owed_after(divisions, turn) is none {
      @scaling.owed == owed_after(divisions, previous(turn, axes.size)) and @scaling.own == turn
    } else {
      @scaling.owed == turn and @scaling.own is none
    }
}

// Returns the passes of each axis.
pub fn plan(axes: [Axis], divisions: [Division]) -> List<Passes> {
  proved require axes.size >= 1 and divisions.size == axes.size and are_divided(axes, divisions)

  claim result.size == axes.size
  claim every at, passes in result { passes.are_for(axes, divisions, at) }

  owed = find_owed(divisions)
  parallel.filled_by(axes.size, at => Passes.new(axes, divisions, owed, at))
}

spec fn are_divided(axes: [Axis], divisions: [Division]) -> Bool {
  opaque

  divisions.size == axes.size and every at, axis in axes {
    axis.fits(axes[0].category_of.size) and divisions[at].is_of(axis.category_of)
  }
}

fn find_owed(divisions: [Division]) -> List<Size?> {
  require divisions.size >= 1
  claim result.size == divisions.size
  claim every axis, each in result { each == owed_after(divisions, axis) }

  var owed: List<Size?> = [none]
  for at in 1..divisions.size {
    owed.push(if divisions[at] is :steady(_) and owed[at - 1] is none { at } else { none })
  }

  owed
}

fn Passes.new(axes: [Axis], divisions: [Division], owed: [Size?], at: Size) -> Passes {
  proved require at < axes.size and divisions.size == axes.size and owed.size == axes.size
  proved require are_divided(axes, divisions)
  proved require every axis, each in owed { each == owed_after(divisions, axis) }
  claim result.are_for(axes, divisions, at)

  item_size = if divisions[at] is :steady(_) { block_size } else { 1 }
  items = items_by_category(axes[at], item_size)
  turn = previous(at, axes.size)
  scaling = if owed[turn] is none {
    Pass.new(axes, axes[at], owed[previous(turn, axes.size)], turn, item_size, items)
  } else {
    Pass.new(axes, axes[at], turn, none, item_size, items)
  }

  Passes {
    scaling,
    checking: Pass.new(axes, axes[at], owed[axes.size - 1], none, item_size, items),
  }
}

spec fn items_of(axis: Axis, size: Int, firsts: [List<u32>]) -> Items {
  Items { category_of: axis.category_of, size, firsts }
}

// Returns the first cell of each of each category's items.
fn items_by_category(axis: Axis, item_size: Size) -> List<List<u32>> {
  require item_size >= 1
  proved require axis.fits(axis.category_of.size)
  proved require item_size == 1
    or (item_size == block_size
      and axis.category_of.size % block_size == 0
      and blocks.is_steady(axis.category_of))
  claim terminates
  claim result.size == axis.totals.size
  claim items_of(axis, item_size, result).cover(axis.category_of.size)

  var items = List.filled(axis.totals.size, List<u32>()), cell: Size = 0
  while cell < axis.category_of.size {
    decreases axis.category_of.size - cell
    invariant items_of(axis, item_size, items).cover(cell)
    invariant every category, firsts in items {
      items_of(axis, item_size, items).end(category, firsts.size) <= cell
    }

    category = axis.category_of[cell]
    items[category].push(narrow(cell))
    cell += item_size
  }

  items
}

fn Pass.new(
  axes: [Axis],
  axis: Axis,
  owed: Size?,
  own: Size?,
  item_size: Size,
  items: [List<u32>],
) -> Pass {
  spec cells = axis.category_of.size

  proved require item_size == 1 or item_size == block_size
  proved require (owed else 0) < axes.size and (own else 0) < axes.size
  proved require every each in axes { each.fits(cells) }
  proved require items.size == axis.totals.size and items_of(axis, item_size, items).cover(cells)
  claim result.owed == owed and result.own == own and result.adds_up(axes, axis)

  spec route = Route {
    items: items_of(axis, item_size, items),
    owed_of: categories_on(axes, owed, cells),
    own_of: categories_on(axes, own, cells),
  }

  (legs, schedule) = pairing.find_legs(axes, owed, own, items, proof_only(route))
  limits = Limits {
    cells: axis.category_of.size,
    owed: ratio_count(axes, owed),
    own: ratio_count(axes, own),
  }

  prove every firsts in items {
    every first in firsts { first + item_size <= cells }
  }

  prove every at, leg in legs {
    (every pair in leg.pairs {
      limits.allow(pair.0, item_size) and limits.allow(pair.1, item_size)
    }) and every step in leg.rest { limits.allow(step, item_size) }
  } by {
    unfold route.has_leg(leg, schedule.done[at], schedule.done[at + 1])
  }

  Pass { owed, own, item_size, limits, legs, schedule }
}

fn ratio_count(axes: [Axis], axis: Size?) -> Size {
  require (axis else 0) < axes.size

  if axis is some(at) { axes[at].totals.size } else { 1 }
}
