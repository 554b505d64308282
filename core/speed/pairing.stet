// Divides a pass into legs, which each add up two categories.

import ../definitions/schedule { Route, Schedule }
import ./blocks { Axis }
import ./numbering { narrow }
import ./passes { categories_on }

// An item is a block, or a single cell if the axis that's added up is mixed. A step has its first
// cell, and its categories on the pass's other two axes, so that finding its ratios takes one load
// less.
pub data Step { cell: u32, owed: u32, own: u32 }

// Each addition to a sum has to wait for the one before it, so two categories are added up side by
// side. A leg has the next few items of each, or else those that only the first has left.
pub data Leg { categories: (u32, u32), pairs: List<(Step, Step)>, rest: List<Step> }

// A category that has items left, and how many it has had.
data Waiting { category: u32, done: Size }

pub spec fn is_on(route: Route, axes: [Axis], owed: Size?, own: Size?) -> Bool {
  cells = route.items.category_of.size
  (owed else 0) < axes.size
    and (own else 0) < axes.size
    and route.owed_of == categories_on(axes, owed, cells)
    and route.own_of == categories_on(axes, own, cells)
    and route.owed_of.size == cells
    and route.own_of.size == cells
    and every firsts in route.items.firsts {
      every first in firsts { first < cells }
    }
}

// Every item is in one leg, and each category's come in their own order.
pub fn find_legs(
  axes: [Axis],
  owed: Size?,
  own: Size?,
  items: [List<u32>],
  route: ProofOnly<Route>,
) -> (List<Leg>, ProofOnly<Schedule>) {
  proved require route.items.firsts == items and is_on(route, axes, owed, own)
  claim terminates
  claim result.1.route == route and result.1.is_of(result.0)

  var waiting = shortest_first(items), legs = List<Leg>()
  spec var done: List<Int> = items.map(_ => 0)
  spec var history: List<List<Int>> = [done]
  categories = waiting.size
  for _finished in 0..categories {
    invariant waiting.size <= categories - _finished

    // Each category with items left is waiting just once, and knows how many it has had.
    invariant is_all_that_is_left(waiting, items, done)
    invariant history.size == legs.size + 1,
      history[0] == items.map(_ => 0),
      history[legs.size] == done

    if waiting.is_empty() { break }
    (first, second, shared) = take_two(edit waiting, items, proof_only(done))
    spec next = advanced(done, items, first, second, shared)
    legs.push(Leg.new(axes, owed, own, items, first, second, shared, route, proof_only(done)))
    spec done = next
    spec history = history + [next]
  }

  (legs, proof_only(Schedule { route, done: history }))
}

spec fn is_all_that_is_left(waiting: [Waiting], items: [List<u32>], done: [Int]) -> Bool {
  done.size == items.size
    and (every at, each in waiting {
      each.category < items.size
        and each.done == done[each.category]
        and each.done < items[each.category].size
        and every other in 0..at { waiting[other].category != each.category }
    })
    and every category, count in done {
      count == items[category].size or any each in waiting { each.category == category }
    }
}

spec fn advanced(
  done: [Int],
  items: [List<u32>],
  first: Waiting,
  second: Waiting,
  shared: Int,
) -> [Int] {
  require done.size == items.size, first.category < done.size, second.category < done.size

  if shared == 0 {
    return done.with_item_at(first.category, items[first.category].size)
  }

  done
    .with_item_at(second.category, second.done + shared)
    .with_item_at(first.category, first.done + shared)
}

spec fn can_share(
  done: [Int],
  items: [List<u32>],
  first: Waiting,
  second: Waiting,
  shared: Int,
) -> Bool {
  done.size == items.size
    and done.get(first.category) == first.done
    and done.get(second.category) == second.done
    and first.done + shared <= items[first.category].size
    and second.done + shared <= items[second.category].size
    and (shared == 0) == (first.category == second.category)
}

// They're taken from the end, which leaves the least to be added up alone.
fn shortest_first(items: [List<u32>]) -> List<Waiting> {
  claim is_all_that_is_left(result, items, items.map(_ => 0))

  var waiting = List<Waiting>()
  for category, firsts in items {
    invariant every at, each in waiting {
      each.category < category
        and each.done == 0
        and items[each.category].size > 0
        and every other in 0..at { waiting[other].category != each.category }
    }

    if not firsts.is_empty() {
      waiting.push(Waiting { category: narrow(category), done: 0 })
    }
  }

  waiting.sort_by_int(each => items[each.category].size)
  waiting
}

// Takes two categories for as many items as they both have left, or else the last one by itself.
fn take_two(
  edit waiting: List<Waiting>,
  items: [List<u32>],
  done: ProofOnly<List<Int>>,
) -> (Waiting, Waiting, Size) {
  proved require waiting.size > 0 and is_all_that_is_left(waiting, items, done)
  claim waiting.size < old waiting.size
  claim can_share(done, items, result.0, result.1, result.2)
  claim is_all_that_is_left(waiting, items, advanced(done, items, result.0, result.1, result.2))

  first = waiting.remove(waiting.size - 1)
  second = waiting.pop() else return (first, first, 0)
  (one, other) =
    (items[first.category].size - first.done, items[second.category].size - second.done)
  if one > other { waiting.push(Waiting { ..first, done: first.done + other }) }
  if other > one { waiting.push(Waiting { ..second, done: second.done + one }) }
  (first, second, min(one, other))
}

fn Leg.new(
  axes: [Axis],
  owed: Size?,
  own: Size?,
  items: [List<u32>],
  first: Waiting,
  second: Waiting,
  shared: Size,
  route: ProofOnly<Route>,
  done: ProofOnly<List<Int>>,
) -> Leg {
  proved require route.items.firsts == items and is_on(route, axes, owed, own)
  proved require can_share(done, items, first, second, shared)
  claim route.has_leg(result, done, advanced(done, items, first, second, shared))

  (one, other) = (items[first.category][first.done..], items[second.category][second.done..])
  Leg {
    categories: (first.category, second.category),
    pairs: List.filled_by(
      shared,
      at => (step(axes, owed, own, one[at]), step(axes, owed, own, other[at])),
    ),
    rest: if shared == 0 { one.map(item => step(axes, owed, own, item)) } else { [] },
  }
}

inline fn step(axes: [Axis], owed: Size?, own: Size?, cell: u32) -> Step {
  Step {
    cell,
    owed: if owed is some(axis) { axes[axis].category_of[cell] } else { 0 },
    own: if own is some(axis) { axes[axis].category_of[cell] } else { 0 },
  }
}
