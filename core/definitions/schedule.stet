// What it means for a pass's legs to visit each category's cells once, and in order. Only proofs
// use this.

import ../speed/blocks { block_size }
import ../speed/pairing { Leg, Step }

// The first cell of each item, for each category.
pub spec data Items { category_of: List<u32>, size: Int, firsts: List<List<u32>> }

// Where a category's first few items end.
pub spec fn Items.end(self, category: Int, count: Int) -> Int {
  if not 0 <= category < @firsts.size or not 1 <= count <= @firsts[category].size { return 0 }
  @firsts[category][count - 1] + @size
}

// The category's next cells from `start` on are the item that begins at `first`.
pub spec fn is_next(category_of: [u32], size: Int, category: Int, start: Int, first: Int) -> Bool {
  opaque

  0 <= start <= first
    and first + size <= category_of.size
    and (size == 1 or (size == block_size and first % block_size == 0))
    and every cell in start..first + size { (category_of[cell] == category) == (cell >= first) }
}

// Each of the first few cells is in one item, which is listed under its own category.
pub spec fn Items.cover(self, cells: Int) -> Bool {
  cells <= @category_of.size
    and (every category, firsts in @firsts {
      every at, first in firsts {
        is_next(@category_of, @size, category, @end(category, at), first)
      }
    })
    and every cell in 0..cells {
      category = @category_of[cell]
      category < @firsts.size and cell < @end(category, @firsts[category].size)
    }
}

// `owed_of` and `own_of` have each cell's category on the pass's other two axes.
pub spec data Route { items: Items, owed_of: List<u32>, own_of: List<u32> }

pub spec fn Route.has_step(self, category: Int, at: Int, step: Step) -> Bool {
  0 <= category < @items.firsts.size
    and 0 <= at < @items.firsts[category].size
    and step.cell == @items.firsts[category][at]
    and @owed_of.get(step.cell) == step.owed
    and @own_of.get(step.cell) == step.own
}

// `done` counts the items that each category has had so far.
pub spec fn Route.has_leg(self, leg: Leg, done: [Int], next: [Int]) -> Bool {
  opaque

  (one, other) = leg.categories
  if one >= done.size or other >= done.size { return false }
  paired = done
    .with_item_at(other, done[other] + leg.pairs.size)
    .with_item_at(one, done[one] + leg.pairs.size)
  (one != other or leg.pairs.is_empty())
    and (every at, pair in leg.pairs {
      @has_step(one, done[one] + at, pair.0) and @has_step(other, done[other] + at, pair.1)
    })
    and (every at, step in leg.rest { @has_step(one, paired[one] + at, step) })
    and next == paired.with_item_at(one, paired[one] + leg.rest.size)
}

// `done` has those counts before each leg, and after the last.
pub spec data Schedule { route: Route, done: List<List<Int>> }

pub spec fn Schedule.is_of(self, legs: [Leg]) -> Bool {
  firsts = @route.items.firsts
  @done.size == legs.size + 1
    and @done[0].size == firsts.size
    and @done[legs.size].size == firsts.size
    and (every category, items in firsts {
      @done[0][category] == 0 and @done[legs.size][category] == items.size
    })
    and every at, leg in legs { @route.has_leg(leg, @done[at], @done[at + 1]) }
}
