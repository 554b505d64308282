// Plans the passes that raking makes over the cells, which it takes a block at a time.

// Smaller blocks spend longer looking up categories, and larger ones need more spare cells.
pub const block_size = 4

// A variable, with the total of each of its categories and the category of each cell.
pub data Axis { totals: List<F64>, category_of: List<u32> }

// How an axis divides the blocks. It's *steady* if each block's cells are all in one category.
pub type Division =
  | mixed(categories_of: List<[u32; block_size]>)
  | steady(category_of: List<u32>, legs: List<Leg>)

// Each addition to a sum has to wait for the one before it, so two categories are added up side by
// side. A leg has the next few blocks of each, and then any that only the first has left.
pub data Leg { categories: (u32, u32), pairs: List<(u32, u32)>, rest: List<u32> }

pub fn Division.new(category_of: [u32]) -> Division {
  require category_of.size % block_size == 0

  by_block = List.filled_by(category_of.size / block_size, block => {
    var categories = [u32(0); block_size]
    categories.copy_from(category_of.chunk(block, block_size))
    categories
  })

  if by_block.any(categories => categories != [categories[0]; block_size]) {
    return :mixed(by_block)
  }

  firsts = by_block.map(categories => categories[0])
  :steady(firsts, plan_legs(firsts))
}

// Every block is in one leg, and each category's come in their own order.
fn plan_legs(category_of: [u32]) -> List<Leg> {
  var order = List.filled_by(category_of.size, block => u32(block))
  order.sort_by_int(block => category_of[block])

  // The longest go first, which leaves the least to be added up alone at the end.
  var waiting = order.chunks_by(block => category_of[block]).list().sorted_by(each => each.size)
  var legs = List<Leg>()
  while waiting.pop() is some(first) {
    second = waiting.pop() else first[..0]
    shared = min(first.size, second.size)
    legs.push(Leg {
      categories: (category_of[first[0]], category_of[second.first() else first[0]]),
      pairs: List.filled_by(shared, at => (first[at], second[at])),
      rest: if shared == 0 { copy first } else { [] },
    })

    if 0 < shared < first.size { waiting.push(first[shared..]) }
    if shared < second.size { waiting.push(second[shared..]) }
  }

  legs
}
