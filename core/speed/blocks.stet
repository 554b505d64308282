// Hot loops take the cells a block at a time, since a block's cells share most of their categories.

// Smaller blocks spend longer looking up categories, and larger ones need more spare cells.
pub const block_size = 4

// A variable, with the total of each of its categories and the category of each cell.
pub data Axis { totals: List<F64>, category_of: List<u32> }

pub spec fn Axis.fits(self, cells: Int) -> Bool {
  @category_of.size == cells and every category in @category_of { category < @totals.size }
}

// An axis is *steady* if each block's cells are all in one category, and otherwise it's mixed.
pub spec fn is_steady(category_of: [u32]) -> Bool {
  every cell, category in category_of { category == category_of[cell / block_size * block_size] }
}

// How an axis divides the blocks.
pub type Division = mixed(categories_of: List<[u32; block_size]>) | steady(category_of: List<u32>)

pub spec fn Division.is_of(self, category_of: [u32]) -> Bool {
  match self {
    :mixed(by_block) => by_block.size * block_size == category_of.size
      and every cell, category in category_of {
        by_block[cell / block_size][cell % block_size] == category
      }
    :steady(by_block) => by_block.size * block_size == category_of.size
      and every cell, category in category_of { by_block[cell / block_size] == category }
  }
}

pub fn Division.new(category_of: [u32]) -> Division {
  require category_of.size % block_size == 0
  claim result.is_of(category_of)

  by_block = List.filled_by(category_of.size / block_size, at => block_at(category_of, at))
  if by_block.all(block => block.all(category => category == block[0])) {
    return :steady(by_block.map(block => block[0]))
  }

  :mixed(by_block)
}

inline fn block_at(category_of: [u32], at: Size) -> [u32; block_size] {
  require (at + 1) * block_size <= category_of.size
  claim every k in 0..block_size { result[k] == category_of[at * block_size + k] }

  var categories = [u32(0); block_size]
  for k in 0..block_size { categories[k] = category_of[at * block_size + k] }
  categories
}
