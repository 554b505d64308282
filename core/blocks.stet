// Hot loops take the cells a block at a time, since a block's cells share most of their categories.

// Smaller blocks spend longer looking up categories, and larger ones need more spare cells.
pub const block_size = 4

// A variable, with the total of each of its categories and the category of each cell.
pub data Axis { totals: List<F64>, category_of: List<u32> }

pub spec fn Axis.fits(self, cells: Int) -> Bool {
  @category_of.size == cells and every category in @category_of { category < @totals.size }
}

// An axis is *steady* if each block's cells are all in one category, and otherwise it's mixed.
pub fn is_steady(category_of: [u32]) -> Bool {
  category_of.chunks(block_size).all(block => block.all(category => category == block[0]))
}

// How an axis divides the blocks.
pub type Division = mixed(categories_of: List<[u32; block_size]>) | steady(category_of: List<u32>)

pub fn Division.new(category_of: [u32]) -> Division {
  require category_of.size % block_size == 0

  if is_steady(category_of) {
    return :steady(category_of.chunks(block_size).map(block => block[0]))
  }

  :mixed(category_of.chunks(block_size).map(block => {
    var categories = [u32(0); block_size]
    categories.copy_from(block)
    categories
  }))
}
