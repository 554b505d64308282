// Numbers the cells' mixes and runs, for packing their factors.

import ./blocks { block_size }
import ./combinations { Combinations }
import ./numbering { narrow }

// `mixes` and `runs` have a cell of each. The `where` spares hot loops their index tests.
pub data Places { mixed_variables: Size, mixes: List<u32>, runs: List<u32>, of_block: List<Place> }
  where every place in of_block {
    place.run < runs.size and every mix in place.mixes { mix < mixes.size }
  }

// A block's run, and the mix of each of its cells.
pub data Place { run: u32, mixes: [u32; block_size] }

pub spec fn Places.fit(self, variables: Int, cells: Int) -> Bool {
  @mixed_variables <= variables
    and @of_block.size * block_size == cells
    and (every cell in @mixes { cell < cells })
    and every cell in @runs { cell < cells }
}

spec fn are_whole_blocks(category_of: [List<u32>]) -> Bool {
  every of in category_of { of.size == category_of[0].size and of.size % block_size == 0 }
}

// `category_of` has the category of each cell, for each variable. This returns none if there are so
// many mixes and runs that the factors are better kept whole.
pub fn Places.new(category_of: [List<u32>], mixed_variables: Size) -> Places? {
  proved require 1 <= mixed_variables <= category_of.size and are_whole_blocks(category_of)
  claim if result is some(places) { places.fit(category_of.size, category_of[0].size) }

  // Counting a steady variable as mixed makes more mixes, but it may save more runs than that.
  var best = with_mixed(category_of, mixed_variables)
  for more in mixed_variables + 1..category_of.size {
    next = with_mixed(category_of, more)
    if next.table_size() >= best.table_size() { break }
    best = next
  }

  if 2 * best.table_size() > category_of[0].size { none } else { best }
}

fn Places.table_size(self) -> Int { @mixes.size + @runs.size }

fn with_mixed(category_of: [List<u32>], mixed_variables: Size) -> Places {
  proved require 1 <= mixed_variables <= category_of.size and are_whole_blocks(category_of)
  claim result.fit(category_of.size, category_of[0].size)

  (mixed, steady) = (category_of[..mixed_variables], category_of[mixed_variables..])
  cells = category_of[0].size
  Combinations { number_of, examples: mixes } = Combinations.new(mixed)
  var runs = List<u32>(), of_block = List<Place>()
  for block in 0..cells / block_size {
    cell = block * block_size
    if cell == 0 or steady.any(of => of[cell] != of[cell - 1]) { runs.push(narrow(cell)) }
    var place = Place { run: narrow(runs.size - 1), mixes: [0; block_size] }
    place.mixes.copy_from(number_of[cell..cell + block_size])
    of_block.push(place)
  }

  Places { mixed_variables, mixes, runs, of_block }
}
