// Numbers the cells' mixes and runs, for packing their factors.

import ./blocks { block_size }

// `mixes` and `runs` have the first cell of each. The `where` spares hot loops their index tests.
pub data Places { mixed_variables: Size, mixes: List<u32>, runs: List<u32>, of_block: List<Place> }
  where every place in of_block {
    place.run < runs.size and every mix in place.mixes { mix < mixes.size }
  }

// A block's run, and the mix of each of its cells.
pub data Place { run: u32, mixes: [u32; block_size] }

// `category_of` has the category of each cell, for each variable. This returns none if there are so
// many mixes and runs that the factors are better kept whole.
pub fn Places.new(category_of: [List<u32>], mixed_variables: Size) -> Places? {
  (mixed, steady) = (category_of[..mixed_variables], category_of[mixed_variables..])
  cells = category_of[0].size
  var runs = List<u32>(), of_block = List<Place>()
  for cell in 0..cells by block_size {
    if cell == 0 or steady.any(of => of[cell] != of[cell - 1]) { runs.push(u32(cell)) }
    of_block.push(Place { run: u32(runs.size - 1), mixes: [0; block_size] })
  }

  var order = List.filled_by(cells, cell => u32(cell)), mixes = List<u32>()
  for of in mixed { order.sort_by_int(cell => of[cell]) }
  for at, cell in order {
    if at == 0 or mixed.any(of => of[cell] != of[order[at - 1]]) { mixes.push(cell) }
    of_block[cell / block_size].mixes[cell % block_size] = u32(mixes.size - 1)
  }

  if 2 * (mixes.size + runs.size) > cells { return none }
  Places { mixed_variables, mixes, runs, of_block }
}
