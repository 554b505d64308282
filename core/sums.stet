// Adds up the households of each cell, with each village left out in turn.

import ./blocks { block_size }
import ./cells { Cells }
import ./lanes { Row, width }

// The weight of some households, and the weighted total of their answers.
pub type Pair = [F64; 2]

// The sum of each cell, and for each part, the sum of the rest of its cell.
pub type Sums { pub readonly whole: List<[Pair; block_size]>, without: List<Pair> }

// A Pair for each sample in a batch.
pub data Rows { weights: Row, answers: Row }

inline fn plus(a: Pair, b: Pair) -> Pair { [a[0] + b[0], a[1] + b[1]] }

// The rest of a cell is the parts before one plus the parts after it. Subtracting the part from the
// whole would leave a rounding error behind, so a village would still affect its own replicate.
pub fn Sums.new(cells: Cells, pair_of: fn(Int) -> Pair) -> Sums {
  var parts = List.filled(cells.bounds[cells.size()], [0.0; 2])
  for household, part in cells.part_of { parts[part] = plus(parts[part], pair_of(household)) }

  var whole = List.filled(cells.size() / block_size, [[0.0; 2]; block_size])
  var without = List.filled(parts.size, [0.0; 2])
  for cell in 0..cells.size() {
    var before = [0.0; 2], after = [0.0; 2]
    for part in cells.bounds[cell]..cells.bounds[cell + 1] {
      without[part] = before
      before = plus(before, parts[part])
    }

    for part in reverse cells.bounds[cell]..cells.bounds[cell + 1] {
      without[part] = plus(without[part], after)
      after = plus(after, parts[part])
    }

    whole[cell / block_size][cell % block_size] = before
  }

  Sums { whole, without }
}

// The cells' sums in each sample of a batch. They're the whole sums, except in the cells that are
// listed as `patched`, where some sample leaves out a part.
pub data BatchSums { whole: [[Pair; block_size]], patched: [u32], patches: List<Rows> }

pub simd fn Sums.in_batch(self, gaps: cells.Gaps) -> BatchSums {
  var patches = List.filled(gaps.cells.size, Rows { weights: [0.0; width], answers: [0.0; width] })
  for at, edit patch in patches {
    pair = @whole[gaps.cells[at] / block_size][gaps.cells[at] % block_size]
    for lane in 0..width { patch.weights[lane] = pair[0] }
    for lane in 0..width { patch.answers[lane] = pair[1] }
  }

  for gap in gaps.parts {
    patches[gap.patch].weights[gap.lane] = @without[gap.part][0]
    patches[gap.patch].answers[gap.lane] = @without[gap.part][1]
  }

  BatchSums { whole: @whole, patched: gaps.cells, patches }
}
