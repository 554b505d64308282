// Adds up the households of each cell, with each village left out in turn.

import parallel
import ./blocks { block_size }
import ./cells { Cells }
import ./lanes { Row, width }
import ./gaps { Gaps }
import ./sections { SectionSums }

// The weight of some households, and the weighted total of their answers.
pub type Pair = [F64; 2]

// The sum of each cell, and for each part, the sum of the rest of its cell.
pub type Sums { pub readonly whole: List<[Pair; block_size]>, by_section: List<SectionSums> }

// A Pair for each sample in a batch.
pub data Rows { weights: Row, answers: Row }

pub fn Sums.new(cells: Cells, pair_of: pure fn(Int) -> Pair) -> Sums {
  by_section = parallel.filled_by(
    cells.parts.sections.size,
    at => cells.parts.sections[at].sums(cells.parts.members[at], cells.parts.requests[at], pair_of),
  )
  var whole = List.filled(cells.size() / block_size, [[0.0; 2]; block_size])
  for number, section in cells.parts.sections {
    sums = by_section[number].whole
    for at, cell in section.cells {
      whole[cell / block_size][cell % block_size].copy_from(sums.chunk(at, 2))
    }
  }

  Sums { whole, by_section }
}

// The cells' sums in each sample of a batch. They're the whole sums, except in the cells that are
// listed as `patched`, where some sample leaves out a part.
pub data BatchSums { whole: [[Pair; block_size]], patched: [u32], patches: List<Rows> }

pub simd fn Sums.in_batch(self, gaps: Gaps) -> BatchSums {
  var patches = List.filled(gaps.cells.size, Rows { weights: [0.0; width], answers: [0.0; width] })
  for at, edit patch in patches {
    pair = @whole[gaps.cells[at] / block_size][gaps.cells[at] % block_size]
    lanes.set_all(edit patch.weights, pair[0])
    lanes.set_all(edit patch.answers, pair[1])
  }

  for gap in gaps.parts {
    rest = @by_section[gap.section].without[gap.part]
    patches[gap.slot / width].weights[gap.slot % width] = rest[0]
    patches[gap.slot / width].answers[gap.slot % width] = rest[1]
  }

  BatchSums { whole: @whole, patched: gaps.cells, patches }
}
