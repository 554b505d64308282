// Applies a batch's factors to the cells' sums, and adds them up within groups of cells.

import hint
import ./blocks { Division, block_size }
import ./cells { Cells }
import ./factors { Factors, Packed }
import ./lanes { Row, add, times, width }
import ./places { Places }
import ./sums { BatchSums, Rows }

// Returns each group's totals.
pub fn batch_totals(
  cells: Cells,
  sums: BatchSums,
  factors: Factors,
  division: Division,
  groups: Size,
) -> List<Rows> {
  var totals = List.filled(groups, Rows { weights: [0.0; width], answers: [0.0; width] })
  match factors {
    :packed(packed) => add_packed(edit totals, division, sums, cells.packing(), packed)
    :whole(rows) => add_whole(edit totals, division, sums, rows)
  }

  totals
}

simd fn add_packed(
  edit totals: [Rows],
  division: Division,
  sums: BatchSums,
  places: Places,
  packed: Packed,
) {
  require packed.errors.size == sums.whole.size, packed.fits(places)

  Packed { by_mix, by_run, errors } = packed
  of_block = places.of_block
  add_up(edit totals, division, sums, (at, cell) => {
    factors.corrected_row(
      times(by_mix[of_block[at].mixes[cell]], by_run[of_block[at].run]),
      errors[at],
      cell,
    )
  })
}

simd fn add_whole(edit totals: [Rows], division: Division, sums: BatchSums, rows: [Row]) {
  add_up(edit totals, division, sums, (at, cell) => rows[at * block_size + cell])
}

inline fn add_up(
  edit totals: [Rows],
  division: Division,
  sums: BatchSums,
  factor_at: fn(Size, Size) -> Row,
) {
  var next = cursor(sums, 0)
  match division {
    :mixed(groups_of) => {
      for at, groups in groups_of[..sums.whole.size] {
        for cell in 0..block_size {
          edit total = totals[groups[cell]]
          add_cell(
            edit total.weights,
            edit total.answers,
            edit next,
            sums,
            at,
            cell,
            factor_at(at, cell),
          )
        }
      }
    }
    :steady(by_block) => {
      // A group's totals stay in registers until a block is in another.
      var group: u32 = 0, weights = [0.0; width], answers = [0.0; width]
      for at, its_group in by_block[..sums.whole.size] {
        if its_group != group {
          hint.cold_path()
          totals[group].weights = weights
          totals[group].answers = answers
          group = its_group
          weights = totals[group].weights
          answers = totals[group].answers
        }

        for cell in 0..block_size {
          add_cell(edit weights, edit answers, edit next, sums, at, cell, factor_at(at, cell))
        }
      }

      totals[group].weights = weights
      totals[group].answers = answers
    }
  }
}

// The next patch that a pass over the cells will come to.
data Cursor { patch: Size, cell: Int }

inline fn cursor(sums: BatchSums, patch: Size) -> Cursor {
  Cursor { patch, cell: if patch < sums.patched.size { sums.patched[patch] } else { -1 } }
}

inline fn add_cell(
  edit weights: Row,
  edit answers: Row,
  edit next: Cursor,
  sums: BatchSums,
  block: Size,
  cell: Size,
  factor: Row,
) {
  if block * block_size + cell == next.cell {
    hint.cold_path()
    add(edit weights, times(factor, sums.patches[next.patch].weights))
    add(edit answers, times(factor, sums.patches[next.patch].answers))
    next = cursor(sums, next.patch + 1)
  } else {
    add(edit weights, times(factor, [sums.whole[block][cell][0]; width]))
    add(edit answers, times(factor, [sums.whole[block][cell][1]; width]))
  }
}
