// Applies a batch's factors to the cells' sums, and adds them up within groups of cells.

import ./blocks { Division, block_size }
import ./cells { Cells }
import ./factors { Factors, Packed }
import ./jackknife { Statistic }
import ./lanes { Row, add, times, width }
import ./places { Places }
import ./sums { BatchSums, Rows }

// Returns each group's statistic in each lane. It's not a number where the group has no weight, but
// that's only promised if the group has households in two villages.
pub simd fn batch_values(
  cells: Cells,
  sums: BatchSums,
  factors: Factors,
  division: Division,
  groups: Size,
  statistic: Statistic,
) -> List<Row> {
  var totals = List.filled(groups, Rows { weights: [0.0; width], answers: [0.0; width] })
  match factors {
    // A total only needs the weights to see that they aren't 0.
    :packed(packed) if statistic is :total and packed.keeps_every_weight => {
      add_packed_answers(edit totals, division, sums, cells.packing(), packed)
      return totals.map(total => total.answers)
    }
    :packed(packed) => add_packed(edit totals, division, sums, cells.packing(), packed)
    :whole(rows) => add_whole(edit totals, division, sums, rows)
  }

  totals.map(total => {
    var values = [0.0; width]
    for lane in 0..width {
      (weight, answer) = (total.weights[lane], total.answers[lane])
      value = if statistic is :mean { answer / weight } else { answer }
      values[lane] = if weight == 0.0 { F64.nan() } else { value }
    }

    values
  })
}

simd fn add_packed(
  edit totals: [Rows],
  division: Division,
  sums: BatchSums,
  places: Places,
  packed: Packed,
) {
  require packed.errors.size == sums.whole.size, packed.fits(places)

  add_up(edit totals, division, sums, true, (at, cell) => packed.row(places, at, cell))
}

simd fn add_packed_answers(
  edit totals: [Rows],
  division: Division,
  sums: BatchSums,
  places: Places,
  packed: Packed,
) {
  require packed.errors.size == sums.whole.size, packed.fits(places)

  add_up(edit totals, division, sums, false, (at, cell) => packed.row(places, at, cell))
}

simd fn add_whole(edit totals: [Rows], division: Division, sums: BatchSums, rows: [Row]) {
  add_up(edit totals, division, sums, true, (at, cell) => rows[at * block_size + cell])
}

inline fn add_up(
  edit totals: [Rows],
  division: Division,
  sums: BatchSums,
  with_weights: Bool,
  factor_at: fn(Size, Size) -> Row,
) {
  var next = cursor(sums, 0)
  match division {
    :mixed(groups_of) => {
      for at, groups in groups_of[..sums.whole.size] {
        for cell in 0..block_size {
          edit total = totals[groups[cell]]
          add_cell(
            edit total.weights,
            edit total.answers,
            edit next,
            sums,
            at,
            cell,
            factor_at(at, cell),
            with_weights,
          )
        }
      }
    }
    :steady(by_block) => {
      // A group's totals stay in registers until a block is in another.
      var group: u32 = 0, weights = [0.0; width], answers = [0.0; width]
      for at, its_group in by_block[..sums.whole.size] {
        if its_group != group {
          totals[group].weights = weights
          totals[group].answers = answers
          group = its_group
          weights = totals[group].weights
          answers = totals[group].answers
        }

        for cell in 0..block_size {
          add_cell(
            edit weights,
            edit answers,
            edit next,
            sums,
            at,
            cell,
            factor_at(at, cell),
            with_weights,
          )
        }
      }

      totals[group].weights = weights
      totals[group].answers = answers
    }
  }
}

// The next patch that a pass over the cells will come to.
data Cursor { patch: Size, cell: Int }

inline fn cursor(sums: BatchSums, patch: Size) -> Cursor {
  Cursor { patch, cell: if patch < sums.patched.size { sums.patched[patch] } else { -1 } }
}

inline fn add_cell(
  edit weights: Row,
  edit answers: Row,
  edit next: Cursor,
  sums: BatchSums,
  block: Size,
  cell: Size,
  factor: Row,
  with_weights: Bool,
) {
  if block * block_size + cell != next.cell {
    if with_weights {
      add(edit weights, times(factor, [sums.whole[block][cell][0]; width]))
    }

    add(edit answers, times(factor, [sums.whole[block][cell][1]; width]))
  } else {
    if with_weights {
      add(edit weights, times(factor, sums.patches[next.patch].weights))
    }

    add(edit answers, times(factor, sums.patches[next.patch].answers))
    next = cursor(sums, next.patch + 1)
  }
}
