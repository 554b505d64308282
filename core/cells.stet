// Groups households into cells, and adds up each cell with each village left out.
//
// A *cell* is the households that are in the same category of every variable. Raking scales them
// all alike, so it only needs their sum. A *part* is the households of one village in one cell.
//
// Cells are sorted by their last variable, then by the one before it, and so on. A *run* is the
// cells that differ only in the first few variables, which are called *mixed*. Spare cells, with no
// households, fill each run up to a whole number of blocks. A *mix* is the cells that are in the
// same category of each mixed variable.
//
// Sample n leaves out village n, and the full sample is the one after the last village. Samples
// come in batches of `width`, and any spare lanes in the last batch repeat the full sample.

import ./blocks { block_size }
import ./lanes { Row, width }
import ./survey { Survey }

pub type Cells {
  pub readonly sample_count: Size,
  pub readonly cell_of: List<Size>,
  // For each variable, the category of each cell.
  pub readonly category_of: List<List<u32>>,
  pub readonly mixed_variables: Size,
  // The first cell of each mix and of each run.
  pub readonly mixes: List<u32>,
  pub readonly runs: List<u32>,
  // For each block, its cells' mixes and its run.
  pub readonly mix_of: List<[u32; block_size]>,
  pub readonly run_of: List<u32>,
  part_of: List<Size>,
  // Parts are numbered by cell and then village. A cell's run from its bound to the next one.
  bounds: List<Size>,
  // For each batch, the parts that its samples leave out, in the order of their cells.
  gaps: List<List<Gap>>,
}

data Gap { cell: Size, lane: Size, part: Size }

// The sum of each cell, and for each part, the sum of the rest of its cell.
pub type Sums { whole: List<F64>, without: List<F64> }

pub fn Cells.new(survey: Survey) -> Cells {
  count = survey.weights.size
  var order = copy survey.by_village
  for categories in survey.category_of { order.sort_by_int(household => categories[household]) }

  // For each household in that order, how many variables it takes to tell it from the one before.
  variables = survey.category_of.size
  changes = List.filled_by(count, at => {
    if at == 0 { return variables + 1 }
    (survey.category_of.find_last_where(of => of[order[at]] != of[order[at - 1]]) else -1) + 1
  })

  mixed = count_mixed(changes, variables)
  var cell_of = List<Size>.filled(count, 0), part_of = List<Size>.filled(count, 0)
  var category_of = List.filled(variables, List<u32>())
  var gaps = List.filled(survey.villages.size / width + 1, List<Gap>())
  var bounds = List<Size>(), parts: Size = 0, runs = List<u32>(), run_of = List<u32>()
  for at, household in order {
    village = survey.village_of[household]
    if changes[at] > 0 {
      bounds.push(parts)
      for variable, categories in survey.category_of {
        category_of[variable].push(u32(categories[household]))
      }
    }

    if changes[at] > 0 or village != survey.village_of[order[at - 1]] {
      gaps[village / width].push(Gap { cell: bounds.size - 1, lane: village % width, part: parts })
      parts += 1
    }

    cell_of[household] = bounds.size - 1
    part_of[household] = parts - 1
    if at + 1 == count or changes[at + 1] > mixed {
      bounds.grow_to(bounds.size.round_up(block_size), parts)
      for edit of in category_of { of.grow_to(bounds.size, of[of.size - 1]) }
      runs.push(u32(run_of.size * block_size))
      run_of.grow_to(bounds.size / block_size, u32(runs.size - 1))
    }
  }

  bounds.push(parts)
  (mixes, mix_of) = number_mixes(category_of[..mixed])
  Cells {
    sample_count: survey.villages.size + 1,
    cell_of,
    category_of,
    mixed_variables: mixed,
    mixes,
    runs,
    mix_of,
    run_of,
    part_of,
    bounds,
    gaps,
  }
}

// Returns the first cell of each mix, and the mixes of each block's cells.
fn number_mixes(category_of: [List<u32>]) -> (List<u32>, List<[u32; block_size]>) {
  var order = List.filled_by(category_of[0].size, cell => u32(cell))
  for categories in category_of { order.sort_by_int(cell => categories[cell]) }

  var firsts = List<u32>(), mix_of = List.filled(order.size / block_size, [u32(0); block_size])
  for at, cell in order {
    if at == 0 or category_of.any(of => of[cell] != of[order[at - 1]]) { firsts.push(cell) }
    mix_of[cell / block_size][cell % block_size] = u32(firsts.size - 1)
  }

  (firsts, mix_of)
}

// A mixed variable takes about twice as long to rake, so there are as few as there can be without
// adding more than one spare cell for every three.
fn count_mixed(changes: [Int], variables: Size) -> Size {
  for mixed in 1..variables {
    var cells = 0, with_spares = 0
    for change in changes {
      if change > mixed { with_spares = with_spares.round_up(block_size) }
      cells += Int(change > 0)
      with_spares += Int(change > 0)
    }

    if 3 * with_spares <= 4 * cells { return mixed }
  }

  variables
}

pub fn Cells.size(self) -> Size { @bounds.size - 1 }

pub fn Cells.batch_count(self) -> Size { @gaps.size }

// Adds up a number from each household.
//
// The rest of a cell is the parts before one plus the parts after it. Subtracting the part from the
// whole would leave a rounding error behind, so a village would still affect its own replicate.
pub fn Cells.sums(self, value_of: fn(Int) -> F64) -> Sums {
  var parts = List.filled(@bounds[@size()], 0.0)
  for household, part in @part_of { parts[part] += value_of(household) }

  var whole = List<F64>(), without = List.filled(parts.size, 0.0)
  for cell in 0..@size() {
    var before = 0.0, after = 0.0
    for part in @bounds[cell]..@bounds[cell + 1] {
      without[part] = before
      before += parts[part]
    }

    for part in reverse @bounds[cell]..@bounds[cell + 1] {
      without[part] += after
      after += parts[part]
    }

    whole.push(before)
  }

  Sums { whole, without }
}

// Visits each cell in order, with its sum in each sample of a batch.
pub inline fn Cells.each_row(self, sums: Sums, batch: Size, visit: fn(Size, Row)) {
  gaps = @gaps[batch]
  var next = 0
  for cell, whole in sums.whole {
    var row = [whole; width]
    while next < gaps.size and gaps[next].cell == cell {
      // Choosing in every lane keeps the row in registers, which a store to one lane wouldn't.
      gap = gaps[next]
      rest = sums.without[gap.part]
      for lane in 0..width {
        row[lane] = if lane == gap.lane { rest } else { row[lane] }
      }

      next += 1
    }

    visit(cell, row)
  }
}
