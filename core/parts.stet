// Finds each cell's parts, and which of them each batch leaves out.

import ./lanes { width }
import ./sections { Member, Section }
import ./survey { Survey }

// `gaps` has an item for each batch.
pub data Parts { sections: List<Section>, gaps: List<Gaps> }

// The parts that a batch's samples leave out, and the cells that those are in, in order.
pub data Gaps { cells: List<u32> = [], parts: List<Gap> = [] }

// `slot` counts the lanes of each of the batch's cells in turn. `part` is a position in the
// section's layers at first, and in its `requests` once those are listed.
pub data Gap { slot: u32, section: u32, part: u32 }

// A cell's parts are in the order of their villages.
pub fn Parts.new(survey: Survey, cell_of: [u32], cells: Size, section_size: Size) -> Parts {
  var counts = List<u32>.filled(cells, 0), last_village = List.filled(cells, -1)
  var layer_of = List<u32>.filled(cell_of.size, 0)

  // Cells that first appear together tend to share their villages, and so their batches.
  var order = List<u32>.filled(cells + 1, 0), found: Size = 0
  for household in survey.roster.by_village {
    (cell, village) = (cell_of[household], survey.village_of[household])
    order[found] = cell
    found += Int(counts[cell] == 0)
    counts[cell] += u32(last_village[cell] != village)
    last_village[cell] = village
    layer_of[household] = counts[cell] - 1
  }

  var divided = sections.divide(order[..found], counts, section_size)
  var home_of = List.filled(cells, (u32(0), u32(0)))
  for number, section in divided {
    for at, cell in section.cells { home_of[cell] = (u32(number), u32(at)) }
  }

  var starts = List<u32>.filled(cells + 1, 0)
  for cell, count in counts { starts[cell + 1] = starts[cell] + count }
  var by_cell = List.filled(starts[cells], Part { cell: 0, village: 0, section: 0, part: 0 })
  for household, cell in cell_of {
    (section, at) = home_of[cell]
    layer = layer_of[household]
    part = u32(divided[section].bounds[layer] + at)
    divided[section].members.push(Member { household: u32(household), part })
    village = survey.village_of[household]
    by_cell[starts[cell] + layer] = Part { cell, village, section, part }
  }

  var gaps = find_gaps(by_cell, survey.villages.size / width + 1)
  for edit batch in gaps {
    batch.parts.shrink_to_fit()
    for edit gap in batch.parts {
      divided[gap.section].requests.push(gap.part)
      gap.part = u32(divided[gap.section].requests.size - 1)
    }
  }

  for edit section in divided { section.members.shrink_to_fit() }
  Parts { sections: divided, gaps }
}

data Part { cell: u32, village: u32, section: u32, part: u32 }

fn find_gaps(by_cell: [Part], batches: Size) -> List<Gaps> {
  var gaps = List.filled(batches, Gaps {})
  for each in by_cell {
    edit batch = gaps[each.village / width]
    if batch.cells.last() != each.cell { batch.cells.push(each.cell) }
    slot = u32((batch.cells.size - 1) * width + each.village % width)
    batch.parts.push(Gap { slot, section: each.section, part: each.part })
  }

  gaps
}
