// Finds each cell's parts, and which of them each batch leaves out.

import ./lanes { width }
import ./layout { Layout }
import ./sections { Section }
import ./survey { Survey }

pub data Parts {
  sections: List<Section>,
  // Each section's households, in the order that they were given.
  members: List<List<Member>>,
  // Each section's parts, in the order that the batches ask for them. Another core reads a list in
  // order several times as fast as it does at random.
  requests: List<List<u32>>,
  // There's an item for each batch.
  gaps: List<Gaps>,
}

pub data Member { household: u32, part: u32 }

// The parts that a batch's samples leave out, and the cells that those are in, in order.
pub data Gaps { cells: List<u32> = [], parts: List<Gap> = [] }

// `slot` counts the lanes of each of the batch's cells in turn. `part` is a position in the
// section's layers at first, and in its `requests` once those are listed.
pub data Gap { slot: u32, section: u32, part: u32 }

pub fn Parts.new(survey: Survey, cell_of: [u32], cells: Size, section_size: Size) -> Parts {
  proved require cell_of.size == survey.weights.size and every cell in cell_of { cell < cells }

  layout = Layout.new(survey, cell_of, cells, section_size)
  var members = List.filled(layout.sections.size, List<Member>())
  var requests = List.filled(layout.sections.size, List<u32>())
  var starts = List<u32>.filled(cells + 1, 0)
  for cell, count in layout.layers.counts { starts[cell + 1] = starts[cell] + count }
  var by_cell = List.filled(starts[cells], Part { cell: 0, village: 0, section: 0, part: 0 })
  for household, cell in cell_of {
    (section, layer) = (layout.home_of[cell].0, layout.layers.layer_of[household])
    part = layout.part(cell, layer)
    members[section].push(Member { household: u32(household), part })
    village = survey.village_of[household]
    by_cell[starts[cell] + layer] = Part { cell, village, section, part }
  }

  var gaps = find_gaps(by_cell, survey.villages.size / width + 1)
  for edit batch in gaps {
    batch.parts.shrink_to_fit()
    for edit gap in batch.parts {
      requests[gap.section].push(gap.part)
      gap.part = u32(requests[gap.section].size - 1)
    }
  }

  for edit list in members { list.shrink_to_fit() }
  Parts { sections: layout.sections, members, requests, gaps }
}

data Part { cell: u32, village: u32, section: u32, part: u32 }

fn find_gaps(by_cell: [Part], batches: Size) -> List<Gaps> {
  var gaps = List.filled(batches, Gaps {})
  for each in by_cell {
    edit batch = gaps[each.village / width]
    if batch.cells.last() != each.cell { batch.cells.push(each.cell) }
    slot = u32((batch.cells.size - 1) * width + each.village % width)
    batch.parts.push(Gap { slot, section: each.section, part: each.part })
  }

  gaps
}
