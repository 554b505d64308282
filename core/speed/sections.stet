// Divides the cells into sections, whose parts can be added up apart and in vectors.

import ./numbering { narrow }

// A section's cells are listed by how many parts they have, with the most first. Its parts are kept
// in *layers*: every cell's first part, then the second of each cell that has one, and so on.
pub data Section {
  cells: List<u32>,
  // A layer's parts go from its bound to the next one.
  bounds: List<Size>,
}

pub fn Section.part_count(self) -> Size { @bounds.last() else 0 }

// `part_counts` has how many parts each cell has. A layer has room for just the cells with a part
// in it.
pub spec fn Section.is_for(self, part_counts: [u32]) -> Bool {
  @bounds.first() == 0
    and (every cell in @cells { cell < part_counts.size and part_counts[cell] < @bounds.size })
    and (every layer, bound in @bounds {
      every earlier in 0..layer { @bounds[earlier] <= bound }
    })
    and every layer in 0..@bounds.size - 1 {
      room = @bounds[layer + 1] - @bounds[layer]
      room <= @cells.size
        and every at, cell in @cells { (at < room) == (layer < part_counts[cell]) }
    }
}

spec fn are_distinct(cells: [u32]) -> Bool {
  every at, cell in cells {
    every earlier in 0..at { cells[earlier] != cell }
  }
}

// It has each cell that has parts, just once.
pub spec fn lists_each_once(order: [u32], part_counts: [u32]) -> Bool {
  are_distinct(order)
    and (every cell in order { cell < part_counts.size and part_counts[cell] > 0 })
    and every cell, count in part_counts {
      count == 0 or any listed in order { listed == cell }
    }
}

pub spec fn are_apart(sections: [Section]) -> Bool {
  every number, section in sections {
    are_distinct(section.cells) and every earlier in 0..number {
      every cell in section.cells { not sections[earlier].cells.has(cell) }
    }
  }
}

// This many parts' sums fit in a core's first cache.
pub const parts_per_section = 1024

// `order` lists the cells that have parts. Those that are near in it share a section.
pub fn divide(order: [u32], part_counts: [u32], target: Size) -> List<Section> {
  proved require lists_each_once(order, part_counts)
  claim are_apart(result) and every section in result { section.is_for(part_counts) }
  claim every cell in order {
    any section in result { section.cells.has(cell) }
  }

  var sections = List<Section>(), start: Size = 0, parts = 0
  for at, cell in order {
    invariant every section in sections {
      section.is_for(part_counts) and every each in section.cells { order[..start].has(each) }
    }

    invariant every each in order[..start] {
      any section in sections { section.cells.has(each) }
    }

    parts += part_counts[cell]
    if parts >= target or at + 1 == order.size {
      sections.push(Section.new(order[start..at + 1], part_counts))
      (start, parts) = (at + 1, 0)
    }
  }

  sections
}

fn Section.new(take cells: List<u32>, part_counts: [u32]) -> Section {
  proved require cells.size > 0
    and are_distinct(cells)
    and every cell in cells { cell < part_counts.size }
  claim terminates
  claim result.is_for(part_counts) and are_distinct(result.cells)
  claim (every cell in result.cells { (old cells).has(cell) })
    and every cell in old cells { result.cells.has(cell) }

  cells.sort_by_int(cell => -Int(part_counts[cell]))

  var bounds: List<Size> = [0], in_layer: Size = cells.size
  for layer in 0..Int(part_counts[cells[0]]) {
    invariant bounds.size == layer + 1, bounds[0] == 0, 1 <= in_layer <= cells.size
    invariant every at in in_layer..cells.size { part_counts[cells[at]] <= layer }

    while part_counts[cells[in_layer - 1]] <= layer {
      invariant 1 <= in_layer <= cells.size,
        every at in in_layer..cells.size { part_counts[cells[at]] <= layer }

      in_layer -= 1
    }

    bounds.push(narrow(bounds[layer] + in_layer))
  }

  Section { cells, bounds }
}
