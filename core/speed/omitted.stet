// Finds the parts that each batch leaves out.

import ./lanes { width }
import ./layout { Layout }
import ./numbering { narrow }

// The parts that a batch's samples leave out, and the cells that those are in, in order.
pub data Omitted { cells: List<u32> = [], parts: List<OmittedPart> = [] }

// `slot` counts the lanes of each of the batch's cells in turn. `position` is in the section's
// layers at first, and in its requests once those are listed.
pub data OmittedPart { slot: u32, section: u32, position: u32 }

pub spec fn are_rising(cells: [u32], end: Int) -> Bool {
  every at, cell in cells {
    cell < end and every earlier in 0..at { cells[earlier] < cell }
  }
}

// It's the part that its lane's village has in its cell.
pub spec fn OmittedPart.is_right(self, layout: Layout, batch: Int, cell: Int) -> Bool {
  opaque

  villages_in = layout.layers.grouping.villages_in
  0 <= cell < villages_in.size and any layer, village in villages_in[cell] {
    village == batch * width + @slot % width and layout.keeps(cell, layer, @section, @position)
  }
}

// All its parts are right, and in cells before `end`.
pub spec fn Omitted.are_right(self, layout: Layout, batch: Int, end: Int) -> Bool {
  are_rising(@cells, end) and every part in @parts {
    part.slot / width < @cells.size and part.is_right(layout, batch, @cells[part.slot / width])
  }
}

pub spec fn Omitted.has(self, cell: Int, lane: Int) -> Bool {
  opaque

  any part in @parts {
    part.slot % width == lane and @cells.get(part.slot / width) == cell
  }
}

// A sample omits each of its village's parts, and nothing else.
pub spec fn are_exact(by_batch: [Omitted], layout: Layout) -> Bool {
  (every batch, each in by_batch { each.are_right(layout, batch, layout.home_of.size) })
    and every cell, villages in layout.layers.grouping.villages_in {
      every village in villages {
        village / width < by_batch.size and by_batch[village / width].has(cell, village % width)
      }
    }
}

pub fn find(layout: Layout, cell_of: [u32], village_of: [u32], batches: Size) -> List<Omitted> {
  spec grouping = layout.layers.grouping

  proved require layout.is_valid()
    and grouping.cell_of == cell_of
    and grouping.village_of == village_of
  proved require every village in village_of { village < batches * width }
  claim result.size == batches and are_exact(result, layout)

  (starts, villages) = layout.layers.list_villages(cell_of, village_of)
  var by_batch = List.filled(batches, Omitted {})
  for cell, count in layout.layers.part_counts {
    invariant every batch, each in by_batch { each.are_right(layout, batch, cell) }

    for layer in 0..Int(count) {
      invariant every done in 0..cell + 1 {
        every at, each in grouping.villages_in[done] {
          (done == cell and at >= layer)
            or (each / width < batches and by_batch[each / width].has(done, each % width))
        }
      }

      village = villages[starts[cell] + layer]
      by_batch[village / width].add(layout, cell, layer, village)
    }
  }

  by_batch
}

inline fn Omitted.add(edit self, layout: Layout, cell: Size, layer: Size, village: u32) {
  proved require layout.is_valid()
    and cell < layout.home_of.size
    and layer < layout.layers.part_counts[cell]
  proved require layout.layers.grouping.villages_in[cell][layer] == village
  proved require @are_right(layout, village / width, cell + 1)
  claim @are_right(layout, village / width, cell + 1) and @has(cell, village % width)
  claim every other in 0..cell + 1 {
    every lane in 0..width { @has(other, lane) or not (old self).has(other, lane) }
  }

  if @cells.last() != narrow(cell) { @cells.push(narrow(cell)) }
  slot = narrow((@cells.size - 1) * width + village % width)
  part = OmittedPart { slot, section: layout.home_of[cell].0, position: layout.part(cell, layer) }
  @parts.push(part)
}

// Each part of `listed` leads through the requests to the position that it has in `found`.
pub spec fn are_listed(listed: Omitted, found: Omitted, requests: [List<u32>], count: Int) -> Bool {
  listed.cells == found.cells
    and listed.parts.size == found.parts.size
    and every at, part in listed.parts {
      if at >= count {
        part == found.parts[at]
      } else {
        part.slot == found.parts[at].slot
          and part.section == found.parts[at].section
          and part.section < requests.size
          and requests[part.section].get(part.position) == found.parts[at].position
      }
    }
}

pub spec fn are_in_range(requests: [List<u32>], layout: Layout) -> Bool {
  requests.size == layout.sections.size and every section, positions in requests {
    every position in positions { position < layout.sections[section].part_count() }
  }
}

// Returns each section's requests.
pub fn list_requests(edit by_batch: [Omitted], layout: Layout) -> List<List<u32>> {
  proved require every batch, each in by_batch {
    each.are_right(layout, batch, layout.home_of.size)
  }

  claim every batch, each in by_batch {
    are_listed(each, (old by_batch)[batch], result, each.parts.size)
  }

  claim are_in_range(result, layout)

  var requests = List.filled(layout.sections.size, List<u32>())
  for batch in 0..by_batch.size {
    by_batch[batch].request(edit requests, proof_only(layout), proof_only(batch))
  }

  requests
}

fn Omitted.request(
  edit self,
  edit requests: [List<u32>],
  layout: ProofOnly<Layout>,
  batch: ProofOnly<Size>,
) {
  proved require @are_right(layout, batch, layout.home_of.size) and are_in_range(requests, layout)
  claim are_listed(self, old self, requests, @parts.size) and are_in_range(requests, layout)
  claim every section, parts in requests { (old requests)[section].is_prefix_of(parts) }

  @parts.shrink_to_fit()
  for at in 0..@parts.size {
    part = @parts[at]
    @parts[at].position = narrow(requests[part.section].size)
    requests[part.section].push(part.position)
  }
}
