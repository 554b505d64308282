// Divides the cells into sections, whose parts can be added up apart and in vectors.

import ./sums { Pair }

// A section's cells are listed by how many parts they have, with the most first. Its parts are kept
// in *layers*: every cell's first part, then the second of each cell that has one, and so on.
pub data Section {
  cells: List<u32>,
  // A layer's parts go from its bound to the next one.
  bounds: List<Size>,
  // These are in the order that they were given.
  members: List<Member> = [],
  // The parts in the order that the batches ask for them. Another core reads a list in order
  // several times as fast as it does at random.
  requests: List<u32> = [],
}

pub data Member { household: u32, part: u32 }

// This many parts' sums fit in a core's first cache.
pub const parts_per_section = 1024

// `order` lists the cells that have parts. Those that are near in it share a section.
pub fn divide(order: [u32], part_counts: [u32], target: Size) -> List<Section> {
  var sections = List<Section>(), start: Size = 0, parts = 0
  for at, cell in order {
    parts += part_counts[cell]
    if parts >= target or at + 1 == order.size {
      sections.push(Section.new(order[start..at + 1], part_counts))
      (start, parts) = (at + 1, 0)
    }
  }

  sections
}

fn Section.new(take cells: List<u32>, part_counts: [u32]) -> Section {
  cells.sort_by_int(cell => -Int(part_counts[cell]))
  var bounds: List<Size> = [0], in_layer: Size = cells.size
  for layer in 0..Int(part_counts[cells[0]]) {
    while part_counts[cells[in_layer - 1]] <= layer { in_layer -= 1 }
    bounds.push(bounds[layer] + in_layer)
  }

  Section { cells, bounds }
}

// The sum of each of a section's cells, and for each request, the sum of the rest of the part's
// cell. In a list of plain numbers, each Pair takes two items.
pub data SectionSums { whole: List<F64>, without: List<Pair> }

pub inline fn Section.sums(self, pair_of: fn(Int) -> Pair) -> SectionSums {
  var parts = List.filled(2 * @bounds[@bounds.size - 1], 0.0)
  for member in @members {
    pair = pair_of(member.household)
    edit sum = parts.chunk(member.part, 2)
    for k in 0..2 { sum[k] += pair[k] }
  }

  @add_layers(parts)
}

// The rest of a cell is the parts before one plus the parts after it. Subtracting the part from the
// whole would leave a rounding error behind, so a village would still affect its own replicate.
simd fn Section.add_layers(self, parts: [F64]) -> SectionSums {
  var before = List.filled(2 * @cells.size, 0.0), without = List<F64>()
  without.reserve_exact(parts.size)
  for layer in 1..@bounds.size {
    sums = parts[2 * @bounds[layer - 1]..2 * @bounds[layer]]
    without.extend(before[..sums.size])
    add(edit before[..sums.size], sums)
  }

  var after = List.filled(before.size, 0.0)
  for layer in reverse 1..@bounds.size {
    (start, end) = (2 * @bounds[layer - 1], 2 * @bounds[layer])
    add(edit without[start..end], after[..end - start])
    add(edit after[..end - start], parts[start..end])
  }

  SectionSums { whole: before, without: @requests.map(part => pair_at(without, part)) }
}

inline fn pair_at(sums: [F64], at: Size) -> Pair {
  items = sums.chunk(at, 2)
  [items[0], items[1]]
}

inline fn add(edit sums: [F64], more: [F64]) {
  require sums.size == more.size

  for at, edit sum in sums { sum += more[at] }
}
