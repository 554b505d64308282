// Says where each part is kept.

import ../definitions/omission { Grouping }
import ../input/survey { Survey }
import ./numbering { narrow }
import ./roster { Roster }
import ./sections { Section }

// A cell's parts are in the order of their villages. `part_counts` has how many each cell has,
// and `layer_of` has which of them each household is in.
pub data Layers { part_counts: List<u32>, layer_of: List<u32>, grouping: ProofOnly<Grouping> }

pub spec fn Layers.are_valid(self) -> Bool {
  Grouping { cell_of, village_of, villages_in } = @grouping
  @grouping.is_valid()
    and @part_counts.size == villages_in.size
    and @layer_of.size == cell_of.size
    and (every cell, count in @part_counts { count == villages_in[cell].size })
    and every h, layer in @layer_of { villages_in[cell_of[h]].get(layer) == village_of[h] }
}

// It also lists the cells that have parts, in the order that they first appear. Those that are near
// in it tend to share their villages, and so their batches.
fn find_layers(survey: Survey, cell_of: [u32], cells: Size) -> (Layers, List<u32>) {
  proved require cell_of.size == survey.weights.size and every cell in cell_of { cell < cells }
  claim result.0.are_valid() and result.0.part_counts.size == cells
  claim result.0.grouping.cell_of == cell_of and result.0.grouping.village_of == survey.village_of
  claim sections.lists_each_once(result.1, result.0.part_counts)

  Roster { by_village, .. } = survey.roster
  var finder = Finder.new(
    cells,
    cell_of.size,
    proof_only(
      Grouping {
        cell_of,
        village_of: survey.village_of,
        villages_in: range_list(0, cells).map(_ => List<u32>()),
      }
    ),
  )

  for _place, household in by_village {
    invariant every h, place in survey.roster.place_of { place >= _place or finder.has(h) }

    finder.add(household, cell_of[household], survey.village_of[household])
  }

  Finder { part_counts, layer_of, grouping, order, .. } = take finder
  (Layers { part_counts, layer_of, grouping }, order)
}

data Finder {
  part_counts: List<u32>,
  last_village: List<Int>,
  layer_of: List<u32>,
  order: List<u32>,
  grouping: ProofOnly<Grouping>,
}

inline fn Finder.new(cells: Size, households: Size, grouping: ProofOnly<Grouping>) -> Finder {
  Finder {
    part_counts: List<u32>.filled(cells, 0),
    last_village: List.filled(cells, -1),
    layer_of: List<u32>.filled(households, 0),
    order: [],
    grouping,
  }
}

spec fn Finder.is_valid(self) -> Bool {
  @part_counts.size == @grouping.villages_in.size
    and @last_village.size == @part_counts.size
    and @layer_of.size == @grouping.cell_of.size
    and sections.lists_each_once(@order, @part_counts)
    and every cell, villages in @grouping.villages_in {
      @part_counts[cell] == villages.size
        and @last_village[cell]
          == (if villages.is_empty() { -1 } else { Int(villages[villages.size - 1]) })
        and every layer, village in villages {
          @grouping.has_part(cell, village)
            and every earlier in 0..layer { villages[earlier] < village }
        }
    }
}

spec fn Finder.has(self, household: Int) -> Bool {
  @grouping.cell_of.get(household) is some(cell)
    and @grouping.village_of.get(household) is some(village)
    and @layer_of.get(household) is some(layer)
    and cell < @grouping.villages_in.size
    and @grouping.villages_in[cell].get(layer) == village
}

inline fn Finder.add(edit self, household: u32, cell: u32, village: u32) {
  proved require @is_valid()
    and @grouping.is_in(household, cell, village)
    and cell < @part_counts.size
  proved require every last in @last_village { last <= village }
  claim @grouping.cell_of == old @grouping.cell_of
    and @grouping.village_of == old @grouping.village_of
  claim @is_valid()
    and @part_counts.size == old @part_counts.size
    and every last in @last_village { last <= village }
  claim @has(household) and every h in 0..@layer_of.size { @has(h) or not (old self).has(h) }

  spec before = @grouping
  spec villages = before.villages_in[cell]
    + if @last_village[cell] == village { [] } else { [village] }
  if @part_counts[cell] == 0 { @order.push(cell) }
  @part_counts[cell] = narrow(Int(@part_counts[cell]) + Int(@last_village[cell] != village))
  @last_village[cell] = village
  @layer_of[household] = @part_counts[cell] - 1
  @grouping =
    proof_only(Grouping { ..before, villages_in: before.villages_in.with_item_at(cell, villages) })
}

// Returns where each cell's villages start, and all of them in one list.
pub fn Layers.list_villages(self, cell_of: [u32], village_of: [u32]) -> (List<u32>, List<u32>) {
  proved require @are_valid()
    and @grouping.cell_of == cell_of
    and @grouping.village_of == village_of
  claim result.0.size == @part_counts.size + 1
  claim every cell, villages in @grouping.villages_in {
    every layer, village in villages { result.1.get(result.0[cell] + layer) == village }
  }

  starts = running_totals(@part_counts)
  var villages = List<u32>.filled(starts[@part_counts.size], 0)
  for household, cell in cell_of {
    villages[Int(starts[cell]) + @layer_of[household]] = village_of[household]
  }

  (starts, villages)
}

fn running_totals(part_counts: [u32]) -> List<u32> {
  claim result.size == part_counts.size + 1
  claim every later, total in result {
    every at in 0..later { result[at] + part_counts[at] <= total }
  }

  var totals = List<u32>.filled(part_counts.size + 1, 0)
  for done, count in part_counts { totals[done + 1] = narrow(Int(totals[done]) + count) }

  totals
}

// `home_of` has each cell's section, and its position there.
pub data Layout { layers: Layers, sections: List<Section>, home_of: List<(u32, u32)> }

pub spec fn Layout.is_valid(self) -> Bool {
  part_counts = @layers.part_counts
  @layers.are_valid()
    and @home_of.size == part_counts.size
    and (every cell, (number, at) in @home_of {
      part_counts[cell] == 0
        or (number < @sections.size and @sections[number].cells.get(at) == cell)
    })
    and every number, section in @sections {
      section.is_for(part_counts) and every at, cell in section.cells {
        @home_of[cell].0 == number and @home_of[cell].1 == at
      }
    }
}

pub fn Layout.new(survey: Survey, cell_of: [u32], cells: Size, section_size: Size) -> Layout {
  proved require cell_of.size == survey.weights.size and every cell in cell_of { cell < cells }
  claim result.is_valid() and result.home_of.size == cells
  claim result.layers.grouping.cell_of == cell_of
    and result.layers.grouping.village_of == survey.village_of

  (layers, order) = find_layers(survey, cell_of, cells)
  divided = sections.divide(order, layers.part_counts, section_size)
  home_of = find_homes(divided, cells)
  Layout { layers, sections: divided, home_of }
}

fn find_homes(divided: [Section], cells: Size) -> List<(u32, u32)> {
  proved require sections.are_apart(divided)
  proved require every section in divided {
    every cell in section.cells { cell < cells }
  }

  claim result.size == cells
  claim every number, section in divided {
    every at, cell in section.cells { result[cell].0 == number and result[cell].1 == at }
  }

  var home_of = List.filled(cells, (u32(0), u32(0)))
  for number, section in divided {
    for place, next in section.cells { home_of[next] = (narrow(number), narrow(place)) }
  }

  home_of
}

// Returns the position of one of a cell's parts, in its section's layers.
pub inline fn Layout.part(self, cell: Size, layer: Size) -> u32 {
  proved require @is_valid() and cell < @home_of.size and layer < @layers.part_counts[cell]
  claim @keeps(cell, layer, @home_of[cell].0, result)

  (section, at) = @home_of[cell]
  narrow(@sections[section].bounds[layer] + at)
}

pub spec fn Layout.keeps(self, cell: Int, layer: Int, section: Int, part: Int) -> Bool {
  @home_of.get(cell) is some((home, at))
    and section == home
    and section < @sections.size
    and 0 <= layer < (@layers.part_counts.get(cell) else 0)
    and @sections[section].bounds.get(layer) == part - at
    and part < @sections[section].part_count()
}
