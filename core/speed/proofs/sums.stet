part of sums

// An omitted part leads to the sum of its cell without its lane's village.
proof fn part_leads_to_the_rest(sums: Sums, cells: Cells, values: Values, batch: Int, at: Int) {
  omitted = cells.parts.omitted[batch]
  part = omitted.parts[at]
  cell = omitted.cells[part.slot / width]
  rest = sums.by_section[part.section].without[part.position]
  village = batch * width + part.slot % width

  require sums.are_of(cells, values),
    0 <= batch < cells.parts.omitted.size,
    0 <= at < omitted.parts.size

  claim part.slot / width < omitted.cells.size
    and part.section < sums.by_section.size
    and part.position < sums.by_section[part.section].without.size
    and is_sum(rest[0], rest[1], cells, values, cell, village)

  (layout, found) = (cells.parts.layout, cells.parts.found[batch].parts[at])
  prove part.slot / width < omitted.cells.size and found.is_right(layout, batch, cell)
  layer = cells.grouping().villages_in[cell].find_where(each => each == village) else -1
  prove every k in 0..2 {
    identical(rest[k], section_sums.rest(column(layout, values, cell, k), layer))
  }
}

// Where a lane omits no part, its village has no households to leave out.
proof fn is_whole_unless_omitted(
  sums: Sums,
  cells: Cells,
  values: Values,
  batch: Int,
  cell: Size,
  lane: Int,
) {
  omitted = cells.parts.omitted[batch]

  require sums.are_of(cells, values), 0 <= batch < cells.parts.omitted.size, 0 <= lane < width
  require cell < cells.size(), sums.whole.size * block_size == cells.size()

  claim is_sum(sums.pair(cell)[0], sums.pair(cell)[1], cells, values, cell, batch * width + lane)
    or any part in omitted.parts {
      part.slot % width == lane and omitted.cells.get(part.slot / width) == cell
    }

  village = batch * width + lane
  if any each in cells.grouping().villages_in[cell] { each == village } {
    unfold cells.parts.are_valid()
  }
}
