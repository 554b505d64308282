part of sums

// A gap leads to the sum of its cell without its lane's village.
proof fn gap_has_the_rest(sums: Sums, cells: Cells, values: Values, batch: Int, at: Int) {
  gaps = cells.parts.gaps[batch]
  gap = gaps.parts[at]
  cell = gaps.cells[gap.slot / width]
  rest = sums.by_section[gap.section].without[gap.part]
  village = batch * width + gap.slot % width

  require sums.are_of(cells, values), 0 <= batch < cells.parts.gaps.size, 0 <= at < gaps.parts.size

  claim gap.slot / width < gaps.cells.size
    and gap.section < sums.by_section.size
    and gap.part < sums.by_section[gap.section].without.size
    and is_sum(rest[0], rest[1], cells, values, cell, village)

  (layout, found) = (cells.parts.layout, cells.parts.found[batch].parts[at])
  prove gap.slot / width < gaps.cells.size and found.is_right(layout, batch, cell)
  layer = cells.grouping().villages_in[cell].find_where(each => each == village) else -1
  prove every k in 0..2 {
    identical(rest[k], section_sums.rest(column(layout, values, cell, k), layer))
  }
}

// Where a lane has no gap, its village has no households to leave out.
proof fn is_whole_without_a_gap(
  sums: Sums,
  cells: Cells,
  values: Values,
  batch: Int,
  cell: Size,
  lane: Int,
) {
  gaps = cells.parts.gaps[batch]

  require sums.are_of(cells, values), 0 <= batch < cells.parts.gaps.size, 0 <= lane < width
  require cell < cells.size(), sums.whole.size * block_size == cells.size()

  claim is_sum(sums.pair(cell)[0], sums.pair(cell)[1], cells, values, cell, batch * width + lane)
    or any gap in gaps.parts {
      gap.slot % width == lane and gaps.cells.get(gap.slot / width) == cell
    }

  village = batch * width + lane
  if any each in cells.grouping().villages_in[cell] { each == village } {
    unfold cells.parts.are_valid()
  }
}
