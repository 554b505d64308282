part of section_sums

spec fn is_a_part(layout: Layout, number: Int, at: Int, layer: Int) -> Bool {
  layout.is_valid()
    and 0 <= number < layout.sections.size
    and 0 <= at < layout.sections[number].cells.size
    and 0 <= layer < layout.layers.part_counts[layout.sections[number].cells[at]]
}

// The members that are added into a part's place are its own households, in order.
proof fn members_make_the_part(
  layout: Layout,
  number: Int,
  members: [Member],
  values: [F64],
  at: Int,
  layer: Int,
) {
  grouping = layout.layers.grouping
  section = layout.sections[number]
  cell = section.cells[at]

  require is_a_part(layout, number, at, layer),
    are_members(members, layout, number, grouping.cell_of.size)

  claim identical(
    member_sum(members, values, section.bounds[layer] + at, members.size),
    grouping.part_sum(values, cell, grouping.villages_in[cell][layer], grouping.cell_of.size),
  )

  members_so_far(layout, number, members, values, at, layer, members.size)
  others_add_nothing(
    layout,
    number,
    values,
    cell,
    grouping.villages_in[cell][layer],
    end_of(members, members.size),
    grouping.cell_of.size,
  )
}

proof fn members_so_far(
  layout: Layout,
  number: Int,
  members: [Member],
  values: [F64],
  at: Int,
  layer: Int,
  count: Int,
) {
  grouping = layout.layers.grouping
  section = layout.sections[number]
  cell = section.cells[at]
  village = grouping.villages_in[cell][layer]

  require is_a_part(layout, number, at, layer),
    are_members(members, layout, number, grouping.cell_of.size)
  require 0 <= count <= members.size
  decreases count

  claim identical(
    member_sum(members, values, section.bounds[layer] + at, count),
    grouping.part_sum(values, cell, village, end_of(members, count)),
  )

  if count > 0 {
    (member, start) = (members[count - 1], end_of(members, count - 1))
    members_so_far(layout, number, members, values, at, layer, count - 1)
    unfold member.is_right(layout, number, start)
    others_add_nothing(layout, number, values, cell, village, start, member.household)
  }
}

proof fn others_add_nothing(
  layout: Layout,
  number: Int,
  values: [F64],
  cell: Int,
  village: Int,
  start: Int,
  end: Int,
) {
  grouping = layout.layers.grouping

  require 0 <= cell < layout.home_of.size, layout.home_of[cell].0 == number, 0 <= start <= end
  require every h in start..end { not is_in_section(layout, h, number) }
  decreases end

  claim identical(
    grouping.part_sum(values, cell, village, end),
    grouping.part_sum(values, cell, village, start),
  )

  if start < end {
    others_add_nothing(layout, number, values, cell, village, start, end - 1)
  }
}
