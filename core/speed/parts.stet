// Finds each cell's parts, and which of them each batch leaves out.

import ../input/survey { Survey }
import ./lanes { width }
import ./layout { Layout }
import ./numbering { narrow }
import ./omitted { Omitted }
import ./sections { Section }

pub data Parts {
  sections: List<Section>,
  // Each section's households, in the order that they were given.
  members: List<List<Member>>,
  // Each section's parts, in the order that the batches ask for them. Another core reads a list in
  // order several times as fast as it does at random.
  requests: List<List<u32>>,
  // There's an item for each batch.
  omitted: List<Omitted>,
  layout: ProofOnly<Layout>,
  // The omitted parts as they were before the requests were listed.
  found: ProofOnly<List<Omitted>>,
}

pub data Member { household: u32, part: u32 }

pub spec fn Parts.are_valid(self) -> Bool {
  opaque

  @layout.is_valid()
    and @sections == @layout.sections
    and @members.size == @sections.size
    and (every section, members in @members {
      are_members(members, @layout, section, @layout.layers.layer_of.size)
    })
    and omitted.are_exact(@found, @layout)
    and omitted.are_in_range(@requests, @layout)
    and @omitted.size == @found.size
    and every batch, each in @omitted {
      omitted.are_listed(each, @found[batch], @requests, each.parts.size)
    }
}

pub fn Parts.new(survey: Survey, cell_of: [u32], cells: Size, section_size: Size) -> Parts {
  proved require cell_of.size == survey.weights.size and every cell in cell_of { cell < cells }
  claim result.are_valid() and result.omitted.size == survey.villages.size / width + 1
  claim result.layout.layers.grouping.is_valid()
    and result.layout.layers.grouping.villages_in.size == cells
  claim result.layout.layers.grouping.cell_of == cell_of
    and result.layout.layers.grouping.village_of == survey.village_of

  layout = Layout.new(survey, cell_of, cells, section_size)
  members = find_members(layout, cell_of)
  var by_batch = omitted.find(layout, cell_of, survey.village_of, survey.villages.size / width + 1)
  spec found = by_batch
  requests = omitted.list_requests(edit by_batch, layout)
  Parts {
    layout: proof_only(layout),
    found: proof_only(found),
    sections: layout.sections,
    members,
    requests,
    omitted: by_batch,
  }
}

pub spec fn is_in_section(layout: Layout, household: Int, section: Int) -> Bool {
  layout.layers.grouping.cell_of.get(household) is some(cell)
    and layout.home_of.get(cell) is some((home, _))
    and home == section
}

// The household that comes after the first few members.
pub spec fn end_of(members: [Member], count: Int) -> Int {
  if 1 <= count <= members.size { members[count - 1].household + 1 } else { 0 }
}

pub spec fn Member.is_right(self, layout: Layout, section: Int, start: Int) -> Bool {
  opaque

  0 <= start <= @household
    and (every h in start..Int(@household) { not is_in_section(layout, h, section) })
    and layout.layers.grouping.cell_of.get(@household) is some(cell)
    and layout.layers.layer_of.get(@household) is some(layer)
    and layout.keeps(cell, layer, section, @part)
}

// These are all of a section's households among the first few, in order, each with its part.
pub spec fn are_members(members: [Member], layout: Layout, section: Int, households: Int) -> Bool {
  end = end_of(members, members.size)
  (every at, member in members { member.is_right(layout, section, end_of(members, at)) })
    and end <= households
    and every h in end..households { not is_in_section(layout, h, section) }
}

fn find_members(layout: Layout, cell_of: [u32]) -> List<List<Member>> {
  proved require layout.is_valid() and layout.layers.grouping.cell_of == cell_of
  claim result.size == layout.sections.size
  claim every section, members in result { are_members(members, layout, section, cell_of.size) }

  var by_section = List.filled(layout.sections.size, List<Member>())
  for household, cell in cell_of {
    invariant every section, members in by_section {
      are_members(members, layout, section, household)
    }

    home = layout.home_of[cell].0
    member = Member {
      household: narrow(household),
      part: layout.part(cell, layout.layers.layer_of[household]),
    }

    by_section[home].push(member)
  }

  for edit members in by_section { members.shrink_to_fit() }
  by_section
}
