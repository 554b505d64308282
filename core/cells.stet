// Groups households into cells.
//
// A *cell* is the households that are in the same category of every variable. Raking scales them
// all alike, so it only needs their sum. A *part* is the households of one village in one cell.
//
// Cells are sorted by their last variable, then by the one before it, and so on. A *run* is the
// cells that differ only in the first few variables, which are called *mixed*. Spare cells, with no
// households, fill each run up to a whole number of blocks. A *mix* is the cells that are in the
// same category of each mixed variable.
//
// Sample n leaves out village n, and the full sample is the one after the last village. Samples
// come in batches of `width`, and any spare lanes in the last batch repeat the full sample.

import ./blocks { block_size }
import ./parts { Parts }
import ./places { Places }
import ./sections
import ./survey { Survey }
import ./weights { Membership }

pub type Cells {
  pub readonly sample_count: Size,
  pub readonly members: Membership,
  // For each variable, the category of each cell.
  pub readonly category_of: List<List<u32>>,
  pub readonly places: Places?,
  pub readonly parts: Parts,
}

pub fn Cells.new(survey: Survey, section_size: Size = sections.parts_per_section) -> Cells {
  count = survey.weights.size
  var order = copy survey.by_village
  for categories in survey.category_of { order.sort_by_int(household => categories[household]) }

  // For each household in that order, how many variables it takes to tell it from the one before.
  variables = survey.category_of.size
  changes = List.filled_by(count, at => {
    if at == 0 { return variables + 1 }
    (survey.category_of.find_last_where(of => of[order[at]] != of[order[at - 1]]) else -1) + 1
  })

  mixed = count_mixed(changes, variables)
  var cell_of = List<u32>.filled(count, 0), category_of = List.filled(variables, List<u32>())
  for at, household in order {
    if changes[at] > 0 {
      for variable, categories in survey.category_of {
        category_of[variable].push(u32(categories[household]))
      }
    }

    cell_of[household] = u32(category_of[0].size - 1)
    if at + 1 == count or changes[at + 1] > mixed {
      for edit of in category_of { of.grow_to(of.size.round_up(block_size), of[of.size - 1]) }
    }
  }

  Cells {
    sample_count: survey.villages.size + 1,
    members: Membership.new(category_of[0].size, cell_of),
    places: Places.new(category_of, mixed),
    parts: Parts.new(survey, cell_of, category_of[0].size, section_size),
    category_of,
  }
}

// A mixed variable takes about twice as long to rake, so there are as few as there can be without
// adding more than one spare cell for every three.
fn count_mixed(changes: [Int], variables: Size) -> Size {
  for mixed in 1..variables {
    var cells = 0, with_spares = 0
    for change in changes {
      if change > mixed { with_spares = with_spares.round_up(block_size) }
      cells += Int(change > 0)
      with_spares += Int(change > 0)
    }

    if 3 * with_spares <= 4 * cells { return mixed }
  }

  variables
}

pub fn Cells.packing(self) -> read Places {
  @places else panic("factors are only packed by their places")
}

pub fn Cells.size(self) -> Size { @members.cell_count }

pub fn Cells.batch_count(self) -> Size { @parts.gaps.size }
