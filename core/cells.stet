// Groups households into cells.
//
// A *cell* is the households that are in the same category of every variable. Raking scales them
// all alike, so it only needs their sum. A *part* is the households of one village in one cell.
//
// Cells are sorted by their last variable, then by the one before it, and so on. A *run* is the
// cells that differ only in the first few variables, which are called *mixed*. Spare cells, with no
// households, fill each run up to a whole number of blocks. A *mix* is the cells that are in the
// same category of each mixed variable.
//
// Sample n leaves out village n, and the full sample is the one after the last village. Samples
// come in batches of `width`, and any spare lanes in the last batch repeat the full sample.

import ./blocks { block_size }
import ./combinations { Combinations }
import ./parts { Parts }
import ./places { Places }
import ./sections
import ./survey { Survey }
import ./weights { Membership }

pub type Cells {
  pub readonly sample_count: Size,
  pub readonly members: Membership,
  // For each variable, the category of each cell.
  pub readonly category_of: List<List<u32>>,
  pub readonly places: Places?,
  pub readonly parts: Parts,
}

pub fn Cells.new(survey: Survey, section_size: Size = sections.parts_per_section) -> Cells {
  Combinations { number_of, examples } = Combinations.new(survey.category_of)

  // For each combination, how many variables it takes to tell it from the one before.
  var changes = List.filled(examples.size, 0)
  for variable, of in survey.category_of {
    for at in 1..examples.size {
      differs = of[examples[at]] != of[examples[at - 1]]
      changes[at] = max(changes[at], Int(differs) * (variable + 1))
    }
  }

  // A spare cell takes its categories from the cell before it.
  mixed = count_mixed(changes, survey.category_of.size)
  var models = List<u32>(), cell_numbers = List<u32>()
  for at, household in examples {
    cell_numbers.push(u32(models.size))
    models.push(household)
    if at + 1 == examples.size or changes[at + 1] > mixed {
      models.grow_to(models.size.round_up(block_size), household)
    }
  }

  category_of = survey.category_of.map(of => models.map(household => of[household]))
  cell_of = number_of.map(number => cell_numbers[number])
  Cells {
    sample_count: survey.villages.size + 1,
    members: Membership.new(category_of[0].size, cell_of),
    places: Places.new(category_of, mixed),
    parts: Parts.new(survey, cell_of, category_of[0].size, section_size),
    category_of,
  }
}

// A mixed variable takes about twice as long to rake, so there are as few as there can be without
// adding more than one spare cell for every three.
fn count_mixed(changes: [Int], variables: Size) -> Size {
  for mixed in 1..variables {
    var with_spares = 0
    for change in changes {
      if change > mixed { with_spares = with_spares.round_up(block_size) }
      with_spares += 1
    }

    if 3 * with_spares <= 4 * changes.size { return mixed }
  }

  variables
}

pub fn Cells.packing(self) -> read Places {
  @places else panic("factors are only packed by their places")
}

pub fn Cells.size(self) -> Size { @members.cell_count }

pub fn Cells.batch_count(self) -> Size { @parts.gaps.size }
