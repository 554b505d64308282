// Groups households into cells.
//
// A *cell* is the households that are in the same category of every variable. Raking scales them
// all alike, so it only needs their sum. A *part* is the households of one village in one cell.
//
// Cells are sorted by their last variable, then by the one before it, and so on. A *run* is the
// cells that differ only in the first few variables, which are called *mixed*. Spare cells, with no
// households, fill each run up to a whole number of blocks. A *mix* is the cells that are in the
// same category of each mixed variable.
//
// Sample n leaves out village n, and the full sample is the one after the last village. Samples
// come in batches of `width`, and any spare lanes in the last batch repeat the full sample.

import ../definitions/omission { Grouping }
import ../input/survey { Survey }
import ./blocks { block_size }
import ./combinations { Combinations }
import ./lanes { width }
import ./numbering { narrow }
import ./parts { Parts }
import ./places { Places }
import ./sections
import ./weights { Membership }

pub type Cells {
  pub readonly sample_count: Size,
  pub readonly members: Membership,
  // For each variable, the category of each cell.
  pub readonly category_of: List<List<u32>>,
  pub readonly places: Places?,
  pub readonly parts: Parts,
  pub readonly cell_of: ProofOnly<List<u32>>,
}
  claim @members.is_of(@cell_of) and @members.cell_count % block_size == 0
  claim @parts.are_valid() and @parts.omitted.size == (@sample_count - 1) / width + 1
  claim @parts.layout.layers.grouping.cell_of == @cell_of
    and @parts.layout.layers.grouping.villages_in.size == @members.cell_count
  claim every cell in @cell_of { cell < @members.cell_count }
  claim every categories in @category_of { categories.size == @members.cell_count }
  claim if @places is some(places) { places.fit(@category_of.size, @members.cell_count) }

pub spec fn Cells.grouping(self) -> Grouping { @parts.layout.layers.grouping }

// Each cell's category of a variable. With no variable, they're all in one group.
pub spec fn Cells.groups_by(self, variable: Size?) -> [u32] {
  if variable is some(at) and at < @category_of.size { return @category_of[at] }
  range_list(0, @members.cell_count).map(_ => u32(0))
}

// Each household's cell is in the same categories as the household.
pub spec fn Cells.are_of(self, survey: Survey) -> Bool {
  @sample_count == survey.villages.size + 1
    and @cell_of.size == survey.weights.size
    and @grouping().is_valid()
    and @grouping().village_of == survey.village_of
    and @category_of.size == survey.variables.size
    and every at, categories in @category_of {
      (every category in categories { category < survey.variables[at].totals.size })
        and every h, cell in @cell_of { categories[cell] == survey.category_of[at][h] }
    }
}

pub fn Cells.new(survey: Survey, section_size: Size = sections.parts_per_section) -> Cells {
  claim result.are_of(survey)

  Combinations { number_of, examples } = Combinations.new(survey.category_of)
  changes = find_changes(survey.category_of, examples)
  mixed = count_mixed(changes, survey.category_of.size)
  (models, cell_numbers) = add_spares(examples, changes, mixed)
  category_of =
    List.filled_by(survey.category_of.size, at => picked(survey.category_of[at], models))
  cell_of = picked(cell_numbers, number_of)
  Cells {
    sample_count: survey.villages.size + 1,
    members: Membership.new(category_of[0].size, cell_of),
    places: Places.new(category_of, mixed),
    parts: Parts.new(survey, cell_of, category_of[0].size, section_size),
    category_of,
    cell_of: proof_only(cell_of),
  }
}

fn picked(items: [u32], positions: [u32]) -> List<u32> {
  proved require every position in positions { position < items.size }
  claim result.size == positions.size and every at, item in result { item == items[positions[at]] }

  positions.map(position => items[position])
}

// For each combination, returns how many variables it takes to tell it from the one before.
fn find_changes(category_of: [List<u32>], examples: [u32]) -> List<Int> {
  proved require every of in category_of {
    every example in examples { example < of.size }
  }

  claim result.size == examples.size

  var changes = List.filled(examples.size, 0)
  for variable, of in category_of {
    for at in 1..examples.size {
      differs = of[examples[at]] != of[examples[at - 1]]
      changes[at] = max(changes[at], Int(differs) * (variable + 1))
    }
  }

  changes
}

// Returns a household with each cell's categories, and each combination's cell. A spare cell takes
// its categories from the cell before it.
fn add_spares(examples: [u32], changes: [Int], mixed: Size) -> (List<u32>, List<u32>) {
  require changes.size == examples.size
  claim result.0.size % block_size == 0 and result.1.size == examples.size
  claim every at, cell in result.1 { result.0.get(cell) == examples[at] }
  claim every model in result.0 { examples.has(model) }

  var models = List<u32>(), cell_numbers = List<u32>()
  for at, household in examples {
    cell_numbers.push(narrow(models.size))
    models.push(household)
    if at + 1 == examples.size or changes[at + 1] > mixed {
      models.grow_to(models.size.round_up(block_size), household)
    }
  }

  (models, cell_numbers)
}

// A mixed variable takes about twice as long to rake, so there are as few as there can be without
// adding more than one spare cell for every three.
fn count_mixed(changes: [Int], variables: Size) -> Size {
  require variables >= 1
  claim 1 <= result <= variables

  for mixed in 1..variables {
    var with_spares = 0
    for change in changes {
      if change > mixed { with_spares = with_spares.round_up(block_size) }
      with_spares += 1
    }

    if 3 * with_spares <= 4 * changes.size { return mixed }
  }

  variables
}

pub fn Cells.packing(self) -> read Places {
  proved require @places is not none

  @places else never
}

pub fn Cells.size(self) -> Size { @members.cell_count }

pub fn Cells.batch_count(self) -> Size { @parts.omitted.size }
