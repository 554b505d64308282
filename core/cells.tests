import random

fn rows(cells: Cells, sums: Sums, batch: Size) -> List<Row> {
  var all = List<Row>()
  cells.each_row(sums, batch, (_, row) => all.push(row))
  all
}

// Its weights are whole numbers, so their sums are exact in any order.
fn random_survey(seed: u64, villages: Size) -> Survey {
  var rng = random.new(seed)
  count = villages + rng.below(30)
  village_of =
    List<Size>.filled_by(count, at => if at < villages { at } else { rng.below(villages) })
  Survey {
    villages: List.filled_by(villages, village => "v{village}"),
    by_village: List<Size>.filled_by(count, at => at).sorted_by(at => village_of[at]),
    village_of,
    category_of: List.filled_by(2, _ => List<Size>.filled_by(count, _ => rng.below(3))),
    weights: List.filled_by(count, _ => F64(rng.between(1, 1000))),
  }
}

test "households share a cell exactly when they share all their categories" (seed: u64) {
  survey = random_survey(seed, 3)
  cells = Cells.new(survey)
  for a, cell in cells.cell_of {
    categories = survey.category_of.map(of => of[a])
    expect cells.category_of.map(of => Int(of[cell])) == categories
    for b, other in cells.cell_of {
      expect (cell == other) == (survey.category_of.map(of => of[b]) == categories)
    }
  }
}

test "each lane leaves out its own village, and the lanes after the last leave out none" {
  villages = each(2, width - 1, width, width + 1, 2 * width, 40)
  survey = random_survey(each(u64(1), 2, 3), villages)
  cells = Cells.new(survey)
  sums = cells.sums(household => survey.weights[household])
  expect cells.batch_count() == (villages + 1).ceil_div(width)

  for sample in 0..cells.batch_count() * width {
    var expected = List.filled(cells.size(), 0.0)
    for household, weight in survey.weights {
      if survey.village_of[household] != sample { expected[cells.cell_of[household]] += weight }
    }

    expect rows(cells, sums, sample / width).map(row => row[sample % width]) == expected
  }
}

test "a huge village leaves no trace in its own replicate" {
  survey = Survey {
    villages: ["a", "b", "c"],
    village_of: [0, 1, 2],
    by_village: [0, 1, 2],
    category_of: [[0, 0, 0]],
    weights: [0.25, 1e30, 0.5],
  }

  cells = Cells.new(survey)
  expect rows(cells, cells.sums(household => survey.weights[household]), 0)[0][1] == 0.75
}
