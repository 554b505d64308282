import ../input/survey { Household, Survey, Variable }
import ./cells { random_survey }

fn rows(cells: Cells, weights: [F64], batch: Size) -> List<Row> {
  values = Values { weights }
  sums = Sums.new(cells, values)
  BatchSums { whole, patched, patches } = sums.in_batch(cells, batch, proof_only(values))
  var all = whole.flat_map(block => block.map(pair => [pair[0]; width]))
  for at, cell in patched { all[cell] = patches[at].weights }
  all
}

test "each lane leaves out its own village, and the lanes after the last leave out none" {
  villages = each(2, width - 1, width, width + 1, 2 * width, 40)
  survey = random_survey(each(u64(1), 2, 3), villages)
  cells = Cells.new(survey, section_size: each(1, 7, 1000))
  expect cells.batch_count() == (villages + 1).ceil_div(width)

  for sample in 0..cells.batch_count() * width {
    var expected = List.filled(cells.size(), 0.0)
    for household, weight in survey.weights {
      if survey.village_of[household] != sample {
        expected[cells.members.cell_of(household)] += weight
      }
    }

    expect rows(cells, survey.weights, sample / width).map(row => row[sample % width]) == expected
  }
}

test "a huge village leaves no trace in its own replicate" {
  households =
    [0.25, 1e30, 0.5].map(weight => Household { village: "{weight}", categories: ["all"], weight })
  survey = Survey.new(households, [Variable { name: "all", totals: [("all", 1.0)] }])
  cells = Cells.new(survey)
  expect rows(cells, survey.weights, 0)[0][1] == 0.75
}
