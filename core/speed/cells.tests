import random
import ../input/survey { Household, Variable }

// Its weights are whole numbers, so their sums are exact in any order.
pub fn random_survey(seed: u64, villages: Size) -> Survey {
  var rng = random.new(seed)
  households = List.filled_by(villages + rng.below(30), at => Household {
    village: "v{if at < villages { at } else { rng.below(villages) }}",
    categories: List.filled_by(2, _ => "{rng.below(3)}"),
    weight: F64(rng.between(1, 1000)),
  })

  totals = List.filled_by(3, category => ("{category}", 1.0))
  Survey.new(households, [Variable { name: "x", totals }, Variable { name: "y", totals }])
}

test "households share a cell exactly when they share all their categories" (seed: u64) {
  survey = random_survey(seed, 3)
  cells = Cells.new(survey)
  cell_of = List.filled_by(survey.weights.size, household => cells.members.cell_of(household))
  for a, cell in cell_of {
    categories = survey.category_of.map(of => of[a])
    expect cells.category_of.map(of => of[cell]) == categories
    for b, other in cell_of {
      expect (cell == other) == (survey.category_of.map(of => of[b]) == categories)
    }
  }
}
