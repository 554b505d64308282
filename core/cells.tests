import random
import ./roster { Roster }

// Its weights are whole numbers, so their sums are exact in any order.
pub fn random_survey(seed: u64, villages: Size) -> Survey {
  var rng = random.new(seed)
  count = villages + rng.below(30)
  village_of =
    List.filled_by(count, at => u32(if at < villages { at } else { rng.below(villages) }))
  Survey {
    villages: List.filled_by(villages, village => "v{village}"),
    roster: Roster.new(village_of, villages),
    village_of,
    category_of: List.filled_by(2, _ => List.filled_by(count, _ => u32(rng.below(3)))),
    weights: List.filled_by(count, _ => F64(rng.between(1, 1000))),
  }
}

test "households share a cell exactly when they share all their categories" (seed: u64) {
  survey = random_survey(seed, 3)
  cells = Cells.new(survey)
  cell_of = List.filled_by(survey.weights.size, household => cells.members.cell_of(household))
  for a, cell in cell_of {
    categories = survey.category_of.map(of => of[a])
    expect cells.category_of.map(of => of[cell]) == categories
    for b, other in cell_of {
      expect (cell == other) == (survey.category_of.map(of => of[b]) == categories)
    }
  }
}
