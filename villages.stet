// Each village's own figure, from the full sample's weights alone.

part of raking

pub type VillageEstimate = village_figures.VillageEstimate
pub type VillageFigure = village_figures.VillageFigure

// Returns each village's own mean, total or ratio, in the order that the villages first appear. All
// of them together take about as long as one estimate. They have no margins of error, so they can't
// tell whether two villages really differ.
pub fn Weighting.by_village(self, measure: Measure) -> List<(Text, VillageEstimate)>
    fails BadAnswers | BadRatio {
  claim succeeds == measures.is_valid(measure, @weights.size)

  // Every village is listed exactly once, in the replicates' order, and nothing else is.
  claim if succeeds {
    result.size == @replicates.size
      and (every household in @households {
        any (name, _) in result { name == household.village }
      })
      and every at, (name, _) in result {
        name == @replicates[at].village
          and (any household in @households { household.village == name })
          and every other in 0..at { result[other].0 != name }
      }
  }

  claim if succeeds {
    every (name, estimate) in result { @gives_village(estimate, measure, name) }
  }

  claim if succeeds {
    every (name, estimate) in result {
      estimate is :withheld(_) or @are_enough(@village_basis(measure, name))
    }
  }

  measures.check(measure, @weights.size)
  (names, village_of) = (@survey.villages, @survey.village_of)
  counted = @find_counted(measure)
  prove every at, name in names {
    support.in_group(village_of, at, counted) == @village_basis(measure, name)
  }

  values = village_figures.values(measure, @weights, village_of, names.size, counted)
  supports = support.by_group(@survey, village_of, names.size, counted)
  effective_counts = @effective_counts(village_of, names.size, counted)
  terms = @find_terms()
  List.filled_by(names.size, at => {
    households = supports[at].households
    (names[at], village_figures.estimate(values[at], households, effective_counts[at], terms))
  })
}

// No other village's answers change what a village gets, by a single bit.
pub proof fn Weighting.other_villages_change_nothing(self, a: Measure, b: Measure, at: Size) {
  require at < @replicates.size, measures.agree(a, b, @residents(@replicates[at].village))
  claim if @by_village(a) returns one {
    if @by_village(b) returns other { identical(one[at], other[at]) }
  }

  name = @replicates[at].village
  prove @village_basis(a, name) == @village_basis(b, name)
  village_figures.others_add_nothing(a, b, @weights, @village_basis(a, name))
}
