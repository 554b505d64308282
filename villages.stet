// Each village's own figure, from the full sample's weights alone.

part of raking

pub type VillageEstimate = village_figures.VillageEstimate
pub type VillageFigure = village_figures.VillageFigure

// Returns each village's own mean, total or ratio, in the order that the villages first appear. All
// of them together take about as long as one estimate. They have no margins of error, so they can't
// tell whether two villages really differ.
pub fn Weighting.by_village(self, measure: Measure) -> List<(Text, VillageEstimate)>
    fails BadAnswers | BadRatio {
  measures.check(measure, @survey)
  (names, village_of) = (@survey.villages, @survey.village_of)
  counted = @find_counted(measure)
  values = village_figures.values(measure, @weights, village_of, names.size, counted)
  supports = support.by_group(@survey, village_of, names.size, counted)
  effective_counts = @effective_counts(village_of, names.size, counted)
  terms = @find_terms()
  List.filled_by(names.size, at => {
    households = supports[at].households
    (names[at], village_figures.estimate(values[at], households, effective_counts[at], terms))
  })
}
