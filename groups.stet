// Estimates for the groups of households that share a label, which may cut across the cells.

part of raking

pub type Measure = measures.Measure
pub type BadLabels = labeling.BadLabels
pub type BadGap = labeling.BadGap

// Returns an estimate for each label, in the order that they first appear. Each is what it would be
// if no other household had answered, and takes about as long. A household whose label is none is
// in no group.
pub fn Weighting.breakdown(self, labels: [Text?], measure: Measure) -> List<(Text, Estimate)>
    fails BadAnswers | BadRatio | BadLabels {
  labeling.check_count(labels, @weights.size)
  measures.check(measure, @survey)
  Labeling { names, number_of } = Labeling.new(labels)
  supports = support.by_group(@survey, number_of, names.size + 1, @find_counted(measure))

  parallel.filled_by(names.size, at => {
    // There may be a label for every village or household, and those aren't worth a tally each.
    estimate: Estimate = match jackknife.shortfall(supports[at + 1], @options.minimum_households) {
      some(reason) => :withheld(reason)
      none => @judge(@gather_group(labels, names[at], measure))
    }

    (names[at], estimate)
  })
}

// Estimates the first group's measure minus the second's. Each replicate has a gap of its own, so
// the margin of error allows for the villages that the two groups share.
pub fn Weighting.gap(self, labels: [Text?], first: Str, second: Str, measure: Measure) -> Estimate
    fails BadAnswers | BadRatio | BadLabels | BadGap {
  labeling.check_count(labels, @weights.size)
  labeling.check_pair(labels, first, second)
  measures.check(measure, @survey)

  (a, b) = (@gather_group(labels, first, measure), @gather_group(labels, second, measure))
  gaps = List.filled_by(a.values.size, sample => a.values[sample] - b.values[sample])
  both = @support_of_both(labels, first, second, measure)
  jackknife.difference(@judge(a), @judge(b), gaps, both, @find_terms())
}

fn Weighting.support_of_both(
  self,
  labels: [Text?],
  first: Str,
  second: Str,
  measure: Measure,
) -> Support {
  is_in_either = labels.map(label => u32(label == first or label == second))
  support.by_group(@survey, is_in_either, 2, @find_counted(measure))[1]
}

// Returns whether each household would count toward the minimum of a group that it's in.
fn Weighting.find_counted(self, measure: Measure) -> List<Bool> {
  answered = measures.find_answered(measure)
  List.filled_by(answered.size, h => answered[h] and @weights[h] > 0.0)
}

fn Weighting.gather_group(self, labels: [Text?], name: Str, measure: Measure) -> Evidence {
  members = labeling.find_members(labels, name)
  of_household = List<u32>.filled(@weights.size, 0)
  everyone = Groups { count: 1, of_household, variable: none }
  found = match measure {
    :mean(answers) => @gather(:mean, measures.keep(answers, members), everyone)
    :total(answers) => @gather(:total, measures.keep(answers, members), everyone)
    :ratio(numerators, denominators) =>
      @gather_ratios(measures.keep(numerators, members), denominators, everyone)
  }

  found[0]
}
