// Estimates for the groups of households that share a label, which may cut across the cells.

part of raking

pub type Measure = measures.Measure
pub type BadLabels = labeling.BadLabels
pub type BadGap = labeling.BadGap

// Returns an estimate for each label, in the order that they first appear. Each is what it would be
// if no other household had answered, and takes about as long. A household whose label is none is
// in no group.
pub fn Weighting.breakdown(self, labels: [Text?], measure: Measure) -> List<(Text, Estimate)>
    fails BadAnswers | BadRatio | BadLabels {
  claim succeeds == @accepts(labels, measure)
  claim if succeeds {
    in_order = labeling.names_in(labels, labels.size)
    result.size == in_order.size and every at, (name, _) in result { name == in_order[at] }
  }

  claim if succeeds {
    every (name, estimate) in result {
      if @estimate_group(labels, name, measure) returns own { identical(estimate, own) }
    }
  }

  claim if succeeds {
    every (name, estimate) in result {
      @rests_on_enough(estimate, @group_basis(measure, labeling.members(labels, name)))
    }
  }

  labeling.check_count(labels, @weights.size)
  measures.check(measure, @weights.size)
  Labeling { names, number_of } = Labeling.new(labels)
  counted = @find_counted(measure)
  supports = support.by_group(@survey, number_of, names.size + 1, counted)
  prove every at, name in names {
    support.in_group(number_of, at + 1, counted)
      == @group_basis(measure, labeling.members(labels, name))
  }

  parallel.filled_by(names.size, at => {
    (names[at], @estimate_unless_thin(labels, names[at], measure, supports[at + 1]))
  })
}

// There may be a label for every village or household, and those aren't worth a tally each.
fn Weighting.estimate_unless_thin(
  self,
  labels: [Text?],
  name: Str,
  measure: Measure,
  own_support: Support,
) -> Estimate {
  spec basis = @group_basis(measure, labeling.members(labels, name))

  proved require @accepts(labels, measure) and own_support.is_of(@survey, basis)
  claim if @estimate_group(labels, name, measure) returns own { identical(result, own) }
  claim @rests_on_enough(result, basis)

  if withholding.shortfall(own_support, @options.minimum_households) is some(reason) {
    return :withheld(reason)
  }

  @estimate_group(labels, name, measure)
}

fn Weighting.estimate_group(self, labels: [Text?], name: Str, measure: Measure) -> Estimate {
  proved require @accepts(labels, measure)
  claim @gives_group(result, measure, labeling.members(labels, name))

  withholding.estimate(@gather_group(labels, name, measure), @find_terms())
}

// Estimates the first group's measure minus the second's. Each replicate has a gap of its own, so
// the margin of error allows for the villages that the two groups share.
pub fn Weighting.gap(self, labels: [Text?], first: Str, second: Str, measure: Measure) -> Estimate
    fails BadAnswers | BadRatio | BadLabels | BadGap {
  claim succeeds
    == (@accepts(labels, measure)
      and first != second
      and (any label in labels { label == first })
      and any label in labels { label == second })
  claim if succeeds {
    if @estimate_group(labels, first, measure) returns one {
      if @estimate_group(labels, second, measure) returns other {
        gaps.is_difference(result, one, other)
      }
    }
  }

  claim if succeeds and result is :published(figure) {
    @gives_gap(figure, labels, first, second, measure)
  }

  labeling.check_count(labels, @weights.size)
  labeling.check_pair(labels, first, second)
  measures.check(measure, @weights.size)

  (a, b) = (@gather_group(labels, first, measure), @gather_group(labels, second, measure))
  evidence = Evidence {
    values: List.filled_by(a.values.size, sample => a.values[sample] - b.values[sample]),
    backing: Backing {
      support: @support_of_both(labels, first, second, measure),
      effective_households: none,  // Each group is held to its own.
      degrees_of_freedom: min(a.backing.degrees_of_freedom, b.backing.degrees_of_freedom),
    },
  }

  prove are_differences(evidence.values, a.values, b.values)
  terms = @find_terms()
  gaps.difference(withholding.estimate(a, terms), withholding.estimate(b, terms), evidence, terms)
}

fn Weighting.support_of_both(
  self,
  labels: [Text?],
  first: Str,
  second: Str,
  measure: Measure,
) -> Support {
  spec basis = @group_basis(measure, labeling.in_either(labels, first, second))

  proved require @accepts(labels, measure)
  claim result.is_of(@survey, basis)

  is_in_either = labels.map(label => u32(label == first or label == second))
  counted = @find_counted(measure)
  prove support.in_group(is_in_either, 1, counted) == basis
  support.by_group(@survey, is_in_either, 2, counted)[1]
}

// Returns whether each household would count toward the minimum of a group that it's in.
fn Weighting.find_counted(self, measure: Measure) -> List<Bool> {
  proved require measures.is_valid(measure, @weights.size)
  claim result.size == @weights.size
    and every h, is_in in result { is_in == @is_counted(measure, h) }

  answered = measures.find_answered(measure, @weights.size)
  List.filled_by(answered.size, h => answered[h] and @weights[h] > 0.0)
}

fn Weighting.gather_group(self, labels: [Text?], name: Str, measure: Measure) -> Evidence {
  proved require @accepts(labels, measure)
  claim @is_group_evidence(result, measure, labeling.members(labels, name))
  claim @is_backing(result.backing, @group_basis(measure, labeling.members(labels, name)))
  claim result.values.size == @replicates.size + 1

  members = labeling.find_members(labels, name)
  found = match measure {
    :mean(answers) => @gather(:mean, measures.keep(answers, members), none)
    :total(answers) => @gather(:total, measures.keep(answers, members), none)
    :ratio(numerators, denominators) =>
      @gather_ratios(measures.keep(numerators, members), denominators, none)
  }

  found.evidence(0)
}
