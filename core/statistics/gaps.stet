// The gap between two groups is one's estimate minus the other's.

import ./estimates { Estimate, Figure, Reason }
import ./evidence { Evidence, Terms }
import ./jackknife
import ./printing { billion }

// A gap is published exactly when both estimates are, and is the first minus the second. Otherwise
// it has the earliest reason that either has.
pub spec fn is_difference(gap: Estimate, first: Estimate, second: Estimate) -> Bool {
  has_too_few = either_has(:too_few_households, first, second)
  has_no_margin = either_has(:no_margin_of_error, first, second)
  match gap {
    :withheld(:too_few_households) => has_too_few
    :withheld(:no_margin_of_error) => has_no_margin and not has_too_few
    :withheld(reason) => either_has(reason, first, second) and not (has_too_few or has_no_margin)
    :published(figure) => first is :published(a)
      and second is :published(b)
      and identical(figure.value, a.value - b.value)
      and figure.is_negligible_gap == is_negligible(figure, a, b)
  }
}

fn is_negligible(gap: Figure, first: Figure, second: Figure) -> Bool {
  limit = max(first.value.abs(), second.value.abs()) / billion
  gap.value.abs() <= limit and gap.margin_of_error <= limit
}

spec fn either_has(reason: Reason, first: Estimate, second: Estimate) -> Bool {
  first == :withheld(reason) or second == :withheld(reason)
}

// Returns the gap between two groups' estimates. `evidence` has each sample's own gap.
pub fn difference(first: Estimate, second: Estimate, evidence: Evidence, terms: Terms) -> Estimate {
  require evidence.values.size >= 1
  proved require if first is :published(a) and second is :published(b) {
    identical(evidence.values[evidence.values.size - 1], a.value - b.value)
  }

  claim is_difference(result, first, second)
  claim if result is :published(figure) { jackknife.is_from(figure, evidence, terms) }

  if first is :published(a) and second is :published(b) {
    var gap = jackknife.figure_from(evidence, terms)
    gap.is_negligible_gap = is_negligible(gap, a, b)
    return :published(gap)
  }

  :withheld(reason_for_gap(first, second))
}

table reason_for_gap(first: Estimate, second: Estimate) -> Reason {
  :withheld(:too_few_households) | _                              => :too_few_households
  _                              | :withheld(:too_few_households) => :too_few_households
  :withheld(:no_margin_of_error) | _                              => :no_margin_of_error
  _                              | :withheld(:no_margin_of_error) => :no_margin_of_error
  _                              | _                              => :too_few_effective_households
}
