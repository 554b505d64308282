// Decides whether an estimate is published or withheld.

import ./estimates { Estimate, Reason }
import ./evidence { Backing, Evidence, Terms }
import ./jackknife
import ./support { Support }

// An estimate is withheld only for a reason that's true, and is otherwise the jackknife's.
pub spec fn is_right(estimate: Estimate, evidence: Evidence, terms: Terms) -> Bool {
  Backing { support, effective_households, .. } = evidence.backing
  has_enough = support.households >= terms.minimum_households
  has_margin = support.villages >= 2 and every value in evidence.values { not value.is_nan() }
  is_uneven = effective_households is some(count) and count < terms.minimum_households
  match estimate {
    :withheld(:too_few_households) => not has_enough
    :withheld(:no_margin_of_error) => has_enough and not has_margin
    :withheld(:too_few_effective_households) => has_enough and has_margin and is_uneven
    :published(figure) => has_enough
      and has_margin
      and not is_uneven
      and not figure.is_negligible_gap
      and jackknife.is_from(figure, evidence, terms)
  }
}

pub fn estimate(evidence: Evidence, terms: Terms) -> Estimate {
  require evidence.values.size >= 1
  claim is_right(result, evidence, terms)

  minimum = terms.minimum_households
  if shortfall(evidence.backing.support, minimum) is some(reason) { return :withheld(reason) }
  if evidence.values.any(value => value.is_nan()) { return :withheld(:no_margin_of_error) }
  if evidence.backing.effective_households is some(count) and count < minimum {
    return :withheld(:too_few_effective_households)
  }

  :published(jackknife.figure_from(evidence, terms))
}

// Returns the reason to withhold an estimate, if its counts alone give one.
pub fn shortfall(support: Support, minimum_households: Int) -> Reason? {
  if support.households < minimum_households { return :too_few_households }
  if support.villages < 2 { :no_margin_of_error } else { none }
}
