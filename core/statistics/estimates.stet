// What a caller gets back for a mean, a total, a ratio or a gap.

import ./printing

// The mean of answers that are each 1 or 0 is the share that said yes.
pub type Statistic = mean | total

pub type Estimate = published(Figure) | withheld(Reason)

pub data Figure {
  value: F64,
  standard_error: F64,
  // The confidence interval is the value plus or minus this.
  margin_of_error: F64,
  // The households that answered and have some weight, and the villages that they're in.
  households: Int,
  villages: Int,
  // This is false if the full sample or a replicate missed a total, which may distort the figure.
  meets_totals: Bool,
  // Whether this is a gap whose value and margin are both at most a billionth of the larger of its
  // groups' values, ignoring signs. Rounding error alone can make such a gap.
  is_negligible_gap: Bool = false,
}

// There's no margin of error if a replicate leaves none of the households with any weight, as
// happens when they're all in one village. Nor is there for a mean, if raking takes their weights
// so near to 0 that it can't be worked out. The effective count is only a reason while the full
// sample has an unexplained miss, and neither of the others is.
pub type Reason = too_few_households | no_margin_of_error | too_few_effective_households

Estimate is Shown {
  fn text(self) -> Text {
    match self {
      :published(figure) => "{figure.interval()}{printing.warning(figure.meets_totals)}"
      :withheld(:too_few_households) => "withheld: too few households"
      :withheld(:no_margin_of_error) =>
        "withheld: a replicate has none of its households, or they have almost no weight"
      :withheld(:too_few_effective_households) =>
        "withheld: some totals are unmet, and too few households carry the weight"
    }
  }
}

fn Figure.interval(self) -> Text {
  if @is_negligible_gap { return printing.negligible(@value, @margin_of_error) }
  printing.interval(@value, @margin_of_error)
}
