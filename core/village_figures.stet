// A village's own figure. Its replicate leaves out all of its households, so it has no margin of
// error, and its type has no field that could be read as one.

import ./jackknife { Estimate, Reason }

pub type VillageEstimate = published(VillageFigure) | withheld(Reason)

pub data VillageFigure {
  value: F64,
  // The village's households that answered and have some weight.
  households: Int,
  // This is false if the full sample or a replicate missed a total.
  meets_totals: Bool,
}

VillageEstimate is Shown {
  fn text(self) -> Text {
    match self {
      :published(figure) => {
        value = jackknife.written(figure.value, figure.value.abs())
        "{value} (no margin of error){jackknife.warning(figure.meets_totals)}"
      }
      :withheld(reason) => "{Estimate.withheld(reason)}"
    }
  }
}
