// Writes a figure's numbers with as many decimal places as are worth showing.

// Up to one part in a billion of a value is taken for rounding error. Dividing by the first of
// these can round differently from multiplying by the second, so neither can replace the other.
pub const billion = 1e9
const billionth = 1.0 / billion

pub fn warning(meets_totals: Bool) -> Str {
  if meets_totals { "" } else { " (some totals are unmet)" }
}

// Shows two digits of the margin. A margin that's only rounding error has no digits worth showing,
// so then it's two of the value's.
pub fn interval(value: F64, margin: F64) -> Text {
  is_rounding_error = margin <= billionth * value.abs()
  to_show = if is_rounding_error { value.abs() } else { margin }
  "{written(value, to_show)} ± {written(margin, to_show)}"
}

// In a negligible gap, neither number has any digits worth showing.
pub fn negligible(value: F64, margin: F64) -> Text {
  "{three_places(value)} ± {three_places(margin)}"
}

fn three_places(number: F64) -> Text {
  text = number.to_fixed(3)
  if text == "-0.000" { "0.000" } else { text }
}

// Has three decimal places, or more if it takes more to show two digits of `to_show`.
pub fn written(number: F64, to_show: F64) -> Text {
  for places in 3..=12 {
    if to_show == 0.0 or to_show * 10.0.powi(places) >= 10.0 { return number.to_fixed(places) }
  }

  "{number}"  // This is small enough to need an exponent.
}
