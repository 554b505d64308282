// Student's t distribution, which widens a margin of error that rests on few villages.

import math { pi }

pub type Confidence = F64 where 0.0 < it < 1.0

// Returns how many standard errors a margin of error spans on each side of its estimate.
pub fn critical_value(confidence: Confidence, degrees_of_freedom: Int) -> F64 {
  require degrees_of_freedom >= 1

  // This searches for the angle of t, since that has an upper bound and t doesn't.
  var low = 0.0, high = pi / 2.0
  for _ in 0..60 {
    middle = (low + high) / 2.0
    if coverage(middle, degrees_of_freedom) < confidence { low = middle } else { high = middle }
  }

  F64(degrees_of_freedom).sqrt() * high.tan()
}

// Returns the chance of a value from -t to t, where tan(angle) = t / sqrt(degrees_of_freedom). The
// series is exact. It's 26.7.3 and 26.7.4 in Abramowitz and Stegun's handbook.
fn coverage(angle: F64, degrees_of_freedom: Int) -> F64 {
  is_odd = degrees_of_freedom % 2 == 1
  cosine = angle.cos()
  var sum = 0.0, term = if is_odd { cosine } else { 1.0 }
  for power in Int(is_odd)..degrees_of_freedom - 1 by 2 {
    sum += term
    term *= cosine * cosine * F64(power + 1) / F64(power + 2)
  }

  if is_odd { (angle + angle.sin() * sum) * 2.0 / pi } else { angle.sin() * sum }
}
