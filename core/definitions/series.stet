// The series for Student's t, as a definition for proofs. Both student.stet and plain.stet are
// proved to follow it, rounding and all.

import math { pi }

pub spec fn coverage(angle: F64, degrees_of_freedom: Int) -> F64 {
  require degrees_of_freedom <= Int.max_value()

  finished(angle, sum(angle.cos(), degrees_of_freedom), degrees_of_freedom % 2 == 1)
}

pub spec fn finished(angle: F64, total: F64, is_odd: Bool) -> F64 {
  opaque

  scaled = angle.sin() * total
  if is_odd { (angle + scaled) * 2.0 / pi } else { scaled }
}

// The sum of the terms that come before the one with this power of the cosine.
pub spec fn sum(cosine: F64, power: Int) -> F64 {
  require power <= Int.max_value()

  if power <= 1 { return 0.0 }
  sum(cosine, power - 2) + term(cosine, power - 2)
}

pub spec fn term(cosine: F64, power: Int) -> F64 {
  require power <= Int.max_value()

  if power <= 1 {
    return if power == 1 { cosine } else { 1.0 }
  }

  term(cosine, power - 2) * (cosine * cosine * F64(power - 1) / F64(power))
}
