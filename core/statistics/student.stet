// Student's t distribution, which widens a margin of error that rests on few villages.

import math { pi }
import ../definitions/series
import ../plain
import ../speed/lanes { Row, add, times, width }

pub type Confidence = F64 where 0.0 < it < 1.0

// Returns how many standard errors a margin of error spans on each side of its estimate.
pub fn critical_value(confidence: Confidence, degrees_of_freedom: Int) -> F64 {
  require degrees_of_freedom >= 1
  claim same as plain.critical_value
  claim terminates
  claim never panics

  // This bisects the angle of t, since that has an upper bound and t doesn't. Each round guesses
  // which way its next few steps will go, tries them all at once, and keeps them up to the first
  // wrong guess.
  var low = Point { angle: 0.0, coverage: 0.0 }, high = Point { angle: pi / 2.0, coverage: 1.0 }
  var steps = 0, guess = 2.0 / F64(degrees_of_freedom).sqrt()
  for _round in 0..60 {
    invariant _round <= steps <= 60
    invariant 0.0 <= low.angle <= 2.0, 0.0 <= high.angle <= 2.0
    invariant identical(low.angle, plain.critical_value.after(steps).low)
    invariant identical(high.angle, plain.critical_value.after(steps).high)

    if steps == 60 { break }
    spec before = steps
    angles = path_toward(guess, low.angle, high.angle)
    for lane, coverage in coverages(angles, degrees_of_freedom) {
      invariant steps == before + lane, steps <= 60
      invariant 0.0 <= low.angle <= 2.0, 0.0 <= high.angle <= 2.0
      invariant identical(low.angle, plain.critical_value.after(steps).low)
      invariant identical(high.angle, plain.critical_value.after(steps).high)
      invariant lane > 0 or identical(angles[0], (low.angle + high.angle) / 2.0)

      point = Point { angle: angles[lane], coverage }
      if steps == 60 or point.angle.bits() != ((low.angle + high.angle) / 2.0).bits() { break }
      proof stays_in_range(low.angle, high.angle, point.angle)
      if coverage < confidence { low = point } else { high = point }
      steps += 1
    }

    share = (confidence - low.coverage) / (high.coverage - low.coverage)
    guess = low.angle + share * (high.angle - low.angle)
  }

  F64(degrees_of_freedom).sqrt() * high.angle.tan()
}

// So the first guess of each round is never wrong, and each takes a step.
proof fn stays_in_range(low: F64, high: F64, middle: F64) {
  require 0.0 <= low <= 2.0, 0.0 <= high <= 2.0, middle == (low + high) / 2.0
  claim 0.0 <= middle <= 2.0
}

data Point { angle: F64, coverage: F64 }

// Returns the angles that a bisection would try next, if its answer were the guess.
fn path_toward(guess: F64, start: F64, end: F64) -> Row {
  claim identical(result[0], (start + end) / 2.0)

  var low = start, high = end, angles = [0.0; width]
  for edit middle in angles {
    middle = (low + high) / 2.0
    if middle < guess { low = middle } else { high = middle }
  }

  angles
}

// Returns each chance of a value from -t to t, where tan(angle) = t / sqrt(degrees_of_freedom). The
// series is exact. It's 26.7.3 and 26.7.4 in Abramowitz and Stegun's handbook.
simd fn coverages(angles: Row, degrees_of_freedom: Int) -> Row {
  require degrees_of_freedom >= 1
  claim every lane in 0..width {
    identical(result[lane], series.coverage(angles[lane], degrees_of_freedom))
  }

  is_odd = degrees_of_freedom % 2 == 1
  sums = series_sums(in_each_lane(angles, angle => angle.cos()), degrees_of_freedom)
  var found = [0.0; width]
  for lane in 0..width {
    found[lane] = coverage_from(angles[lane], sums[lane], is_odd)
  }

  found
}

inline fn coverage_from(angle: F64, sum: F64, is_odd: Bool) -> F64 {
  claim identical(result, series.finished(angle, sum, is_odd))

  if is_odd { (angle + angle.sin() * sum) * 2.0 / pi } else { angle.sin() * sum }
}

inline fn series_sums(cosines: Row, degrees_of_freedom: Int) -> Row {
  require degrees_of_freedom >= 1
  claim every lane in 0..width {
    identical(result[lane], series.sum(cosines[lane], degrees_of_freedom))
  }

  first = degrees_of_freedom % 2
  squares = times(cosines, cosines)
  var sums = [0.0; width], terms = if first == 1 { copy cosines } else { [1.0; width] }
  for number in 0..degrees_of_freedom / 2 {
    invariant every lane in 0..width {
      identical(sums[lane], series.sum(cosines[lane], first + 2 * number))
        and identical(terms[lane], series.term(cosines[lane], first + 2 * number))
    }

    add(edit sums, terms)
    (above, below) = (F64(first + 2 * number + 1), F64(first + 2 * number + 2))
    for lane in 0..width { terms[lane] *= squares[lane] * above / below }
  }

  sums
}

inline fn in_each_lane(row: Row, apply: fn(F64) -> F64) -> Row {
  claim every lane in 0..width { identical(result[lane], apply(row[lane])) }

  var found = [0.0; width]
  for lane in 0..width { found[lane] = apply(row[lane]) }
  found
}
