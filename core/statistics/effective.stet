// The effective count of some households is the square of the sum of their weights, over the sum of
// those weights' squares, to the nearest whole number. It's their number if they all weigh the
// same, and falls toward 1 as one of them takes all the weight.

import ./support { in_group }

// Each weight is first divided by the largest that's counted. That leaves the answer as it is, and
// keeps the sum of squares from coming to 0 when all the weights are tiny.
pub spec fn count_of(weights: [F64], counted: [Bool]) -> Int? {
  opaque

  largest = largest_of(weights, counted, counted.size)
  (sum, squares) = sums_of(weights, counted, largest, counted.size)
  if largest == 0.0 { 0 } else { (sum * sum / squares).round().to_int() }
}

// The largest weight that's counted, among the households before `end`.
spec fn largest_of(weights: [F64], counted: [Bool], end: Int) -> F64 {
  if not 1 <= end <= min(weights.size, counted.size) { return 0.0 }
  before = largest_of(weights, counted, end - 1)
  if counted[end - 1] and weights[end - 1] > before { weights[end - 1] } else { before }
}

// The sum of the same households' weights, and of their squares, in units of `unit`.
spec fn sums_of(weights: [F64], counted: [Bool], unit: F64, end: Int) -> (F64, F64) {
  if not 1 <= end <= min(weights.size, counted.size) { return (0.0, 0.0) }
  (sum, squares) = sums_of(weights, counted, unit, end - 1)
  scaled = weights[end - 1] / unit
  if counted[end - 1] { (sum + scaled, squares + scaled * scaled) } else { (sum, squares) }
}

pub spec fn is_below(weights: [F64], counted: [Bool], minimum: Int) -> Bool {
  count_of(weights, counted) is some(count) and count < minimum
}

// Returns each group's effective count. The three lists have an item for each household.
pub fn by_group(weights: [F64], group_of: [u32], groups: Size, counted: [Bool]) -> List<Int> {
  require weights.size == group_of.size, counted.size == group_of.size
  proved require every group in group_of { group < groups }
  claim result.size == groups
  claim every group, count in result {
    count_of(weights, in_group(group_of, group, counted)) == count
  }

  var largest = List.filled(groups, 0.0)
  for h, group in group_of {
    invariant every each, weight in largest {
      identical(weight, largest_of(weights, in_group(group_of, each, counted), h))
    }

    if counted[h] and weights[h] > largest[group] { largest[group] = weights[h] }
  }

  var sums = List.filled(groups, (0.0, 0.0))
  for h, group in group_of {
    invariant every each, pair in sums {
      identical(pair, sums_of(weights, in_group(group_of, each, counted), largest[each], h))
    }

    if not counted[h] { continue }
    (sum, squares) = sums[group]
    scaled = weights[h] / largest[group]
    sums[group] = (sum + scaled, squares + scaled * scaled)
  }

  List.filled_by(groups, group => {
    if largest[group] == 0.0 { return 0 }
    (sum, squares) = sums[group]
    (sum * sum / squares).round().to_int() else panic("an effective count isn't a number")
  })
}
