// A set of a batch's lanes has a bit for each.

import ./lanes { Row, is_met, width }

pub const all: u32 = (1 << width) - 1

pub spec fn has_lane(set: u32, lane: Int) -> Bool {
  opaque

  claim set != 0 or not result

  0 <= lane < width and ((set >> lane) & 1) == 1
}

pub inline fn without(set: u32, others: u32) -> u32 {
  claim every lane in 0..width {
    has_lane(result, lane) == (has_lane(set, lane) and not has_lane(others, lane))
  }

  claim others != 0 or result == set

  set & ~others
}

pub inline fn count_one_more(edit counts: [Int; width], set: u32) {
  proved require every lane in 0..width { counts[lane] < Int.max_value() }
  claim every lane in 0..width {
    counts[lane] == (old counts)[lane] + Int(has_lane(set, lane))
  }

  for lane in 0..width { counts[lane] += Int((set >> lane) & 1) }
}

// Returns those of the lanes whose sum meets the total.
pub inline fn meeting(among: u32, sum: Row, total: F64, tolerance: F64) -> u32 {
  claim every lane in 0..width {
    has_lane(result, lane) == (has_lane(among, lane) and is_met(sum[lane], total, tolerance))
  }

  var found: u32 = 0
  for lane in 0..width {
    invariant every each in 0..width {
      has_lane(found, each) == (each < lane and is_met(sum[each], total, tolerance))
    }

    proof adds_one_lane(found, lane)
    found |= if is_met(sum[lane], total, tolerance) { u32(1) << lane } else { 0 }
  }

  among & found
}

proof fn adds_one_lane(set: u32, lane: Int) {
  require 0 <= lane < width
  claim every each in 0..width {
    has_lane(set | (u32(1) << lane), each) == (has_lane(set, each) or each == lane)
  }
}
