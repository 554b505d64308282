// Turns a sample's factors into a weight for each household.

pub type Weight = F64 where 0.0 <= it <= F64.max_value()

// Each household's cell. Two share a number, since loads limit the loop below, and the `where`
// spares it a test of every index.
pub type Membership { pub readonly cell_count: Size, pairs: List<u64> }
  where every pair in pairs { low(pair) < cell_count and high(pair) < cell_count }

inline fn low(pair: u64) -> u64 { pair & 0xffff_ffff }

inline fn high(pair: u64) -> u64 { pair >> 32 }

inline fn joined(first: u32, second: u32) -> u64 {
  claim low(result) == first and high(result) == second

  u64(first) | (u64(second) << 32)
}

pub spec fn Membership.is_of(self, cell_of: [u32]) -> Bool {
  cell_of.size <= 2 * @pairs.size
    and every household, cell in cell_of { @cell_of(household) == cell }
}

pub fn Membership.new(cell_count: Size, cell_of: [u32]) -> Membership {
  proved require every cell in cell_of { cell < cell_count }
  claim result.cell_count == cell_count and result.is_of(cell_of)

  pairs = List.filled_by(
    cell_of.size.ceil_div(2),
    at => joined(cell_of[2 * at], cell_of.get(2 * at + 1) else 0),
  )
  Membership { cell_count, pairs }
}

pub fn Membership.cell_of(self, household: Size) -> Size {
  require household < 2 * @pairs.size

  pair = @pairs[household / 2]
  Int(if household % 2 == 0 { low(pair) } else { high(pair) })
}

// Factors are looked up one at a time, and wider vectors take longer to put together.
const lanes = 4
const stride = 4 * lanes

pub simd fn scaled(start: [F64], members: Membership, factors: [F64]) -> List<Weight> {
  require start.size <= 2 * members.pairs.size, factors.size == members.cell_count

  claim terminates
  claim result.size == start.size
  claim every h, weight in result { identical(weight, start[h] * factors[members.cell_of(h)]) }

  // Storing a Weight would test each product with a branch. This makes the same test in every lane
  // at once, and panics at the end if any failed it.
  var weights = List<Weight>(), at: Size = 0, all_valid = [u64.max_value(); lanes]
  weights.reserve_exact(start.size)
  while at + stride <= start.size {
    invariant every h, weight in weights {
      all_valid != [u64.max_value(); lanes]
        or identical(weight, start[h] * factors[members.cell_of(h)])
    }

    spec was_valid = all_valid == [u64.max_value(); lanes]
    var found: [Weight; stride] = [0.0; stride]
    for row in 0..stride / lanes {
      invariant all_valid != [u64.max_value(); lanes]
        or (was_valid and every h in at..at + row * lanes {
          identical(found[h - at], start[h] * factors[members.cell_of(h)])
        })

      var factor = [0.0; lanes]
      for half in 0..lanes / 2 {
        pair = members.pairs[at / 2 + row * lanes / 2 + half]
        factor[2 * half] = factors[low(pair)]
        factor[2 * half + 1] = factors[high(pair)]
      }

      prove every k in 0..lanes {
        identical(factor[k], factors[members.cell_of(at + row * lanes + k)])
      }

      for k in 0..lanes {
        product = start[at + row * lanes + k] * factor[k]
        found[row * lanes + k] = if 0.0 <= product <= F64.max_value() { product } else { 0.0 }
        all_valid[k] &= if 0.0 <= product <= F64.max_value() { u64.max_value() } else { 0 }
      }
    }

    weights.extend(found)
    at += stride
  }

  if all_valid != [u64.max_value(); lanes] { not_a_weight() }
  for h in at..start.size {
    weights.push(Weight.of(start[h] * factors[members.cell_of(h)]) else not_a_weight())
  }

  weights
}

fn not_a_weight() -> never { panic("a weight is negative or isn't finite") }
