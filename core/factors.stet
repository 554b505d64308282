// Keeps a batch's factors exactly, in little more than a byte each.
//
// A cell's *factor* is what raking multiplied its households' weights by. But for rounding, it's
// the product of all the ratios that its categories were scaled by. So it's stored as a product for
// its mix, one for its run, and an *error*: how far it is from what those two come to.

import ./blocks { block_size }
import ./cells { Cells }
import ./lanes { Row, times, width }
import ./places { Places }

pub type Factors = packed(Packed) | whole(List<Row>)

// Each lane has a byte for each cell of a block, with the first cell's lowest.
type Errors = [u32; width]

pub data Packed {
  by_mix: List<Row>,
  by_run: List<Row>,
  errors: List<Errors>,
  // No factor is small enough to take even the smallest starting weight, 1e-50, to 0.
  keeps_every_weight: Bool,
}

pub inline fn Packed.fits(self, places: Places) -> Bool {
  @by_mix.size == places.mixes.size
    and @by_run.size == places.runs.size
    and @errors.size == places.of_block.size
}

// `products` has the product of each category's ratios, for each variable. A cell that had no
// weight to scale is given as not a number, and comes back as any factor from 0 to
// `largest_filler`.
pub fn Factors.new(cells: Cells, take factors: List<Row>, products: [List<Row>]) -> Factors {
  if cells.places is some(places) and pack(cells, places, factors, products) is some(packed) {
    return :packed(packed)
  }

  for edit row in factors {
    for edit factor in row {
      factor = if factor.is_nan() { 0.0 } else { factor }
    }
  }

  :whole(factors)
}

// The households that are left out of such a cell are scaled before they're set to 0, and that
// mustn't overflow.
const largest_filler = 1e200

// Returns none if an error doesn't fit, as when a product overflows.
simd fn pack(cells: Cells, places: Places, factors: [Row], products: [List<Row>]) -> Packed? {
  mixed = places.mixed_variables
  by_mix = multiply_out(1.0, places.mixes, cells.category_of[..mixed], products[..mixed])
  by_run =
    multiply_out(1.0 - 384.0 * step, places.runs, cells.category_of[mixed..], products[mixed..])
  var errors = List.filled(places.of_block.size, [u32(0); width]), wrong = [u64(0); width]
  for at, edit block in errors {
    place = places.of_block[at]
    var bytes = [u64(0); width]
    for cell in 0..block_size {
      guess = times(by_mix[place.mixes[cell]], by_run[place.run])
      factor = factors[at * block_size + cell]
      for lane in 0..width {
        error = nearest_error(guess[lane], factor[lane])
        bytes[lane] |= error << (8 * cell)
        wrong[lane] |= mismatch(corrected(guess[lane], error, 0), factor[lane])
      }
    }

    for lane in 0..width { block[lane] = u32.wrap(bytes[lane]) }
  }

  if wrong.any(bits => bits != 0) { return none }
  Packed {
    keeps_every_weight: are_all_large(by_mix) and are_all_large(by_run),
    by_mix,
    by_run,
    errors,
  }
}

inline fn are_all_large(rows: [Row]) -> Bool {
  var small = [u64(0); width]
  for row in rows {
    for lane in 0..width {
      small[lane] |= if row[lane] >= 1e-100 { 0 } else { 1 }
    }
  }

  small == [0; width]
}

inline fn multiply_out(
  start: F64,
  cells: [u32],
  category_of: [List<u32>],
  products: [List<Row>],
) -> List<Row> {
  var rows = List.filled(cells.size, [start; width])
  for variable, categories in category_of {
    for at, edit row in rows { row = times(row, products[variable][categories[cells[at]]]) }
  }

  rows
}

// Adding this fraction of a number to it never skips a float.
const step = F64.epsilon() / 2.0

// Adds 256 steps to a guess, and one more for each that its error has. A guess is made 384 steps
// too small, so that's from 128 down to 127 up. Writing the byte into a float's fraction takes
// fewer instructions than adding it to the guess's bits.
inline fn corrected(guess: F64, errors: u64, cell: Size) -> F64 {
  require cell < block_size

  fraction = (errors <<% (44 - 8 * cell)) & (0xff << 44)
  guess.mul_add(F64.from_bits((256.0 * step).bits() | fraction), guess)
}

// The floats from a half to 1 are one step apart, so adding 0.75 leaves the steps in the low bits.
inline fn nearest_error(guess: F64, factor: F64) -> u64 {
  ((factor - guess) / guess + 0.75).bits() & 0xff
}

// This is 0 if `unpacked` can stand for the factor. Bits tell 0 from -0.
inline fn mismatch(unpacked: F64, factor: F64) -> u64 {
  bits = unpacked.bits()
  if not factor.is_nan() {
    bits ^ factor.bits()
  } else if bits <= largest_filler.bits() {
    0
  } else {
    1
  }
}

// Returns a cell's factor in each lane. It prefetches for a caller that asks for them in order.
pub inline fn Packed.row(self, places: Places, block: Size, cell: Size) -> Row {
  if cell == 0 {
    @errors.prefetch(block + 128)
    @by_run.prefetch(Int(places.of_block[block].run) + 24)
  }

  var row = times(@by_mix[places.of_block[block].mixes[cell]], @by_run[places.of_block[block].run])
  for lane in 0..width { row[lane] = corrected(row[lane], @errors[block][lane], cell) }
  row
}

// Returns each cell's factor in one lane.
pub fn Factors.lane(self, cells: Cells, lane: Size) -> List<F64> {
  match self {
    :packed(packed) => packed.lane(cells.packing(), lane)
    :whole(rows) => rows.map(row => row[lane])
  }
}

simd fn Packed.lane(self, places: Places, lane: Size) -> List<F64> {
  require lane < width, @fits(places)

  by_mix = @by_mix.map(row => row[lane])
  var factors = List.filled(@errors.size * block_size, 0.0)
  for at, place in places.of_block {
    run = @by_run[place.run][lane]
    errors = [@errors[at][lane]; block_size]
    var row = [0.0; block_size]
    for cell in 0..block_size { row[cell] = by_mix[place.mixes[cell]] }
    for cell in 0..block_size { row[cell] = corrected(row[cell] * run, errors[cell], cell) }
    for cell in 0..block_size { factors[at * block_size + cell] = row[cell] }
  }

  factors
}
