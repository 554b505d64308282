// Keeps a batch's factors exactly, in little more than a byte each.
//
// A cell's *factor* is what raking multiplied its households' weights by. But for rounding, it's
// the product of all the ratios that its categories were scaled by. So it's stored as a product for
// its mix, one for its run, and an *error*: how far it is from what those two come to.

import ./blocks { block_size }
import ./cells { Cells }
import ./lanes { Row, times, width }
import ./places { Place, Places }

pub type Factors = packed(Packed) | whole(List<Row>)

// Each lane has a byte for each cell of a block, with the first cell's lowest.
type Errors = [u32; width]

pub data Packed {
  by_mix: List<Row>,
  by_run: List<Row>,
  errors: List<Errors>,
  // No factor is small enough to take even the smallest starting weight, 1e-50, to 0.
  keeps_every_weight: Bool,
}

pub inline fn Packed.fits(self, places: Places) -> Bool {
  @by_mix.size == places.mixes.size
    and @by_run.size == places.runs.size
    and @errors.size == places.of_block.size
}

pub spec fn Factors.fit(self, cells: Cells) -> Bool {
  match self {
    :packed(packed) => cells.places is some(places) and packed.fits(places)
    :whole(rows) => rows.size == cells.size()
  }
}

// The factor that's kept for a cell in one lane.
pub spec fn Factors.at(self, cells: Cells, cell: Int, lane: Int) -> F64 {
  if not (@fit(cells) and 0 <= cell < cells.size() and 0 <= lane < width) { return 0.0 }
  match self {
    :packed(packed) => if cells.places is some(places) {
      packed.at(places, cell, lane)
    } else {
      0.0
    }
    :whole(rows) => rows[cell][lane]
  }
}

pub spec fn Packed.at(self, places: Places, cell: Int, lane: Int) -> F64 {
  opaque

  (block, k) = (cell / block_size, cell % block_size)
  if not (@fits(places) and 0 <= cell and block < @errors.size and 0 <= lane < width) { return 0.0 }
  place = places.of_block[block]
  unpacked(
    @by_mix[place.mixes[k]][lane] * @by_run[place.run][lane],
    byte_of(@errors[block][lane], k),
  )
}

spec fn byte_of(errors: u64, cell: Int) -> u64 {
  if 0 <= cell < block_size { (errors >> (8 * cell)) & 0xff } else { 0 }
}

spec fn unpacked(guess: F64, error: u64) -> F64 {
  opaque

  guess.mul_add(F64.from_bits((256.0 * step).bits() | (error <<% 44)), guess)
}

// What's kept is the factor itself, unless its cell had no weight to scale.
pub spec fn stands_for(kept: F64, factor: F64) -> Bool {
  opaque

  if factor.is_nan() { kept.bits() <= largest_filler.bits() } else { identical(kept, factor) }
}

// `products` has the product of each category's ratios, for each variable. A cell that had no
// weight to scale is given as not a number, and comes back as any factor from 0 to
// `largest_filler`.
pub fn Factors.new(cells: Cells, take factors: List<Row>, products: [List<Row>]) -> Factors {
  proved require factors.size == cells.size() and are_for(products, cells.category_of)
  claim result.fit(cells)
  claim every cell, row in old factors {
    every lane in 0..width { stands_for(result.at(cells, cell, lane), row[lane]) }
  }

  if cells.places is some(places) and pack(cells, places, factors, products) is some(packed) {
    return :packed(packed)
  }

  for edit row in factors { row = filled_in(row) }

  :whole(factors)
}

inline fn filled_in(row: Row) -> Row {
  claim every lane in 0..width { stands_for(result[lane], row[lane]) }

  var kept = row
  for lane in 0..width {
    kept[lane] = if row[lane].is_nan() { 0.0 } else { row[lane] }
  }

  kept
}

// The households that are left out of such a cell are scaled before they're set to 0, and that
// mustn't overflow.
const largest_filler = 1e200

// Returns none if an error doesn't fit, as when a product overflows.
simd fn pack(cells: Cells, places: Places, factors: [Row], products: [List<Row>]) -> Packed? {
  proved require factors.size == cells.size() and are_for(products, cells.category_of)
  proved require places.fit(cells.category_of.size, cells.size())
  claim if result is some(packed) {
    packed.fits(places) and every cell, row in factors {
      every lane in 0..width { stands_for(packed.at(places, cell, lane), row[lane]) }
    }
  }

  mixed = places.mixed_variables
  by_mix = multiply_out(1.0, places.mixes, cells.category_of[..mixed], products[..mixed])
  by_run =
    multiply_out(1.0 - 384.0 * step, places.runs, cells.category_of[mixed..], products[mixed..])
  var errors = List.filled(places.of_block.size, [u32(0); width]), wrong = [u64(0); width]
  for at, edit block in errors {
    invariant wrong != [0; width] or every done in 0..at {
      has_block(errors[done], by_mix, by_run, places.of_block[done], factors, done)
    }

    block = pack_block(edit wrong, by_mix, by_run, places.of_block[at], factors, at)
  }

  if wrong != [0; width] { return none }
  packed = Packed {
    keeps_every_weight: are_all_large(by_mix) and are_all_large(by_run),
    by_mix,
    by_run,
    errors,
  }

  prove every cell, row in factors {
    every lane in 0..width { stands_for(packed.at(places, cell, lane), row[lane]) }
  } by {
    at = cell / block_size
    unfold has_block(
      packed.errors[at],
      packed.by_mix,
      packed.by_run,
      places.of_block[at],
      factors,
      at,
    )
    unfold packed.at(places, cell, lane)
  }

  packed
}

spec fn has_block(
  errors: Errors,
  by_mix: [Row],
  by_run: [Row],
  place: Place,
  factors: [Row],
  at: Int,
) -> Bool {
  opaque

  is_in_range(by_mix, by_run, place, factors, at) and every cell in 0..block_size {
    every lane in 0..width {
      guess = by_mix[place.mixes[cell]][lane] * by_run[place.run][lane]
      stands_for(
        unpacked(guess, byte_of(errors[lane], cell)),
        factors[at * block_size + cell][lane],
      )
    }
  }
}

spec fn is_in_range(by_mix: [Row], by_run: [Row], place: Place, factors: [Row], at: Int) -> Bool {
  0 <= at
    and (at + 1) * block_size <= factors.size
    and place.run < by_run.size
    and every mix in place.mixes { mix < by_mix.size }
}

// It marks a lane as `wrong` if one of its factors wouldn't come back.
inline fn pack_block(
  edit wrong: [u64; width],
  by_mix: [Row],
  by_run: [Row],
  place: Place,
  factors: [Row],
  at: Size,
) -> Errors {
  proved require is_in_range(by_mix, by_run, place, factors, at)
  claim wrong != [0; width]
    or (old wrong == [0; width] and has_block(result, by_mix, by_run, place, factors, at))

  var bytes = [u64(0); width], errors = [u32(0); width]
  for cell in 0..block_size {
    invariant every lane in 0..width {
      (wrong[lane] != 0 or (old wrong)[lane] == 0) and every k in 0..block_size {
        guess = by_mix[place.mixes[k]][lane] * by_run[place.run][lane]
        if k >= cell {
          byte_of(bytes[lane], k) == 0
        } else {
          wrong[lane] != 0
            or stands_for(
              unpacked(guess, byte_of(bytes[lane], k)),
              factors[at * block_size + k][lane],
            )
        }
      }
    }

    guess = times(by_mix[place.mixes[cell]], by_run[place.run])
    pack_cell(edit bytes, edit wrong, guess, factors[at * block_size + cell], cell)
  }

  for lane in 0..width {
    invariant every done in 0..lane {
      every k in 0..block_size { byte_of(errors[done], k) == byte_of(bytes[done], k) }
    }

    errors[lane] = u32.wrap(bytes[lane])
  }

  errors
}

inline fn pack_cell(
  edit bytes: [u64; width],
  edit wrong: [u64; width],
  guess: Row,
  factor: Row,
  cell: Size,
) {
  require cell < block_size
  proved require every lane in 0..width { byte_of(bytes[lane], cell) == 0 }
  claim every lane in 0..width {
    differs_only_at(bytes[lane], (old bytes)[lane], cell)
      and (wrong[lane] != 0
        or ((old wrong)[lane] == 0
          and stands_for(unpacked(guess[lane], byte_of(bytes[lane], cell)), factor[lane])))
  }

  for lane in 0..width {
    error = nearest_error(guess[lane], factor[lane])
    bytes[lane] = with_byte(bytes[lane], cell, error)
    wrong[lane] |= mismatch(corrected(guess[lane], error, 0), factor[lane])
  }
}

spec fn differs_only_at(a: u64, b: u64, cell: Int) -> Bool {
  every k in 0..block_size { k == cell or byte_of(a, k) == byte_of(b, k) }
}

inline fn with_byte(bytes: u64, cell: Size, byte: u64) -> u64 {
  require cell < block_size, byte <= 0xff
  proved require byte_of(bytes, cell) == 0
  claim byte_of(result, cell) == byte_of(byte, 0) and differs_only_at(result, bytes, cell)

  bytes | (byte << (8 * cell))
}

inline fn are_all_large(rows: [Row]) -> Bool {
  var small = [u64(0); width]
  for row in rows {
    for lane in 0..width {
      small[lane] |= if row[lane] >= 1e-100 { 0 } else { 1 }
    }
  }

  small == [0; width]
}

// There's a row for each category that a cell is in.
pub spec fn are_for(products: [List<Row>], category_of: [List<u32>]) -> Bool {
  products.size == category_of.size and every at, categories in category_of {
    every category in categories { category < products[at].size }
  }
}

inline fn multiply_out(
  start: F64,
  cells: [u32],
  category_of: [List<u32>],
  products: [List<Row>],
) -> List<Row> {
  proved require are_for(products, category_of)
  proved require every categories in category_of {
    every cell in cells { cell < categories.size }
  }

  claim result.size == cells.size

  var rows = List.filled(cells.size, [start; width])
  for variable, categories in category_of {
    for at, edit row in rows { row = times(row, products[variable][categories[cells[at]]]) }
  }

  rows
}

// Adding this fraction of a number to it never skips a float.
const step = F64.epsilon() / 2.0

// Adds 256 steps to a guess, and one more for each that its error has. A guess is made 384 steps
// too small, so that's from 128 down to 127 up. Writing the byte into a float's fraction takes
// fewer instructions than adding it to the guess's bits.
inline fn corrected(guess: F64, errors: u64, cell: Size) -> F64 {
  require cell < block_size
  claim identical(result, unpacked(guess, byte_of(errors, cell)))

  fraction = (errors <<% (44 - 8 * cell)) & (0xff << 44)
  guess.mul_add(F64.from_bits((256.0 * step).bits() | fraction), guess)
}

// The floats from a half to 1 are one step apart, so adding 0.75 leaves the steps in the low bits.
inline fn nearest_error(guess: F64, factor: F64) -> u64 {
  ((factor - guess) / guess + 0.75).bits() & 0xff
}

// This is 0 if `kept` can stand for the factor. Bits tell 0 from -0.
inline fn mismatch(kept: F64, factor: F64) -> u64 {
  claim result != 0 or stands_for(kept, factor)

  bits = kept.bits()
  if not factor.is_nan() {
    bits ^ factor.bits()
  } else if bits <= largest_filler.bits() {
    0
  } else {
    1
  }
}

// Returns a cell's factor in each lane. It prefetches for a caller that asks for them in order.
pub inline fn Packed.row(self, places: Places, block: Size, cell: Size) -> Row {
  proved require @fits(places) and block < @errors.size and cell < block_size
  claim every lane in 0..width {
    identical(result[lane], @at(places, block * block_size + cell, lane))
  }

  if cell == 0 {
    @errors.prefetch(block + 128)
    @by_run.prefetch(Int(places.of_block[block].run) + 24)
  }

  var row = times(@by_mix[places.of_block[block].mixes[cell]], @by_run[places.of_block[block].run])
  for lane in 0..width { row[lane] = corrected(row[lane], @errors[block][lane], cell) }
  row
}

// Returns each cell's factor in one lane.
pub fn Factors.lane(self, cells: Cells, lane: Size) -> List<F64> {
  require lane < width
  proved require @fit(cells)
  claim result.size == cells.size()
  claim every cell, factor in result { identical(factor, @at(cells, cell, lane)) }

  match self {
    :packed(packed) => packed.lane(cells.packing(), lane)
    :whole(rows) => rows.map(row => row[lane])
  }
}

simd fn Packed.lane(self, places: Places, lane: Size) -> List<F64> {
  require lane < width, @fits(places)
  claim result.size == @errors.size * block_size
  claim every cell, factor in result { identical(factor, @at(places, cell, lane)) }

  by_mix = @by_mix.map(row => row[lane])
  var factors = List.filled(@errors.size * block_size, 0.0)
  for at, place in places.of_block {
    run = @by_run[place.run][lane]
    errors = [@errors[at][lane]; block_size]
    var row = [0.0; block_size]
    for cell in 0..block_size { row[cell] = by_mix[place.mixes[cell]] }
    for cell in 0..block_size { row[cell] = corrected(row[cell] * run, errors[cell], cell) }

    for cell in 0..block_size { factors[at * block_size + cell] = row[cell] }
  }

  factors
}
