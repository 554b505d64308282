// Keeps a batch's factors exactly, in little more than a byte each.
//
// A cell's *factor* is what raking multiplied its households' weights by. But for rounding, it's
// the product of all the ratios that its categories were scaled by. So it's stored as a product for
// its mix, one for its run, and an *error*: how many floats it is from what those two come to.

import ./blocks { block_size }
import ./cells { Cells }
import ./lanes { Block, Row, times, width }

pub type Factors = packed(Packed) | whole(List<Block>)

// A signed byte for each lane of each cell of a block.
type Errors = [[u8; width]; block_size]

pub data Packed { by_mix: List<Row>, by_run: List<Row>, errors: List<Errors> }

// `products` has the product of each category's ratios, for each variable. A cell that had no
// weight to scale is given as not a number, and comes back as any factor that's finite and not
// negative.
pub fn Factors.new(cells: Cells, factors: [Block], products: [List<Row>]) -> Factors {
  if pack(cells, factors, products) is some(packed) { return :packed(packed) }

  var whole = copy factors
  for edit block in whole {
    for edit row in block {
      for edit factor in row {
        factor = if factor.is_nan() { 0.0 } else { factor }
      }
    }
  }

  :whole(whole)
}

// Returns none if packing would save little, or an error doesn't fit, as when a product overflows.
simd fn pack(cells: Cells, factors: [Block], products: [List<Row>]) -> Packed? {
  if 2 * (cells.mixes.size + cells.runs.size) > cells.size() { return none }

  mixed = cells.mixed_variables
  by_mix = multiply_out(cells.mixes, cells.category_of[..mixed], products[..mixed])
  by_run = multiply_out(cells.runs, cells.category_of[mixed..], products[mixed..])
  var errors = List.filled(factors.size, [[u8(0); width]; block_size]), spread = [u64(0); width]
  for at, edit block in errors {
    run = by_run[cells.places[at].run]
    for cell in 0..block_size {
      guess = times(by_mix[cells.places[at].mixes[cell]], run)
      factor = factors[at][cell]
      var error = [u64(0); width]
      for lane in 0..width {
        error[lane] = if factor[lane].is_nan() {
          0
        } else {
          factor[lane].bits() -% guess[lane].bits()
        }

        is_usable = guess[lane].bits() < F64.infinity().bits()  // This rules out -0 too.
        spread[lane] |= if is_usable { error[lane] +% 128 } else { 256 }
      }

      for lane in 0..width { block[cell][lane] = u8.wrap(error[lane]) }
    }
  }

  if spread.any(bits => bits > 255) { return none }
  Packed { by_mix, by_run, errors }
}

inline fn multiply_out(cells: [u32], category_of: [List<u32>], products: [List<Row>]) -> List<Row> {
  var rows = List.filled(cells.size, [1.0; width])
  for variable, categories in category_of {
    for at, edit row in rows { row = times(row, products[variable][categories[cells[at]]]) }
  }

  rows
}

// Returns a cell's factors, given the product of its mix's and its run's.
pub inline fn corrected_row(guess: Row, errors: [u8; width]) -> Row {
  var row = guess
  for lane in 0..width { row[lane] = corrected(row[lane], i8.wrap(errors[lane])) }
  row
}

inline fn corrected(guess: F64, error: Int) -> F64 {
  F64.from_bits(guess.bits() +% u64.wrap(error))
}

// Returns each cell's factor in one lane.
pub simd fn Factors.lane(self, cells: Cells, lane: Size) -> List<F64> {
  require lane < width

  var factors = List.filled(cells.size(), 0.0)
  match self {
    :whole(blocks) => {
      for at, block in blocks {
        for cell in 0..block_size { factors[at * block_size + cell] = block[cell][lane] }
      }
    }
    :packed(packed) => {
      by_mix = packed.by_mix.map(row => row[lane])
      shift = 56 - 8 * lane
      for at, errors in packed.errors {
        run = packed.by_run[cells.places[at].run][lane]
        var row = [0.0; block_size]
        for cell in 0..block_size { row[cell] = by_mix[cells.places[at].mixes[cell]] }
        for cell in 0..block_size {
          row[cell] =
            corrected(row[cell] * run, Int.wrap(errors[cell].load_le64(0) <<% shift) >> 56)
        }

        factors.chunk(at, block_size).copy_from(row)
      }
    }
  }

  factors
}
