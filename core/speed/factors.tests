import ../input/survey { Survey }

// A table of eight categories by six, with a household in every cell.
fn full_table() -> Cells {
  Cells.new(
    Survey.new(
      List.filled_by(48, at => survey.Household {
        village: "v{at % 2}",
        categories: ["{at % 8}", "{at / 8}"],
      }),
      [8, 6].map(size => survey.Variable {
        name: "{size}",
        totals: List.filled_by(size, category => ("{category}", 1.0)),
      }),
    )
  )
}

fn products(product: F64) -> List<List<Row>> {
  [8, 6].map(size => List.filled(size, [product; width]))
}

test "a factor comes back exactly, whether or not its error fits in a byte" {
  error = each(-200, -127, -1, 0, 1, 63, 100)  // The floats above 4 are two steps apart.
  cells = full_table()
  var rows = List.filled(48, [4.0; width])
  rows[9][5] = F64.from_bits(u64(Int(4.0.bits()) + error))
  factors = Factors.new(cells, rows, products(2.0))
  expect (factors is :packed(_)) == (-127 <= error <= 63)
  for lane in 0..width {
    expect factors.lane(cells, lane) == rows.map(row => row[lane])
  }
}

test "a cell with no weight gets a factor that keeps it at 0" {
  cells = full_table()
  var by_category = products(each(2.0, 1e140, 1e200))
  by_category[0][3] = [each(1.0, -0.0, F64.nan()); width]
  rows = List.filled(48, [F64.nan(); width])
  factors = Factors.new(cells, rows, by_category).lane(cells, 0)
  expect factors.all(factor => (0.0 * factor).bits() == 0)
  expect factors.all(factor => (survey.largest * factor).is_finite())
}

test "factors that could take a weight to 0 say so" {
  product = each(1e-99, 1e-140, 0.0)
  factors =
    Factors.new(full_table(), List.filled(48, [product * product; width]), products(product))
  :packed(packed) = factors else panic("their errors are small")
  expect packed.keeps_every_weight == (survey.smallest * product * product > 0.0)
}
