// Numbers the different combinations of categories that some items have.

// Combinations are in order of their last category, then the one before it, and so on. `examples`
// has an item that has each.
pub data Combinations { number_of: List<u32>, examples: List<u32> }

// Each column has every item's category for one variable.
pub simd fn Combinations.new(columns: [List<u32>]) -> Combinations {
  var keys = List.filled(columns[0].size, 0), range = 1
  for column in reverse columns {
    categories = Int(column.max() else 0) + 1
    if range.checked_mul(categories) is none {
      so_far = number(keys, range)
      (keys, range) = (so_far.number_of.map(each => Int(each)), so_far.examples.size)
    }

    for at, edit key in keys { key = key * categories + column[at] }
    range *= categories
  }

  number(keys, range)
}

// Every key is less than `range`. If that's small, a table is quicker than a sort.
fn number(keys: [Int], range: Int) -> Combinations {
  var examples = List<u32>()
  if range <= 8 * keys.size {
    var table = List<u32>.filled(range, 0)
    for at, key in keys { table[key] = u32(at + 1) }
    for edit entry in table {
      if entry == 0 { continue }
      examples.push(entry - 1)
      entry = u32(examples.size - 1)
    }

    return Combinations { number_of: keys.map(key => table[key]), examples }
  }

  var order = List.filled_by(keys.size, at => u32(at)), number_of = List<u32>.filled(keys.size, 0)
  order.sort_by_int(at => keys[at])
  for place, at in order {
    if place == 0 or keys[at] != keys[order[place - 1]] { examples.push(at) }
    number_of[at] = u32(examples.size - 1)
  }

  Combinations { number_of, examples }
}
