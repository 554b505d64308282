// Numbers the different combinations of categories that some items have.

import ./numbering { narrow }

// Combinations are in order of their last category, then the one before it, and so on. `examples`
// has an item that has each.
pub data Combinations { number_of: List<u32>, examples: List<u32> }

// Each item has a number, whose example is an item too.
pub spec fn Combinations.cover(self, items: Int) -> Bool {
  @number_of.size == items
    and (every number in @number_of { number < @examples.size })
    and every example in @examples { example < items }
}

// Each column has every item's category for one variable.
pub simd fn Combinations.new(columns: [List<u32>]) -> Combinations {
  proved require columns.size >= 1 and every column in columns { column.size == columns[0].size }
  claim result.cover(columns[0].size)
  claim every column in columns {
    every at, number in result.number_of { column[result.examples[number]] == column[at] }
  }

  var keys = List.filled(columns[0].size, 0), range = 1
  for _done, column in reverse columns {
    invariant keys.size == columns[0].size, range >= 0, every key in keys { 0 <= key < range }

    // A key tells its item's category in each column so far.
    invariant every each in _done..columns.size { decides(keys, columns[each]) }

    categories = Int(column.max() else 0) + 1
    if range.checked_mul(categories) is none {
      so_far = number(keys, range)
      spec long = keys
      (keys, range) = (so_far.number_of.map(each => Int(each)), so_far.examples.size)
      prove every each in _done + 1..columns.size { decides(keys, columns[each]) } by {
        still_decides(long, keys, columns[each])
      }
    }

    if range.checked_mul(categories) is none { numbering.too_large() }
    add_digit(edit keys, edit range, column, categories)
  }

  found = number(keys, range)

  found
}

// Items with the same key have the same category.
spec fn decides(keys: [Int], column: [u32]) -> Bool {
  opaque

  keys.size == column.size and every a, key in keys {
    every b, other in keys { key != other or column[a] == column[b] }
  }
}

spec fn refines(fine: [Int], coarse: [Int]) -> Bool {
  fine.size == coarse.size and every a, key in fine {
    every b, other in fine { key != other or coarse[a] == coarse[b] }
  }
}

proof fn still_decides(coarse: [Int], fine: [Int], column: [u32]) {
  require decides(coarse, column), refines(fine, coarse)
  claim decides(fine, column)
}

inline fn add_digit(edit keys: [Int], edit range: Int, column: [u32], base: Int) {
  proved require keys.size == column.size
    and base >= 1
    and range >= 0
    and range * base <= Int.max_value()
  proved require every at, key in keys { 0 <= key < range and column[at] < base }
  claim range >= 0 and every key in keys { 0 <= key < range }
  claim refines(keys, old keys) and decides(keys, column)

  range *= base
  for at, edit key in keys { key = key * base + column[at] }
}

// Every key is less than `range`. If that's small, a table is quicker than a sort.
fn number(keys: [Int], range: Int) -> Combinations {
  proved require range >= 0 and every key in keys { 0 <= key < range }
  claim result.are_of(keys)

  if range <= 8 * keys.size { number_by_table(keys, range) } else { number_by_sorting(keys) }
}

spec fn Combinations.are_of(self, keys: [Int]) -> Bool {
  @cover(keys.size) and every at, key in keys { keys[@examples[@number_of[at]]] == key }
}

fn number_by_table(keys: [Int], range: Int) -> Combinations {
  proved require range >= 0 and every key in keys { 0 <= key < range }
  claim result.are_of(keys)

  var table = List<u32>.filled(range, 0), examples = List<u32>()
  for at, key in keys {
    invariant every done in 0..at { table[keys[done]] > 0 }
    invariant every each, entry in table { entry == 0 or keys.get(entry - 1) == each }

    table[key] = narrow(at + 1)
  }

  spec marked = table
  for _key, edit entry in table {
    invariant every example in examples { example < keys.size }
    invariant every done in 0.._key {
      marked[done] == 0 or examples.get(table[done]) == marked[done] - 1
    }

    if entry == 0 { continue }
    examples.push(entry - 1)
    entry = narrow(examples.size - 1)
  }

  Combinations { number_of: keys.map(key => table[key]), examples }
}

fn number_by_sorting(keys: [Int]) -> Combinations {
  claim result.are_of(keys)

  var order = List.filled_by(keys.size, at => narrow(at))
  var number_of = List<u32>.filled(keys.size, 0)
  var examples = List<u32>()
  order.sort_by_int(at => keys[at])
  for place, at in order {
    invariant every example in examples { example < keys.size }
    invariant place == 0
      or (examples.size > 0 and keys[examples[examples.size - 1]] == keys[order[place - 1]])
    invariant every item in order[..place] {
      number_of[item] < examples.size and keys[examples[number_of[item]]] == keys[item]
    }

    if place == 0 or keys[at] != keys[order[place - 1]] { examples.push(at) }
    number_of[at] = narrow(examples.size - 1)
  }

  Combinations { number_of, examples }
}
