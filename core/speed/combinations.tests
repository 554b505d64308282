import random

// The scales lead to a table, to a sort, and to keys that would overflow.
test "combinations are numbered in order, from the last column to the first" (seed: u64) {
  var rng = random.new(seed)
  scale = [1, 100, 2_000_000_000][rng.below(3)]
  count = rng.between(1, 20)
  columns =
    List.filled_by(rng.between(1, 5), _ => List.filled_by(count, _ => u32(scale * rng.below(3))))
  keys = List.filled_by(count, at => columns.map(column => column[at]).reversed())
  expected = Set.of(keys).keys().sorted()
  found = Combinations.new(columns)
  expect found.examples.map(at => keys[at]) == expected
  expect found.number_of.map(number => expected[number]) == keys
}
