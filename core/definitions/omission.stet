// What a cell's households add up to with one village left out, as a definition for proofs.

// Where each household is. `villages_in` lists the villages that have a part in each cell.
pub spec data Grouping { cell_of: List<u32>, village_of: List<u32>, villages_in: List<List<u32>> }

// Each cell lists the villages of its own households, once each and in order.
pub spec fn Grouping.is_valid(self) -> Bool {
  @village_of.size == @cell_of.size
    and (every h, cell in @cell_of {
      cell < @villages_in.size and @villages_in[cell].has(@village_of[h])
    })
    and every cell, villages in @villages_in {
      every layer, village in villages {
        @has_part(cell, village) and every earlier in 0..layer { villages[earlier] < village }
      }
    }
}

pub spec fn Grouping.is_in(self, household: Int, cell: Int, village: Int) -> Bool {
  @cell_of.get(household) == cell and @village_of.get(household) == village
}

pub spec fn Grouping.has_part(self, cell: Int, village: Int) -> Bool {
  opaque

  any h in 0..@cell_of.size { @is_in(h, cell, village) }
}

// Adds up a part's values in order, among the first few households.
pub spec fn Grouping.part_sum(self, values: [F64], cell: Int, village: Int, count: Int) -> F64 {
  if count <= 0 { return 0.0 }
  before = @part_sum(values, cell, village, count - 1)
  if count <= values.size and @is_in(count - 1, cell, village) {
    before + values[count - 1]
  } else {
    before
  }
}

pub spec fn Grouping.part_sums(self, values: [F64], cell: Int) -> [F64] {
  opaque

  claim if 0 <= cell < @villages_in.size {
    result.size == @villages_in[cell].size and every layer, sum in result {
      identical(sum, @part_sum(values, cell, @villages_in[cell][layer], @cell_of.size))
    }
  }

  if not 0 <= cell < @villages_in.size { return [] }
  @villages_in[cell].map(village => @part_sum(values, cell, village, @cell_of.size))
}

// The sum of all of a cell's parts but one village's. Those before it are added forward, and those
// after it backward.
pub spec fn Grouping.sum_without(self, values: [F64], cell: Int, village: Int) -> F64 {
  opaque

  if not 0 <= cell < @villages_in.size { return 0.0 }
  parts = @part_sums(values, cell)
  omitted =
    @villages_in[cell].find_where(each => each == village) else return forward(parts, parts.size)
  forward(parts, omitted) + backward(parts, omitted + 1)
}

pub spec fn forward(parts: [F64], end: Int) -> F64 {
  if 1 <= end <= parts.size { forward(parts, end - 1) + parts[end - 1] } else { 0.0 }
}

pub spec fn backward(parts: [F64], start: Int) -> F64 {
  decreases parts.size - start

  if 0 <= start < parts.size { backward(parts, start + 1) + parts[start] } else { 0.0 }
}

pub spec fn Grouping.sums_without(self, values: [F64], village: Int) -> [F64] {
  opaque

  claim result.size == @villages_in.size
  claim every cell, sum in result { identical(sum, @sum_without(values, cell, village)) }

  range_list(0, @villages_in.size).map(cell => @sum_without(values, cell, village))
}

// A village leaves no trace in its own replicate's sums, not even a rounding error.
pub proof fn leaves_no_trace(grouping: Grouping, a: [F64], b: [F64], village: Int) {
  require grouping.is_valid(), differ_only_in(grouping, a, b, village)
  claim identical(grouping.sums_without(a, village), grouping.sums_without(b, village))

  prove every cell in 0..grouping.villages_in.size {
    identical(grouping.sum_without(a, cell, village), grouping.sum_without(b, cell, village))
  } by {
    leaves_none_in_cell(grouping, a, b, village, cell)
  }
}

pub spec fn differ_only_in(grouping: Grouping, a: [F64], b: [F64], village: Int) -> Bool {
  a.size == b.size and every h, value in a {
    grouping.village_of.get(h) == village or identical(value, b[h])
  }
}

proof fn leaves_none_in_cell(grouping: Grouping, a: [F64], b: [F64], village: Int, cell: Int) {
  require grouping.is_valid(),
    differ_only_in(grouping, a, b, village),
    0 <= cell < grouping.villages_in.size
  claim identical(grouping.sum_without(a, cell, village), grouping.sum_without(b, cell, village))

  villages = grouping.villages_in[cell]
  (these, those) = (grouping.part_sums(a, cell), grouping.part_sums(b, cell))
  prove every layer, other in villages {
    other == village or identical(these[layer], those[layer])
  } by {
    leaves_none_in_part(grouping, a, b, village, cell, other, grouping.cell_of.size)
  }
}

proof fn leaves_none_in_part(
  grouping: Grouping,
  a: [F64],
  b: [F64],
  village: Int,
  cell: Int,
  other: Int,
  count: Int,
) {
  require differ_only_in(grouping, a, b, village)
  claim other == village
    or identical(grouping.part_sum(a, cell, other, count), grouping.part_sum(b, cell, other, count))
}
