// Adds up the parts of one section's cells.

part proofs/section_sums

import ../definitions/omission { backward, forward }
import ./layout { Layout }
import ./parts { Member, are_members, end_of, is_in_section }
import ./sections { Section }
import ./sums { Pair, Values }

// The sum of each of a section's cells, and for each request, the sum of the rest of the part's
// cell. In a list of plain numbers, each Pair takes two items.
pub data SectionSums { whole: List<F64>, without: List<Pair> }

// The sums of a cell's parts, for one half of the Pair.
pub spec fn column(layout: Layout, values: Values, cell: Int, k: Int) -> [F64] {
  layout.layers.grouping.part_sums(values.half(k), cell)
}

pub spec fn rest(column: [F64], layer: Int) -> F64 {
  forward(column, layer) + backward(column, layer + 1)
}

pub spec fn SectionSums.are_of(
  self,
  layout: Layout,
  section: Section,
  requests: [u32],
  values: Values,
) -> Bool {
  @whole.size == 2 * section.cells.size
    and @without.size == requests.size
    and every at, cell in section.cells {
      every k in 0..2 {
        sums = column(layout, values, cell, k)
        identical(@whole[2 * at + k], forward(sums, sums.size))
          and every request, part in requests {
            every layer in 0..sums.size {
              section.bounds.get(layer) != part - at
                or identical(@without[request][k], rest(sums, layer))
            }
          }
      }
    }
}

pub fn SectionSums.new(
  section: Section,
  members: [Member],
  requests: [u32],
  values: Values,
  layout: ProofOnly<Layout>,
  _number: Size,
) -> SectionSums {
  proved require layout.is_valid()
    and layout.sections.get(_number) == section
    and values.fit(layout.layers.layer_of.size)
  proved require are_members(members, layout, _number, layout.layers.layer_of.size)
  proved require every part in requests { part < section.part_count() }
  claim result.are_of(layout, section, requests, values)

  by_part = add_members(members, values, section.part_count())
  spec columns: List<List<F64>> = range_list(0, 2 * section.cells.size)
    .map(at => column(layout, values, section.cells[at / 2], at % 2))
  prove every at, sums in columns {
    every layer, sum in sums {
      identical(
        member_sum(members, values.half(at % 2), section.bounds[layer] + at / 2, members.size),
        sum,
      )
    }
  } by {
    members_make_the_part(layout, _number, members, values.half(at % 2), at / 2, layer)
  }

  (whole, without) =
    add_layers(section.bounds, 2 * section.cells.size, by_part, proof_only(columns))

  SectionSums { whole, without: requests.map(part => pair_at(without, part)) }
}

spec fn member_sum(members: [Member], values: [F64], part: Int, count: Int) -> F64 {
  if not 1 <= count <= members.size { return 0.0 }
  (before, member) = (member_sum(members, values, part, count - 1), members[count - 1])
  if member.part == part and member.household < values.size {
    before + values[member.household]
  } else {
    before
  }
}

inline fn add_members(members: [Member], values: Values, parts: Size) -> List<F64> {
  proved require values.fit(values.weights.size)
  proved require every member in members {
    member.part < parts and member.household < values.weights.size
  }

  claim result.size == 2 * parts
  claim every at, sum in result {
    identical(sum, member_sum(members, values.half(at % 2), at / 2, members.size))
  }

  var sums = List.filled(2 * parts, 0.0)
  for member in members {
    pair = values.pair(member.household)
    edit sum = sums.chunk(member.part, 2)
    sum[0] += pair[0]
    sum[1] += pair[1]
  }

  sums
}

// Each column has an item in each of the first few layers, at its own position.
spec fn are_layers(bounds: [Size], by_part: [F64], columns: [List<F64>]) -> Bool {
  bounds.first() == 0
    and by_part.size == 2 * bounds[bounds.size - 1]
    and (every layer, bound in bounds {
      every earlier in 0..layer { bounds[earlier] <= bound }
    })
    and (every sums in columns { sums.size < bounds.size })
    and every layer in 0..bounds.size - 1 {
      room = 2 * (bounds[layer + 1] - bounds[layer])
      room <= columns.size and every at, sums in columns {
        (at < room) == (layer < sums.size)
          and (at >= room or identical(by_part[2 * bounds[layer] + at], sums[layer]))
      }
    }
}

// The rest of a cell is the parts before one plus the parts after it. Subtracting the part from the
// whole would leave a rounding error behind, so a village would still affect its own replicate.
simd fn add_layers(
  bounds: [Size],
  count: Size,
  by_part: [F64],
  columns: ProofOnly<List<List<F64>>>,
) -> (List<F64>, List<F64>) {
  proved require columns.size == count and are_layers(bounds, by_part, columns)
  claim result.0.size == count and result.1.size == by_part.size
  claim every at, sums in columns {
    identical(result.0[at], forward(sums, sums.size)) and every layer in 0..sums.size {
      identical(result.1[2 * bounds[layer] + at], rest(sums, layer))
    }
  }

  var before = List.filled(count, 0.0), without = List<F64>()
  without.reserve_exact(by_part.size)
  for layer in 0..bounds.size - 1 {
    invariant without.size == 2 * bounds[layer]
    invariant every at, sums in columns {
      identical(before[at], forward(sums, min(layer, sums.size)))
        and every done in 0..min(layer, sums.size) {
          identical(without[2 * bounds[done] + at], forward(sums, done))
        }
    }

    (start, end) = (2 * bounds[layer], 2 * bounds[layer + 1])
    without.extend(before[..end - start])
    add(edit before, 0, by_part, start, end - start)
  }

  var after = List.filled(count, 0.0)
  spec forwards = without
  for layer in reverse 0..bounds.size - 1 {
    invariant without.size == by_part.size
    invariant every at in 0..2 * bounds[layer] { identical(without[at], forwards[at]) }
    invariant every at, sums in columns {
      identical(after[at], backward(sums, layer)) and every done in layer..sums.size {
        identical(without[2 * bounds[done] + at], rest(sums, done))
      }
    }

    (start, end) = (2 * bounds[layer], 2 * bounds[layer + 1])
    add(edit without, start, after, 0, end - start)
    add(edit after, 0, by_part, start, end - start)
  }

  (before, without)
}

pub inline fn pair_at(sums: [F64], at: Size) -> Pair {
  require 2 * at + 2 <= sums.size

  items = sums.chunk(at, 2)
  [items[0], items[1]]
}

inline fn add(edit sums: [F64], to: Size, more: [F64], from: Size, count: Size) {
  require to + count <= sums.size, from + count <= more.size
  claim every at, sum in sums {
    identical(
      sum,
      if to <= at < to + count { (old sums)[at] + more[at - to + from] } else { (old sums)[at] },
    )
  }

  for k in 0..count { sums[to + k] += more[from + k] }
}
