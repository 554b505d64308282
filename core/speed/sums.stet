// Adds up the households of each cell, with each village left out in turn.

part proofs/sums

import parallel
import ../definitions/omission { forward }
import ./blocks { block_size }
import ./cells { Cells }
import ./lanes { Row, width }
import ./omitted { are_rising }
import ./parts { Parts }
import ./section_sums { SectionSums, column }

// The weight of some households, and the weighted total of their answers.
pub type Pair = [F64; 2]

// What there is to add up. With no answers, that's just every household's weight.
pub data Values { weights: [F64], answers: [F64?]? = none }

pub spec fn Values.fit(self, households: Int) -> Bool {
  @weights.size == households
    and if @answers is some(answers) { answers.size == households } else { true }
}

// Each household's weight if `k` is 0, or else its weighted answer. Both are 0 if it didn't answer.
pub spec fn Values.half(self, k: Int) -> [F64] {
  opaque

  claim result.size == @weights.size

  answers = @answers else return if k == 0 { @weights } else { @weights.map(_ => 0.0) }
  range_list(0, @weights.size).map(h => {
    if answers.get(h) is some(some(answer)) {
      if k == 0 { @weights[h] } else { @weights[h] * answer }
    } else {
      0.0
    }
  })
}

pub inline fn Values.pair(self, household: Size) -> Pair {
  proved require @fit(@weights.size) and household < @weights.size
  claim identical(result[0], @half(0)[household]) and identical(result[1], @half(1)[household])

  weight = @weights[household]
  answers = @answers else return [weight, 0.0]
  if answers[household] is some(answer) { [weight, weight * answer] } else { [0.0, 0.0] }
}

// The sum of each cell, and for each part, the sum of the rest of its cell.
pub type Sums { pub readonly whole: List<[Pair; block_size]>, by_section: List<SectionSums> }

// A Pair for each sample in a batch.
pub data Rows { weights: Row, answers: Row }

pub spec fn Sums.are_of(self, cells: Cells, values: Values) -> Bool {
  opaque

  Parts { sections, requests, layout, .. } = cells.parts
  @whole.size * block_size == cells.size()
    and (every cell in 0..cells.size() {
      is_whole(@whole[cell / block_size][cell % block_size], cells, values, cell)
    })
    and @by_section.size == sections.size
    and requests.size == sections.size
    and every at, sums in @by_section { sums.are_of(layout, sections[at], requests[at], values) }
}

spec fn is_whole(pair: Pair, cells: Cells, values: Values, cell: Int) -> Bool {
  opaque

  every k in 0..2 {
    sums = column(cells.parts.layout, values, cell, k)
    identical(pair[k], forward(sums, sums.size))
  }
}

pub fn Sums.new(cells: Cells, values: Values) -> Sums {
  proved require values.fit(cells.cell_of.size)
  claim result.are_of(cells, values)

  Parts { sections, members, requests, layout, .. } = cells.parts
  by_section = parallel.filled_by(sections.size, at => {
    SectionSums.new(sections[at], members[at], requests[at], values, layout, at)
  })

  var whole = List.filled(cells.size() / block_size, [[0.0; 2]; block_size])
  for number, section in sections {
    sums = by_section[number].whole
    for at, cell in section.cells {
      invariant every each, (home, place) in layout.home_of {
        (layout.layers.part_counts[each] > 0
            and (home > number or (home == number and place >= at)))
          or is_whole(whole[each / block_size][each % block_size], cells, values, each)
      }

      pair = section_sums.pair_at(sums, at)
      prove is_whole(pair, cells, values, cell)
      whole[cell / block_size][cell % block_size] = pair
    }
  }

  Sums { whole, by_section }
}

// The cells' sums in each sample of a batch. They're the whole sums, except in the cells that are
// listed as `patched`, where some sample leaves out a part.
pub data BatchSums { whole: [[Pair; block_size]], patched: [u32], patches: List<Rows> }

// The pair is the sum of all of the cell's households but those of the sample's village.
pub spec fn is_sum(
  weight: F64,
  answer: F64,
  cells: Cells,
  values: Values,
  cell: Int,
  sample: Int,
) -> Bool {
  identical(weight, cells.grouping().sum_without(values.half(0), cell, sample))
    and identical(answer, cells.grouping().sum_without(values.half(1), cell, sample))
}

pub spec fn BatchSums.has_shape(self) -> Bool {
  @patches.size == @patched.size and are_rising(@patched, @whole.size * block_size)
}

pub spec fn BatchSums.are_of(self, cells: Cells, values: Values, batch: Int) -> Bool {
  @whole.size * block_size == cells.size()
    and @has_shape()
    and (every at, patch in @patches {
      every lane in 0..width {
        is_sum(
          patch.weights[lane],
          patch.answers[lane],
          cells,
          values,
          @patched[at],
          batch * width + lane,
        )
      }
    })
    and every cell in 0..cells.size() {
      pair = @whole[cell / block_size][cell % block_size]
      (any each in @patched { each == cell }) or every lane in 0..width {
        is_sum(pair[0], pair[1], cells, values, cell, batch * width + lane)
      }
    }
}

pub simd fn Sums.in_batch(self, cells: Cells, batch: Size, values: ProofOnly<Values>) -> BatchSums {
  proved require @are_of(cells, values) and batch < cells.batch_count()
  claim result.are_of(cells, values, batch)

  omitted = cells.parts.omitted[batch]
  var patches =
    List.filled(omitted.cells.size, Rows { weights: [0.0; width], answers: [0.0; width] })
  for at, edit patch in patches {
    invariant every done in 0..at {
      every lane in 0..width { has_pair(patches[done], lane, @pair(omitted.cells[done])) }
    }

    pair = @pair(omitted.cells[at])
    lanes.set_all(edit patch.weights, pair[0])
    lanes.set_all(edit patch.answers, pair[1])
  }

  for _done, part in omitted.parts {
    invariant every at, patch in patches {
      every lane in 0..width {
        is_sum(
          patch.weights[lane],
          patch.answers[lane],
          cells,
          values,
          omitted.cells[at],
          batch * width + lane,
        )
          or (has_pair(patch, lane, @pair(omitted.cells[at]))
            and every earlier in 0.._done { omitted.parts[earlier].slot != at * width + lane })
      }
    }

    proof part_leads_to_the_rest(self, cells, values, batch, _done)
    rest = @by_section[part.section].without[part.position]
    patches[part.slot / width].weights[part.slot % width] = rest[0]
    patches[part.slot / width].answers[part.slot % width] = rest[1]
  }

  prove every cell in 0..cells.size() {
    every lane in 0..width {
      is_sum(@pair(cell)[0], @pair(cell)[1], cells, values, cell, batch * width + lane)
        or any part in omitted.parts {
          part.slot % width == lane and omitted.cells.get(part.slot / width) == cell
        }
    }
  } by {
    is_whole_unless_omitted(self, cells, values, batch, cell, lane)
  }

  BatchSums { whole: @whole, patched: omitted.cells, patches }
}

inline fn Sums.pair(self, cell: Size) -> Pair {
  require cell / block_size < @whole.size

  @whole[cell / block_size][cell % block_size]
}

spec fn has_pair(rows: Rows, lane: Int, pair: Pair) -> Bool {
  0 <= lane < width
    and identical(rows.weights[lane], pair[0])
    and identical(rows.answers[lane], pair[1])
}
