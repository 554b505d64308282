// Rakes a batch of samples side by side, one in each SIMD lane.
//
// A lane does the same arithmetic in the same order as model.stet and plain.stet, so their results
// are equal bit for bit. Fusing a multiply with an add, or reordering a sum, would change some
// iteration counts.

part plan, proofs/lanes

import ../definitions/model
import ./blocks { Axis, Division, block_size }
import ./lane_sets { has_lane }
import ./passes { Pass, Passes }
import ./sweep { Task }

// This is one AVX-512 vector, or two of AVX2. Twice as many push a typical batch out of the cache.
pub const width = 8

// A number for each sample in a batch.
pub type Row = [F64; width]

pub type Iterations = Int where it >= 1

// `reached` has the weight that each category of each axis ended with.
pub data Outcome { iterations: [Int; width], reached: List<List<Row>> }

// A sample has settled once this is true of every category.
pub inline fn is_met(reached: F64, total: F64, tolerance: F64) -> Bool {
  (reached - total).abs() <= tolerance * total
}

pub spec fn lane_of(rows: [Row], lane: Int) -> [F64] {
  require 0 <= lane < width

  rows.map(row => row[lane])
}

// A lane took the model's number of iterations from `start`, and has its sums.
pub spec fn Outcome.is_from(
  self,
  lane: Int,
  start: [F64],
  axes: [Axis],
  tolerance: F64,
  limit: Int,
) -> Bool {
  require 0 <= lane < width

  raked = model.after(start, axes, @iterations[lane])
  model.stops_at(start, axes, tolerance, limit, @iterations[lane])
    and @reached.size == axes.size
    and every at, sums in @reached {
      sums.size == axes[at].totals.size and every category, sum in sums {
        identical(sum[lane], model.reached(raked, axes[at], category))
      }
    }
}

// Scales the cells' weights to each axis in turn, until each lane has settled or the iterations
// run out. A lane that has settled is scaled by exactly 1 while it waits for the others.
//
// It also returns the product of each category's ratios, for each axis.
pub simd fn Plan.rake(
  self,
  edit weights: [Row],
  tolerance: F64,
  limit: Iterations,
) -> (Outcome, List<List<Row>>) {
  proved require weights.size == @cell_count()
  claim every lane in 0..width {
    start = lane_of(old weights, lane)
    result.0.is_from(lane, start, @axes, tolerance, limit)
      and identical(lane_of(weights, lane), model.after(start, @axes, result.0.iterations[lane]))
  }

  claim @has_shape(result.1)

  var products = @totals.map(totals => List.filled(totals.size, [1.0; width]))
  var sums = @totals.map(totals => List.filled(totals.size, [0.0; width]))
  var ratios = copy products, iterations = [0; width], active = lane_sets.all
  spec start: List<List<F64>> = range_list(0, width).map(lane => lane_of(old weights, lane))
  spec var samples = start
  proof owes_ones(self, weights, ratios, @owed_before(0), start)
  @check(0, edit weights, ratios, edit sums[0], proof_only(samples))
  for done in 0..limit {
    invariant @has_shape(products), @has_shape(ratios), @has_shape(sums), active != 0

    // The stored weights are the samples' true ones, apart from the ratios that are owed.
    invariant samples.size == width, @holds(weights, ratios, @owed_before(0), samples)
    invariant every at in 0..(if done == limit { @axes.size } else { 1 }) {
      are_sums(sums[at], @axes[at], samples)
    }

    invariant every lane in 0..width {
      identical(samples[lane], model.after(start[lane], @axes, iterations[lane]))
        and is_on_course(
          start[lane],
          @axes,
          tolerance,
          done,
          iterations[lane],
          has_lane(active, lane),
        )
    }

    @iterate(edit weights, edit ratios, edit sums, edit products, active, proof_only(samples))
    spec samples = after_turns(samples, @axes, active, @axes.size)
    spec counted = iterations
    lane_sets.count_one_more(edit iterations, active)
    settled = @settled(
      edit weights,
      ratios,
      edit sums,
      active,
      tolerance,
      done + 1 == limit,
      proof_only(samples),
    )
    spec was_active = active
    active = lane_sets.without(active, settled)
    prove every lane in 0..width {
      identical(samples[lane], model.after(start[lane], @axes, iterations[lane]))
        and is_on_course(
          start[lane],
          @axes,
          tolerance,
          done + 1,
          iterations[lane],
          has_lane(active, lane),
        )
    } by {
      stays_on_course(
        start[lane],
        @axes,
        tolerance,
        done,
        counted[lane],
        has_lane(was_active, lane),
      )
    }

    if active == 0 {
      prove every lane in 0..width {
        model.stops_at(start[lane], @axes, tolerance, limit, iterations[lane])
      } by {
        unfold is_on_course(
          start[lane],
          @axes,
          tolerance,
          done + 1,
          iterations[lane],
          has_lane(active, lane),
        )
      }

      break
    }
  }

  prove every lane in 0..width {
    model.stops_at(start[lane], @axes, tolerance, limit, iterations[lane])
  }

  @pay(edit weights, ratios, proof_only(samples))
  prove every at, each in sums {
    every category, sum in each {
      every lane in 0..width {
        identical(sum[lane], model.reached(samples[lane], @axes[at], category))
      }
    }
  } by {
    unfold are_sums(sums[at], @axes[at], samples)
  }

  (Outcome { iterations, reached: sums }, products)
}

// Only the active lanes take their turns.
spec fn after_turns(samples: [List<F64>], axes: [Axis], active: u32, turns: Int) -> [List<F64>] {
  opaque

  claim result.size == samples.size
  claim every lane, sample in result {
    identical(
      sample,
      model.after_turns(samples[lane], axes, if has_lane(active, lane) { turns } else { 0 }),
    )
  }

  range_list(0, samples.size).map(
    lane => model.after_turns(samples[lane], axes, if has_lane(active, lane) { turns } else { 0 })
  )
}

// After `done` of the batch's iterations, a lane is active exactly if it hasn't yet settled.
spec fn is_on_course(
  start: [F64],
  axes: [Axis],
  tolerance: F64,
  done: Int,
  count: Int,
  is_active: Bool,
) -> Bool {
  opaque

  (every earlier in 1..count + Int(is_active) {
    not model.is_settled(model.after(start, axes, earlier), axes, tolerance)
  })
    and if is_active {
      count == done
    } else {
      1 <= count <= done and model.is_settled(model.after(start, axes, count), axes, tolerance)
    }
}

// Gives each axis its turn. That starts from the first axis's sums, and ends with its new ones.
inline fn Plan.iterate(
  self,
  edit weights: [Row],
  edit ratios: [List<Row>],
  edit sums: [List<Row>],
  edit products: [List<Row>],
  active: u32,
  samples: ProofOnly<List<List<F64>>>,
) {
  spec end = after_turns(samples, @axes, active, @axes.size)

  proved require @has_shape(products)
    and @has_shape(ratios)
    and @has_shape(sums)
    and samples.size == width
  proved require @holds(weights, ratios, @owed_before(0), samples)
    and are_sums(sums[0], @axes[0], samples)
  claim @has_shape(products) and @has_shape(ratios) and @has_shape(sums)
  claim @holds(weights, ratios, @owed_before(0), end) and are_sums(sums[0], @axes[0], end)

  for at, totals in @totals {
    spec turn = if at == @axes.size { 0 } else { at }
    spec before = after_turns(samples, @axes, active, at)

    invariant @holds(weights, ratios, @owed_before(turn), before),
      are_sums(sums[turn], @axes[turn], before)

    next = if at + 1 == @totals.size { 0 } else { at + 1 }
    find_ratios(edit ratios[at], sums[at], totals, active)
    proof takes_its_turn(samples, @axes, active, at, sums[at], ratios[at])
    multiply(edit products[at], ratios[at])
    spec after = after_turns(samples, @axes, active, at + 1)
    @scale(next, edit weights, ratios, edit sums[next], proof_only(before), proof_only(after))
  }
}

inline fn multiply(edit products: [Row], ratios: [Row]) {
  for category, edit product in products { product = times(product, ratios[category]) }
}

// Returns the active lanes that meet every total. The first axis is already added up, and it
// usually shows that there are none. The others cost a pass each, so they're skipped then, unless
// the caller is about to be given their sums.
inline fn Plan.settled(
  self,
  edit weights: [Row],
  ratios: [List<Row>],
  edit sums: [List<Row>],
  active: u32,
  tolerance: F64,
  is_last: Bool,
  samples: ProofOnly<List<List<F64>>>,
) -> u32 {
  proved require @has_shape(ratios) and @has_shape(sums) and samples.size == width
  proved require @holds(weights, ratios, @owed_before(0), samples)
    and are_sums(sums[0], @axes[0], samples)
  claim identical(weights, old weights) and @has_shape(sums)
  claim every lane in 0..width {
    has_lane(result, lane)
      == (has_lane(active, lane) and model.is_settled(samples[lane], @axes, tolerance))
  }

  claim every at in 0..(if is_last or result != 0 { @axes.size } else { 1 }) {
    are_sums(sums[at], @axes[at], samples)
  }

  var settled =
    lanes_that_meet(active, sums[0], @totals[0], tolerance, proof_only(@axes[0]), samples)
  for at in 1..@totals.size {
    if settled == 0 and not is_last { break }
    @check(at, edit weights, ratios, edit sums[at], samples)
    settled =
      lanes_that_meet(settled, sums[at], @totals[at], tolerance, proof_only(@axes[at]), samples)
  }

  settled
}

// Unlike `row = [number; width]`, which stores each lane by itself, this is one vector store.
pub inline fn set_all(edit row: Row, number: F64) {
  claim every lane in 0..width { identical(row[lane], number) }

  var same = [0.0; width]
  for lane in 0..width { same[lane] = number }
  row = same
}

pub inline fn times(a: Row, b: Row) -> Row {
  claim every lane in 0..width { identical(result[lane], a[lane] * b[lane]) }

  var product = a
  for lane in 0..width { product[lane] *= b[lane] }
  product
}

pub inline fn add(edit sum: Row, row: Row) {
  claim every lane in 0..width { identical(sum[lane], (old sum)[lane] + row[lane]) }

  for lane in 0..width { sum[lane] += row[lane] }
}

spec fn are_ratios(ratios: [Row], sums: [Row], totals: [F64], active: u32) -> Bool {
  ratios.size == totals.size and sums.size == totals.size and every category, row in ratios {
    every lane in 0..width {
      identical(row[lane], ratio_in(lane, sums[category], totals[category], active))
    }
  }
}

spec fn ratio_in(lane: Int, sum: Row, total: F64, active: u32) -> F64 {
  require 0 <= lane < width

  ratio = total / sum[lane]
  if has_lane(active, lane) and ratio.is_finite() { ratio } else { 1.0 }
}

inline fn find_ratios(edit ratios: List<Row>, sums: [Row], totals: [F64], active: u32) {
  proved require sums.size == totals.size
  claim are_ratios(ratios, sums, totals, active)

  ratios.clear()
  for category, total in totals { ratios.push(ratio_row(sums[category], total, active)) }
}

// A category with no weight can't be scaled, and nor can one with so little that its ratio
// overflows. Either is left as it is, and so misses its total.
inline fn ratio_row(sum: Row, total: F64, active: u32) -> Row {
  claim every lane in 0..width { identical(result[lane], ratio_in(lane, sum, total, active)) }

  var row = [1.0; width]
  for lane in 0..width {
    ratio = total / sum[lane]
    row[lane] = if ((active >> lane) & 1) == 1 and ratio.is_finite() { ratio } else { 1.0 }
  }

  row
}

// Returns those of the lanes that meet all of an axis's totals.
inline fn lanes_that_meet(
  among: u32,
  sums: [Row],
  totals: [F64],
  tolerance: F64,
  axis: ProofOnly<Axis>,
  samples: ProofOnly<List<List<F64>>>,
) -> u32 {
  proved require identical(totals, axis.totals)
    and sums.size == totals.size
    and samples.size == width
    and are_sums(sums, axis, samples)
  claim every lane in 0..width {
    has_lane(result, lane)
      == (has_lane(among, lane) and model.meets(samples[lane], axis, tolerance))
  }

  var lanes = among
  for category, total in totals {
    lanes = lane_sets.meeting(lanes, sums[category], total, tolerance)
  }

  lanes
}
