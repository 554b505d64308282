import sim
import tasks

test "each household's weight is scaled by its own cell's factor" {
  count = each(0..2 * stride + 2)
  members = Membership.new(3, List.filled_by(count, h => u32(h % 3)))
  found = scaled(List.filled_by(count, h => F64(h)), members, [1.0, 10.0, 100.0])
  expect found == List<Weight>.filled_by(count, h => F64(h * 10.pow(h % 3)))
}

test "a weight that's negative or isn't finite is never returned" {
  sim.allow_panics(1)
  var start = List.filled(stride + 1, 1.0)
  start[each(0..=stride)] = each(-1e-300, F64.infinity(), F64.nan())
  members = Membership.new(1, List<u32>.filled(start.size, 0))
  expect tasks.isolated(() => scaled(start, members, [2.0])) fails tasks.StopReport {
    reason: :panic,
    ..,
  }
}
