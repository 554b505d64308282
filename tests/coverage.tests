// Whether the margins of error are honest: over many surveys of a population whose answer is known,
// about 95% of the intervals should hold it.

import raking { Household, Variable }
import random
import ./surveys { home }

// Half the population is young. 80% of the young use a net, and 40% of the old.
const age = Variable { name: "age", totals: [("young", 5000.0), ("old", 5000.0)] }
const true_share = 0.6

// The survey reaches three old households for each young one. Neighbors tend to answer alike, so a
// margin of error that ignored villages would be far too narrow.
fn holds_the_truth(edit rng: random.Rng) -> Bool {
  var households = List<Household>(), uses_net = List<F64?>()
  for village in 0..15 {
    local_habit = 0.4 * (rng.float() - 0.5)
    for _ in 0..40 {
      is_young = rng.chance(0.25)
      households.push(home("v{village}", [if is_young { "young" } else { "old" }]))
      uses_net.push(F64(Int(rng.chance(local_habit + if is_young { 0.8 } else { 0.4 }))))
    }
  }

  weighting = raking.rake(households, [age]) catch e { panic("{e}") }
  estimate = weighting.estimate(:mean, uses_net) catch e { panic("{e}") }
  :published(figure) = estimate else panic("it's {estimate}")
  figure.value.is_near(true_share, figure.margin_of_error)
}

test "95% intervals hold the true share in about 95% of surveys" {
  set_time_limit(120s)
  var rng = random.new(1), held = 0
  for _ in 0..1000 { held += Int(holds_the_truth(edit rng)) }
  expect 930 <= held <= 970  // That's three standard deviations each way.
}

// Half of the poor's people sleep under a net, and 70% of everyone else. A village's habit moves
// both alike, so a margin that took the groups for independent would be far too wide.
fn holds_the_true_gap(edit rng: random.Rng) -> Bool {
  var households = List<Household>(), wealth = List<Text?>()
  var under_net = List<F64?>(), people = List<F64?>()
  for village in 0..15 {
    local_habit = 0.6 * (rng.float() - 0.5)
    for _ in 0..40 {
      (is_poor, size) = (rng.chance(0.4), rng.between(1, 8))
      var covered = 0
      for _ in 0..size {
        covered += Int(rng.chance(local_habit + if is_poor { 0.5 } else { 0.7 }))
      }

      households.push(home("v{village}", [if rng.chance(0.25) { "young" } else { "old" }]))
      wealth.push(Text(if is_poor { "poor" } else { "other" }))
      under_net.push(F64(covered))
      people.push(F64(size))
    }
  }

  gap = raking.rake(households, [age]).gap(wealth, "poor", "other", :ratio(under_net, people))
  figure = surveys.figure(gap)
  figure.value.is_near(-0.2, figure.margin_of_error)
}

test "95% intervals hold the true gap between two ratios in about 95% of surveys" {
  set_time_limit(120s)
  var rng = random.new(1), held = 0
  for _ in 0..1000 { held += Int(holds_the_true_gap(edit rng)) }
  expect 930 <= held <= 970
}

// Two of thirty villages are raked up to 40% of the population. Villages differ twice as much as
// their households do, and the true mean is 0.
fn holds_the_truth_with_heavy_villages(edit rng: random.Rng) -> Bool {
  var households = List<Household>(), answers = List<F64?>()
  for village in 0..30 {
    local_mean = 10.0 * rng.normal()
    for _ in 0..20 {
      households.push(home("v{village}", [if village < 2 { "north" } else { "south" }]))
      answers.push(local_mean + 5.0 * rng.normal())
    }
  }

  district = Variable { name: "district", totals: [("north", 400.0), ("south", 600.0)] }
  figure = surveys.figure(raking.rake(households, [district]).estimate(:mean, answers))
  figure.value.is_near(0.0, figure.margin_of_error)
}

test "95% intervals hold the truth in about 92% of surveys where two villages carry 40%" {
  set_time_limit(120s)
  var rng = random.new(1), held = 0
  for _ in 0..1000 { held += Int(holds_the_truth_with_heavy_villages(edit rng)) }
  expect 895 <= held <= 945
}
