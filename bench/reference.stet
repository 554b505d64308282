// What the package has to compute, bit for bit, worked out one sample at a time. It fixes the order
// of every sum, and shares no arithmetic with the code that it checks.

import raking { Estimate, Figure, Household, Options, Statistic, Unmet, Variable, Weighting }
import ../core/plain
import ../core/speed/blocks { Axis }

// A cell is a list of these, in the order of their villages.
data Part { village: Int, households: List<Int> }

// `factors` has what each cell's weights were multiplied by.
data Sample { factors: List<F64>, iterations: Int, unmet: List<Unmet> }

pub type Reference {
  households: [Household],
  variables: [Variable],
  options: Options,
  village_of: List<Int>,
  cells: List<List<Part>>,
  axes: List<Axis>,
  // Sample n leaves out village n, and the last is the full sample.
  samples: List<Sample> = [],
}

pub fn Reference.new(
  households: [Household],
  variables: [Variable],
  options: Options,
) -> Reference {
  var villages = Map<Text, Int>(), members = Map<List<u32>, Map<Int, List<Int>>>()
  var village_of = List<Int>()
  for at, household in households {
    next_village = villages.size
    village = villages.get_or_insert(household.village, next_village)
    village_of.push(village)
    key = List.filled_by(variables.size, variable => {
      found =
        variables[variable].totals.find_where(each => each.0 == household.categories[variable])
      u32(found else panic("the survey is valid"))
    })

    members.get_or_insert(key, Map()).get_or_insert(village, []).push(at)
  }

  keys = members.keys().sorted_by(key => key.reversed())
  cells = keys.map(key => {
    parts = members.get(key) else panic("it's one of the keys")
    parts.map((village, inside) => Part { village, households: inside }).sorted_by(p => p.village)
  })

  axes = List.filled_by(variables.size, at => Axis {
    totals: variables[at].totals.map(((_, total)) => total),
    category_of: keys.map(key => key[at]),
  })

  var reference = Reference { households, variables, options, village_of, cells, axes }
  reference.samples = List.filled_by(villages.size + 1, left_out => reference.rake(left_out))
  reference
}

// Whether every sample has the same weights, iteration count and unmet totals.
pub fn Reference.has_samples_of(self, weighting: Weighting) -> Bool {
  if weighting.replicates.size + 1 != @samples.size { return false }
  for at, replicate in weighting.replicates {
    weights = weighting.replicate_weights(at)
    if not @has_sample(at, weights, replicate.iterations, replicate.unmet) { return false }
  }

  @has_sample(@samples.size - 1, weighting.weights, weighting.iterations, weighting.unmet)
}

fn Reference.has_sample(self, at: Int, weights: [F64], iterations: Int, unmet: [Unmet]) -> Bool {
  weights.map(weight => weight.bits()) == @weights(at).map(weight => weight.bits())
    and iterations == @samples[at].iterations
    and unmet == @samples[at].unmet
}

// Whether a question has the same estimates, overall and by each variable.
pub fn Reference.has_estimates_of(
  self,
  weighting: Weighting,
  statistic: Statistic,
  answers: [F64?],
) -> Bool {
  for at, variable in @variables {
    found = weighting.estimate_by(variable.name, statistic, answers).map(each => each.1)
    if found != @estimates(statistic, answers, @axes[at]) { return false }
  }

  everyone = Axis { totals: [0.0], category_of: List<u32>.filled(@cells.size, 0) }
  weighting.estimate(statistic, answers) == @estimates(statistic, answers, everyone)[0]
}

fn Reference.rake(self, left_out: Int) -> Sample {
  start = @cells.map(cell => sum_without(cell, left_out, h => @households[h].weight))
  var raked = copy start, unmet = List<Unmet>()
  iterations = plain.rake(edit raked, @axes, @options.tolerance, @options.max_iterations)
  for at, variable in @variables {
    for number, reached in plain.sums(raked, @axes[at]) {
      (category, total) = variable.totals[number]
      if not reached.is_near(total, @options.tolerance * total) {
        unmet.push(Unmet { variable: variable.name, category, total, reached })
      }
    }
  }

  factors =
    List.filled_by(start.size, at => if start[at] > 0.0 { raked[at] / start[at] } else { 0.0 })
  Sample { factors, iterations, unmet }
}

// The parts before the one that's left out are added forward, and those after it backward.
fn sum_without(cell: [Part], left_out: Int, value_of: fn(Int) -> F64) -> F64 {
  omitted = cell.find_where(part => part.village == left_out) else cell.size
  var before = 0.0, after = 0.0
  for at in 0..omitted { before += cell[at].sum(value_of) }
  for at in reverse omitted + 1..cell.size { after += cell[at].sum(value_of) }
  before + after
}

fn Part.sum(self, value_of: fn(Int) -> F64) -> F64 {
  var sum = 0.0
  for household in @households { sum += value_of(household) }
  sum
}

fn Reference.weights(self, sample: Int) -> List<F64> {
  var weights = List.filled(@households.size, 0.0)
  for cell, parts in @cells {
    for part in parts {
      if part.village == sample { continue }
      for h in part.households {
        weights[h] = @households[h].weight * @samples[sample].factors[cell]
      }
    }
  }

  weights
}

fn Reference.estimates(self, statistic: Statistic, answers: [F64?], axis: Axis) -> List<Estimate> {
  full = @weights(@samples.size - 1)
  List.filled_by(axis.totals.size, group => {
    cells =
      List.filled_by(@cells.size, cell => cell).filter(cell => axis.category_of[cell] == group)
    @estimate(statistic, answers, full, cells)
  })
}

fn Reference.estimate(
  self,
  statistic: Statistic,
  answers: [F64?],
  full: [F64],
  cells: [Int],
) -> Estimate {
  members = cells
    .flat_map(cell => @cells[cell].flat_map(part => part.households))
    .filter(h => answers[h] is not none and full[h] > 0.0)
  villages = Set.of(members.map(h => @households[h].village)).size
  if members.size < @options.minimum_households { return :withheld(:too_few_households) }
  if villages < 2 { return :withheld(:no_margin_of_error) }

  var values = List<F64>()
  for left_out, sample in @samples {
    var weight = 0.0, total = 0.0
    for cell in cells {
      weight += sample.factors[cell] * sum_without(@cells[cell], left_out, h => {
        if answers[h] is none { 0.0 } else { @households[h].weight }
      })

      total += sample.factors[cell] * sum_without(@cells[cell], left_out, h => {
        @households[h].weight * (answers[h] else 0.0)
      })
    }

    if weight == 0.0 or (statistic is :mean and weight < 1e-200) {
      return :withheld(:no_margin_of_error)
    }

    values.push(if statistic is :mean { total / weight } else { total })
  }

  if @samples[@samples.size - 1].unmet.any(miss => not @is_explained(miss))
      and effective_count(members.sorted().map(h => full[h])) < F64(@options.minimum_households) {
    return :withheld(:too_few_effective_households)
  }

  value = values.pop() else panic("there's a full sample")
  var squares = 0.0
  for replicate in values { squares += (replicate - value) * (replicate - value) }
  error = (squares * F64(values.size - 1) / F64(values.size)).sqrt()
  freedom = @degrees_of_freedom(members, full)
  :published(Figure {
    value,
    standard_error: error,
    margin_of_error: error * plain.critical_value(@options.confidence, freedom),
    households: members.size,
    villages,
    meets_totals: @samples.all(sample => sample.unmet.is_empty()),
  })
}

// Whether the total would be met if its variable's totals added up to the last variable's.
fn Reference.is_explained(self, miss: Unmet) -> Bool {
  var own = 0.0, last = 0.0
  for at, variable in @variables {
    for (_, total) in variable.totals {
      if variable.name == miss.variable { own += total }
      if at == @variables.size - 1 { last += total }
    }
  }

  scaled = miss.total * (last / own)
  miss.reached.is_near(scaled, @options.tolerance * scaled)
}

// The weights are added a village at a time, in the order that the villages first appear.
fn Reference.degrees_of_freedom(self, members: [Int], weights: [F64]) -> Int {
  var all = 0.0, in_village = List.filled(@samples.size, 0.0)
  for h in members.sorted_by(h => (@village_of[h], h)) {
    all += weights[h]
    in_village[@village_of[h]] += weights[h]
  }

  heaviest = in_village.max() else panic("there's a village")
  max(((all / heaviest).round().to_int() else panic("they have some weight")) - 1, 1)
}

fn effective_count(weights: [F64]) -> F64 {
  largest = weights.max() else panic("the minimum is at least 1")
  var sum = 0.0, squares = 0.0
  for weight in weights {
    sum += weight / largest
    squares += (weight / largest) * (weight / largest)
  }

  (sum * sum / squares).round()
}
