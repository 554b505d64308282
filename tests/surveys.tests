// Surveys for the other tests to rake.

import raking { Estimate, Figure, Household, Options, Variable, Weighting }
import random

pub data Case { households: List<Household>, variables: List<Variable> }

pub fn home(village: Str, categories: [Str], weight: F64 = 1.0) -> Household {
  Household { village, categories: categories.map(category => Text(category)), weight }
}

pub const district = Variable { name: "district", totals: [("north", 60.0), ("south", 40.0)] }
pub const age = Variable { name: "age", totals: [("young", 30.0), ("old", 70.0)] }

// Each village has one household in each cell, so every sample settles at once.
pub fn balanced(villages: [Str]) -> List<Household> {
  villages.flat_map(village => {
    cells = [["north", "young"], ["north", "old"], ["south", "young"], ["south", "old"]]
    cells.map(categories => home(village, categories))
  })
}

// Has a household in each of the villages that are listed, and rakes them all to a single total.
pub fn in_one_category(villages: [Text], options: Options, total: F64 = 100.0) -> Weighting {
  raking.rake(villages.map(village => home(village, ["all"])), [everyone(total)], options)
}

pub fn everyone(total: F64) -> Variable { Variable { name: "all", totals: [("all", total)] } }

// The households are in no order, and may fill up to three batches. Some surveys have a weight or a
// total of 0, a category with no households, or totals that contradict each other.
pub fn random_case(seed: u64) -> Case {
  var rng = random.new(seed)
  sizes = List.filled_by(rng.between(1, 3), _ => rng.between(1, 4))
  var totals = sizes.map(size => List.filled(size, 0.0)), households = List<Household>()
  villages = rng.between(2, 35)
  for at in 0..villages + rng.below(25) {
    var categories = List<Text>()
    stands_for = 100.0 * rng.normal().exp()
    for edit variable in totals {
      category = rng.below(variable.size)
      variable[category] += stands_for
      categories.push("c{category}")
    }

    village = "v{if at < villages { at } else { rng.below(villages) }}"
    weight = if rng.chance(0.05) { 0.0 } else { rng.normal().exp() }
    households.push(Household { village, categories, weight })
  }

  if rng.chance(0.2) {
    totals[0][0] = if rng.chance(0.5) { 0.0 } else { totals[0][0] + 50.0 }
  }

  rng.shuffle(edit households)
  variables = List.filled_by(totals.size, at => Variable {
    name: "x{at}",
    totals: List.filled_by(totals[at].size, category => ("c{category}", totals[at][category])),
  })

  acceptable(households, variables)
}

// A total of 0 is refused unless its households have no weight, so this takes their weight away.
pub fn acceptable(take households: List<Household>, variables: [Variable]) -> Case {
  for edit household in households {
    for at, variable in variables {
      if variable.totals.has((household.categories[at], 0.0)) { household.weight = 0.0 }
    }
  }

  Case { households, variables }
}

// Whether two numbers differ only by rounding. If either is 0, both have to be.
pub fn is_close(a: F64, b: F64) -> Bool { a.is_near(b, 1e-10 * b.abs()) }

// Some questions are answered by everyone, and some by hardly anyone.
pub fn random_answers(seed: u64, count: Size) -> List<F64?> {
  var rng = random.new(~seed)
  rate = [0.05, 0.5, 0.8, 1.0][rng.below(4)]
  List<F64?>.filled_by(count, _ => if rng.chance(rate) { 1.0 + rng.normal() } else { none })
}

// Returns numerators and denominators. Some households lack one or both, and some have 0 for both.
pub fn random_ratio(seed: u64, count: Size) -> (List<F64?>, List<F64?>) {
  var rng = random.stream(seed, 2), numerators = random_answers(seed, count)
  denominators =
    List<F64?>.filled_by(count, _ => if rng.chance(0.1) { none } else { F64(rng.below(6)) })
  for h, edit numerator in numerators {
    if numerator is not none and (denominators[h] == 0.0 or rng.chance(0.2)) { numerator = 0.0 }
  }

  (numerators, denominators)
}

// These cut across villages and categories, and some households have none.
pub fn random_labels(seed: u64, count: Size) -> List<Text?> {
  var rng = random.stream(seed, 3)
  labels = [2, 2, 3, 6][rng.below(4)]
  List<Text?>.filled_by(count, _ => if rng.chance(0.1) { none } else { "g{rng.below(labels)}" })
}

// Makes the answers of all the other households missing.
pub fn only(answers: [F64?], is_kept: fn(Int) -> Bool) -> List<F64?> {
  List<F64?>.filled_by(answers.size, h => if is_kept(h) { answers[h] } else { none })
}

// With this chance, an amount is as extreme as it's allowed to be.
fn random_amount(edit rng: random.Rng, extreme: F64) -> F64 {
  if rng.chance(extreme) { [0.0, -0.0, 1e-50, 1e50][rng.below(4)] } else { rng.normal().exp() }
}

// Its households fill most of its cells, as a real survey's do. Its totals contradict each other.
pub fn crowded_case(edit rng: random.Rng, extreme: F64) -> Case {
  shapes: List<List<Int>> = [[8, 5], [4, 3, 3], [2, 4, 2, 3], [7, 2, 1, 2, 2], [2, 2, 2, 6], [30]]
  sizes = shapes[rng.below(shapes.size)]
  villages = rng.between(2, 10)
  households = List.filled_by(rng.between(60, 100), at => Household {
    village: "v{if at < villages { at } else { rng.below(villages) }}",
    categories: sizes.map(size => "c{rng.below(size)}"),
    weight: random_amount(edit rng, extreme),
  })

  variables = List.filled_by(sizes.size, at => Variable {
    name: "x{at}",
    totals: List.filled_by(sizes[at], number => ("c{number}", random_amount(edit rng, extreme))),
  })

  acceptable(households, variables)
}

// Most of these miss a total, and some go on until their weights are near the smallest float.
pub fn random_weighting(seed: u64) -> (Case, Weighting) {
  var rng = random.stream(seed, 1)
  extreme = [0.0, 0.05, 0.6][rng.below(3)]
  case = if rng.chance(0.5) { random_case(seed) } else { crowded_case(edit rng, extreme) }
  options = Options {
    minimum_households: rng.between(1, 12),
    max_iterations: [1, 10, 100, 600][rng.below(4)],
  }

  (case, raking.rake(case.households, case.variables, options))
}

pub fn figure(estimate: Estimate) -> Figure {
  :published(published) = estimate else panic("it's {estimate}")
  published
}
