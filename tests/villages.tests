import raking { Measure, Options, VillageEstimate, VillageFigure, Weighting }
import ./nets { changed, children, minutes, under_net }
import ./surveys { Case, home, only, random_ratio, random_weighting }
import ./textbook
import ./vanishing

fn lines(weighting: Weighting, measure: Measure) -> List<Text> {
  weighting.by_village(measure).map(((name, estimate)) => "{name} {estimate}")
}

fn with_counts(weighting: Weighting, measure: Measure) -> List<Text> {
  weighting.by_village(measure).map(((name, estimate)) => match estimate {
    :published(figure) => "{name} {figure.value.to_fixed(3)} from {figure.households}"
    :withheld(reason) => "{name} {reason.name}"
  })
}

test "each village has a mean, a total and a ratio" {
  weighting = nets.weighting(2)
  expect with_counts(weighting, :mean(minutes))
    == ["A 26.667 from 2", "B 55.000 from 2", "C 15.000 from 2", "D 55.000 from 3"]
  expect lines(weighting, :mean(minutes))[0] == "A 26.667 (no margin of error)"
  expect with_counts(weighting, :total(minutes))
    == ["A 800.000 from 2", "B 1650.000 from 2", "C 450.000 from 2", "D 2200.000 from 3"]
  expect with_counts(weighting, :ratio(under_net, children))
    == ["A 0.333 from 2", "B 0.750 from 2", "C 0.333 from 2", "D 0.875 from 2"]
}

test "a breakdown by village still withholds every one" {
  labels: List<Text?> = nets.villages.map(village => some(village))
  found = nets.weighting(2).breakdown(labels, :mean(minutes))
  expect found.size == 4 and found.all(each => each.1 == :withheld(:no_margin_of_error))
}

test "a village with fewer households than the minimum is withheld" {
  expect lines(nets.weighting(3), :mean(minutes)) == [
    "A withheld: too few households",
    "B withheld: too few households",
    "C withheld: too few households",
    "D 55.000 (no margin of error)",
  ]
  expect with_counts(nets.weighting(3), :ratio(under_net, children))
    == ["A", "B", "C", "D"].map(name => "{name} too_few_households")
}

test "missing answers are left out, and a village with no others is still listed" {
  answers = only(minutes, h => not 4 <= h <= 6)
  means: List<Text> = [
    "A 26.667 from 2",
    "B 55.000 from 2",
    "C too_few_households",
    "D 50.000 from 2",
  ]
  expect with_counts(nets.weighting(2), :mean(answers)) == means
  expect with_counts(nets.weighting(2), :total(answers))
    == ["A 800.000 from 2", "B 1650.000 from 2", "C too_few_households", "D 1500.000 from 2"]
  backward = nets.rake(nets.households().reversed(), Options { minimum_households: 2 })
  expect with_counts(backward, :mean(answers.reversed())) == means.reversed()
}

test "a household with no weight doesn't count toward its village's minimum" {
  var households = nets.households()
  households[1].weight = 0.0
  expect with_counts(nets.rake(households, Options { minimum_households: 2 }), :mean(minutes))
    == ["A too_few_households", "B 54.231 from 2", "C 15.769 from 2", "D 55.000 from 3"]
}

test "a village's figure says if the full sample misses a total" {
  expect lines(nets.weighting(2, has_unmet: true), :mean(minutes)) == [
    "A 26.667 (no margin of error) (some totals are unmet)",
    "B 55.000 (no margin of error) (some totals are unmet)",
    "C 15.000 (no margin of error) (some totals are unmet)",
    "D 55.000 (no margin of error) (some totals are unmet)",
  ]
}

test "it says so too if only a replicate does, and uneven weights then withhold nothing" {
  households = [home("a", ["young"]), home("a", ["old"]), home("b", ["old"], 99.0)]
  weighting = raking.rake(households, [surveys.age], Options { minimum_households: 2 })
  expect weighting.unmet.is_empty()
  expect lines(weighting, :total([1.0, 0.0, 1.0]))[0]
    == "a 30.000 (no margin of error) (some totals are unmet)"
}

test "while there's an unexplained miss, each village is held to its own effective count" {
  measure = each(Measure.mean(minutes), Measure.total(minutes), Measure.ratio(under_net, children))
  uneven = nets.weighting(2, has_unmet: true, first_weight: 9.0).by_village(measure)
  expect uneven[0].1 == :withheld(:too_few_effective_households)
  expect uneven[1..].all(each => each.1 is :published(_))
  expect nets.weighting(2, first_weight: 9.0).by_village(measure)[0].1 is :published(_)
}

test "a small value shows two digits" {
  answers = changed(changed(minutes, 0, 0.003), 1, 0.006)
  expect lines(nets.weighting(2), :mean(answers))[0] == "A 0.0040 (no margin of error)"
}

test "bad numbers and lists of the wrong length are refused" {
  weighting = nets.weighting(2)
  expect weighting.by_village(:mean(changed(minutes, 8, 2e50))) fails :out_of_range(8)
  expect weighting.by_village(:ratio(changed(under_net, 6, 1.0), children)) fails :zero_denominator(
    6
  )
  expect weighting.by_village(:mean(minutes[..8])) fails :wrong_count(8, 9)
  expect weighting.by_village(:ratio(under_net, children[..8])) fails :wrong_counts(9, 8, 9)
}

test "vanishing weights withhold a village's mean and ratio, but not its total" {
  (max_iterations, line) = each((1000, "a 3.000 from 1"), (1100, "a no_margin_of_error"))
  options = Options { minimum_households: 1, max_iterations }
  weighting = vanishing.in_two_villages(surveys.age, options)
  expect 1e-220 < weighting.weights[0] < 1e-180

  answers: List<F64?> = [3.0, 5.0, none, none, none, none]
  expect with_counts(weighting, :mean(answers))[0] == line
  scale = each(1e-50, 1.0, 1e40)
  scaled = answers.map(answer => answer.map(number => number * scale))
  expect with_counts(weighting, :ratio(scaled, List<F64?>.filled(6, scale)))[0] == line
  expect weighting.by_village(:total(answers))[0].1 is :published(total)
    and total.value == 3.0 * weighting.weights[0]
}

// What a village should get, as README.md words it.
fn expected(case: Case, weighting: Weighting, measure: Measure, is_own: [Bool]) -> VillageEstimate {
  (weights, minimum) = (weighting.weights, weighting.options.minimum_households)
  members = textbook.counted(measure, weights).filter(h => is_own[h])
  households = members.size
  var own = List.filled(weights.size, 0.0)
  for h in members { own[h] = weights[h] }

  if households < minimum { return :withheld(:too_few_households) }
  if measure is not :total(_) and own.sum() < 1e-200 { return :withheld(:no_margin_of_error) }
  if textbook.effective_count(weights, members).round() < F64(minimum)
      and textbook.has_unexplained_miss(case, weighting) {
    return :withheld(:too_few_effective_households)
  }

  value = textbook.value_of(measure, own)
  :published(VillageFigure { value, households, meets_totals: weighting.meets_totals() })
}

test "each village has the textbook's value from its own households, or a true reason" (seed: u64) {
  (case, weighting) = random_weighting(seed)
  (answers, denominators) = random_ratio(seed, case.households.size)
  var names = List<Text>()
  for household in case.households { names.push_unique(household.village) }

  measures: List<Measure> = [:mean(answers), :total(answers), :ratio(answers, denominators)]
  for measure in measures {
    expect weighting.by_village(measure) == names.map(name => {
      (name, expected(case, weighting, measure, case.households.map(each => each.village == name)))
    })
  }
}

test "the most extreme numbers give each village a finite value" (seed: u64, picks: [u8; 7]) {
  (case, weighting) = random_weighting(seed)
  count = case.households.size
  answers = List<F64?>.filled_by(count, h => [-1e50, 0.0, 1e-300, 1e50][picks[h % 7] % 4])
  denominators = List<F64?>.filled_by(count, h => [1e-50, 1e-50, 1e50][picks[h % 5] % 3])
  measures: List<Measure> = [:mean(answers), :total(answers), :ratio(answers, denominators)]
  for (_, estimate) in measures.flat_map(measure => weighting.by_village(measure)) {
    if estimate is :published(figure) { expect figure.value.is_finite() }
  }
}
