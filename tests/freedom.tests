// A margin of error has fewer degrees of freedom when a few villages carry much of the weight.

import raking { Estimate, Measure, Options, Variable, Weighting }
import ./nets { lines, with_counts }
import ./surveys { figure, home, in_one_category, random_labels, random_ratio, random_weighting }
import ./textbook { t_for }

test "two of thirty villages with 40% of the weight leave four degrees of freedom" {
  households =
    List.filled_by(600, h => home("{h / 20 + 1}", [if h < 40 { "north" } else { "south" }]))
  answers = List<F64?>.filled_by(600, h => F64(h / 20 + 1))
  district = Variable { name: "district", totals: [("north", 400.0), ("south", 600.0)] }
  weighting = raking.rake(households, [district])

  mean = weighting.estimate(:mean, answers)
  expect with_counts(mean) == "10.500 ± 2.705, 600 in 30"
  expect figure(mean).standard_error.is_near(0.974, 0.0005)
  total = figure(weighting.estimate(:total, answers))
  expect total.value.is_near(10500.0, 1e-6) and total.margin_of_error.is_near(2705.4, 0.05)
  expect lines(weighting.estimate_by("district", :mean, answers))
    == ["north 1.500 ± 8.834", "south 16.500 ± 3.194"]
}

const at_least_two = Options { minimum_households: 2 }

// Three villages have ten households each. All of the first two answer, and some of the third.
fn answers_with(third: Int) -> List<F64?> {
  List<F64?>.filled_by(30, h => if h < 20 + third { [1.0, 2.0, 6.0][h / 10] } else { none })
}

test "only the households that answered carry weight, and their worth in villages is rounded" {
  weighting = in_one_category(List.filled_by(30, h => "v{h / 10}"), at_least_two, 300.0)
  expect "{weighting.estimate(:mean, answers_with(4))}" == "2.250 ± 12.238"
  expect "{weighting.estimate(:mean, answers_with(5))}" == "2.400 ± 4.650"  // 2.5 goes up.
  expect "{weighting.estimate(:mean, answers_with(6))}" == "2.538 ± 5.111"

  denominators = List<F64?>.filled_by(30, h => if h < 20 { 1.0 } else { 5.0 })
  expect "{weighting.ratio(answers_with(4), denominators)}" == "1.350 ± 2.990"
}

test "a gap has the fewer degrees of freedom of its groups, even if that group has more villages" {
  villages: List<Text> = ["A", "A", "A", "A", "B", "C", "D", "E", "F", "A", "B", "C", "D"]
  answers: List<F64?> = [1.0, 1.0, 1.0, 1.0, 2.0, 3.0, 4.0, 5.0, 6.0, 2.0, 4.0, 6.0, 8.0]
  wealth = List<Text?>.filled_by(13, h => Text(if h < 9 { "poor" } else { "rich" }))
  weighting = in_one_category(villages, at_least_two, 130.0)
  expect lines(weighting.breakdown(wealth, :mean(answers)))
    == ["poor 2.667 ± 16.700", "rich 5.000 ± 4.331"]
  expect with_counts(weighting.gap(wealth, "poor", "rich", :mean(answers)))
    == "-2.333 ± 12.769, 13 in 6"
}

// `groups` has the households behind an estimate, or behind each side of a gap.
data Backed { estimate: Estimate, groups: List<List<Int>> }

// Returns an estimate from each call that gives margins of error.
fn every_kind(seed: u64, case: surveys.Case, weighting: Weighting) -> List<Backed> {
  count = case.households.size
  (answers, denominators) = random_ratio(seed, count)
  labels = random_labels(seed, count)

  var found = List<Backed>()
  measures: List<Measure> = [:mean(answers), :total(answers), :ratio(answers, denominators)]
  for measure in measures {
    is_ratio = measure is :ratio(_, _)
    statistic: raking.Statistic = if measure is :total(_) { :total } else { :mean }
    members = textbook.counted(measure, weighting.weights)
    (overall, by_category) = if is_ratio {
      (weighting.ratio(answers, denominators), weighting.ratio_by("x0", answers, denominators))
    } else {
      (weighting.estimate(statistic, answers), weighting.estimate_by("x0", statistic, answers))
    }

    found.push(Backed { estimate: overall, groups: [members] })
    for (category, estimate) in by_category {
      own = members.filter(h => case.households[h].categories[0] == category)
      found.push(Backed { estimate, groups: [own] })
    }

    by_label = weighting.breakdown(labels, measure)
    groups = by_label.map(((name, _)) => members.filter(h => labels[h] == name))
    for at, (_, estimate) in by_label { found.push(Backed { estimate, groups: [groups[at]] }) }
    if by_label is [(first, _), (second, _), ..] {
      estimate = weighting.gap(labels, first, second, measure)
      found.push(Backed { estimate, groups: groups[..2] })
    }
  }

  found
}

test "every margin has the freedom of its weights, and no more than that of its villages" (
  seed: u64,
) {
  (case, weighting) = random_weighting(seed)
  for Backed { estimate, groups } in every_kind(seed, case, weighting) {
    :published(found) = estimate else continue
    var worth = F64.infinity(), villages = F64.infinity()
    for members in groups {
      worth = min(worth, textbook.villages_worth(case.households, weighting.weights, members))
      villages = min(villages, F64(textbook.village_count(case.households, members)))
    }

    // Within rounding error of a half, either way will do.
    allowed = [worth - 1e-9, worth + 1e-9].map(each => found.standard_error * t_for(each))
    expect allowed.has(found.margin_of_error)
    expect found.margin_of_error >= found.standard_error * t_for(villages)
  }
}
