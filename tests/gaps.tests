import raking { BadGap, Estimate, Measure, Options, Reason, Variable, Weighting }
import ./nets { changed, children, minutes, under_net, wealth, with_counts }
import ./surveys { figure, home, only, random_case, random_labels, random_ratio, random_weighting }
import ./textbook

fn wealth_gap(weighting: Weighting, measure: Measure) -> Estimate {
  weighting.gap(wealth, "poor", "better off", measure)
}

test "a gap in a ratio has the smaller group's degrees of freedom, and both groups' counts" {
  gap = wealth_gap(nets.weighting(), :ratio(under_net, children))
  expect with_counts(gap) == "-0.471 ± 0.920, 7 in 4"
  expect figure(gap).standard_error.is_near(0.214, 0.0005)
  expect (figure(gap).margin_of_error / figure(gap).standard_error).is_near(4.303, 0.0005)

  swapped = nets.weighting().gap(wealth, "better off", "poor", :ratio(under_net, children))
  expect "{swapped}" == "0.471 ± 0.920"
}

test "a lower confidence narrows the margins of a ratio and of a gap" {
  weighting = nets.rake(nets.households(), Options { minimum_households: 3, confidence: 0.9 })
  expect "{weighting.ratio(under_net, children)}" == "0.581 ± 0.333"
  gap = weighting.gap(nets.poor_or_rich, "poor", "rich", :ratio(under_net, children))
  expect "{gap}" == "-0.471 ± 0.625"
}

test "there's a gap in a mean, and in a total" {
  weighting = nets.weighting(each(3, 4))
  expect with_counts(wealth_gap(weighting, :mean(minutes))) == "13.333 ± 43.552, 8 in 4"
  expect with_counts(wealth_gap(weighting, :total(minutes))) == "800.000 ± 4100.885, 8 in 4"
}

test "two groups can't make up the minimum between them" {
  expect wealth_gap(nets.weighting(4), :ratio(under_net, children))
    == :withheld(:too_few_households)
}

test "there's no gap between two villages" {
  labels: List<Text?> = nets.villages.map(village => some(village))
  (first, second) = each(("D", "A"), ("A", "D"))
  expect nets.weighting(3).gap(labels, first, second, :mean(minutes))
    == :withheld(:too_few_households)
  expect nets.weighting(2).gap(labels, first, second, :mean(minutes))
    == :withheld(:no_margin_of_error)
}

test "an unmet total adds a warning to a gap, or withholds it if a group's weights are uneven" {
  ratio: Measure = :ratio(under_net, children)
  expect "{wealth_gap(nets.weighting(has_unmet: true), ratio)}"
    == "-0.471 ± 0.920 (some totals are unmet)"
  expect wealth_gap(nets.weighting(has_unmet: true, first_weight: 9.0), ratio)
    == :withheld(:too_few_effective_households)
  expect "{wealth_gap(nets.weighting(first_weight: 9.0), ratio)}" == "-0.633 ± 3.531"
}

test "a gap gives the first reason that either group has" {
  groups: List<(Text, List<raking.Household>)> = [
    ("few", [home("a", ["house"])]),
    ("together", [home("a", ["house"]), home("a", ["house"])]),
    ("uneven", [home("a", ["house"]), home("b", ["house"], 9.0)]),
    ("sound", [home("a", ["house"]), home("b", ["house"])]),
  ]

  labels: List<Text?> = groups.flat_map(((name, members)) => members.map(_ => some(name)))
  variable = Variable { name: "home", totals: [("house", 6.0), ("camp", 5.0)] }
  households = groups.flat_map(((_, members)) => members)
  weighting = raking.rake(households, [variable], Options { minimum_households: 2 })

  (a, b) = (each(0..4), each(0..4))
  if a == b { return }
  reasons: List<Reason> = [:too_few_households, :no_margin_of_error, :too_few_effective_households]
  expect weighting.gap(labels, groups[a].0, groups[b].0, :mean(minutes[..7]))
    == :withheld(reasons[min(a, b)])
}

test "a gap needs two different labels that households have" {
  weighting = nets.weighting()
  expect weighting.gap(wealth, "poor", "Poor", :mean(minutes)) fails :unknown_label("Poor")
  expect weighting.gap(wealth, "", "poor", :mean(minutes)) fails :unknown_label("")
  expect weighting.gap(wealth, "poor", "poor", :mean(minutes)) fails :same_label("poor")
  expect "{BadGap.unknown_label("poor ")}" == `no household has the label "poor "`
}

test "a group in which nobody answered withholds a gap, and doesn't refuse it" {
  answers = only(minutes, h => wealth[h] != "poor")
  expect wealth_gap(nets.weighting(), :total(answers)) == :withheld(:too_few_households)
}

test "a gap refuses a short list, and a bad number that's in neither group" {
  weighting = nets.weighting()
  bad = changed(minutes, 8, 2e50)
  expect weighting.gap(wealth[..8], "poor", "better off", :mean(minutes)) fails :wrong_label_count(
    8,
    9,
  )
  expect wealth_gap(weighting, :mean(minutes[..8])) fails :wrong_count(8, 9)
  expect wealth_gap(weighting, :total(bad)) fails :out_of_range(8)
  expect wealth_gap(weighting, :ratio(under_net, bad)) fails :bad_denominator(8)
}

fn pick(kind: u64, answers: [F64?], denominators: [F64?]) -> Measure {
  match kind % 3 {
    0 => :mean(answers)
    1 => :total(answers)
    else => :ratio(answers, denominators)
  }
}

test "a gap is published just when both groups are, and swapping them changes only its sign" (
  seed: u64,
) {
  (case, weighting) = random_weighting(seed)
  labels = random_labels(seed, case.households.size)
  (answers, denominators) = random_ratio(seed, labels.size)
  measure = pick(seed, answers, denominators)
  [(first, a), (second, b), ..] = weighting.breakdown(labels, measure) else return

  gap = weighting.gap(labels, first, second, measure)
  swapped = weighting.gap(labels, second, first, measure)
  if a is :published(_) and b is :published(_) {
    expect figure(gap).value == figure(a).value - figure(b).value
    expect figure(swapped) == raking.Figure { ..figure(gap), value: -figure(gap).value }
  } else {
    expect gap is :withheld(_) and (gap == a or gap == b) and swapped == gap
  }
}

fn textbook_gap(weights: [F64], labels: [Text?], measure: Measure) -> F64 {
  values = ["g0", "g1"].map(name => {
    own = List.filled_by(weights.size, h => if labels[h] == name { weights[h] } else { 0.0 })
    textbook.value_of(measure, own)
  })

  values[0] - values[1]
}

test "a gap is the textbook's, from weights that are raked without each village" (seed: u64) {
  surveys.Case { households, variables } = random_case(seed)
  options = Options { max_iterations: 5, minimum_households: 1 }
  weighting = raking.rake(households, variables, options)
  var labels = random_labels(seed, households.size)
  (labels[0], labels[1]) = ("g0", "g1")
  (answers, denominators) = random_ratio(seed, labels.size)
  measure = pick(seed, answers, denominators)
  :published(found) = weighting.gap(labels, "g0", "g1", measure) else return

  value = textbook_gap(textbook.rake(households, variables, options).weights, labels, measure)
  error = textbook.standard_error(value, weighting.replicates.map(replicate => {
    raked = textbook.rake(households, variables, options, replicate.village)
    textbook_gap(raked.weights, labels, measure)
  }))

  counted = textbook.counted(measure, weighting.weights)
  (a, b) = (counted.filter(h => labels[h] == "g0"), counted.filter(h => labels[h] == "g1"))
  villages = textbook.village_count(households, a + b)
  t = textbook.t_for(
    min(
      textbook.villages_worth(households, weighting.weights, a),
      textbook.villages_worth(households, weighting.weights, b),
    )
  )
  expect found.value.is_near(value, 1e-9) and found.standard_error.is_near(error, 1e-9)
  expect found.margin_of_error == found.standard_error * t
  expect (found.households, found.villages) == (a.size + b.size, villages)
  expect found.meets_totals == weighting.meets_totals()
}
