import ./nets { changed, children, lines, minutes, under_net, wealth, with_counts }
import ./surveys { only, random_labels, random_ratio, random_weighting }

test "each label has a ratio, a mean and a total" {
  weighting = nets.weighting()
  expect weighting.breakdown(wealth, :ratio(under_net, children))
      .map(((name, ratio)) => "{name} {with_counts(ratio)}")
    == ["poor 0.375 ± 0.837, 3 in 3", "better off 0.846 ± 0.703, 4 in 4"]
  expect lines(weighting.breakdown(wealth, :mean(minutes)))
    == ["poor 45.833 ± 48.122", "better off 32.500 ± 58.458"]
  expect lines(weighting.breakdown(wealth, :total(minutes)))
    == ["poor 2750.000 ± 3461.327", "better off 1950.000 ± 2859.879"]
}

test "a household that a ratio leaves out doesn't make up its group's minimum" {
  expect lines(nets.weighting(4).breakdown(wealth, :ratio(under_net, children)))
    == ["poor withheld: too few households", "better off 0.846 ± 0.703"]
}

test "a group that's all in one village is withheld" {
  labels: List<Text?> = nets.villages.map(village => some(village))
  expect nets.weighting().breakdown(labels, :mean(minutes)) == [
    ("A", :withheld(:too_few_households)),
    ("B", :withheld(:too_few_households)),
    ("C", :withheld(:too_few_households)),
    ("D", :withheld(:no_margin_of_error)),
  ]
}

test "while a total is unmet, each group is held to its own effective count" {
  weighting = nets.weighting(has_unmet: true, first_weight: 9.0)
  expect lines(weighting.breakdown(wealth, :ratio(under_net, children))) == [
    "poor withheld: some totals are unmet, and too few households carry the weight",
    "better off 0.895 ± 0.486 (some totals are unmet)",
  ]
}

test "labels are compared exactly, and are listed even if nobody answered" {
  labels: List<Text?> = [none, "poor", "", "Poor", "poor", "poor ", none, "", "a"]
  found = nets.weighting().breakdown(labels, :mean(List<F64?>.filled(9, none)))
  expect found.map(((name, _)) => name) == ["poor", "", "Poor", "poor ", "a"]
  expect found.all(((_, estimate)) => estimate == :withheld(:too_few_households))
}

expect nets.weighting().breakdown(List<Text?>.filled(9, none), :mean(minutes)).is_empty()

test "every list of a breakdown needs an item for each household" {
  weighting = nets.weighting()
  expect weighting.breakdown(wealth[..8], :mean(minutes)) fails :wrong_label_count(8, 9)
  expect weighting.breakdown(wealth, :total(minutes[..8])) fails :wrong_count(8, 9)
  expect weighting.breakdown(wealth, :ratio(under_net, children[..8])) fails :wrong_counts(9, 8, 9)
}

test "a bad number is refused even in a household that has no label" {
  weighting = nets.weighting()
  labels = each(wealth, List<Text?>.filled(9, none))
  bad = changed(minutes, 8, 2e50)
  expect weighting.breakdown(labels, :mean(bad)) fails :out_of_range(8)
  expect weighting.breakdown(labels, :ratio(under_net, bad)) fails :bad_denominator(8)
}

test "a group's estimate is the one from its answers alone" (seed: u64) {
  (case, weighting) = random_weighting(seed)
  labels = random_labels(seed, case.households.size)
  (answers, denominators) = random_ratio(seed, labels.size)
  var names = List<Text>()
  for name in labels.filter_map(label => label) { names.push_unique(name) }

  alone = names.map(name => (name, only(answers, h => labels[h] == name)))
  expect weighting.breakdown(labels, :mean(answers))
    == alone.map(((name, own)) => (name, weighting.estimate(:mean, own)))
  expect weighting.breakdown(labels, :total(answers))
    == alone.map(((name, own)) => (name, weighting.estimate(:total, own)))
  expect weighting.breakdown(labels, :ratio(answers, denominators))
    == alone.map(((name, own)) => (name, weighting.ratio(own, denominators)))
}
