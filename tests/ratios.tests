import raking { BadRatio, Options }
import ./nets { changed, children, lines, under_net, with_counts }
import ./surveys { figure, only, random_case, random_ratio, random_weighting }
import ./textbook
import ./vanishing

test "a ratio leaves out a household with 0 over 0, but not one with 0 over 2" {
  expect with_counts(nets.weighting().ratio(under_net, children)) == "0.581 ± 0.450, 8 in 4"
  expect nets.weighting(8).ratio(under_net, children) is :published(_)
  expect nets.weighting(9).ratio(under_net, children) == :withheld(:too_few_households)
}

test "a household that lacks either number is in neither total" {
  ratio = nets.weighting().ratio(changed(under_net, 8, none), children)
  expect with_counts(ratio) == "0.586 ± 0.489, 7 in 4"
  expect nets.weighting().ratio(under_net, changed(children, 8, none)) == ratio
}

test "there's a ratio for each category of a raked variable" {
  weighting = nets.weighting()
  expect lines(weighting.ratio_by("age", under_net, children))
    == ["young 0.583 ± 0.605", "old 0.571 ± 0.815"]
  expect weighting.ratio_by("sex", under_net, children) fails raking.UnknownVariable { name: "sex" }
  expect weighting.ratio_by("age", under_net, children[..8]) fails :wrong_counts(9, 8, 9)
}

test "a ratio needs both of its numbers for each household" {
  weighting = nets.weighting()
  expect weighting.ratio(under_net, children[..8]) fails :wrong_counts(9, 8, 9)
  expect weighting.ratio(under_net[..8], children) fails :wrong_counts(8, 9, 9)
  expect weighting.ratio([], []) fails :wrong_counts(0, 0, 9)
}

test "only 0 may be over 0" {
  numerators = changed(under_net, 6, each(1.0, -1e-300))
  denominators = changed(children, 6, each(0.0, -0.0))
  expect nets.weighting().ratio(numerators, denominators) fails :zero_denominator(6)
}

test "a bad denominator is refused, even if its numerator is missing" {
  numerators = each(under_net, changed(under_net, 6, none))
  denominators = changed(children, 6, each(-1.0, 0.9e-50, 1.1e50, F64.nan(), F64.infinity()))
  expect nets.weighting().ratio(numerators, denominators) fails :bad_denominator(6)
}

test "a bad numerator is refused, even if its denominator is missing" {
  numerators = changed(under_net, 2, each(-1.1e50, 1.1e50, F64.nan(), F64.infinity()))
  denominators = each(children, changed(children, 2, none))
  expect nets.weighting().ratio(numerators, denominators) fails :bad_numerator(2)
}

expect "{BadRatio.zero_denominator(6)}"
  == "the denominator of household 6 is 0, but its numerator isn't"

test "a ratio is the textbook's, from the weights that are returned" (seed: u64) {
  case = random_case(seed)
  options = Options { max_iterations: 10, minimum_households: 1 }
  weighting = raking.rake(case.households, case.variables, options)
  (numerators, denominators) = random_ratio(seed, case.households.size)
  :published(found) = weighting.ratio(numerators, denominators) else return

  value = textbook.ratio(weighting.weights, numerators, denominators)
  replicates = List.filled_by(weighting.replicates.size, at => {
    textbook.ratio(weighting.replicate_weights(at), numerators, denominators)
  })

  expect found.value.is_near(value, 1e-12)
  expect found.standard_error.is_near(textbook.standard_error(value, replicates), 1e-12)
}

test "a ratio has the counts of a mean of its households, or that mean's reason" (seed: u64) {
  (case, weighting) = random_weighting(seed)
  (numerators, denominators) = random_ratio(seed, case.households.size)
  ratio = weighting.ratio(numerators, denominators)
  match weighting.estimate(:mean, only(numerators, h => denominators[h] is some(n) and n > 0.0)) {
    :withheld(reason) => expect ratio == :withheld(reason)
    :published(mean) => {
      found = figure(ratio)
      expect (found.households, found.villages) == (mean.households, mean.villages)
      expect found.meets_totals == mean.meets_totals
    }
  }
}

test "a category's ratio is the one from its numbers alone" (seed: u64) {
  case = random_case(seed)
  options = Options { max_iterations: 5, minimum_households: 4 }
  weighting = raking.rake(case.households, case.variables, options)
  (numerators, denominators) = random_ratio(seed, case.households.size)
  for at, variable in case.variables {
    expected = variable.totals.map(((category, _)) => {
      inside = only(numerators, h => case.households[h].categories[at] == category)
      (category, weighting.ratio(inside, denominators))
    })

    expect weighting.ratio_by(variable.name, numerators, denominators) == expected
  }
}

test "vanishing weights withhold a ratio just as they do a mean, whatever its denominators" {
  (max_iterations, is_published) = each((1000, true), (1100, false))
  options = Options { minimum_households: 1, max_iterations }
  weighting = vanishing.in_two_villages(surveys.age, options)
  expect 1e-220 < weighting.weights[0] < 1e-180

  numerators: List<F64?> = [1.0, 3.0, none, none, none, none]
  denominator = each(1e-50, 1.0, 1e50)
  ratio = weighting.ratio(numerators, List<F64?>.filled(6, denominator))
  expect (weighting.estimate(:mean, numerators) is :published(_)) == is_published
  if is_published {
    expect surveys.is_close(figure(ratio).value, 2.0 / denominator)
  } else {
    expect ratio == :withheld(:no_margin_of_error)
  }
}

test "the most extreme numbers give a finite ratio whenever they give a mean" (
  seed: u64,
  picks: [u8; 7],
) {
  (case, weighting) = random_weighting(seed)
  count = case.households.size
  numerators = List<F64?>.filled_by(count, h => [-1e50, 0.0, 1e-300, 1e50][picks[h % 7] % 4])
  denominators = List<F64?>.filled_by(count, h => [1e-50, 1e-50, 1e50][picks[h % 5] % 3])
  mean = weighting.estimate(:mean, numerators)
  match weighting.ratio(numerators, denominators) {
    :withheld(reason) => expect mean == :withheld(reason)
    :published(found) => {
      expect mean is :published(_)
      expect found.value.is_finite() and 0.0 <= found.margin_of_error < F64.infinity()
    }
  }
}
