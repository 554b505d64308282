import raking { Estimate, Figure, Reason, VillageEstimate, VillageFigure }
import random

fn printed(value: F64, margin_of_error: F64) -> Text {
  estimate: Estimate = :published(Figure {
    value,
    standard_error: margin_of_error / 2.0,
    margin_of_error,
    households: 25,
    villages: 2,
    meets_totals: true,
  })

  "{estimate}"
}

test printed {
  0.6624, 0.0921  => "0.662 ± 0.092"
  0.4262, 0.00142 => "0.4262 ± 0.0014"
  7.3, 4e-13      => "7.300 ± 0.000"
  0.0004, 0.0     => "0.00040 ± 0.00000"
  0.0, 0.0        => "0.000 ± 0.000"
  2.5e-19, 1e-19  => "2.5e-19 ± 1e-19"
}

test "a margin is taken for rounding error up to a billionth of its value" {
  expect printed(3.0, 3.0 * 1e-9) == "3.000 ± 0.000"
  expect printed(3.0, 3.1e-9) == "3.0000000000 ± 0.0000000031"
}

fn read_back(text: Str) -> (F64, F64) {
  [some(value), some(margin)] =
    text.split_text(" ± ").map(number => number.to_float()) else panic("it's {text}")
  (value, margin)
}

// Half of these are of a size that a survey might have, and the rest are of any size at all.
fn random_amount(edit rng: random.Rng) -> F64 {
  power = if rng.chance(0.5) { rng.between(-8, 8) } else { rng.between(-300, 100) }
  (1.0 + 9.0 * rng.float()) * 10.0.powi(power)
}

test "printing moves a value or its margin by no more than 5% of the margin" (seed: u64) {
  var rng = random.new(seed)
  margin = random_amount(edit rng)
  value = margin * rng.normal() * 10.0.powi(rng.between(-3, 8))
  (shown_value, shown_margin) = read_back(printed(value, margin))
  expect shown_margin.is_near(margin, 0.05 * margin)
  expect shown_value.is_near(value, 0.05 * margin)
}

test "printing moves a value with no margin by no more than 5%" (seed: u64) {
  var rng = random.new(seed)
  value = random_amount(edit rng) * if rng.chance(0.5) { 1.0 } else { -1.0 }
  (shown_value, shown_margin) = read_back(printed(value, 0.0))
  expect shown_value.is_near(value, 0.05 * value.abs()) and shown_margin == 0.0
}

fn printed_for_village(value: F64, meets_totals: Bool) -> Text {
  "{VillageEstimate.published(VillageFigure { value, households: 25, meets_totals })}"
}

test printed_for_village {
  26.6667, true => "26.667 (no margin of error)"
  55.0, false   => "55.000 (no margin of error) (some totals are unmet)"
  -0.004, true  => "-0.0040 (no margin of error)"
  0.0, true     => "0.000 (no margin of error)"
  2.5e-19, true => "2.5e-19 (no margin of error)"
}

test "a village's value is written as in an estimate whose margin is 0" (seed: u64) {
  var rng = random.new(seed)
  value = random_amount(edit rng) * if rng.chance(0.5) { 1.0 } else { -1.0 }
  in_estimate = printed(value, 0.0)
  expect printed_for_village(value, true) == "{in_estimate.cut(' ').0} (no margin of error)"
}

test "a withheld village prints like any withheld estimate" {
  reason = each(Reason.all)
  expect "{VillageEstimate.withheld(reason)}" == "{Estimate.withheld(reason)}"
}
