fn rounded(confidence: Confidence, degrees_of_freedom: Int) -> Text {
  critical_value(confidence, degrees_of_freedom).to_fixed(6)
}

// These were found another way, by integrating the density numerically.
test rounded {
  0.95, 1   => "12.706205"
  0.95, 2   => "4.302653"
  0.95, 3   => "3.182446"
  0.95, 4   => "2.776445"
  0.9, 5    => "2.015048"
  0.5, 7    => "0.711142"
  0.99, 10  => "3.169273"
  0.95, 29  => "2.045230"
  0.95, 120 => "1.979930"
  0.95, 599 => "1.963932"
}

test "any confidence gives a positive, finite value" (confidence: Confidence, extra: u8) {
  t = critical_value(confidence, 1 + Int(extra))
  expect t > 0.0 and t.is_finite()
}

test "it's the plain bisection's value, bit for bit" (confidence: Confidence, extra: u8) {
  expect critical_value(confidence, 1 + Int(extra))
    == plain.critical_value(confidence, 1 + Int(extra))
}
