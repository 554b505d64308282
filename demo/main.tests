// A separate script, in Python, worked out the same figures from households.csv.
test "the demo's report" {
  expect report() == [
    "Raked 99 households in 6 iterations",
    "Too thin to trust: district lake has 18 households in 2 villages",
    "Minutes to water: 30.237 ± 10.145",
    "Share that use a net: 0.662 ± 0.101",
    "  north: 0.636 ± 0.351",
    "  south: 0.703 ± 0.209",
    "  lake: withheld: too few households",
    "Share of children under a net: 0.482 ± 0.114",
    "  poor: 0.444 ± 0.260",
    "  better off: 0.568 ± 0.119",
    "  poor minus better off: -0.123 ± 0.249",
  ]
}
