// A separate script, in Python, worked out the same figures from households.csv.
test "the demo's report" {
  expect report() == [
    "Raked 99 households in 6 iterations",
    "Too thin to trust: district lake has 18 households in 2 villages",
    "Minutes to water: 30.237 ± 9.238",
    "Share that use a net: 0.662 ± 0.092",
    "  north: 0.636 ± 0.306",
    "  south: 0.703 ± 0.154",
    "  lake: withheld: too few households",
    "Share of children under a net: 0.482 ± 0.104",
    "  poor: 0.444 ± 0.182",
    "  better off: 0.568 ± 0.095",
    "  poor minus better off: -0.123 ± 0.174",
  ]
}
