// Adjusts a household survey's weights to known population totals, and repeats the adjustment with
// each village left out in turn, to give honest margins of error.

pub module
