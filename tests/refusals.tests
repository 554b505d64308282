// Which fault a call is refused for when it has several, and the ends of the options' ranges.

import raking { Confidence, Iterations, Minimum }
import ./nets { changed, minutes, poor_or_rich }

const bad_minutes: List<F64?> = changed(changed(minutes, 2, 2e50), 5, 2e50)
const out_of_range = "the answer of household 2 has to be a number from -1e+50 to 1e+50"

// `labels` and `answers` are how many of each to pass.
fn refusal_of_gap(labels: Size, first: Str, second: Str, answers: Size) -> Text {
  measure: raking.Measure = :mean(bad_minutes[..answers])
  weighting = nets.weighting()
  _ = weighting.gap(poor_or_rich[..labels], first, second, measure) catch why { return "{why}" }
  "accepted"
}

test refusal_of_gap {
  8, "x", "x", 8       => "there are 8 labels for 9 households"
  9, "x", "x", 8       => `a gap needs two labels, but both are "x"`
  9, "x", "y", 8       => `no household has the label "x"`
  9, "poor", "rich", 8 => "there are 8 answers for 9 households"
  9, "poor", "rich", 9 => out_of_range
}

fn refusal_of_means(variable: Str, answers: Size) -> Text {
  weighting = nets.weighting()
  _ = weighting.estimate_by(variable, :mean, bad_minutes[..answers]) catch why { return "{why}" }
  "accepted"
}

test refusal_of_means {
  "sex", 8 => "the survey wasn't raked to a variable named sex"
  "age", 8 => "there are 8 answers for 9 households"
  "age", 9 => out_of_range
}

test "a confidence of 0 or 1 is out of range" { expect Confidence.of(each(0.0, 1.0)) is none }

test "the minimum and the most iterations start at 1" {
  expect Minimum.of(0) is none and Iterations.of(0) is none
  expect Minimum.of(1) is not none and Iterations.of(1) is not none
}
