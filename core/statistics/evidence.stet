// What an estimate rests on, and the terms that it's judged by.

import ./freedom { Degrees }
import ./student { Confidence }
import ./support { Support }

pub data Evidence {
  // The statistic in every replicate, and then in the full sample. It's not a number in a sample
  // that gives the households too little weight to have one.
  values: List<F64>,
  backing: Backing,
}

// The part of the evidence that depends on who answered, and not on what they said.
pub data Backing {
  support: Support,
  // This is none unless the effective count has to reach the minimum.
  effective_households: Int?,
  degrees_of_freedom: Degrees,
}

// What's the same for all the estimates from one weighting.
pub data Terms { minimum_households: Int, confidence: Confidence, meets_totals: Bool }
