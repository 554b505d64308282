// Checks the numbers that an estimate is made from, and finds the households that it leaves out.

import ./survey { is_amount, largest, smallest }

// What to estimate for a group. Each list has an item for every household in the survey.
pub type Measure =
  | mean(answers: [F64?])
  | total(answers: [F64?])
  | ratio(numerators: [F64?], denominators: [F64?])

pub type BadAnswers = wrong_count(answers: Int, households: Int) | out_of_range(household: Int)

BadAnswers is Shown {
  fn text(self) -> Text {
    match self {
      :wrong_count(answers, households) => "there are {answers} answers for {households} households"
      :out_of_range(household) =>
        "the answer of household {household} has to be a number from -{largest} to {largest}"
    }
  }
}

pub type BadRatio =
  | wrong_counts(numerators: Int, denominators: Int, households: Int)
  | bad_numerator(household: Int)
  | bad_denominator(household: Int)
  | zero_denominator(household: Int)

BadRatio is Shown {
  fn text(self) -> Text {
    match self {
      :wrong_counts(above, below, households) =>
        "there are {above} numerators and {below} denominators for {households} households"
      :bad_numerator(household) =>
        "the numerator of household {household} has to be a number from -{largest} to {largest}"
      :bad_denominator(household) =>
        "the denominator of household {household} has to be 0, or from {smallest} to {largest}"
      :zero_denominator(household) =>
        "the denominator of household {household} is 0, but its numerator isn't"
    }
  }
}

pub spec fn is_valid(measure: Measure, households: Int) -> Bool {
  match measure {
    :mean(answers) | :total(answers) => are_answers(answers, households)
    :ratio(numerators, denominators) => is_ratio(numerators, denominators, households)
  }
}

pub fn check(measure: Measure, households: Size) fails BadAnswers | BadRatio {
  claim succeeds == is_valid(measure, households)

  match measure {
    :mean(answers) | :total(answers) => {
      check_count(answers, households)
      check_range(answers)
    }
    :ratio(numerators, denominators) => check_ratio(numerators, denominators, households)
  }
}

pub spec fn are_answers(answers: [F64?], households: Int) -> Bool {
  answers.size == households and every answer in answers {
    if answer is some(number) { number.abs() <= 1e50 }
  }
}

// A question needs an answer for each household, even if it's none.
pub fn check_count(answers: [F64?], households: Size) fails BadAnswers {
  if answers.size != households { fail :wrong_count(answers.size, households) }
}

pub fn check_range(answers: [F64?]) fails BadAnswers {
  claim succeeds == are_answers(answers, answers.size)

  for household, answer in answers {
    if answer is some(number) and not number.abs() <= largest { fail :out_of_range(household) }
  }
}

// What a ratio's numbers have to be, to be accepted.
pub spec fn is_ratio(numerators: [F64?], denominators: [F64?], households: Int) -> Bool {
  are_answers(numerators, households)
    and denominators.size == households
    and every h, denominator in denominators { may_divide(numerators[h], denominator) }
}

spec fn may_divide(numerator: F64?, denominator: F64?) -> Bool {
  below = denominator else return true
  1e-50 <= below <= 1e50 or (below == 0.0 and (numerator is none or numerator == 0.0))
}

// A number is checked even if the other is missing, since it's still a sign of bad data.
pub fn check_ratio(numerators: [F64?], denominators: [F64?], households: Size) fails BadRatio {
  claim succeeds == is_ratio(numerators, denominators, households)

  if numerators.size != households or denominators.size != households {
    fail :wrong_counts(numerators.size, denominators.size, households)
  }

  for h, numerator in numerators {
    if numerator is some(above) and not above.abs() <= largest { fail :bad_numerator(h) }
    below = denominators[h] else continue
    if not is_amount(below) { fail :bad_denominator(h) }
    if below == 0.0 and numerator is some(above) and above != 0.0 { fail :zero_denominator(h) }
  }
}

pub spec fn has_answered(measure: Measure, h: Int) -> Bool {
  match measure {
    :mean(answers) | :total(answers) => answers.get(h) is some(some(_))
    :ratio(numerators, denominators) => not is_left_out(numerators, denominators, h)
  }
}

pub fn find_answered(measure: Measure, _households: Size) -> List<Bool> {
  proved require is_valid(measure, _households)
  claim result.size == _households
  claim every h, is_in in result { is_in == has_answered(measure, h) }

  match measure {
    :mean(answers) | :total(answers) => answers.map(answer => answer is not none)
    :ratio(numerators, denominators) => find_remaining(numerators, denominators)
  }
}

// A household is left out of a ratio if either number is missing, or if both are 0.
pub spec fn is_left_out(numerators: [F64?], denominators: [F64?], h: Int) -> Bool {
  some(some(above)) = numerators.get(h) else return true
  some(some(below)) = denominators.get(h) else return true
  above == 0.0 and below == 0.0
}

pub spec fn remaining(numerators: [F64?], denominators: [F64?]) -> [Bool] {
  opaque

  claim result.size == numerators.size
  claim every h, is_in in result { is_in == not is_left_out(numerators, denominators, h) }

  range_list(0, numerators.size).map(h => not is_left_out(numerators, denominators, h))
}

// Returns whether each household is in a ratio.
pub fn find_remaining(numerators: [F64?], denominators: [F64?]) -> List<Bool> {
  require numerators.size == denominators.size
  claim result == remaining(numerators, denominators)

  List.filled_by(numerators.size, h => {
    numerators[h] is some(above)
      and denominators[h] is some(below)
      and (above != 0.0 or below != 0.0)
  })
}

// The answers as they'd be if only the members had answered.
pub spec fn only(answers: [F64?], members: [Bool]) -> [F64?] {
  opaque

  claim result.size == answers.size
  claim every h, answer in result {
    if members.get(h) == true { identical(answer, answers[h]) } else { answer is none }
  }

  range_list(0, answers.size).map(h => if members.get(h) == true { answers[h] } else { none })
}

pub fn keep(answers: [F64?], members: [Bool]) -> List<F64?> {
  require answers.size == members.size
  claim identical(result, only(answers, members))

  List<F64?>.filled_by(answers.size, h => if members[h] { answers[h] } else { none })
}

// They're the same kind of measure, and the members have the same numbers in both.
pub spec fn agree(a: Measure, b: Measure, members: [Bool]) -> Bool {
  match (a, b) {
    (:mean(x), :mean(y)) | (:total(x), :total(y)) => are_same_for(x, y, members)
    (:ratio(x, x_below), :ratio(y, y_below)) =>
      are_same_for(x, y, members) and are_same_for(x_below, y_below, members)
    else => false
  }
}

pub spec fn are_same_for(a: [F64?], b: [F64?], members: [Bool]) -> Bool {
  every h, is_member in members { not is_member or identical(a.get(h), b.get(h)) }
}
