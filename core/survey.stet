// Checks what a caller passes in, and replaces its names with numbers.

import parallel
import ./roster { Roster }

// Far beyond any survey. Between these, no sum, ratio or square of the inputs overflows an F64.
pub const largest = 1e50
pub const smallest = 1e-50

pub data Household {
  // This has to tell the village from every other in the survey, even in another district.
  village: Text,
  // The category that it's in for each variable, in the variables' order.
  categories: List<Text>,
  // Its weight before raking, which is usually one over its chance of being chosen.
  weight: F64 = 1.0,
}

// A way to divide the population, such as by district, with the known total of each category.
pub data Variable { name: Text, totals: List<(Text, F64)> }

// A `household` is a position in the caller's list, counted from 0.
pub type Problem =
  | no_variables
  | repeated_variable(variable: Text)
  | repeated_category(variable: Text, category: Text)
  | bad_total(variable: Text, category: Text)
  | bad_weight(household: Int)
  | wrong_category_count(household: Int)
  | unknown_category(household: Int, variable: Text, category: Text)
  | too_few_villages

Problem is Shown {
  fn text(self) -> Text {
    range = "0, or from {smallest} to {largest}"
    match self {
      :no_variables => "there are no variables to rake to"
      :repeated_variable(variable) => "two variables are named {variable}"
      :repeated_category(variable, category) => "{variable} {category} has two totals"
      :bad_total(variable, category) => "the total for {variable} {category} has to be {range}"
      :bad_weight(household) => "the weight of household {household} has to be {range}"
      :wrong_category_count(household) => "household {household} needs one category per variable"
      :unknown_category(household, variable, category) =>
        "household {household} is in {variable} {category}, which has no total"
      :too_few_villages => "replicates need at least two villages"
    }
  }
}

pub type BadAnswers = wrong_count(answers: Int, households: Int) | out_of_range(household: Int)

BadAnswers is Shown {
  fn text(self) -> Text {
    match self {
      :wrong_count(answers, households) => "there are {answers} answers for {households} households"
      :out_of_range(household) =>
        "the answer of household {household} has to be a number from -{largest} to {largest}"
    }
  }
}

// Villages are numbered in the order that they first appear, and categories in the order of their
// variable's totals. `category_of` has a list for each variable, with an item for each household.
pub type Survey {
  pub readonly villages: List<Text>,
  pub readonly village_of: List<u32>,
  pub readonly roster: Roster,
  pub readonly category_of: List<List<u32>>,
  pub readonly weights: List<F64>,
}
  claim @village_of.size == @weights.size and @roster.is_of(@village_of, @villages.size)

pub fn Survey.new(households: [Household], variables: [Variable]) -> Survey fails Problem {
  // Households have the same village number exactly when their villages have the same name.
  claim if succeeds {
    result.village_of.size == households.size
      and result.weights.size == households.size
      and every at, village in result.village_of {
        result.villages.get(village) == households[at].village
      }
      and every a, name in result.villages {
        every b in 0..a { result.villages[b] != name }
      }
  }

  numbers = number_categories(variables)
  (category_of, (villages, village_of)) = parallel.both_complete(
    () => find_categories(households, variables, numbers),
    () => number_villages(households),
  )

  if villages.size < 2 { fail :too_few_villages }
  roster = Roster.new(village_of, villages.size)
  weights = households.map(household => household.weight)
  Survey { villages, village_of, roster, category_of, weights }
}

// Returns the villages' names, and each household's village.
fn number_villages(households: [Household]) -> (List<Text>, List<u32>) {
  claim result.1.size == households.size
  claim every at, village in result.1 { result.0.get(village) == households[at].village }
  claim every a, name in result.0 {
    every b in 0..a { result.0[b] != name }
  }

  var villages = Map<Text, Size>(), village_of = List<u32>()
  village_of.reserve_exact(households.size)
  for at, household in households {
    invariant village_of.size == at
    invariant every number, name in villages.keys() { villages.get(name) == number }

    next_village = villages.size
    village_of.push(u32(villages.get_or_insert(household.village, next_village)))
  }

  (villages.keys(), village_of)
}

// Checks every household, a chunk on each core, and fails for the first that's bad.
fn find_categories(
  households: [Household],
  variables: [Variable],
  numbers: [Map<Text, Size>],
  chunk_size: Size = 1024,
) -> List<List<u32>> fails Problem {
  chunks = parallel.filled_by(households.size.ceil_div(chunk_size), chunk => {
    check_chunk(households.chunk_up_to(chunk, chunk_size), chunk * chunk_size, variables, numbers)
  })

  List.filled_by(variables.size, variable => {
    var categories = List<u32>()
    categories.reserve_exact(households.size)
    for chunk in chunks { categories.extend(chunk[variable]) }
    categories
  })
}

// `start` is the position of the chunk's first household.
fn check_chunk(
  households: [Household],
  start: Int,
  variables: [Variable],
  numbers: [Map<Text, Size>],
) -> List<List<u32>> fails Problem {
  var category_of = variables.map(_ => List<u32>.filled(households.size, 0))
  for at, household in households {
    if not is_amount(household.weight) { fail :bad_weight(start + at) }
    if household.categories.size != variables.size { fail :wrong_category_count(start + at) }
    for variable, category in household.categories {
      number = numbers[variable].get(category)
        else fail :unknown_category(start + at, variables[variable].name, category)
      category_of[variable][at] = u32(number)
    }
  }

  category_of
}

fn number_categories(variables: [Variable]) -> List<Map<Text, Size>> fails Problem {
  if variables.is_empty() { fail :no_variables }

  var names = Set<Text>(), all_numbers = List<Map<Text, Size>>()
  for variable in variables {
    if names.has(variable.name) { fail :repeated_variable(variable.name) }
    names.add(variable.name)

    var numbers = Map<Text, Size>()
    for number, (category, total) in variable.totals {
      if numbers.has(category) { fail :repeated_category(variable.name, category) }
      if not is_amount(total) { fail :bad_total(variable.name, category) }
      numbers[category] = number
    }

    all_numbers.push(numbers)
  }

  all_numbers
}

// A question needs an answer for each household, even if it's none.
pub fn Survey.check_count(self, answers: [F64?]) fails BadAnswers {
  if answers.size != @weights.size { fail :wrong_count(answers.size, @weights.size) }
}

pub fn check_range(answers: [F64?]) fails BadAnswers {
  for household, answer in answers {
    if answer is some(number) and not number.abs() <= largest { fail :out_of_range(household) }
  }
}

fn is_amount(number: F64) -> Bool { number == 0.0 or smallest <= number <= largest }
