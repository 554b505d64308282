// Checks a caller's households and variables, and replaces their names with numbers.

import parallel
import ../speed/numbering { narrow }
import ../speed/roster { Roster }

// Far beyond any survey. Between these, no sum, ratio or square of the inputs overflows an F64.
pub const largest = 1e50
pub const smallest = 1e-50

pub data Household {
  // This has to tell the village from every other in the survey, even in another district.
  village: Text,
  // The category that it's in for each variable, in the variables' order.
  categories: List<Text>,
  // Its weight before raking, which is usually one over its chance of being chosen.
  weight: F64 = 1.0,
}

// A way to divide the population, such as by district, with the known total of each category.
pub data Variable { name: Text, totals: List<(Text, F64)> }

// A `household` is a position in the caller's list, counted from 0.
pub type Problem =
  | no_variables
  | repeated_variable(variable: Text)
  | repeated_category(variable: Text, category: Text)
  | bad_total(variable: Text, category: Text)
  | bad_weight(household: Int)
  | wrong_category_count(household: Int)
  | unknown_category(household: Int, variable: Text, category: Text)
  | too_few_villages
  | zero_total(variable: Text, category: Text)

Problem is Shown {
  fn text(self) -> Text {
    range = "0, or from {smallest} to {largest}"
    match self {
      :no_variables => "there are no variables to rake to"
      :repeated_variable(variable) => "two variables are named {variable}"
      :repeated_category(variable, category) => "{variable} {category} has two totals"
      :bad_total(variable, category) => "the total for {variable} {category} has to be {range}"
      :bad_weight(household) => "the weight of household {household} has to be {range}"
      :wrong_category_count(household) => "household {household} needs one category per variable"
      :unknown_category(household, variable, category) =>
        "household {household} is in {variable} {category}, which has no total"
      :too_few_villages => "replicates need at least two villages"
      :zero_total(variable, category) =>
        "the total for {variable} {category} is 0, but it has a household with some weight"
    }
  }
}

// Villages are numbered in the order that they first appear, and categories in the order of their
// variable's totals. `category_of` has a list for each variable, with an item for each household.
pub type Survey {
  pub readonly variables: List<Variable>,
  pub readonly villages: List<Text>,
  pub readonly village_of: List<u32>,
  pub readonly roster: Roster,
  pub readonly category_of: List<List<u32>>,
  pub readonly weights: List<F64>,
}
  claim @village_of.size == @weights.size and @roster.is_of(@village_of, @villages.size)
  claim @weights.size >= 1 and @variables.size >= 1 and @category_of.size == @variables.size
  claim every at, categories in @category_of {
    categories.size == @weights.size
      and every category in categories { category < @variables[at].totals.size }
  }

// Each number stands for the name that the caller gave, and no two stand for the same name.
pub spec fn Survey.describes(self, households: [Household]) -> Bool {
  @weights.size == households.size
    and are_distinct(@villages)
    and are_valid(@variables)
    and (every name in @villages {
      any household in households { household.village == name }
    })
    and every h, household in households {
      identical(@weights[h], household.weight)
        and @villages.get(@village_of[h]) == household.village
        and every at, variable in @variables { is_in(household, at, variable, @category_of[at][h]) }
    }
}

pub proof fn Survey.numbers_match_names(self, households: [Household], at: Int, number: Int) {
  require @describes(households),
    0 <= at < @variables.size,
    0 <= number < @variables[at].totals.size
  claim every h, household in households {
    (@category_of[at][h] == number)
      == (household.categories.get(at) == @variables[at].totals[number].0)
  }
}

pub spec fn is_in(household: Household, at: Int, variable: Variable, number: Int) -> Bool {
  0 <= number < variable.totals.size and household.categories.get(at) == variable.totals[number].0
}

spec fn are_distinct(names: [Text]) -> Bool {
  every a, name in names {
    every b in 0..a { names[b] != name }
  }
}

spec fn is_allowed(amount: F64) -> Bool { amount == 0.0 or 1e-50 <= amount <= 1e50 }

spec fn Variable.is_valid(self) -> Bool {
  every number, (category, total) in @totals {
    is_allowed(total) and every other in 0..number { @totals[other].0 != category }
  }
}

spec fn are_valid(variables: [Variable]) -> Bool {
  variables.size >= 1 and every at, variable in variables {
    variable.is_valid() and every other in 0..at { variables[other].name != variable.name }
  }
}

spec fn Household.is_valid(self, variables: [Variable]) -> Bool {
  is_allowed(@weight) and @categories.size == variables.size and every at, category in @categories {
    any each in variables[at].totals { each.0 == category }
  }
}

// A total of 0 would take this household's weight away.
spec fn Household.would_vanish(self, variables: [Variable]) -> Bool {
  @weight > 0.0 and any at, variable in variables {
    any (category, total) in variable.totals { total == 0.0 and @categories.get(at) == category }
  }
}

// What a survey has to be, to be accepted.
pub spec fn is_valid(households: [Household], variables: [Variable]) -> Bool {
  are_valid(variables)
    and (every household in households { household.is_valid(variables) })
    and (every household in households { not household.would_vanish(variables) })
    and any household in households { household.village != households[0].village }
}

pub fn Survey.new(households: [Household], variables: [Variable]) -> Survey fails Problem {
  claim succeeds == is_valid(households, variables)
  claim if succeeds {
    identical(result.variables, variables) and result.describes(households)
  }

  numbers = number_categories(variables)
  (category_of, (villages, village_of)) = parallel.both_complete(
    () => find_categories(households, variables, numbers),
    () => number_villages(households),
  )

  if villages.size < 2 { fail :too_few_villages }
  roster = Roster.new(village_of, villages.size)
  weights = households.map(household => household.weight)
  survey = Survey { variables, villages, village_of, roster, category_of, weights }
  survey.check_zero_totals(proof_only(households))
  survey
}

// Fails for the first total of 0 whose category has a household with some weight.
fn Survey.check_zero_totals(self, given: ProofOnly<List<Household>>) fails Problem {
  proved require @describes(given)
  claim succeeds == every household in given { not household.would_vanish(@variables) }

  for at, variable in @variables {
    invariant every done in 0..at {
      every h, number in @category_of[done] {
        not (@weights[h] > 0.0 and @variables[done].totals[number].1 == 0.0)
      }
    }

    if variable.totals.all(((_, total)) => total != 0.0) { continue }
    has_weight = @find_weighted(at)
    for number, (category, total) in variable.totals {
      if total == 0.0 and has_weight[number] { fail :zero_total(variable.name, category) }
    }
  }
}

// Returns whether each category of a variable has a household with some weight.
fn Survey.find_weighted(self, at: Size) -> List<Bool> {
  proved require at < @variables.size
  claim result.size == @variables[at].totals.size
  claim every number, has_weight in result {
    has_weight == any h, weight in @weights { weight > 0.0 and @category_of[at][h] == number }
  }

  var found = List.filled(@variables[at].totals.size, false)
  for h, number in @category_of[at] {
    if @weights[h] > 0.0 { found[number] = true }
  }

  found
}

// Returns the villages' names, and each household's village.
fn number_villages(households: [Household]) -> (List<Text>, List<u32>) {
  claim result.1.size == households.size
  claim every at, village in result.1 { result.0.get(village) == households[at].village }
  claim are_distinct(result.0)
  claim every name in result.0 {
    any household in households { household.village == name }
  }

  var villages = Map<Text, Size>(), village_of = List<u32>()
  village_of.reserve_exact(households.size)
  for at, household in households {
    invariant village_of.size == at

    invariant every number, name in villages.keys() { villages.get(name) == number }

    next_village = villages.size
    village_of.push(narrow(villages.get_or_insert(household.village, next_village)))
  }

  (villages.keys(), village_of)
}

// Checks every household, a chunk on each core, and fails for the first that's bad.
fn find_categories(
  households: [Household],
  variables: [Variable],
  numbers: [Map<Text, Size>],
  chunk_size: Size = 1024,
) -> List<List<u32>> fails Problem {
  proved require chunk_size >= 1 and are_numbers(numbers, variables)
  claim succeeds == every household in households { household.is_valid(variables) }
  claim if succeeds { are_categories(result, households, variables) }

  chunks = parallel.filled_by(households.size.ceil_div(chunk_size), chunk => {
    check_chunk(households, chunk * chunk_size, chunk_size, variables, numbers)
  })

  var category_of = variables.map(_ => List<u32>())
  for edit categories in category_of { categories.reserve_exact(households.size) }
  for _number, chunk in chunks {
    spec done = min(_number * chunk_size, households.size)

    invariant are_categories(category_of, households[..done], variables)
    invariant every h in 0..done { households[h].is_valid(variables) }

    match chunk {
      :checked(found) => append(edit category_of, found)
      :refused(problem) => fail problem
    }
  }

  category_of
}

fn append(edit lists: [List<u32>], more: [List<u32>]) {
  proved require lists.size == more.size
  claim every at, list in lists { list == (old lists)[at] + more[at] }

  for at, edit list in lists { list.extend(more[at]) }
}

spec fn are_categories(
  category_of: [List<u32>],
  households: [Household],
  variables: [Variable],
) -> Bool {
  category_of.size == variables.size and every at, categories in category_of {
    categories.size == households.size
      and every h, category in categories { is_in(households[h], at, variables[at], category) }
  }
}

type Chunk = checked(category_of: List<List<u32>>) | refused(Problem)

spec fn Chunk.is_of(self, households: [Household], variables: [Variable]) -> Bool {
  are_all_valid = every household in households { household.is_valid(variables) }
  if self is :checked(category_of) {
    are_all_valid and are_categories(category_of, households, variables)
  } else {
    not are_all_valid
  }
}

// `start` is the position of the chunk's first household.
fn check_chunk(
  everyone: [Household],
  start: Size,
  size: Size,
  variables: [Variable],
  numbers: [Map<Text, Size>],
) -> Chunk {
  proved require start <= everyone.size and are_numbers(numbers, variables)
  claim result.is_of(everyone[start..min(start + size, everyone.size)], variables)

  households = everyone[start..min(start + size, everyone.size)]
  var category_of = variables.map(_ => List<u32>.filled(households.size, 0))
  for h, household in households {
    // The loop returns at the first bad household, so reaching its end shows that there is none.
    invariant every done in 0..h { households[done].is_valid(variables) }

    if not is_amount(household.weight) { return :refused(:bad_weight(start + h)) }
    if household.categories.size != variables.size {
      return :refused(:wrong_category_count(start + h))
    }

    for variable, category in household.categories {
      invariant every at, categories in category_of {
        categories.size == households.size and every done in 0..h + Int(at < variable) {
          is_in(households[done], at, variables[at], categories[done])
        }
      }

      number = numbers[variable].get(category)
        else return :refused(:unknown_category(start + h, variables[variable].name, category))
      category_of[variable][h] = narrow(number)
    }
  }

  :checked(category_of)
}

// The map has the position of each of the first few categories, and nothing else.
spec fn has_numbers(numbers: Map<Text, Size>, totals: [(Text, F64)], count: Int) -> Bool {
  count <= totals.size
    and (every number in 0..count { numbers.get(totals[number].0) == number })
    and every category, number in numbers { number < count and totals[number].0 == category }
}

spec fn are_numbers(numbers: [Map<Text, Size>], variables: [Variable]) -> Bool {
  numbers.size == variables.size and every at, variable in variables {
    has_numbers(numbers[at], variable.totals, variable.totals.size)
  }
}

fn number_categories(variables: [Variable]) -> List<Map<Text, Size>> fails Problem {
  claim succeeds == are_valid(variables)
  claim if succeeds { are_numbers(result, variables) }

  if variables.is_empty() { fail :no_variables }

  var names = Set<Text>(), all_numbers = List<Map<Text, Size>>()
  for at, variable in variables {
    invariant every done in 0..at {
      variables[done].is_valid()
        and names.has(variables[done].name)
        and every other in 0..done { variables[other].name != variables[done].name }
    }

    invariant every name in names {
      any done in 0..at { variables[done].name == name }
    }

    if names.has(variable.name) { fail :repeated_variable(variable.name) }
    names.add(variable.name)

    var numbers = Map<Text, Size>()
    for number, (category, total) in variable.totals {
      invariant has_numbers(numbers, variable.totals, number)
      invariant every done in 0..number { is_allowed(variable.totals[done].1) }

      if numbers.has(category) { fail :repeated_category(variable.name, category) }
      if not is_amount(total) { fail :bad_total(variable.name, category) }
      numbers[category] = number
    }

    all_numbers.push(numbers)
  }

  all_numbers
}

pub fn is_amount(number: F64) -> Bool { number == 0.0 or smallest <= number <= largest }
