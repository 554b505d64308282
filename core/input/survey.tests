fn district(north: F64 = 60.0) -> Variable {
  Variable { name: "district", totals: [("north", north), ("south", 40.0)] }
}

fn home(village: Str, category: Str, weight: F64 = 1.0) -> Household {
  Household { village, categories: [category], weight }
}

test "villages are numbered as they appear, and categories as their totals do" {
  households = [home("Tala", "south", 2.0), home("Oru", "north", 0.0), home("Tala", "south")]
  survey = Survey.new(households, [district()])
  expect survey.villages == ["Tala", "Oru"]
  expect survey.village_of == [0, 1, 0] and survey.roster.by_village == [0, 2, 1]
  expect survey.category_of == [[1, 0, 1]]
  expect survey.weights == [2.0, 0.0, 1.0]
}

test "a weight or a total that's negative, not a number or out of range is refused" {
  bad = each(-1.0, F64.nan(), F64.infinity(), 1.1e50, 0.9e-50)
  first = home("Tala", "south")
  expect Survey.new([first, home("Oru", "north", bad)], [district()]) fails :bad_weight(1)
  expect Survey.new([first, home("Oru", "north")], [district(bad)]) fails :bad_total(
    "district",
    "north",
  )
}

test "there has to be a variable, and no name may be repeated" {
  households = [home("Tala", "south"), home("Oru", "north")]
  twice = Variable { name: "age", totals: [("old", 1.0), ("old", 2.0)] }
  expect Survey.new(households, []) fails :no_variables
  expect Survey.new(households, [district(), district()]) fails :repeated_variable("district")
  expect Survey.new(households, [twice]) fails :repeated_category("age", "old")
}

test "a household needs one known category for each variable" {
  expect Survey.new([home("Tala", "east")], [district()]) fails :unknown_category(
    0,
    "district",
    "east",
  )
  categories = each(List<Text>(), ["north", "south"])
  expect Survey.new(
    [Household { village: "Tala", categories }],
    [district()],
  ) fails :wrong_category_count(0)
}

test "a survey needs two villages" {
  expect Survey.new([], [district()]) fails :too_few_villages
  expect Survey.new(
    [home("Tala", "north"), home("Tala", "south")],
    [district()],
  ) fails :too_few_villages
}

expect "{Problem.unknown_category(3, "age", "n/a")}"
  == "household 3 is in age n/a, which has no total"

test "chunks are joined in order, and the first bad household is the one that's named" {
  size = each(1..=6)
  numbers = number_categories([district()])
  var households = ["south", "north", "north", "south", "north"].map(name => home("Tala", name))
  expect find_categories(households, [district()], numbers, size) == [[1, 0, 0, 1, 0]]

  households[4].categories.clear()
  expect find_categories(households, [district()], numbers, size) fails :wrong_category_count(4)
  households[3].weight = -1.0
  expect find_categories(households, [district()], numbers, size) fails :bad_weight(3)
  households[2] = home("Tala", "east")
  expect find_categories(households, [district()], numbers, size) fails :unknown_category(2, _, _)
}
