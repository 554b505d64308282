// A made-up survey that's like a real national one, with uneven villages, six variables and ten
// questions that some households skip. README.md's times are for this. See also synthetic.stet.

import raking { Household, Statistic, Variable }
import random

pub data Question { statistic: Statistic, answers: List<F64?> }

pub data National {
  households: List<Household>,
  variables: List<Variable>,
  questions: List<Question>,
}

const districts = 40

// A household's traits all follow its standing, as strongly as `link` says. Each category has its
// share of the sample, and how many times as much of the population it stands for.
data Trait { name: Text, link: F64, categories: List<(Text, F64, F64)> }

const traits: List<Trait> = [
  Trait { name: "head", link: 0.3, categories: [("woman", 0.25, 1.4), ("man", 0.75, 1.0)] },
  Trait {
    name: "age",
    link: 0.4,
    categories: [
      ("under 25", 0.04, 2.5),
      ("25 to 34", 0.2, 1.3),
      ("35 to 44", 0.26, 1.0),
      ("45 to 54", 0.22, 1.0),
      ("55 to 64", 0.16, 0.9),
      ("65 and over", 0.12, 0.8),
    ],
  },
  Trait {
    name: "schooling",
    link: 0.7,
    categories: [
      ("none", 0.25, 1.3),
      ("primary", 0.4, 1.0),
      ("secondary", 0.29, 1.0),
      ("higher", 0.06, 1.8),
    ],
  },
  Trait {
    name: "wealth",
    link: 0.8,
    categories: [
      ("poorest", 0.1, 2.0),
      ("poorer", 0.2, 1.0),
      ("middle", 0.25, 0.8),
      ("richer", 0.25, 0.8),
      ("richest", 0.2, 1.0),
    ],
  },
]

// Each village has 10 to 50 households.
pub fn survey(seed: Int, villages: Size) -> National {
  var rng = random.new(seed), variables = empty_variables()
  var households = List<Household>(), standings = List<F64>()
  for village in 0..villages {
    district = village * districts / villages
    is_urban = rng.chance(0.15 + 0.1 * F64(district % 5))
    local_standing = 0.4 * rng.normal() + if is_urban { 0.5 } else { -0.27 }
    local_weight = 150.0 + 200.0 * rng.float()
    for _ in 0..rng.between(10, 50) {
      standing = local_standing + 0.84 * rng.normal()
      weight = local_weight * (0.8 + 0.4 * rng.float())
      var numbers: List<Int> = [district, Int(is_urban)]
      var stands_for = weight * (1.0 + F64(district % 4) / 4.0)
      for each in traits {
        number = each.choose(standing, edit rng)
        numbers.push(number)
        stands_for *= each.categories[number].2
      }

      for at, number in numbers { variables[at].totals[number].1 += stands_for }
      categories = List.filled_by(numbers.size, at => variables[at].totals[numbers[at]].0)
      households.push(Household { village: "village {village}", categories, weight })
      standings.push(standing)
    }
  }

  questions = List.filled_by(10, number => question(number, standings, edit rng))
  National { households, variables, questions }
}

fn empty_variables() -> List<Variable> {
  shared_by_village: List<Variable> = [
    Variable { name: "district", totals: List.filled_by(districts, at => ("district {at}", 0.0)) },
    Variable { name: "setting", totals: [("rural", 0.0), ("urban", 0.0)] },
  ]

  shared_by_village + traits.map(each => Variable {
    name: each.name,
    totals: each.categories.map(((name, _, _)) => (name, 0.0)),
  })
}

fn Trait.choose(self, standing: F64, edit rng: random.Rng) -> Int {
  score = @link * standing + (1.0 - @link * @link).sqrt() * rng.normal()
  var rank = 1.0 / (1.0 + (-1.7 * score).exp())  // This is close to the normal distribution's.
  for number, (_, share, _) in @categories {
    rank -= share
    if rank < 0.0 { return number }
  }

  @categories.size - 1
}

// Half the questions are answered yes or no, and the rest with an amount.
fn question(number: Int, standings: [F64], edit rng: random.Rng) -> Question {
  answers = List<F64?>.filled_by(standings.size, household => {
    amount = 30.0 + 5.0 * standings[household] + 20.0 * rng.float()
    if rng.chance(0.1) { none } else if number % 2 == 0 { F64(Int(amount > 40.0)) } else { amount }
  })

  Question { statistic: if number % 3 == 0 { :total } else { :mean }, answers }
}
