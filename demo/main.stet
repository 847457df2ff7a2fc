// Makes a village of 1,000 households from a survey of eight, and shows how well it fits.

import random
import synthpop { Group, Target }

type Tenure = owned | rented
data Person { age: Int }
type Household = Group<Tenure, Person>

fn household(tenure: Tenure, ages: [Int]) -> Household {
  Group { shared: tenure, members: ages.map(age => Person { age }) }
}

fn is_rented(home: Household) -> Bool { home.shared == :rented }
fn has_size(home: Household, size: Int) -> Bool { home.members.size == size }
fn is_aged(person: Person, from: Int, to: Int) -> Bool { from <= person.age <= to }

fn main() {
  survey = [
    household(:owned, [78]),
    household(:owned, [67, 70]),
    household(:owned, [52, 49]),
    household(:owned, [41, 39, 9, 6]),
    household(:rented, [24]),
    household(:rented, [81]),
    household(:rented, [33, 3]),
    household(:rented, [36, 35, 12, 10, 1]),
  ]

  targets: List<Target<Tenure, Person>> = [
    Target { name: "rented homes", total: 380, counts: :groups(is_rented) },
    Target { name: "living alone", total: 300, counts: :groups(has_size(_, 1)) },
    Target { name: "children", total: 520, counts: :members(is_aged(_, 0, 17)) },
    Target { name: "aged 18-64", total: 1_290, counts: :members(is_aged(_, 18, 64)) },
    Target { name: "aged 65+", total: 410, counts: :members(is_aged(_, 65, 120)) },
  ]

  var rng = random.new(2027)
  village = synthpop.synthesize(survey, targets, 1_000, edit rng)

  for each in village.gaps {
    Console.print("{each.name}: {each.count} of {each.total}, gap {each.gap}")
  }

  for home in village.groups.first_items(3) {
    Console.print("{home.shared.name}, ages {home.members.map(person => person.age)}")
  }
}
