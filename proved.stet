// Has the prover check the package's claims for kinds of use that its other programs don't make.

import random
import ./synthpop { Group, Population, Target }

pub data Home { monthly_rent: Int }
pub data Person { age: Int }

// Users' tests often do arithmetic that could overflow, as these two could. The claims hold anyway,
// since they're about calls that return.
fn is_in_decade(person: Person, from: Int) -> Bool { from <= person.age < from + 10 }

fn pays_over(home: Group<Home, Person>, limit: Int) -> Bool {
  home.shared.monthly_rent * 12 > limit
}

pub fn synthesize_by_tests_that_may_panic(
  examples: [Group<Home, Person>],
  limit: Int,
  total: Size,
  size: Size,
  edit rng: random.Rng,
) -> Population<Home, Person> {
  targets: List<Target<Home, Person>> = [
    Target { name: "decade", total, counts: :members(is_in_decade(_, limit)) },
    Target { name: "high rent", total, counts: :groups(pays_over(_, limit)) },
  ]

  synthpop.synthesize(examples, targets, size, edit rng)
}
