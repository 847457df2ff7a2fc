// Has the prover check the package's claims for kinds of use that its other programs don't make.

import random
import ./margins
import ./rounding
import ./synthpop { Area, Group, Options, Population, Target, Town, Zone }

pub data Home { monthly_rent: Int }
pub data Person { age: Int }

// Users' tests often do arithmetic that could overflow, as these two could. The claims hold anyway,
// since they're about calls that return.
fn is_in_decade(person: Person, from: Int) -> Bool { from <= person.age < from + 10 }

fn pays_over(home: Group<Home, Person>, limit: Int) -> Bool {
  home.shared.monthly_rent * 12 > limit
}

pub fn synthesize_by_tests_that_may_panic(
  examples: [Group<Home, Person>],
  limit: Int,
  total: Size,
  size: Size,
  edit rng: random.Rng,
) -> Population<Home, Person> {
  targets: List<Target<Home, Person>> = [
    Target { name: "decade", total, counts: :members(is_in_decade(_, limit)) },
    Target { name: "high rent", total, counts: :groups(pays_over(_, limit)) },
  ]

  synthpop.synthesize(examples, targets, size, edit rng)
}

pub fn synthesize_town_by_tests_that_may_panic(
  examples: [Group<Home, Person>],
  zones: [Zone<Home, Person>],
  areas: [Area<Home, Person>],
  edit rng: random.Rng,
) -> Town<Home, Person> {
  synthpop.synthesize_town(examples, zones, areas, edit rng)
}

// `draw` claims this of the fitting. Here it's claimed of a whole call, with all that it uses from
// std. These types differ from those above, so that no test that may panic fits them.
pub fn synthesize_by_safe_tests(
  examples: [Group<Bool, u8>],
  targets: [Target<Bool, u8>],
  size: Size,
  edit rng: random.Rng,
  options: Options,
) -> Population<Bool, u8> {
  claim never panics except [rounding.unusable_weights, margins.too_many_members]
  claim terminates

  synthpop.synthesize(examples, targets, size, edit rng, options)
}

pub fn synthesize_town_by_safe_tests(
  examples: [Group<Bool, u8>],
  zones: [Zone<Bool, u8>],
  areas: [Area<Bool, u8>],
  edit rng: random.Rng,
  options: Options,
) -> Town<Bool, u8> {
  claim never panics except [rounding.unusable_weights, margins.too_many_members]
  claim terminates

  synthpop.synthesize_town(examples, zones, areas, edit rng, options)
}

pub fn synthesize_weighted_by_safe_tests(
  examples: [Group<Bool, u8>],
  weights: [F64],
  targets: [Target<Bool, u8>],
  size: Size,
  edit rng: random.Rng,
  options: Options,
) -> Population<Bool, u8> {
  claim never panics except [rounding.unusable_weights, margins.too_many_members]
  claim terminates

  synthpop.synthesize_weighted(examples, weights, targets, size, edit rng, options)
}

pub fn synthesize_town_weighted_by_safe_tests(
  examples: [Group<Bool, u8>],
  weights: [F64],
  zones: [Zone<Bool, u8>],
  areas: [Area<Bool, u8>],
  edit rng: random.Rng,
  options: Options,
) -> Town<Bool, u8> {
  claim never panics except [rounding.unusable_weights, margins.too_many_members]
  claim terminates

  synthpop.synthesize_town_weighted(examples, weights, zones, areas, edit rng, options)
}

pub fn safe_targets(total: Size, age: u8) -> List<Target<Bool, u8>> {
  [
    Target { name: "rented", total, counts: :groups(is_rented) },
    Target { name: "younger", total, counts: :members(is_under(_, age)) },
  ]
}

fn is_rented(home: Group<Bool, u8>) -> Bool { home.shared }
fn is_under(age: u8, limit: u8) -> Bool { age < limit }
