// A made-up town, for tests and timing at a real size. Its survey is biased toward small households
// that own their homes.

import random
import synthpop { Group, Target }

pub data Home { is_rented: Bool, cars: Int, income_band: Int }
pub data Person { age: Int, is_female: Bool, has_job: Bool }
pub type Household = Group<Home, Person>
pub type Total = Target<Home, Person>

pub fn survey(count: Size, edit rng: random.Rng) -> List<Household> {
  List.filled_by(count, _ => household(0.25, 0.45, edit rng))
}

// Returns 35 totals, counted from a town of `size` households that's then thrown away.
pub fn census(size: Size, edit rng: random.Rng) -> List<Total> {
  homes = List.filled_by(size, _ => household(0.45, 0.6, edit rng))
  var targets = categories()
  for at, gap in synthpop.measure(homes, targets) { targets[at].total = gap.count }
  targets
}

// Moves each total by up to 5%, so that they conflict, as totals from several sources do.
pub fn blur(edit targets: [Total], edit rng: random.Rng) {
  for edit target in targets { target.total = target.total * rng.between(95, 105) / 100 }
}

fn household(rent_chance: F64, growth_chance: F64, edit rng: random.Rng) -> Household {
  var members: List<Person> = [adult(edit rng)]
  while members.size < 8 and rng.chance(growth_chance) {
    is_adult = rng.chance(if members.size == 1 { 0.8 } else { 0.2 })
    members.push(if is_adult { adult(edit rng) } else { child(edit rng) })
  }

  jobs = members.count(person => person.has_job)
  income_band = min(jobs + rng.below(3), 4)
  cars = min(rng.below(income_band + 2), 3)
  Group { shared: Home { is_rented: rng.chance(rent_chance), cars, income_band }, members }
}

fn adult(edit rng: random.Rng) -> Person {
  age = rng.between(18, 89)
  Person { age, is_female: rng.chance(0.5), has_job: age < 67 and rng.chance(0.75) }
}

fn child(edit rng: random.Rng) -> Person {
  Person { age: rng.below(18), is_female: rng.chance(0.5), has_job: false }
}

fn categories() -> List<Total> {
  var targets = List<Total>()
  for rents in [false, true] {
    targets.push(Target {
      name: "rented: {rents}",
      total: 0,
      counts: :groups(has_tenure(_, rents)),
    })
  }

  for cars in 0..=3 {
    targets.push(Target { name: "cars: {cars}", total: 0, counts: :groups(has_cars(_, cars)) })
  }

  for band in 0..=4 {
    targets.push(Target { name: "income: {band}", total: 0, counts: :groups(earns(_, band)) })
  }

  for size in 1..=5 {
    targets.push(Target { name: "size: {size}", total: 0, counts: :groups(has_size(_, size)) })
  }

  for decade in 0..9 {
    for is_female in [false, true] {
      name = "{if is_female { "women" } else { "men" }} from {decade * 10}"
      targets.push(Target { name, total: 0, counts: :members(is_in_cohort(_, decade, is_female)) })
    }
  }

  targets.push(Target { name: "workers", total: 0, counts: :members(has_job) })
  targets
}

fn has_tenure(home: Household, is_rented: Bool) -> Bool { home.shared.is_rented == is_rented }
fn has_cars(home: Household, cars: Int) -> Bool { home.shared.cars == cars }
fn earns(home: Household, band: Int) -> Bool { home.shared.income_band == band }
fn has_size(home: Household, size: Int) -> Bool { min(home.members.size, 5) == size }
fn has_job(person: Person) -> Bool { person.has_job }

fn is_in_cohort(person: Person, decade: Int, is_female: Bool) -> Bool {
  person.age / 10 == decade and person.is_female == is_female
}
