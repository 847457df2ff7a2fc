// A made-up town, for tests and timing at a real size. Its survey is biased toward small households
// that own their homes.

import random
import synthpop { Area, Group, Target, Zone }

pub data Home { is_rented: Bool, cars: Int, income_band: Int }
pub data Person { age: Int, is_female: Bool, has_job: Bool }
pub type Household = Group<Home, Person>
pub type Total = Target<Home, Person>

pub fn survey(count: Size, edit rng: random.Rng) -> List<Household> {
  List.filled_by(count, _ => household(0.25, 0.45, edit rng))
}

// Returns a weight for each example. About one in twenty has a weight of 0, and of the rest, the
// heaviest is a few hundred times the lightest.
pub fn survey_weights(count: Size, edit rng: random.Rng) -> List<F64> {
  List.filled_by(count, _ => if rng.chance(0.05) { 0.0 } else { 37.4 * rng.normal().exp() })
}

// Returns 35 totals, counted from a town of `size` households that's then thrown away.
pub fn census(size: Size, edit rng: random.Rng) -> List<Total> {
  homes = List.filled_by(size, _ => household(0.45, 0.6, edit rng))
  counted(homes, categories())
}

// Totals at three levels: tenure and size for each block, income for each district of 20 blocks,
// and age by sex for the whole town.
pub data Plan { zones: List<Zone<Home, Person>>, areas: List<Area<Home, Person>> }

// The totals are counted from copies of the examples, so they can all be met.
pub fn plan(examples: [Household], zone_count: Size, size: Size, edit rng: random.Rng) -> Plan {
  blocks = List.filled_by(zone_count, _ => block(examples, size, edit rng))
  zones = List.filled_by(zone_count, at => {
    Zone { name: "block {at}", size, targets: counted(blocks[at], named(["rented", "size"])) }
  })

  var areas = List<Area<Home, Person>>()
  for from in 0..zone_count by 20 {
    to = min(from + 20, zone_count)
    areas.push(area("district {from / 20}", blocks, from, to, named(["income"])))
  }

  areas.push(area("town", blocks, 0, zone_count, named(["men", "women"])))
  Plan { zones, areas }
}

pub fn Plan.blur(edit self, edit rng: random.Rng) {
  for edit zone in @zones { blur(edit zone.targets, edit rng) }
  for edit each in @areas { blur(edit each.targets, edit rng) }
}

pub fn widest_gap(town: synthpop.Town<Home, Person>) -> Int {
  gaps = town.zones.flat_map(each => each.gaps) + town.areas.flat_map(each => each.gaps)
  gaps.map(each => each.gap.abs()).max() else 0
}

// Each block has its own taste for renting, for large households and for high incomes.
fn block(examples: [Household], size: Size, edit rng: random.Rng) -> List<Household> {
  renting = 1.5 * rng.normal()
  growth = 0.3 * rng.normal()
  income = 0.3 * rng.normal()
  odds = examples.map(home => {
    taste = growth * F64(home.members.size) + income * F64(home.shared.income_band)
    (taste + if home.shared.is_rented { renting } else { 0.0 }).exp()
  })

  List.filled_by(size, _ => examples[rng.weighted(odds) else panic("there are no examples")])
}

fn area(
  name: Str,
  blocks: [List<Household>],
  from: Size,
  to: Size,
  targets: [Total],
) -> Area<Home, Person> {
  homes = blocks[from..to].flat_map(each => each)
  Area { name, zones: List.filled_by(to - from, at => from + at), targets: counted(homes, targets) }
}

fn counted(homes: [Household], take targets: List<Total>) -> List<Total> {
  for at, gap in synthpop.measure(homes, targets) { targets[at].total = gap.count }
  targets
}

fn named(prefixes: [Str]) -> List<Total> {
  categories().filter(target => prefixes.any(prefix => target.name.starts_with(prefix)))
}

// Moves each total by up to 5%, so that they conflict, as totals from several sources do.
pub fn blur(edit targets: [Total], edit rng: random.Rng) {
  for edit target in targets { target.total = target.total * rng.between(95, 105) / 100 }
}

fn household(rent_chance: F64, growth_chance: F64, edit rng: random.Rng) -> Household {
  var members: List<Person> = [adult(edit rng)]
  while members.size < 8 and rng.chance(growth_chance) {
    is_adult = rng.chance(if members.size == 1 { 0.8 } else { 0.2 })
    members.push(if is_adult { adult(edit rng) } else { child(edit rng) })
  }

  jobs = members.count(person => person.has_job)
  income_band = min(jobs + rng.below(3), 4)
  cars = min(rng.below(income_band + 2), 3)
  Group { shared: Home { is_rented: rng.chance(rent_chance), cars, income_band }, members }
}

fn adult(edit rng: random.Rng) -> Person {
  age = rng.between(18, 89)
  Person { age, is_female: rng.chance(0.5), has_job: age < 67 and rng.chance(0.75) }
}

fn child(edit rng: random.Rng) -> Person {
  Person { age: rng.below(18), is_female: rng.chance(0.5), has_job: false }
}

fn categories() -> List<Total> {
  var targets = List<Total>()
  for rents in [false, true] {
    targets.push(Target {
      name: "rented: {rents}",
      total: 0,
      counts: :groups(has_tenure(_, rents)),
    })
  }

  for cars in 0..=3 {
    targets.push(Target { name: "cars: {cars}", total: 0, counts: :groups(has_cars(_, cars)) })
  }

  for band in 0..=4 {
    targets.push(Target { name: "income: {band}", total: 0, counts: :groups(earns(_, band)) })
  }

  for size in 1..=5 {
    targets.push(Target { name: "size: {size}", total: 0, counts: :groups(has_size(_, size)) })
  }

  for decade in 0..9 {
    for is_female in [false, true] {
      name = "{if is_female { "women" } else { "men" }} from {decade * 10}"
      targets.push(Target { name, total: 0, counts: :members(is_in_cohort(_, decade, is_female)) })
    }
  }

  targets.push(Target { name: "workers", total: 0, counts: :members(has_job) })
  targets
}

fn has_tenure(home: Household, is_rented: Bool) -> Bool { home.shared.is_rented == is_rented }
fn has_cars(home: Household, cars: Int) -> Bool { home.shared.cars == cars }
fn earns(home: Household, band: Int) -> Bool { home.shared.income_band == band }
fn has_size(home: Household, size: Int) -> Bool { min(home.members.size, 5) == size }
fn has_job(person: Person) -> Bool { person.has_job }

fn is_in_cohort(person: Person, decade: Int, is_female: Bool) -> Bool {
  person.age / 10 == decade and person.is_female == is_female
}
