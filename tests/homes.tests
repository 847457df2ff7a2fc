// The homes, totals and calls that the tests in this folder share.
//
// Tests of the public calls go in this folder, where they see only what a user would, unless they
// need the town in bench/. A .tests file beside a module tests that module's own functions.

import random
import synthpop { Area, Group, Options, Population, Target, Town, Zone }

pub type Tenure = owned | rented
pub type Household = Group<Tenure, Int>  // A member is just an age.
pub type Total = Target<Tenure, Int>

pub fn home(tenure: Tenure, take ages: List<Int>) -> Household {
  Group { shared: tenure, members: ages }
}

// This is the README's survey. The tests call its homes A, B, C and D.
pub fn survey() -> List<Household> {
  [home(:owned, [78]), home(:owned, [41, 39, 9, 6]), home(:rented, [24]), home(:rented, [33, 3])]
}

fn is_a_home(_group: Household) -> Bool { true }
fn is_rented(group: Household) -> Bool { group.shared == :rented }
fn has_size(group: Household, size: Size) -> Bool { group.members.size == size }
fn is_aged(age: Int, from: Int, to: Int) -> Bool { from <= age <= to }

pub fn all_homes(total: Size) -> Total {
  Target { name: "homes", total, counts: :groups(is_a_home) }
}

pub fn rented(total: Size) -> Total { Target { name: "rented", total, counts: :groups(is_rented) } }

pub fn homes_of(size: Size, total: Size) -> Total {
  Target { name: "homes of {size}", total, counts: :groups(has_size(_, size)) }
}

pub fn aged(from: Int, to: Int, total: Size) -> Total {
  Target { name: "aged {from} to {to}", total, counts: :members(is_aged(_, from, to)) }
}

pub fn children(total: Size) -> Total { Target { ..aged(0, 17, total), name: "children" } }
pub fn adults(total: Size) -> Total { aged(18, 200, total) }
pub fn people(total: Size) -> Total { aged(0, 200, total) }

// Nobody in the survey is this old.
pub fn very_old(total: Size) -> Total { aged(90, 200, total) }

pub fn zone(size: Size, take targets: List<Total> = [], name: Str = "Zone") -> Zone<Tenure, Int> {
  Zone { name, size, targets }
}

pub fn area(
  take zones: List<Int>,
  take targets: List<Total> = [],
  name: Str = "Area",
) -> Area<Tenure, Int> {
  Area { name, zones, targets }
}

pub fn first_zones(count: Size) -> List<Int> { List.filled_by(count, index => index) }

// With no weights, it makes the calls that take none.
pub data Survey { examples: List<Household> = survey(), weights: List<F64>? = none }

pub fn Survey.place(
  self,
  targets: [Total],
  size: Size,
  seed: Int = 1,
  options: Options = Options {},
) -> Population<Tenure, Int> {
  var rng = random.new(seed)
  weights = @weights else return synthpop.synthesize(@examples, targets, size, edit rng, options)
  synthpop.synthesize_weighted(@examples, weights, targets, size, edit rng, options)
}

pub fn Survey.town(
  self,
  zones: [Zone<Tenure, Int>],
  areas: [Area<Tenure, Int>] = [],
  seed: Int = 1,
  options: Options = Options {},
) -> Town<Tenure, Int> {
  var rng = random.new(seed)
  weights =
    @weights else return synthpop.synthesize_town(@examples, zones, areas, edit rng, options)

  synthpop.synthesize_town_weighted(@examples, weights, zones, areas, edit rng, options)
}

// Returns how many copies there are of each example.
pub fn Survey.mix(self, sources: [Size]) -> List<Int> {
  var copies = List.filled(@examples.size, 0)
  for source in sources { copies[source] += 1 }
  copies
}

// Fits one place, and returns its mix.
pub fn Survey.place_mix(
  self,
  targets: [Total],
  size: Size,
  seed: Int = 1,
  options: Options = Options {},
) -> List<Int> {
  @mix(@place(targets, size, seed, options).sources)
}

// Returns each zone's mix.
pub fn Survey.mixes(self, town: Town<Tenure, Int>) -> List<List<Int>> {
  town.zones.map(each => @mix(each.sources))
}

// Returns how many rented homes each zone has.
pub fn renters(town: Town<Tenure, Int>) -> List<Int> {
  town.zones.map(each => each.groups.count(group => is_rented(group)))
}

pub fn place_gaps(place: Population<Tenure, Int>) -> List<Int> { place.gaps.map(each => each.gap) }

// Returns the zones' gaps, and then the areas'.
pub fn town_gaps(town: Town<Tenure, Int>) -> List<Int> {
  gaps = town.zones.flat_map(each => each.gaps) + town.areas.flat_map(each => each.gaps)
  gaps.map(each => each.gap)
}

pub fn widest(gaps: [Int]) -> Int { gaps.map(gap => gap.abs()).max() else 0 }

pub fn expect_within(slack: Int, numbers: [Int], expected: [Int]) {
  expect numbers.size == expected.size
  for at, number in numbers { expect (number - expected[at]).abs() <= slack }
}

// Each lead is how far one of two twins was ahead in a run. If either is as likely to lead, this
// fails less than once in 30 million (by Hoeffding).
pub fn expect_no_lead(leads: [Int]) {
  expect leads.sum().pow(2) <= 36 * leads.sum(lead => lead * lead)
}
