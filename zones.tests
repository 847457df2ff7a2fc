import random
import ./tests/ranges { UpTo3, UpTo30 }

type Tenure = owned | rented
type Household = Group<Tenure, Int>  // A member is just an age.
type Total = Target<Tenure, Int>

// These are the README's A, B, C and D.
fn survey() -> List<Household> {
  [
    Group { shared: :owned, members: [78] },
    Group { shared: :owned, members: [41, 39, 9, 6] },
    Group { shared: :rented, members: [24] },
    Group { shared: :rented, members: [33, 3] },
  ]
}

fn is_rented(home: Household) -> Bool { home.shared == :rented }
fn has_size(home: Household, size: Int) -> Bool { home.members.size == size }
fn is_aged(age: Int, from: Int, to: Int) -> Bool { from <= age <= to }

fn rented(total: Size) -> Total { Target { name: "rented", total, counts: :groups(is_rented) } }

fn children(total: Size) -> Total {
  Target { name: "children", total, counts: :members(is_aged(_, 0, 17)) }
}

// No example matches these two.
fn very_old(total: Size) -> Total {
  Target { name: "aged 90 or more", total, counts: :members(is_aged(_, 90, 200)) }
}

fn homes_of_five(total: Size) -> Total {
  Target { name: "homes of five", total, counts: :groups(has_size(_, 5)) }
}

fn zone(name: Str, size: Size, take targets: List<Total> = []) -> Zone<Tenure, Int> {
  Zone { name, size, targets }
}

fn area(name: Str, take zones: List<Int>, take targets: List<Total> = []) -> Area<Tenure, Int> {
  Area { name, zones, targets }
}

fn unmatched_in(level: Level, index: Size, name: Str, at: Size, target: Str) -> UnmatchedIn {
  UnmatchedIn { level, index, name, target: Unmatched { index: at, name: target } }
}

fn run(
  zones: [Zone<Tenure, Int>],
  areas: [Area<Tenure, Int>],
  seed: Int = 1,
  options: Options = Options {},
) -> Town<Tenure, Int> {
  var rng = random.new(seed)
  synthesize_town(survey(), zones, areas, edit rng, options)
}

// Returns how many copies of A, B, C and D each zone has.
fn mixes(town: Town<Tenure, Int>) -> List<List<Int>> {
  town.zones.map(each => List.filled_by(4, at => each.sources.count(source => source == at)))
}

fn renters(town: Town<Tenure, Int>) -> List<Int> {
  town.zones.map(each => each.groups.count(home => is_rented(home)))
}

// Returns the zones' gaps, and then the areas'.
fn all_gaps(town: Town<Tenure, Int>) -> List<Int> {
  gaps = town.zones.flat_map(each => each.gaps) + town.areas.flat_map(each => each.gaps)
  gaps.map(each => each.gap)
}

// This also expects that a refusal uses no random number.
fn refusal_of(
  examples: [Household],
  zones: [Zone<Tenure, Int>],
  areas: [Area<Tenure, Int>],
) -> TownRefusal? {
  var rng = random.new(1), untouched = random.new(1)
  _ = synthesize_town(examples, zones, areas, edit rng) catch refusal {
    expect rng.next() == untouched.next()
    return refusal
  }

  none
}

test "unmatched targets are refused first, and then a zone that doesn't exist" {
  south = zone("South", 10, [very_old(0)])
  expect refusal_of(
    survey(),
    [zone("North", 10, [rented(3), very_old(2)]), south],
    [area("Town", [0, 7, 2], [homes_of_five(1)])],
  )
    == TownRefusal.unmatched([
      unmatched_in(:zone, 0, "North", 1, "aged 90 or more"),
      unmatched_in(:area, 0, "Town", 0, "homes of five"),
    ])

  expect refusal_of(survey(), [zone("North", 10, [rented(3)]), south], [area("Town", [0, 7, 2])])
    == TownRefusal.unknown_zone(UnknownZone { index: 0, name: "Town", zone: 7 })
}

test "every unmatched target is listed in order, even where names repeat or nothing is counted" {
  zones = [
    zone("Z", 1),
    zone("Z", 0, [very_old(1), rented(1), very_old(1)]),
    zone("Z", 1, [very_old(1)]),
  ]
  areas = [area("A", [], [homes_of_five(1)]), area("A", [0], [very_old(0), very_old(4)])]
  expect refusal_of(survey(), zones, areas) == TownRefusal.unmatched([
    unmatched_in(:zone, 1, "Z", 0, "aged 90 or more"),
    unmatched_in(:zone, 1, "Z", 2, "aged 90 or more"),
    unmatched_in(:zone, 2, "Z", 0, "aged 90 or more"),
    unmatched_in(:area, 0, "A", 0, "homes of five"),
    unmatched_in(:area, 1, "A", 1, "aged 90 or more"),
  ])
}

test "the first bad number of the first such area is given, ahead of having no examples" {
  bad = each(2, -1, Int.max_value(), Int.min_value())
  areas = [area("Good", [1, 0, 1]), area("Bad", [1, bad, 3]), area("Worse", [9])]
  expect refusal_of([], [zone("X", 1), zone("Y", 1)], areas)
    == TownRefusal.unknown_zone(UnknownZone { index: 1, name: "Bad", zone: bad })
}

test "with no examples, only empty zones can be made" {
  expect refusal_of([], [], []) is none
  expect refusal_of([], [zone("X", 0, [rented(0)])], [area("Town", [0], [children(0)])]) is none
  expect refusal_of([], [zone("X", 0), zone("Y", 1)], []) == TownRefusal.no_examples
  expect refusal_of([], [zone("X", each(0, 1), [rented(1)])], [])
    == TownRefusal.unmatched([unmatched_in(:zone, 0, "X", 0, "rented")])
}

test "a town's refusal says what's wrong, and where" {
  unmatched = TownRefusal.unmatched([
    unmatched_in(:zone, 0, "North", 1, "farms"),
    unmatched_in(:area, 2, "Town", 0, "twins"),
  ])
  expect "{unmatched}"
    == `no example matches target 1 "farms" of zone 0 "North", target 0 "twins" of area 2 "Town"`
  expect "{TownRefusal.unknown_zone(UnknownZone { index: 2, name: "Town", zone: 7 })}"
    == `area 2 "Town" lists zone 7, which doesn't exist`
  expect "{TownRefusal.no_examples}" == "there are no examples to copy"
}

test "a town's total is met by the zone whose own totals leave room" {
  zones = [zone("North", 10, [rented(0)]), zone("South", 10, [rented(10), children(4)])]
  for seed in 0..200 {
    town = run(zones, [area("Town", [0, 1], [children(16)])], seed)
    expect town.zones.map(each => each.name) == ["North", "South"]
    expect mixes(town) == [[4, 6, 0, 0], [0, 0, 6, 4]] and all_gaps(town) == [0, 0, 0, 0]
    expect town.areas == [
      FittedArea { name: "Town", gaps: [Gap { name: "children", total: 16, count: 16, gap: 0 }] },
    ]
  }
}

test "areas may overlap, and a zone that's listed twice counts once" {
  zones = ["X", "Y", "Z"].map(name => zone(name, 10, [rented(10)]))
  areas = [
    area("West", if each(false, true) { [1, 0, 1] } else { [0, 1] }, [children(7)]),
    area("East", [1, 2], [children(12)]),
    area("Town", [0, 1, 2], [children(15)]),
  ]

  // The last three once rounded a weight of nearly 3, 4 or 8 the unlikely way, and no swap mended
  // it.
  for seed in List.filled_by(200, seed => seed) + [42_121, 183_007, 526_566] {
    town = run(zones, areas, seed)
    expect mixes(town) == [[0, 0, 7, 3], [0, 0, 6, 4], [0, 0, 2, 8]]
    expect all_gaps(town) == [0; 6]
  }
}

test "zones and a town that conflict each give way" {
  zones = List.filled(2, zone("Block", 100, [rented(40)]))
  for seed in 0..200 {
    town = run(zones, [area("Town", [0, 1], [rented(120)])], seed)
    expect renters(town) == [48, 48] and all_gaps(town) == [8, 8, -24]
    expect town.areas[0].gaps[0].count == 96
  }
}

test "zones with no targets share a town's total evenly" {
  for seed in 0..50 {
    town = run(List.filled(2, zone("Block", 1_000)), [area("Town", [0, 1], [rented(600)])], seed)
    expect all_gaps(town) == [0] and renters(town).all(count => 298 <= count <= 302)
  }
}

test "a total with nothing to count shows its gap, and doesn't spoil the others' fit" {
  zones = [zone("Park", 0, [rented(5)]), zone("Village", 1_000)]
  areas = [area("Town", [0, 1], [rented(400)]), area("Lake", [], [children(3)])]
  for seed in 0..50 {
    town = run(zones, areas, seed)
    expect town.zones[0].groups.is_empty() and town.areas[1].gaps[0].count == 0
    expect renters(town) == [0, 400] and all_gaps(town) == [-5, 0, -3]
    expect mixes(town)[1] == [300, 300, 200, 200]
  }
}

test "with no zones and no areas, the town is empty, even with no examples" {
  var rng = random.new(1)
  town = synthesize_town(survey()[..each(0, 4)], [], [], edit rng)
  expect town.zones.is_empty() and town.areas.is_empty()
  expect all_gaps(run([], [area("Lake", [], [children(3)])])) == [-3]
}

test "each zone's groups come in a random order, which the random numbers decide" {
  zones = List.filled(2, zone("Block", 100))
  sources = [1, 1, 2].map(seed => run(zones, [], seed).zones.map(each => each.sources))
  expect sources[0].all(row => not row.is_sorted()) and sources[0][0] != sources[0][1]
  expect sources[0] == sources[1] and sources[0] != sources[2]
}

test "the limits on rounds and swaps are for the whole town" {
  zones = List.filled(3, zone("Block", 100, [rented(0)]))
  expect renters(run(zones, [], 1, Options { max_rounds: 0, max_swaps: 0 })) == [50, 50, 50]
  expect renters(run(zones, [], 1, Options { max_rounds: 0, max_swaps: 7 })).sum() == 143
  expect renters(run(zones, [], 1, Options { max_rounds: 0 })) == [0, 0, 0]

  // The first round pulls by 400 / (250 + 900): the gap, over the count's variance and the give.
  halves = List.filled(2, zone("Half", 500))
  renters_after = [1, 100].map(max_rounds => {
    town =
      run(halves, [area("Town", [0, 1], [rented(900)])], 1, Options { max_rounds, max_swaps: 0 })
    renters(town).sum()
  })

  expect 586 <= renters_after[0] <= 588 and renters_after[1] == 900
}

// The rest compare generated towns with a model that's written from the ticket's words. The numbers
// are small, so that areas overlap, zones are often empty and many totals conflict.
type Decades = List<UpTo3> where it.size <= 3
type Ask = rented(UpTo30) | aged(UpTo3, UpTo30)
type Asks = List<Ask> where it.size <= 3
type Place = Int where -1 <= it <= 4
type Places = List<Place> where it.size <= 4
type Homes = List<(Tenure, Decades)> where it.size <= 4
type ZoneAsks = List<(UpTo3, Asks)> where it.size <= 4
type AreaAsks = List<(Places, Asks)> where it.size <= 3

fn Ask.target(self) -> Total {
  match self {
    :rented(total) => rented(total)
    :aged(decade, total) => Target {
      name: "under {decade}1",
      total,
      counts: :members(is_aged(_, 0, decade * 10)),
    }
  }
}

fn Ask.count(self, homes: [Household]) -> Int {
  match self {
    :rented(_) => homes.count(home => home.shared == :rented)
    :aged(decade, _) => homes.sum(home => home.members.count(age => age <= decade * 10))
  }
}

fn Ask.gap(self, homes: [Household]) -> Gap {
  target = @target()
  count = @count(homes)
  Gap { name: target.name, total: target.total, count, gap: count - target.total }
}

type Request { homes: Homes, zone_asks: ZoneAsks, area_asks: AreaAsks }

fn Request.examples(self) -> List<Household> {
  @homes.map(((shared, decades)) => Group { shared, members: decades.map(each => each * 10) })
}

fn Request.zones(self) -> List<Zone<Tenure, Int>> {
  @zone_asks.map(
    ((size, asks)) => zone("zone of {size}", size * size, asks.map(ask => ask.target()))
  )
}

fn Request.areas(self) -> List<Area<Tenure, Int>> {
  @area_asks.map(((places, asks)) => {
    area("area of {places}", places.map(place => Int(place)), asks.map(ask => ask.target()))
  })
}

fn Request.run(self, seed: Int, options: Options = Options {}) -> Town<Tenure, Int> {
  var rng = random.new(seed)
  synthesize_town(@examples(), @zones(), @areas(), edit rng, options)
}

fn Request.expected_refusal(self) -> TownRefusal? {
  var unmatched = List<UnmatchedIn>()
  lists = [
    (Level.zone, @zones().map(each => each.name), @zone_asks.map(each => each.1)),
    (Level.area, @areas().map(each => each.name), @area_asks.map(each => each.1)),
  ]

  for (level, names, all_asks) in lists {
    for index, asks in all_asks {
      for at, ask in asks {
        gap = ask.gap(@examples())
        if gap.total > 0 and gap.count == 0 {
          unmatched.push(unmatched_in(level, index, names[index], at, gap.name))
        }
      }
    }
  }

  if not unmatched.is_empty() { return :unmatched(unmatched) }
  for index, each in @areas() {
    for place in each.zones {
      if @zone_asks.get(place) is none {
        return :unknown_zone(UnknownZone { index, name: each.name, zone: place })
      }
    }
  }

  if @homes.is_empty() and @zone_asks.any(each => each.0 > 0) { :no_examples } else { none }
}

// Leaves out what would be refused, since few generated requests would get as far as the fitting.
fn Request.mended(self) -> Request {
  var request = copy self
  if request.homes.is_empty() { request.homes = [(:rented, [1])] }
  examples = request.examples()
  for edit each in request.zone_asks { each.1 = each.1.filter(ask => ask.count(examples) > 0) }
  for edit each in request.area_asks {
    each.0 = each.0.filter(place => 0 <= place < @zone_asks.size)
    each.1 = each.1.filter(ask => ask.count(examples) > 0)
  }

  request
}

// Returns the gaps of each zone, and then of each area, if the zones have these groups.
fn Request.gaps(self, groups: [List<Household>]) -> List<List<Gap>> {
  var gaps = List<List<Gap>>()
  for index, (_, asks) in @zone_asks { gaps.push(asks.map(ask => ask.gap(groups[index]))) }
  for (places, asks) in @area_asks {
    var homes = List<Household>()
    for index, each in groups {
      if places.any(place => place == index) { homes.extend(each) }
    }

    gaps.push(asks.map(ask => ask.gap(homes)))
  }

  gaps
}

fn Request.misfit(self, groups: [List<Household>]) -> F64 {
  @gaps(groups).sum(gaps => gaps.sum(each => F64(each.gap * each.gap) / F64(max(each.total, 1))))
}

// Returns every town that one swap could make of this one.
fn Request.swaps_from(self, groups: [List<Household>]) -> List<List<List<Household>>> {
  var towns = List<List<List<Household>>>()
  for index, each in groups {
    for leaving in 0..each.size {
      for entering in @examples() {
        var other = copy groups
        other[index][leaving] = entering
        towns.push(other)
      }
    }
  }

  towns
}

test "any town is refused for the first reason that applies, and for no other" (request: Request) {
  expect refusal_of(request.examples(), request.zones(), request.areas())
    == request.expected_refusal()
}

test "any town gets true copies and true gaps" (wanted: Request, seed: u8) {
  request = wanted.mended()
  town = request.run(seed)

  expect town.zones.map(each => (each.name, each.groups.size))
    == request.zones().map(each => (each.name, Int(each.size)))
  expect town.areas.map(each => each.name) == request.areas().map(each => each.name)
  for each in town.zones {
    expect each.groups == each.sources.map(at => request.examples()[at])
  }

  expect town.zones.map(each => each.gaps) + town.areas.map(each => each.gaps)
    == request.gaps(town.zones.map(each => each.groups))
}

test "each swap betters a town's fit, and they go on until none in any zone would" (
  wanted: Request,
  max_rounds: UpTo3,
  seed: u8,
) {
  request = wanted.mended()
  for rounds in [Size(max_rounds), 100] {
    // The seed is the same, so each run makes the swaps of the one before, and then more.
    towns = [0, 1, 2, 3, Options {}.max_swaps].map(max_swaps => {
      request.run(seed, Options { max_rounds: rounds, max_swaps })
    })

    stages = towns.map(town => town.zones.map(each => each.groups))
    for at in 1..5 {
      expect mixes(towns[at]) == mixes(towns[at - 1])
        or request.misfit(stages[at]) < request.misfit(stages[at - 1])
    }

    // As far as the totals can tell, one more swap replaces one group.
    for at in 1..4 {
      gaps = request.gaps(stages[at])
      expect mixes(towns[at]) == mixes(towns[at - 1])
        or request.swaps_from(stages[at - 1]).any(other => request.gaps(other) == gaps)
    }

    least = request.misfit(stages[4])
    for other in request.swaps_from(stages[4]) { expect least <= request.misfit(other) + 1e-9 }
  }
}

test "a zone's weights are rounded fairly" {
  // Town's five children scale each home's weight by 2/3 for each child, in both zones.
  weights = [45.0 / 140.0, 10.0 / 70.0, 45.0 / 140.0, 15.0 / 70.0]
  pooled = [zone("Block", 3), zone("Block", 7)]
  apart = [zone("Block", 4, [children(2)]), zone("Block", 6, [children(3)])]

  // A pool is rounded as one zone, and then its zones' shares of it are rounded too.
  (zones, roundings) = each((pooled, 2.0), (apart, 1.0))
  runs = List.filled_by(2_000, seed => {
    mixes(run(zones, [area("Town", [0, 1], [children(5)])], seed, Options { max_swaps: 0 }))
  })

  if roundings > 1.0 {
    for kind in [[0, 2][..], [1][..], [3][..]] {
      due = 10.0 * kind.sum(at => weights[at])
      expect runs.all(mix => (F64(kind.sum(at => mix[0][at] + mix[1][at])) - due).abs() < 1.0)
    }
  }

  for at, weight in weights {
    for index, block in zones {
      errors = runs.map(mix => F64(mix[index][at]) - weight * F64(block.size))

      // The standard error is at most 0.014.
      expect errors.all(error => error.abs() < roundings)
      expect (errors.sum(error => error) / 2_000.0).abs() < 0.04
    }
  }
}

test "of 100 zones of one home, the first is as likely to be rented as the last" {
  zones = List.filled(100, zone("Lot", 1))
  areas = [area("Town", List.filled_by(100, place => place), [rented(30)])]
  runs = List.filled_by(600, seed => renters(run(zones, areas, seed)))
  expect runs.all(counts => counts.sum() == 30)

  // The standard error is 11.
  for place in [0, 99] { expect 140 < runs.sum(counts => counts[place]) < 220 }
}

// If either of two twins is as likely to lead, this fails less than once in 30 million (by
// Hoeffding).
fn expect_no_lead(leads: [Int]) {
  expect leads.sum().pow(2) <= 36 * leads.sum(lead => lead * lead)
}

// The town reads the same from either end, so each zone and each example has a twin that only
// differs by its place, and by the order in which its totals are listed.
test "neither a zone's place in the list nor an example's makes a difference to its chances" (
  homes: [(Tenure, Decades); 2],
  size: UpTo3,
  own: Asks,
  pair: Asks,
  whole: Asks,
  max_rounds: UpTo3,
) {
  half = homes.map(each => each)
  request = Request {
    homes: half + half.reversed(),
    zone_asks: [(size, own), (2, []), (size, own.reversed())],
    area_asks: [([0, 1], pair), ([0, 1, 2], whole), ([2, 1], pair.reversed())],
  }.mended()

  options = Options { max_rounds, max_swaps: each(0, 2, 1_000) }
  runs = List.filled_by(100, seed => mixes(request.run(seed, options)))
  for at in 0..4 {
    expect_no_lead(runs.map(mix => mix[0][at] - mix[2][at]))
    expect_no_lead(runs.map(mix => mix[0][at] - mix[0][3 - at]))
  }
}
