import random

type Tenure = owned | rented
type Household = Group<Tenure, Int>  // A member is just an age.
type Total = Target<Tenure, Int>

// These are the README's A, B, C and D.
fn survey() -> List<Household> {
  [
    Group { shared: :owned, members: [78] },
    Group { shared: :owned, members: [41, 39, 9, 6] },
    Group { shared: :rented, members: [24] },
    Group { shared: :rented, members: [33, 3] },
  ]
}

fn is_rented(home: Household) -> Bool { home.shared == :rented }
fn has_size(home: Household, size: Int) -> Bool { home.members.size == size }
fn is_aged(age: Int, from: Int, to: Int) -> Bool { from <= age <= to }

fn rented(total: Size) -> Total { Target { name: "rented", total, counts: :groups(is_rented) } }

fn children(total: Size) -> Total {
  Target { name: "children", total, counts: :members(is_aged(_, 0, 17)) }
}

// No example matches these two.
fn very_old(total: Size) -> Total {
  Target { name: "aged 90 or more", total, counts: :members(is_aged(_, 90, 200)) }
}

fn homes_of_five(total: Size) -> Total {
  Target { name: "homes of five", total, counts: :groups(has_size(_, 5)) }
}

fn zone(name: Str, size: Size, take targets: List<Total> = []) -> Zone<Tenure, Int> {
  Zone { name, size, targets }
}

fn area(name: Str, take zones: List<Int>, take targets: List<Total> = []) -> Area<Tenure, Int> {
  Area { name, zones, targets }
}

fn unmatched_in(level: Level, index: Size, name: Str, at: Size, target: Str) -> UnmatchedIn {
  UnmatchedIn { level, index, name, target: Unmatched { index: at, name: target } }
}

fn run(
  zones: [Zone<Tenure, Int>],
  areas: [Area<Tenure, Int>],
  seed: Int = 1,
  options: Options = Options {},
) -> Town<Tenure, Int> {
  var rng = random.new(seed)
  synthesize_town(survey(), zones, areas, edit rng, options)
}

// Returns how many copies of A, B, C and D each zone has.
fn mixes(town: Town<Tenure, Int>) -> List<List<Int>> {
  town.zones.map(each => List.filled_by(4, at => each.sources.count(source => source == at)))
}

fn renters(town: Town<Tenure, Int>) -> List<Int> {
  town.zones.map(each => each.groups.count(home => is_rented(home)))
}

// Returns the zones' gaps, and then the areas'.
fn all_gaps(town: Town<Tenure, Int>) -> List<Int> {
  gaps = town.zones.flat_map(each => each.gaps) + town.areas.flat_map(each => each.gaps)
  gaps.map(each => each.gap)
}

// This also expects that a refusal uses no random number.
fn refusal_of(
  examples: [Household],
  zones: [Zone<Tenure, Int>],
  areas: [Area<Tenure, Int>],
) -> TownRefusal? {
  var rng = random.new(1), untouched = random.new(1)
  _ = synthesize_town(examples, zones, areas, edit rng) catch refusal {
    expect rng.next() == untouched.next()
    return refusal
  }

  none
}

test "unmatched targets are refused first, and then a zone that doesn't exist" {
  south = zone("South", 10, [very_old(0)])
  expect refusal_of(
    survey(),
    [zone("North", 10, [rented(3), very_old(2)]), south],
    [area("Town", [0, 7, 2], [homes_of_five(1)])],
  )
    == TownRefusal.unmatched([
      unmatched_in(:zone, 0, "North", 1, "aged 90 or more"),
      unmatched_in(:area, 0, "Town", 0, "homes of five"),
    ])

  expect refusal_of(survey(), [zone("North", 10, [rented(3)]), south], [area("Town", [0, 7, 2])])
    == TownRefusal.unknown_zone(UnknownZone { index: 0, name: "Town", zone: 7 })
}

test "every unmatched target is listed in order, even where names repeat or nothing is counted" {
  zones = [
    zone("Z", 1),
    zone("Z", 0, [very_old(1), rented(1), very_old(1)]),
    zone("Z", 1, [very_old(1)]),
  ]
  areas = [area("A", [], [homes_of_five(1)]), area("A", [0], [very_old(0), very_old(4)])]
  expect refusal_of(survey(), zones, areas) == TownRefusal.unmatched([
    unmatched_in(:zone, 1, "Z", 0, "aged 90 or more"),
    unmatched_in(:zone, 1, "Z", 2, "aged 90 or more"),
    unmatched_in(:zone, 2, "Z", 0, "aged 90 or more"),
    unmatched_in(:area, 0, "A", 0, "homes of five"),
    unmatched_in(:area, 1, "A", 1, "aged 90 or more"),
  ])
}

test "the first bad number of the first such area is given, ahead of having no examples" {
  bad = each(2, -1, Int.max_value(), Int.min_value())
  areas = [area("Good", [1, 0, 1]), area("Bad", [1, bad, 3]), area("Worse", [9])]
  expect refusal_of([], [zone("X", 1), zone("Y", 1)], areas)
    == TownRefusal.unknown_zone(UnknownZone { index: 1, name: "Bad", zone: bad })
}

test "with no examples, only empty zones can be made" {
  expect refusal_of([], [], []) is none
  expect refusal_of([], [zone("X", 0, [rented(0)])], [area("Town", [0], [children(0)])]) is none
  expect refusal_of([], [zone("X", 0), zone("Y", 1)], []) == TownRefusal.no_examples
  expect refusal_of([], [zone("X", each(0, 1), [rented(1)])], [])
    == TownRefusal.unmatched([unmatched_in(:zone, 0, "X", 0, "rented")])
}

test "a town's refusal says what's wrong, and where" {
  unmatched = TownRefusal.unmatched([
    unmatched_in(:zone, 0, "North", 1, "farms"),
    unmatched_in(:area, 2, "Town", 0, "twins"),
  ])
  expect "{unmatched}"
    == `no example matches target 1 "farms" of zone 0 "North", target 0 "twins" of area 2 "Town"`
  expect "{TownRefusal.unknown_zone(UnknownZone { index: 2, name: "Town", zone: 7 })}"
    == `area 2 "Town" lists zone 7, which doesn't exist`
  expect "{TownRefusal.no_examples}" == "there are no examples to copy"
}

test "a town's total is met by the zone whose own totals leave room" {
  zones = [zone("North", 10, [rented(0)]), zone("South", 10, [rented(10), children(4)])]
  for seed in 0..200 {
    town = run(zones, [area("Town", [0, 1], [children(16)])], seed)
    expect town.zones.map(each => each.name) == ["North", "South"]
    expect mixes(town) == [[4, 6, 0, 0], [0, 0, 6, 4]] and all_gaps(town) == [0, 0, 0, 0]
    expect town.areas == [
      FittedArea { name: "Town", gaps: [Gap { name: "children", total: 16, count: 16, gap: 0 }] },
    ]
  }
}

test "areas may overlap, and a zone that's listed twice counts once" {
  zones = ["X", "Y", "Z"].map(name => zone(name, 10, [rented(10)]))
  areas = [
    area("West", if each(false, true) { [1, 0, 1] } else { [0, 1] }, [children(7)]),
    area("East", [1, 2], [children(12)]),
    area("Town", [0, 1, 2], [children(15)]),
  ]

  // The last three once rounded a weight of nearly 3, 4 or 8 the unlikely way, and no swap mended
  // it.
  for seed in List.filled_by(200, seed => seed) + [42_121, 183_007, 526_566] {
    town = run(zones, areas, seed)
    expect mixes(town) == [[0, 0, 7, 3], [0, 0, 6, 4], [0, 0, 2, 8]]
    expect all_gaps(town) == [0; 6]
  }
}

test "zones and a town that conflict each give way" {
  zones = List.filled(2, zone("Block", 100, [rented(40)]))
  for seed in 0..200 {
    town = run(zones, [area("Town", [0, 1], [rented(120)])], seed)
    expect renters(town) == [48, 48] and all_gaps(town) == [8, 8, -24]
    expect town.areas[0].gaps[0].count == 96
  }
}

test "zones with no targets share a town's total evenly" {
  for seed in 0..50 {
    town = run(List.filled(2, zone("Block", 1_000)), [area("Town", [0, 1], [rented(600)])], seed)
    expect all_gaps(town) == [0] and renters(town).all(count => 298 <= count <= 302)
  }
}

test "a total with nothing to count shows its gap, and doesn't spoil the others' fit" {
  zones = [zone("Park", 0, [rented(5)]), zone("Village", 1_000)]
  areas = [area("Town", [0, 1], [rented(400)]), area("Lake", [], [children(3)])]
  for seed in 0..50 {
    town = run(zones, areas, seed)
    expect town.zones[0].groups.is_empty() and town.areas[1].gaps[0].count == 0
    expect renters(town) == [0, 400] and all_gaps(town) == [-5, 0, -3]
    expect mixes(town)[1] == [300, 300, 200, 200]
  }
}

test "with no zones and no areas, the town is empty, even with no examples" {
  var rng = random.new(1)
  town = synthesize_town(survey()[..each(0, 4)], [], [], edit rng)
  expect town.zones.is_empty() and town.areas.is_empty()
  expect all_gaps(run([], [area("Lake", [], [children(3)])])) == [-3]
}

test "each zone's groups come in a random order, which the random numbers decide" {
  zones = List.filled(2, zone("Block", 100))
  sources = [1, 1, 2].map(seed => run(zones, [], seed).zones.map(each => each.sources))
  expect sources[0].all(row => not row.is_sorted()) and sources[0][0] != sources[0][1]
  expect sources[0] == sources[1] and sources[0] != sources[2]
}

test "the limits on rounds and swaps are for the whole town" {
  zones = List.filled(3, zone("Block", 100, [rented(0)]))
  expect renters(run(zones, [], 1, Options { max_rounds: 0, max_swaps: 0 })) == [50, 50, 50]
  expect renters(run(zones, [], 1, Options { max_rounds: 0, max_swaps: 7 })).sum() == 143
  expect renters(run(zones, [], 1, Options { max_rounds: 0 })) == [0, 0, 0]

  // The first round takes the renters from 500 to 900, and then scales all 1,400 down to 1,000.
  halves = List.filled(2, zone("Half", 500))
  renters_after = [1, 100].map(max_rounds => {
    town =
      run(halves, [area("Town", [0, 1], [rented(900)])], 1, Options { max_rounds, max_swaps: 0 })
    renters(town).sum()
  })

  expect 640 <= renters_after[0] <= 644 and renters_after[1] == 900
}
