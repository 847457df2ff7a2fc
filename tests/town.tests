// A town without weights: its copies, gaps and refusals, and the limits on its work.

import random
import synthpop {
  Area, FittedArea, Gap, Level, Options, Town, TownRefusal, UnknownZone, Unmatched, UnmatchedIn,
  Zone,
}
import ./asks { Ask, SmallHome, Twins, matched, misfit_of }
import ./homes {
  Household, Survey, Tenure, area, children, expect_no_lead, first_zones, home, homes_of, rented,
  renters, survey, town_gaps, very_old, zone,
}
import ./ranges { UpTo3, UpTo30 }

fn unmatched_in(level: Level, index: Size, name: Str, at: Size, target: Str) -> UnmatchedIn {
  UnmatchedIn { level, index, name, target: Unmatched { index: at, name: target } }
}

// This also expects that a refusal uses no random number.
fn refusal_of(
  examples: [Household],
  zones: [Zone<Tenure, Int>],
  areas: [Area<Tenure, Int>],
) -> TownRefusal? {
  var rng = random.new(1), untouched = random.new(1)
  _ = synthpop.synthesize_town(examples, zones, areas, edit rng) catch refusal {
    expect rng.next() == untouched.next()
    return refusal
  }

  none
}

test "unmatched targets are refused first, and then a zone that doesn't exist" {
  south = zone(10, [very_old(0)], "South")
  expect refusal_of(
    survey(),
    [zone(10, [rented(3), very_old(2)], "North"), south],
    [area([0, 7, 2], [homes_of(5, 1)], "Town")],
  )
    == TownRefusal.unmatched([
      unmatched_in(:zone, 0, "North", 1, "aged 90 to 200"),
      unmatched_in(:area, 0, "Town", 0, "homes of 5"),
    ])

  expect refusal_of(
    survey(),
    [zone(10, [rented(3)], "North"), south],
    [area([0, 7, 2], name: "Town")],
  ) == TownRefusal.unknown_zone(UnknownZone { index: 0, name: "Town", zone: 7 })
}

test "every unmatched target is listed in order, even where names repeat or nothing is counted" {
  zones = [
    zone(1, name: "Z"),
    zone(0, [very_old(1), rented(1), very_old(1)], "Z"),
    zone(1, [very_old(1)], "Z"),
  ]
  areas = [area([], [homes_of(5, 1)], "A"), area([0], [very_old(0), very_old(4)], "A")]
  expect refusal_of(survey(), zones, areas) == TownRefusal.unmatched([
    unmatched_in(:zone, 1, "Z", 0, "aged 90 to 200"),
    unmatched_in(:zone, 1, "Z", 2, "aged 90 to 200"),
    unmatched_in(:zone, 2, "Z", 0, "aged 90 to 200"),
    unmatched_in(:area, 0, "A", 0, "homes of 5"),
    unmatched_in(:area, 1, "A", 1, "aged 90 to 200"),
  ])
}

test "the first bad number of the first such area is given, ahead of having no examples" {
  bad = each(2, -1, Int.max_value(), Int.min_value())
  areas = [area([1, 0, 1], name: "Good"), area([1, bad, 3], name: "Bad"), area([9], name: "Worse")]
  expect refusal_of([], [zone(1), zone(1)], areas)
    == TownRefusal.unknown_zone(UnknownZone { index: 1, name: "Bad", zone: bad })
}

test "with no examples, only empty zones can be made" {
  expect refusal_of([], [], []) is none
  expect refusal_of([], [zone(0, [rented(0)], "X")], [area([0], [children(0)])]) is none
  expect refusal_of([], [zone(0, name: "X"), zone(1)], []) == TownRefusal.no_examples
  expect refusal_of([], [zone(each(0, 1), [rented(1)], "X")], [])
    == TownRefusal.unmatched([unmatched_in(:zone, 0, "X", 0, "rented")])
}

test "a town's refusal says what's wrong, and where" {
  unmatched = TownRefusal.unmatched([
    unmatched_in(:zone, 0, "North", 1, "farms"),
    unmatched_in(:area, 2, "Town", 0, "twins"),
  ])
  expect "{unmatched}"
    == `no example matches target 1 "farms" of zone 0 "North", target 0 "twins" of area 2 "Town"`
  expect "{TownRefusal.unknown_zone(UnknownZone { index: 2, name: "Town", zone: 7 })}"
    == `area 2 "Town" lists zone 7, which doesn't exist`
  expect "{TownRefusal.no_examples}" == "there are no examples to copy"
}

test "a town's total is met by the zone whose own totals leave room" {
  zones = [zone(10, [rented(0)], "North"), zone(10, [rented(10), children(4)], "South")]
  for seed in 0..200 {
    town = Survey {}.town(zones, [area([0, 1], [children(16)], "Town")], seed)
    expect town.zones.map(each => each.name) == ["North", "South"]
    expect Survey {}.mixes(town) == [[4, 6, 0, 0], [0, 0, 6, 4]] and town_gaps(town) == [0, 0, 0, 0]
    expect town.areas == [
      FittedArea { name: "Town", gaps: [Gap { name: "children", total: 16, count: 16, gap: 0 }] },
    ]
  }
}

test "areas may overlap, and a zone that's listed twice counts once" {
  zones = ["X", "Y", "Z"].map(name => zone(10, [rented(10)], name))
  areas = [
    area(if each(false, true) { [1, 0, 1] } else { [0, 1] }, [children(7)], "West"),
    area([1, 2], [children(12)], "East"),
    area([0, 1, 2], [children(15)]),
  ]

  for seed in 0..200 {
    town = Survey {}.town(zones, areas, seed)
    expect Survey {}.mixes(town) == [[0, 0, 7, 3], [0, 0, 6, 4], [0, 0, 2, 8]]
    expect town_gaps(town) == [0; 6]
  }
}

// Where areas overlap, one unlikely rounding can leave a fit that no single swap would mend.
test "weights that are all but whole aren't left to chance" {
  given = Survey { examples: survey()[1..3], weights: [0.999_96, 0.000_04] }
  lots = List.filled(2_000, zone(1, [rented(0)]))

  // Fair rounding would rent about 8 of these 200,000 homes.
  for seed in 0..100 {
    expect renters(given.town(lots, [], seed, Options { max_rounds: 0, max_swaps: 0 })).sum() == 0
  }
}

test "zones and a town that conflict each give way" {
  zones = List.filled(2, zone(100, [rented(40)]))
  for seed in 0..200 {
    town = Survey {}.town(zones, [area([0, 1], [rented(120)])], seed)
    expect renters(town) == [48, 48] and town_gaps(town) == [8, 8, -24]
    expect town.areas[0].gaps[0].count == 96
  }
}

test "zones with no targets share a town's total evenly" {
  for seed in 0..50 {
    town = Survey {}.town(List.filled(2, zone(1_000)), [area([0, 1], [rented(600)])], seed)
    expect town_gaps(town) == [0] and renters(town).all(count => 298 <= count <= 302)
  }
}

test "a total with nothing to count shows its gap, and doesn't spoil the others' fit" {
  zones = [zone(0, [rented(5)], "Park"), zone(1_000, name: "Village")]
  areas = [area([0, 1], [rented(400)]), area([], [children(3)], "Lake")]
  for seed in 0..50 {
    town = Survey {}.town(zones, areas, seed)
    expect town.zones[0].groups.is_empty() and town.areas[1].gaps[0].count == 0
    expect renters(town) == [0, 400] and town_gaps(town) == [-5, 0, -3]
    expect Survey {}.mixes(town)[1] == [300, 300, 200, 200]
  }
}

test "with no zones and no areas, the town is empty, even with no examples" {
  town = Survey { examples: survey()[..each(0, 4)] }.town([])
  expect town.zones.is_empty() and town.areas.is_empty()
  expect town_gaps(Survey {}.town([], [area([], [children(3)], "Lake")])) == [-3]
}

test "each zone's groups come in a random order, which the random numbers decide" {
  zones = List.filled(2, zone(100))
  sources = [1, 1, 2].map(seed => Survey {}.town(zones, [], seed).zones.map(each => each.sources))
  expect sources[0].all(row => not row.is_sorted()) and sources[0][0] != sources[0][1]
  expect sources[0] == sources[1] and sources[0] != sources[2]
}

test "the limits on rounds and swaps are for the whole town" {
  zones = List.filled(3, zone(100, [rented(0)]))
  expect renters(Survey {}.town(zones, [], 1, Options { max_rounds: 0, max_swaps: 0 }))
    == [50, 50, 50]
  expect renters(Survey {}.town(zones, [], 1, Options { max_rounds: 0, max_swaps: 7 })).sum() == 143
  expect renters(Survey {}.town(zones, [], 1, Options { max_rounds: 0 })) == [0, 0, 0]

  // The first round pulls by 400 / (250 + 900): the gap, over the count's variance and the give.
  halves = List.filled(2, zone(500))
  renters_after = [1, 100].map(max_rounds => {
    town =
      Survey {}.town(halves, [area([0, 1], [rented(900)])], 1, Options { max_rounds, max_swaps: 0 })
    renters(town).sum()
  })

  expect 586 <= renters_after[0] <= 588 and renters_after[1] == 900
}

// The rest compare generated towns with a model that's written from README.md. The numbers are
// small, so that areas overlap, zones are often empty and many totals conflict.
type SmallAsk = rented(UpTo30) | aged_up_to(UpTo3, UpTo30)
type SmallAsks = List<SmallAsk> where it.size <= 3
type ZoneIndex = Int where -1 <= it <= 4
type ZoneIndexes = List<ZoneIndex> where it.size <= 4
type SmallHomes = List<SmallHome> where it.size <= 4
type SmallZones = List<(UpTo3, SmallAsks)> where it.size <= 4
type SmallAreas = List<(ZoneIndexes, SmallAsks)> where it.size <= 3
type SmallTown { homes: SmallHomes, zones: SmallZones, areas: SmallAreas }

fn asks_from(small: [SmallAsk]) -> List<Ask> {
  small.map(ask => match ask {
    :rented(total) => Ask.rented(total)
    :aged_up_to(decade, total) => Ask.aged(0, u8(decade * 10), total)
  })
}

fn SmallTown.request(self) -> Request {
  Request {
    examples: @homes.map(each => each.household()),
    zone_asks: @zones.map(((side, asks)) => (Size(side * side), asks_from(asks))),
    area_asks: @areas.map(((indexes, asks)) => (indexes.map(index => Int(index)), asks_from(asks))),
  }
}

// Each zone has its size, and each area the zones that it lists.
type Request {
  examples: List<Household>,
  zone_asks: List<(Size, List<Ask>)>,
  area_asks: List<(List<Int>, List<Ask>)>,
}

fn Request.zones(self) -> List<Zone<Tenure, Int>> {
  @zone_asks.map(((size, asks)) => zone(size, asks.map(ask => ask.target()), "zone of {size}"))
}

fn Request.areas(self) -> List<Area<Tenure, Int>> {
  @area_asks.map(((indexes, asks)) => {
    area(indexes, asks.map(ask => ask.target()), "area of {indexes}")
  })
}

fn Request.survey(self) -> Survey { Survey { examples: @examples } }

fn Request.run(self, seed: Int, options: Options = Options {}) -> Town<Tenure, Int> {
  @survey().town(@zones(), @areas(), seed, options)
}

fn Request.expected_refusal(self) -> TownRefusal? {
  var unmatched = List<UnmatchedIn>()
  lists = [
    (Level.zone, @zones().map(each => each.name), @zone_asks.map(each => each.1)),
    (Level.area, @areas().map(each => each.name), @area_asks.map(each => each.1)),
  ]

  for (level, names, all_asks) in lists {
    for index, asks in all_asks {
      for at, ask in asks {
        gap = ask.gap(@examples)
        if gap.total > 0 and gap.count == 0 {
          unmatched.push(unmatched_in(level, index, names[index], at, gap.name))
        }
      }
    }
  }

  if not unmatched.is_empty() { return :unmatched(unmatched) }
  for index, each in @areas() {
    for listed in each.zones {
      if @zone_asks.get(listed) is none {
        return :unknown_zone(UnknownZone { index, name: each.name, zone: listed })
      }
    }
  }

  if @examples.is_empty() and @zone_asks.any(each => each.0 > 0) { :no_examples } else { none }
}

// Leaves out what would be refused, since few generated requests would get as far as the fitting.
fn Request.mended(self) -> Request {
  var request = copy self
  if request.examples.is_empty() { request.examples = [home(:rented, [10])] }
  for edit each in request.zone_asks { each.1 = matched(each.1, request.examples) }
  for edit each in request.area_asks {
    each.0 = each.0.filter(index => 0 <= index < @zone_asks.size)
    each.1 = matched(each.1, request.examples)
  }

  request
}

// Returns the gaps of each zone, and then of each area, if the zones have these groups.
fn Request.gaps(self, groups: [List<Household>]) -> List<List<Gap>> {
  var gaps = List<List<Gap>>()
  for index, (_, asks) in @zone_asks { gaps.push(asks.map(ask => ask.gap(groups[index]))) }
  for (indexes, asks) in @area_asks {
    var homes = List<Household>()
    for index, each in groups {
      if indexes.has(index) { homes.extend(each) }
    }

    gaps.push(asks.map(ask => ask.gap(homes)))
  }

  gaps
}

fn Request.misfit(self, groups: [List<Household>]) -> F64 {
  @gaps(groups).sum(gaps => gaps.sum(each => misfit_of(each.gap, each.total)))
}

// Returns every town that one swap could make of this one.
fn Request.swaps_from(self, groups: [List<Household>]) -> List<List<List<Household>>> {
  var towns = List<List<List<Household>>>()
  for index, each in groups {
    for leaving in 0..each.size {
      for entering in @examples {
        var other = copy groups
        other[index][leaving] = entering
        towns.push(other)
      }
    }
  }

  towns
}

test "any town is refused for the first reason that applies, and for no other" (small: SmallTown) {
  request = small.request()
  expect refusal_of(request.examples, request.zones(), request.areas())
    == request.expected_refusal()
}

test "any town gets true copies and true gaps" (small: SmallTown, seed: u8) {
  request = small.request().mended()
  town = request.run(seed)

  expect town.zones.map(each => (each.name, each.groups.size))
    == request.zones().map(each => (each.name, Int(each.size)))
  expect town.areas.map(each => each.name) == request.areas().map(each => each.name)
  for each in town.zones {
    expect each.groups == each.sources.map(at => request.examples[at])
  }

  expect town.zones.map(each => each.gaps) + town.areas.map(each => each.gaps)
    == request.gaps(town.zones.map(each => each.groups))
}

test "each swap betters a town's fit, and they go on until none in any zone would" (
  small: SmallTown,
  max_rounds: UpTo3,
  seed: u8,
) {
  request = small.request().mended()
  for rounds in [Size(max_rounds), 100] {
    // The seed is the same, so each run makes the swaps of the one before, and then more.
    towns = [0, 1, 2, 3, Options {}.max_swaps].map(max_swaps => {
      request.run(seed, Options { max_rounds: rounds, max_swaps })
    })

    mixes = towns.map(town => request.survey().mixes(town))
    stages = towns.map(town => town.zones.map(each => each.groups))
    for at in 1..5 {
      expect mixes[at] == mixes[at - 1]
        or request.misfit(stages[at]) < request.misfit(stages[at - 1])
    }

    // As far as the totals can tell, one more swap replaces one group.
    for at in 1..4 {
      gaps = request.gaps(stages[at])
      expect mixes[at] == mixes[at - 1]
        or request.swaps_from(stages[at - 1]).any(other => request.gaps(other) == gaps)
    }

    least = request.misfit(stages[4])
    for other in request.swaps_from(stages[4]) { expect least <= request.misfit(other) + 1e-9 }
  }
}

test "a zone's weights are rounded fairly" {
  // The area's five children scale each home's weight by 2/3 for each child, in both zones.
  weights = [45.0 / 140.0, 10.0 / 70.0, 45.0 / 140.0, 15.0 / 70.0]
  pooled = [zone(3), zone(7)]
  apart = [zone(4, [children(2)]), zone(6, [children(3)])]

  // A pool is rounded as one zone, and then its zones' shares of it are rounded too.
  (zones, roundings) = each((pooled, 2.0), (apart, 1.0))
  areas = [area([0, 1], [children(5)])]
  runs = List.filled_by(2_000, seed => {
    Survey {}.mixes(Survey {}.town(zones, areas, seed, Options { max_swaps: 0 }))
  })

  if roundings > 1.0 {
    for kind in [[0, 2][..], [1][..], [3][..]] {
      due = 10.0 * kind.sum(at => weights[at])
      expect runs.all(mix => (F64(kind.sum(at => mix[0][at] + mix[1][at])) - due).abs() < 1.0)
    }
  }

  for at, weight in weights {
    for index, block in zones {
      errors = runs.map(mix => F64(mix[index][at]) - weight * F64(block.size))

      // The standard error is at most 0.014.
      expect errors.all(error => error.abs() < roundings)
      expect (errors.sum(error => error) / 2_000.0).abs() < 0.04
    }
  }
}

test "of 100 zones of one home, the first is as likely to be rented as the last" {
  zones = List.filled(100, zone(1))
  areas = [area(first_zones(100), [rented(30)])]
  runs = List.filled_by(600, seed => renters(Survey {}.town(zones, areas, seed)))
  expect runs.all(counts => counts.sum() == 30)

  // The standard error is 11.
  for index in [0, 99] { expect 140 < runs.sum(counts => counts[index]) < 220 }
}

// The town reads the same from either end, so each example has a twin, and so has the first zone.
// The last only differs from it by its position, and by the order in which its totals are listed.
test "neither a zone's position in the list nor an example's makes a difference to its chances" (
  homes: [SmallHome; 2],
  size: UpTo3,
  own: SmallAsks,
  pair: SmallAsks,
  whole: SmallAsks,
  max_rounds: UpTo3,
) {
  var request = SmallTown {
    homes: homes.map(each => each),
    zones: [(size, own), (2, []), (size, own.reversed())],
    areas: [([0, 1], pair), ([0, 1, 2], whole), ([2, 1], pair.reversed())],
  }.request().mended()

  twins = each(Twins.all)
  request.examples = twins.examples(request.examples)
  for edit each in request.zone_asks { each.1 = twins.asks(each.1) }
  for edit each in request.area_asks { each.1 = twins.asks(each.1) }

  options = twins.options(max_rounds, each(0, 2, 1_000))
  runs = List.filled_by(100, seed => request.survey().mixes(request.run(seed, options)))
  for at in 0..4 {
    expect_no_lead(runs.map(mix => mix[0][at] - mix[2][at]))
    expect_no_lead(runs.map(mix => mix[0][at] - mix[0][3 - at]))
  }
}
