// One place without weights: its copies, gaps and refusals, and the limits on its work.

import random
import synthpop { Gap, Options, Refusal, Unmatched }
import ./asks { Ask, SmallHome, Twins, expect_no_better_swap, matched, misfit }
import ./homes {
  Household, Survey, Tenure, Total, aged, children, expect_no_lead, home, place_gaps, rented,
  survey,
}
import ./ranges { UpTo3, UpTo60 }

test "a group counts once, and each of its members counts" {
  homes = [home(:rented, [30, 4, 6]), home(:owned, [50, 17, 18]), home(:rented, [])]
  expect synthpop.measure(homes, [rented(5), children(1)]) == [
    Gap { name: "rented", total: 5, count: 2, gap: -3 },
    Gap { name: "children", total: 1, count: 3, gap: 2 },
  ]
}

test "with no groups, the whole total is missing" {
  expect synthpop.measure(List<Household>(), [children(7)]).map(each => each.gap) == [-7]
}

test "with no targets, the examples are copied evenly" {
  examples = survey()
  place = Survey { examples }.place([], 100)
  expect place.groups.size == 100 and place.gaps.is_empty()
  for example in examples { expect place.groups.count(group => group == example) == 25 }
}

test "the groups come in a random order, which the random numbers decide" {
  sources = Survey {}.place([], 100).sources
  expect not sources.is_sorted()
  expect Survey {}.place([], 100).sources == sources
  expect Survey {}.place([], 100, seed: 2).sources != sources
}

test "every positive target that has no example is named, and no random number is used" {
  examples = [home(:owned, [70])]
  var rng = random.new(1), untouched = random.new(1)
  expect synthpop.synthesize(
    examples,
    [rented(3), rented(0), children(1)],
    10,
    edit rng,
  ) fails :unmatched([
    Unmatched { index: 0, name: "rented" },
    Unmatched { index: 2, name: "children" },
  ])

  expect rng.next() == untouched.next()
}

test "a target of zero needs no example" {
  given = Survey { examples: [home(:owned, [70])] }
  expect given.place([children(0)], 3).gaps[0].gap == 0
}

test "with no examples, only an empty population can be made" {
  nobody = Survey { examples: [] }
  expect nobody.place([], 0).groups.is_empty()
  expect nobody.place([rented(0)], 1) fails Refusal.no_examples
  expect nobody.place([rented(1)], each(0, 1)) fails Refusal.unmatched([
    Unmatched { index: 0, name: "rented" },
  ])
}

test "a refusal for having no examples uses no random number" {
  var rng = random.new(1), untouched = random.new(1)
  expect synthpop.synthesize(List<Household>(), [rented(0)], 1, edit rng) fails :no_examples
  expect rng.next() == untouched.next()
}

test "unmatched targets that share a name are each listed, in order" {
  given = Survey { examples: [home(:owned, [70])] }
  expect given.place([rented(3), children(1), rented(3)], 1) fails Refusal.unmatched([
    Unmatched { index: 0, name: "rented" },
    Unmatched { index: 1, name: "children" },
    Unmatched { index: 2, name: "rented" },
  ])
}

test "an empty population still reports its gaps" {
  place = Survey {}.place([rented(4)], 0)
  expect place.groups.is_empty() and place.gaps[0].gap == -4
}

test "a refusal says what's wrong" {
  unmatched = Refusal.unmatched([
    Unmatched { index: 0, name: "farms" },
    Unmatched { index: 2, name: "aged 90+" },
  ])
  expect "{unmatched}" == `no example matches "farms", "aged 90+"`
  expect "{Refusal.no_examples}" == "there are no examples to copy"
}

test "totals at both levels pull the population toward them" {
  place = Survey {}.place([rented(0), children(80)], 100)
  expect place.gaps.all(each => each.gap == 0)
  expect place.sources.count(source => source == 1) == 40
}

test "a barracks among small homes doesn't keep the totals from being met" {
  barracks = home(:rented, List.filled(1_000, 20))
  given = Survey { examples: [home(:owned, [70]), home(:owned, [70, 68]), barracks] }
  place = given.place([rented(2), aged(0, 255, 3_300)], 1_002, seed: each(1..=20))
  expect place_gaps(place) == [0, 0]
}

test "totals of zero that rule out every example still leave a full population" {
  given = Survey { examples: [home(:rented, [30]), home(:rented, [30, 2])] }
  place = given.place([rented(0), children(0)], 9)
  expect place.sources == List.filled(9, 0)
  expect place_gaps(place) == [9, 0]
}

test "a total far out of reach is approached, and its gap is reported" {
  place = Survey {}.place([children(1 << 56)], 10)
  expect place.gaps[0].count == 20 and place.gaps[0].gap == 20 - (1 << 56)
}

test "with no rounds and no swaps, the totals are only measured" {
  place = Survey {}.place([rented(7)], 100, 1, Options { max_rounds: 0, max_swaps: 0 })
  expect place.gaps[0].gap == 43
}

test "any request gets true copies and true gaps, or a fair refusal" (
  homes: List<(Tenure, List<u8>)>,
  asks: List<Ask>,
  size: u8,
  seed: u8,
) {
  examples = homes.map(((tenure, ages)) => home(tenure, ages.map(age => Int(age))))
  targets = asks.map(ask => ask.target())
  var unmatched = List<Size>()
  for at, ask in asks {
    if targets[at].total > 0 and ask.count(examples) == 0 { unmatched.push(at) }
  }

  place = Survey { examples }.place(targets, size, seed) catch Refusal(refusal) {
    match refusal {
      :unmatched(listed) =>
        expect not listed.is_empty() and listed.map(each => each.index) == unmatched
      :no_examples => expect unmatched.is_empty() and examples.is_empty() and size > 0
    }

    return
  }

  expect unmatched.is_empty()
  expect place.groups.size == size and place.groups.all(group => examples.has(group))
  for at, ask in asks {
    expect place.gaps[at].gap == ask.count(place.groups) - targets[at].total
  }
}

// The inputs are small and overlap, so that most totals matter and many conflict.
test "swaps never make a population's fit worse, and by default go on until none would help" (
  homes: [SmallHome; 4],
  totals: [UpTo60; 4],
  size: UpTo60,
  max_rounds: UpTo3,
  seed: u8,
) {
  examples = homes.map(each => each.household())
  asks = matched(
    [
      :rented(totals[0]),
      :aged(0, 10, totals[1]),
      :aged(10, 20, totals[2]),
      :aged(0, 30, totals[3]),
    ],
    examples,
  )

  targets = asks.map(ask => ask.target())
  for rounds in [Size(max_rounds), 100] {
    // The seed is the same, so each run makes the swaps of the one before, and then more.
    stages = [0, 1, 2, 3, Options {}.max_swaps].map(max_swaps => {
      Survey { examples }.place_mix(targets, size, seed, Options { max_rounds: rounds, max_swaps })
    })

    misfits = stages.map(copies => misfit(copies, examples, asks))
    for at in 1..stages.size {
      expect stages[at] == stages[at - 1] or misfits[at] < misfits[at - 1]
    }

    expect_no_better_swap(stages[4], examples, asks)
  }
}

test "by default, swaps go on for as long as they help" {
  // With no rescaling, this takes 50,000 swaps.
  given = Survey { examples: [home(:owned, [70]), home(:rented, [24])] }
  expect given.place_mix([rented(0)], 100_000, 1, Options { max_rounds: 0 }) == [100_000, 0]
  expect given.place_mix([rented(0)], 100_000, 1, Options { max_rounds: 0, max_swaps: 7 })
    == [50_007, 49_993]

  // No run is long enough to find a far higher limit, so this checks that it's the largest Size.
  expect Size.of(Options {}.max_swaps + 1) is none
}

test "by default, there are up to 10,000 rounds of rescaling" {
  expect Options {}.max_rounds == 10_000
}

test "a tie between swaps goes to the example that rescaling gave more weight" {
  // One child and three are equally far from two. Their weights are about 0.2 and 0.6.
  one = home(:owned, [5])
  three = home(:owned, [5, 6, 7])
  (examples, heavier) =
    each(([home(:owned, [40]), one, three], 2), ([home(:owned, [40]), three, one], 1))

  var swapped = 0
  for seed in 0..50 {
    if Survey { examples }.place_mix([children(2)], 1, seed, Options { max_swaps: 0 })[0] == 1 {
      expect Survey { examples }.place_mix([children(2)], 1, seed)[heavier] == 1
      swapped += 1
    }
  }

  expect swapped > 0
}

test "an example that's listed twice starts with twice the weight" {
  lodger = home(:rented, [24])
  examples: List<Household> = [lodger, home(:rented, [33, 3]), lodger, home(:owned, [70])]
  expect Survey { examples }.place([], 100).groups.count(group => group == lodger) == 50

  // It keeps that lead over an example that the targets treat alike.
  place = Survey { examples }.place([rented(90)], 100, seed: each(1..=3))
  expect examples.map(example => place.groups.count(group => group == example)) == [60, 30, 60, 10]
}

// Expects that over many seeds, each example gets its weight on average, and that it never gets a
// whole copy more or less than that.
fn expect_fair(targets: [Total], size: Size, options: Options, weights: [F64]) {
  var sums = [0; 4]
  for seed in 0..4_000 {
    for at, count in Survey {}.place_mix(targets, size, seed, options) {
      expect (F64(count) - weights[at]).abs() < 1.0
      sums[at] += count
    }
  }

  // The standard error is at most 0.008.
  for at, weight in weights { expect (F64(sums[at]) / 4_000.0 - weight).abs() < 0.03 }
}

test "with no targets, the copies that are left over are shared fairly" {
  expect_fair([], 5, Options {}, [1.25; 4])
}

test "the fitted weights are rounded fairly" {
  // These weights give five children among ten homes. Each child scales its home's weight by 2/3.
  weights = [45.0 / 14.0, 10.0 / 7.0, 45.0 / 14.0, 15.0 / 7.0]
  expect_fair([children(5)], 10, Options { max_swaps: 0 }, weights)
  expect_fair([rented(3)], 10, Options { max_swaps: 0 }, [3.5, 3.5, 1.5, 1.5])
}

test "any example is as likely to come first in the population, or last" {
  var firsts = [0; 4], lasts = [0; 4]
  for seed in 0..4_000 {
    sources = Survey {}.place([], 8, seed).sources
    firsts[sources[0]] += 1
    lasts[sources[7]] += 1
  }

  // The standard error is 27.
  expect firsts.all(count => 900 < count < 1_100) and lasts.all(count => 900 < count < 1_100)
}

test "max_rounds limits the rescaling" {
  // The first round pulls by 400 / (250 + 900): the gap, over the count's variance and the give.
  given = Survey { examples: [home(:owned, [70]), home(:rented, [24])] }
  renters_after = [0, 1, 100].map(max_rounds => {
    given.place_mix([rented(900)], 1_000, 1, Options { max_rounds, max_swaps: 0 })[1]
  })

  expect renters_after[0] == 500 and 586 <= renters_after[1] <= 587 and renters_after[2] == 900
}

test "the first homes of a survey aren't copied more than the last" {
  examples = List.filled_by(60, at => home(if at < 30 { :rented } else { :owned }, [at]))

  // The renters are one kind, or else a total for each age makes them thirty. Half of the homes
  // start out rented, so with no rescaling it's swaps that add the rest.
  own_totals = List.filled_by(30, age => aged(age, age, 1))
  (targets, max_rounds, renter_count) = each(
    ([rented(5), aged(30, 59, 5)][..], 20, 10),
    (([rented(20), aged(30, 59, 0)] + own_totals)[..], 0, 20),
  )

  var firsts = 0, lasts = 0
  for seed in 0..300 {
    copies = Survey { examples }.place_mix(targets, 20, seed, Options { max_rounds })
    expect copies[..30].sum() == renter_count
    firsts += copies[..3].sum()
    lasts += copies[27..30].sum()
  }

  // Any three examples should have a tenth of the renters in the 300 populations.
  expect (firsts - 30 * renter_count).abs() < 60 and (lasts - 30 * renter_count).abs() < 60
}

// The list reads the same from either end, so each example has a twin.
test "an example's position in the list makes no difference to its chances" (
  homes: [SmallHome; 3],
  totals: [UpTo3; 3],
  size: UpTo3,
  max_rounds: UpTo3,
) {
  twins = each(Twins.all)
  given = Survey { examples: twins.examples(homes.map(each => each.household())) }
  asks = twins.asks([:rented(totals[0]), :aged(0, 10, totals[1]), :aged(10, 30, totals[2])])
  targets = matched(asks, given.examples).map(ask => ask.target())

  options = twins.options(max_rounds, each(0, Options {}.max_swaps))
  runs = List.filled_by(200, seed => given.place_mix(targets, size, seed, options))
  for at in 0..3 {
    expect_no_lead(runs.map(copies => copies[at] - copies[5 - at]))
  }
}
