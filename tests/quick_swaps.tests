// Swaps stay quick when only a few kinds can make them.
//
// Each of these takes a moment if a kind that has given up a copy gets another turn in that pass.
// If it has to wait for a thousand others to search in vain each time, the test runs into stet's
// limit on its steps, on any machine. So none of them may call `set_time_limit`, which lifts that
// limit.

import random
import synthpop { Options }
import ./asks { Ask, expect_no_better_swap }
import ./homes { Household, Survey, Tenure, adults, children, home, place_gaps, rented }

// Rescaling would leave the swaps next to nothing to do.
const only_swaps = Options { max_rounds: 0 }

const owned_count = 37 * 27

fn family(tenure: Tenure, adult_count: Size, child_count: Size, others: [Int] = []) -> Household {
  home(tenure, List.filled(adult_count, 40) + List.filled(child_count, 9) + others)
}

// The rare homes are followed by an owned one for each pair of 1 to 37 adults and 0 to 26 children.
// Totals of adults and children tell all of those apart, so they don't merge into a few kinds. On
// average they have 19 adults and 13 children. Each rare home weighs as much as all of them.
fn survey_with(rare: [Household]) -> Survey {
  owned = List.filled_by(owned_count, at => family(:owned, 1 + at / 27, at % 27))
  weights = List.filled(rare.size, F64(owned_count)) + List.filled(owned_count, 1.0)
  Survey { examples: rare + owned, weights }
}

test "one kind among a thousand gives up all of its copies quickly" {
  given = survey_with([family(:rented, 19, 13)])
  place = given.place([rented(0), children(259_740), adults(379_620)], 19_980, 1, only_swaps)
  expect place_gaps(place) == [0, 0, 0]

  mix = given.mix(place.sources)
  expect mix[0] == 0
  for at in 1..mix.size {
    expect mix[at] == if given.examples[at] == family(:owned, 19, 13) { 10_000 } else { 10 }
  }
}

test "two totals that disagree about a rare kind of home are settled quickly" {
  given = survey_with([family(:rented, 19, 13)])
  targets = [rented(1_000), rented(4_000), children(259_740), adults(379_620)]

  // It starts with 9,990 copies, and each total gives way by 60%.
  expect given.place_mix(targets, 19_980, 1, only_swaps)[0] == 1_600
}

// The first three totals are drawn at random, so they conflict, and only the four rare homes count
// toward them.
test "swaps that only a few examples can make are made quickly, and to the end" {
  var rng = random.new(each(0..6))
  given = survey_with(List.filled_by(4, _ => {
    family(:rented, 19, 13, [20, 70] + List.filled_by(rng.below(4), _ => 20 + 50 * rng.below(2)))
  }))

  size = 49_950
  var asks = [
    Ask.rented(rng.below(5_000)),
    :aged(18, 24, rng.below(5_000)),
    :aged(65, 90, rng.below(5_000)),
    :aged(25, 64, 19 * size),
    :aged(0, 17, 13 * size),
  ]

  rng.shuffle(edit asks)
  mix = given.place_mix(asks.map(ask => ask.target()), size, 1, only_swaps)
  expect_no_better_swap(mix, given.examples, asks)
}
