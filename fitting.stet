// Finds a weight for each example, by rescaling the weights toward each total in turn.
//
// This is iterative proportional fitting, extended to members: if a total needs more children, a
// household with one child is scaled by some factor, and one with three by that factor cubed.
// Scaling both alike, as iterative proportional updating does, can never change their ratio, and so
// misses totals that could be met. When all of the totals can be met, the weights approach the
// ones that meet them and are nearest to where they started (those of least relative entropy).

import random
import ./margins { Margin }

// Weights are rounded to whole copies, so a smaller gap than this isn't worth another round.
const close_enough = 0.001

// Totals that conflict can shrink a weight on every round. Stopping here, far below one copy, keeps
// every count above zero, and every factor within a float's range. Each example stops at this times
// its proportion, so if totals of zero rule them all out, they come back in those proportions.
const least_weight = 1e-100

// A smaller proportion counts as this, or the factor that lifts it from its floor could overflow.
const least_proportion = 1e-180

// A town's rounds cost far more than one place's, and if its totals conflict, no gap ever closes.
// So they stop once this many rounds have left every zone's weights close enough to where they
// were.
const rounds_per_look = 50

// The examples that add the same amount to a count, and so are scaled by the same factor.
type Band { amount: F64, examples: List<Size> }

type Goal { total: F64, bands: List<Band> }

// The goals that count just these zones.
type Region { zones: List<Size>, goals: List<Goal> }

// The least that each example's weight may be. From an equal start they're all `least_weight`, and
// not looking them up saves about 7% of a call's time.
type Floors { each: List<F64>, are_equal: Bool }

// Returns positive weights that add up to `size`. `start` has a positive, finite weight for each
// example, and only their proportions matter.
pub fn fit_weights(margins: [Margin], start: [F64], size: Size, max_rounds: Size) -> List<F64> {
  require start.size > 0 and size > 0
  proved require every margin in margins { margin.amounts.size == start.size }
  claim result.size == start.size
  claim never panics
  claim terminates

  // The size comes last, since it has to be met even if the targets can't be.
  var goals = margins.map(goal_for)
  goals.push(goal_for(Margin { total: size, amounts: List.filled(start.size, 1) }))

  proportions = proportions_of(start)
  floors = Floors(proportions)
  var weights = shares_of(size, proportions)
  for _ in 0..max_rounds {
    var widest_gap = 0.0
    for goal in goals {
      widest_gap = max(widest_gap, goal.rescale(edit weights, floors))
    }

    if widest_gap < close_enough { break }
  }

  weights
}

// Returns each zone's weights, which add up to its size. Every zone has the same `start`.
pub fn fit_zone_weights(
  margins: [Margin],
  start: [F64],
  sizes: [Size],
  max_rounds: Size,
  edit rng: random.Rng,
) -> List<List<F64>> {
  proved require every margin in margins { margin.is_for(sizes.size, start.size) }
  claim result.size == sizes.size and has_columns(result, start.size)
  claim never panics
  claim terminates

  regions = regions_for(margins, start.size, sizes, edit rng)
  proportions = proportions_of(start)
  floors = Floors(proportions)
  var weights = sizes.map(size => shares_of(size, proportions))
  var last_seen = copy weights
  for round in 1..=max_rounds {
    for region in regions { region.rescale(edit weights, floors) }
    if round % rounds_per_look == 0 {
      if widest_move(weights, last_seen, proportions) < close_enough { break }
      last_seen = copy weights
    }
  }

  weights
}

// Returns each weight as a fraction of the heaviest. Unlike the weights, these can always be added.
fn proportions_of(start: [F64]) -> List<F64> {
  claim result.size == start.size

  heaviest = start.max_by(weight => weight) else return []
  start.map(weight => max(weight / heaviest, least_proportion))
}

fn Floors.new(proportions: [F64]) -> Floors {
  Floors {
    each: proportions.map(proportion => least_weight * proportion),
    are_equal: proportions.all(proportion => proportion == 1.0),
  }
}

fn shares_of(size: Size, proportions: [F64]) -> List<F64> {
  claim result.size == proportions.size

  whole = proportions.sum(proportion => proportion)
  proportions.map(proportion => F64(size) * proportion / whole)
}

// Groups the totals by the zones that they count, in the order that they're rescaled.
fn regions_for(
  margins: [Margin],
  example_count: Size,
  sizes: [Size],
  edit rng: random.Rng,
) -> List<Region> {
  proved require every margin in margins { margin.is_for(sizes.size, example_count) }
  claim every region in result { region.is_within(sizes.size, example_count) }

  // When totals conflict, the last has its way. Their order is random, so that this doesn't set
  // apart two zones whose totals are only listed differently.
  var shuffled = copy margins
  rng.shuffle(edit shuffled)

  var by_zones = Map<List<Size>, List<Goal>>()
  for margin in shuffled {
    // An empty zone has no weights to scale, and a total with only those can't be moved at all.
    zones = margin.zones.filter(zone => sizes[zone] > 0)
    if zones.is_empty() { continue }

    size = zones.sum(zone => i128(sizes[zone]))
    by_zones.get_or_insert(zones, []).push(goal_for(shortfall_if_full(margin, size)))
  }

  // Each zone's size comes last, since it has to be met even if the targets can't be.
  for zone, size in sizes {
    if size == 0 { continue }
    everyone = Margin { total: size, amounts: List.filled(example_count, 1) }
    by_zones.get_or_insert([zone], []).push(goal_for(everyone))
  }

  // Areas come before single zones, or they'd upset the sizes again.
  var regions = by_zones.map((zones, goals) => Region { zones, goals })
  regions.sort_by(region => -region.zones.size)
  regions
}

// A total may need the most that each of `size` groups can give, as in a block where every home is
// rented. Rescaling would never quite get there, so this says instead that no group falls short,
// which is a total of zero and takes one step. Any other margin is returned as it is.
fn shortfall_if_full(margin: Margin, size: i128) -> Margin {
  require size >= 0
  claim result.amounts.size == margin.amounts.size

  most = margin.amounts.max() else 0
  if size > margin.total or size * most != margin.total { return margin }

  Margin { ..margin, total: 0, amounts: margin.amounts.map(amount => most - amount) }
}

// Moves the weights of the region's zones toward each of its totals. A total scales an example
// alike in all of them, so it's enough to rescale their sums, and then share those out as before.
fn Region.rescale(self, edit weights: [List<F64>], floors: Floors) {
  proved require @is_within(weights.size, floors.each.size)
  proved require has_columns(weights, floors.each.size)
  claim has_columns(weights, floors.each.size)

  if @zones is [zone] {
    for goal in @goals { _ = goal.rescale(edit weights[zone], floors) }
    return
  }

  var sums = List.filled(floors.each.size, 0.0)
  for zone in @zones {
    for example, weight in weights[zone] { sums[example] += weight }
  }

  var rescaled = copy sums
  for goal in @goals { _ = goal.rescale(edit rescaled, floors) }

  factors = List.filled_by(sums.size, example => rescaled[example] / sums[example])
  for zone in @zones {
    edit row = weights[zone]
    for example, factor in factors {
      row[example] = at_least(floors.each[example], row[example] * factor)
    }
  }
}

// Adds up how far each zone's weights have moved, and returns the most. An example that starts very
// light can grow for many rounds before that would show. So below one copy, its move is measured
// against its own weight or its proportion, whichever is more.
fn widest_move(weights: [List<F64>], before: [List<F64>], proportions: [F64]) -> F64 {
  proved require before.size == weights.size
  proved require every zone, row in weights { row.size == before[zone].size == proportions.size }

  var widest = 0.0
  for zone, row in weights {
    var moved = 0.0
    for example, weight in row {
      moved += (weight - before[zone][example]).abs() / max(min(weight, 1.0), proportions[example])
    }

    widest = max(widest, moved)
  }

  widest
}

pub spec fn has_columns(weights: [List<F64>], example_count: Int) -> Bool {
  every row in weights { row.size == example_count }
}

spec fn Region.is_within(self, zone_count: Int, example_count: Int) -> Bool {
  (every zone in @zones { zone < zone_count })
    and every goal in @goals { goal.is_within(example_count) }
}

spec fn Goal.is_within(self, example_count: Int) -> Bool {
  every band in @bands {
    every example in band.examples { example < example_count }
  }
}

fn goal_for(margin: Margin) -> Goal {
  claim result.is_within(margin.amounts.size)

  var by_amount = Map<Size, List<Size>>()
  for example, amount in margin.amounts {
    if amount > 0 { by_amount.get_or_insert(amount, []).push(example) }
  }

  bands = by_amount.map((amount, examples) => Band { amount: F64(amount), examples })
  Goal { total: F64(margin.total), bands }
}

// Moves the weights toward this total, and returns how far from it they were.
fn Goal.rescale(self, edit weights: [F64], floors: Floors) -> F64 {
  proved require @is_within(weights.size) and floors.each.size == weights.size

  parts = @bands.map(band => band.amount * band.examples.sum(example => weights[example]))
  step = @step(parts)
  for band in @bands {
    factor = (step * band.amount).exp()
    if floors.are_equal {
      for example in band.examples {
        weights[example] = at_least(least_weight, weights[example] * factor)
      }
    } else {
      for example in band.examples {
        weights[example] = at_least(floors.each[example], weights[example] * factor)
      }
    }
  }

  (parts.sum(part => part) - @total).abs()
}

// This is in the innermost loops, where `max` is slower because of its rules for NaN and -0.
fn at_least(floor: F64, weight: F64) -> F64 {
  if weight < floor { floor } else { weight }
}

// Returns the logarithm of the factor for an amount of 1, given each band's part of the count. It's
// one step of Newton's method, which is exact if there's only one band.
fn Goal.step(self, parts: [F64]) -> F64 {
  require parts.size == @bands.size

  if @total == 0.0 { return -F64.infinity() }

  var count = 0.0, moment = 0.0, ceiling = F64.infinity()
  for at, band in @bands {
    count += parts[at]
    moment += parts[at] * band.amount

    // Newton's step can be far too long for a rare, large group, such as a barracks. No band may
    // pass the whole total by itself.
    ceiling = min(ceiling, (@total / parts[at]).ln() / band.amount)
  }

  min((@total / count).ln() * count / moment, ceiling)
}
