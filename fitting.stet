// Finds a weight for each example, by rescaling the weights toward each total in turn.
//
// This is iterative proportional fitting, extended to members: if a total needs more children, a
// household with one child is scaled by some factor, and one with three by that factor cubed.
// Scaling both alike, as iterative proportional updating does, can never change their ratio, and so
// misses totals that could be met. When all of the totals can be met, the weights approach the most
// even ones that meet them (those of maximum entropy).

import ./margins { Margin }

// Weights are rounded to whole copies, so a smaller gap than this isn't worth another round.
const close_enough = 0.001

// Totals that conflict can shrink a weight on every round. Stopping here, far below one copy, keeps
// every count above zero, and every factor within a float's range.
const least_weight = 1e-100

// The examples that add the same amount to a count, and so are scaled by the same factor.
type Band { amount: F64, examples: List<Size> }

type Goal { total: F64, bands: List<Band> }

// Returns positive weights that add up to `size`.
pub fn fit_weights(
  margins: [Margin],
  example_count: Size,
  size: Size,
  max_rounds: Size,
) -> List<F64> {
  require example_count > 0 and size > 0
  proved require every margin in margins { margin.amounts.size == example_count }
  claim result.size == example_count
  claim never panics
  claim terminates

  // The size comes last, since it has to be met even if the targets can't be.
  var goals = margins.map(goal_for)
  goals.push(goal_for(Margin { total: size, amounts: List.filled(example_count, 1) }))

  var weights = List.filled(example_count, F64(size) / F64(example_count))
  for _ in 0..max_rounds {
    var widest_gap = 0.0
    for goal in goals { widest_gap = max(widest_gap, goal.rescale(edit weights)) }
    if widest_gap < close_enough { break }
  }

  weights
}

spec fn Goal.is_within(self, example_count: Int) -> Bool {
  every band in @bands {
    every example in band.examples { example < example_count }
  }
}

fn goal_for(margin: Margin) -> Goal {
  claim result.is_within(margin.amounts.size)

  var by_amount = Map<Size, List<Size>>()
  for example, amount in margin.amounts {
    if amount > 0 { by_amount.get_or_insert(amount, []).push(example) }
  }

  bands = by_amount.map((amount, examples) => Band { amount: F64(amount), examples })
  Goal { total: F64(margin.total), bands }
}

// Moves the weights toward this total, and returns how far from it they were.
fn Goal.rescale(self, edit weights: [F64]) -> F64 {
  proved require @is_within(weights.size)

  parts = @bands.map(band => band.amount * band.examples.sum(example => weights[example]))
  step = @step(parts)
  for band in @bands {
    factor = (step * band.amount).exp()
    for example in band.examples {
      weights[example] = max(weights[example] * factor, least_weight)
    }
  }

  (parts.sum(part => part) - @total).abs()
}

// Returns the logarithm of the factor for an amount of 1, given each band's part of the count. It's
// one step of Newton's method, which is exact if there's only one band.
fn Goal.step(self, parts: [F64]) -> F64 {
  require parts.size == @bands.size

  if @total == 0.0 { return -F64.infinity() }

  var count = 0.0, moment = 0.0, ceiling = F64.infinity()
  for at, band in @bands {
    count += parts[at]
    moment += parts[at] * band.amount

    // Newton's step can be far too long for a rare, large group, such as a barracks. No band may
    // pass the whole total by itself.
    ceiling = min(ceiling, (@total / parts[at]).ln() / band.amount)
  }

  min((@total / count).ln() * count / moment, ceiling)
}
