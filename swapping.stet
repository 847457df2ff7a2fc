// Improves a population's fit, by replacing a copy of one example with a copy of another.
//
// The misfit is chi-square, the sum of gap² / total. So when totals conflict, each gives way in
// proportion to its size, and a small category isn't wiped out to please a large one.

import random
import ./margins { Margin }

// A copy of some example adds `amount` to the count of the target at this index.
type Entry { target: Size, amount: Size }

// How far the population is from each target.
type Fit {
  gaps: List<Int>,
  scales: List<F64>,  // A squared gap is multiplied by its target's scale.
}

// Swaps until no single swap would lower the misfit, or until it has made `max_swaps` of them.
// `weights` says how many copies of each example the fitting wanted, which settles ties.
pub fn improve(
  edit copies: List<Size>,
  margins: [Margin],
  weights: [F64],
  max_swaps: Size,
  edit rng: random.Rng,
) {
  require weights.size == copies.size
  require every margin in margins { margin.amounts.size == copies.size }
  claim copies.size == old copies.size and copies.sum() == (old copies).sum()

  rows = List.filled_by(copies.size, example => entries_for(example, margins))
  var fit = Fit(copies, margins)

  // The examples take turns to give up one copy, so that none is drained ahead of the others.
  var turns = List.filled_by(copies.size, example => Size(example))
  rng.shuffle(edit turns)

  var turn = 0, swaps = 0, turns_since_swap = 0
  while swaps < max_swaps and turns_since_swap < turns.size and fit.gaps.any(gap => gap != 0) {
    decreases (max_swaps - swaps, turns.size - turns_since_swap)

    leaving = turns[turn]
    turn = (turn + 1) % turns.size
    turns_since_swap += 1
    if copies[leaving] == 0 { continue }

    var trial = copy fit
    trial.remove(rows[leaving])
    entering = trial.best_addition(rows, example => F64(copies[example]) - weights[example])
    trial.add(rows[entering])
    if trial.is_better_than(fit) {
      copies[leaving] -= 1
      copies[entering] += 1
      fit = trial
      swaps += 1
      turns_since_swap = 0
    }
  }
}

// Leaves out the targets that the example adds nothing to, which are usually most of them.
fn entries_for(example: Size, margins: [Margin]) -> List<Entry> {
  var entries = List<Entry>()
  for target, margin in margins {
    amount = margin.amounts[example]
    if amount > 0 { entries.push(Entry { target, amount }) }
  }

  entries
}

fn Fit.new(copies: [Size], margins: [Margin]) -> Fit {
  gaps = margins.map(margin => {
    var count = 0
    for example, amount in margin.amounts { count += copies[example] * amount }
    count - margin.total
  })

  Fit { gaps, scales: margins.map(margin => 1.0 / F64(max(margin.total, 1))) }
}

// This adds up the changes in the misfit, since a small one could be lost in the whole. The gain
// has to be more than rounding errors could explain, or the swaps might go round in a circle.
fn Fit.is_better_than(self, other: Fit) -> Bool {
  var gain = 0.0, magnitude = 0.0
  for target, gap in @gaps {
    before = other.gaps[target]
    change = F64(before - gap) * F64(before + gap) * @scales[target]
    gain += change
    magnitude += change.abs()
  }

  gain > magnitude * F64(@gaps.size + 4) * F64.epsilon()
}

fn Fit.add(edit self, row: [Entry]) {
  for entry in row { @gaps[entry.target] += entry.amount }
}

fn Fit.remove(edit self, row: [Entry]) {
  for entry in row { @gaps[entry.target] -= entry.amount }
}

// Returns the example whose copy would leave the least misfit. Of those that tie, as examples that
// the targets can't tell apart do, it's the one with the least surplus.
fn Fit.best_addition(self, rows: [List<Entry>], surplus: fn(Size) -> F64) -> Size {
  require rows.size > 0
  claim result < rows.size

  var best: Size = 0, least = F64.infinity()
  for example, row in rows {
    rise = @rise_from(row)
    if rise < least or (rise == least and surplus(example) < surplus(best)) {
      best = example
      least = rise
    }
  }

  best
}

// Returns how much adding a copy would raise the misfit: (gap + amount)² - gap², for each target.
fn Fit.rise_from(self, row: [Entry]) -> F64 {
  row.sum(entry => {
    amount = F64(entry.amount)
    amount * (2.0 * F64(@gaps[entry.target]) + amount) * @scales[entry.target]
  })
}
