// Improves a population's fit, by replacing a copy of one example with a copy of another.
//
// The misfit is chi-square, the sum of gap² / total. So when totals conflict, each gives way in
// proportion to its size, and a small category isn't wiped out to please a large one.

import random
import ./margins { Margin, as_count, too_many_members }

// A copy of some example adds `amount` to the count of the target at this index.
type Entry { target: Size, amount: Size }

// A count less its total.
type Gap = Int where -(1 << 56) <= it <= 1 << 56

// How far the population is from each target.
type Fit {
  gaps: List<Gap>,
  scales: List<F64>,  // A squared gap is multiplied by its target's scale.
}

// Swaps until no single swap would lower the misfit, or until it has made `max_swaps` of them.
// `weights` says how many copies of each example the fitting wanted, which settles ties.
pub fn improve(
  edit copies: List<Size>,
  margins: [Margin],
  weights: [F64],
  max_swaps: Size,
  edit rng: random.Rng,
) {
  require weights.size == copies.size
  proved require every margin in margins { margin.amounts.size == copies.size }
  proved require copies.sum() <= 1 << 56
  claim copies.size == old copies.size and copies.sum() == (old copies).sum()
  claim never panics except [too_many_members]
  claim terminates

  // A perfect fit is left alone.
  claim if every margin in margins { count_for(old copies, margin) == margin.total } {
    copies == old copies
  }

  rows = List.filled_by(copies.size, example => entries_for(example, margins))
  var fit = Fit(copies, margins)

  // The examples take turns to give up one copy, so that none is drained ahead of the others. Their
  // order also settles exact ties, so it's random: the caller's list may well be sorted.
  var turns = List.filled_by(copies.size, example => Size(example))
  rng.shuffle(edit turns)
  var places = List.filled(turns.size, 0)
  for place, example in turns { places[example] = place }

  // A turn searches all of the examples, so one whose turn doesn't help sits out the rest of the
  // pass. Otherwise a rare example with many copies to give up would wait on the others each time.
  var waiting = Deque<Size>(), swaps_left = max_swaps, needs_pass = true
  var swaps_left_at_turn = List.filled(turns.size, 0)
  while swaps_left > 0 and fit.gaps.any(gap => gap != 0) {
    decreases (swaps_left, Int(needs_pass), waiting.size)
    invariant copies.size == rows.size and copies.sum() == (old copies).sum()
    invariant every example in waiting { example < copies.size }

    // The gaps are kept up to date swap by swap, and never drift from a recount.
    invariant fit.is_true_of(copies, margins)

    // One swap can make another worthwhile, so only a pass that makes none is the last.
    if waiting.is_empty() and needs_pass {
      waiting = Deque.of(turns)
      needs_pass = false
    }

    leaving = waiting.pop_front() else break
    if copies[leaving] == 0 { continue }

    // With no swap since its last turn, the search would only find the same again.
    if swaps_left_at_turn[leaving] == swaps_left { continue }
    swaps_left_at_turn[leaving] = swaps_left

    prove every margin in margins { margin.amounts[leaving] <= count_for(copies, margin) } by {
      has_each_amount(copies, margin, leaving)
    }

    var trial = copy fit
    trial.remove(rows[leaving])
    entering = trial.best_addition(rows, example => {
      (F64(copies[example]) - weights[example], places[example])
    })

    trial.add(rows[entering])
    if trial.is_better_than(fit) {
      move_copy(edit copies, leaving, entering)
      fit = trial
      swaps_left -= 1
      waiting.push_back(leaving)
      needs_pass = true
    }
  }
}

fn move_copy(edit copies: [Size], leaving: Size, entering: Size) {
  proved require leaving < copies.size and entering < copies.size
  proved require copies[leaving] > 0 and copies.sum() <= 1 << 56
  claim copies.sum() == (old copies).sum()
  claim every margin: Margin {
    if margin.amounts.size == copies.size {
      count_for(copies, margin)
        == count_for(old copies, margin) - margin.amounts[leaving] + margin.amounts[entering]
    }
  } by {
    spec between = (old copies).with_item_at(leaving, (old copies)[leaving] - 1)
    one_more_copy(between, old copies, margin, leaving)
    one_more_copy(between, copies, margin, entering)
  }

  copies[leaving] -= 1

  // `+= 1` would be let off as a counter, and users would be told of it as an unproved guard.
  held = copies[entering]
  copies[entering] = held + 1
}

// Leaves out the targets that the example adds nothing to, which are usually most of them.
fn entries_for(example: Size, margins: [Margin]) -> List<Entry> {
  proved require every margin in margins { example < margin.amounts.size }
  claim is_within(result, margins.size)
  claim every target, margin in margins { added_by(result, target) == margin.amounts[example] }

  var entries = List<Entry>()
  for target, margin in margins {
    invariant every at, each in margins {
      added_by(entries, at) == if at < target { each.amounts[example] } else { 0 }
    }

    amount = margin.amounts[example]
    if amount > 0 { entries.push(Entry { target, amount }) }
  }

  entries
}

fn Fit.new(copies: [Size], margins: [Margin]) -> Fit {
  proved require every margin in margins { margin.amounts.size == copies.size }
  claim result.is_true_of(copies, margins)

  gaps = margins.map(margin => gap_for(copies, margin))
  Fit { gaps, scales: margins.map(margin => 1.0 / F64(max(margin.total, 1))) }
}

fn gap_for(copies: [Size], margin: Margin) -> Gap {
  require margin.amounts.size == copies.size
  claim result == count_for(copies, margin) - margin.total

  var count: Size = 0
  for example, amount in margin.amounts { count = as_count(i128(copies[example]) * amount + count) }

  count - margin.total
}

// This adds up the changes in the misfit, since a small one could be lost in the whole. The gain
// has to be more than rounding errors could explain, or the swaps might go round in a circle.
fn Fit.is_better_than(self, other: Fit) -> Bool {
  require other.gaps.size == @gaps.size and @scales.size == @gaps.size

  var gain = 0.0, magnitude = 0.0
  for target, gap in @gaps {
    before = other.gaps[target]
    change = F64(before - gap) * F64(before + gap) * @scales[target]
    gain += change
    magnitude += change.abs()
  }

  gain > magnitude * F64(@gaps.size + 4) * F64.epsilon()
}

fn Fit.add(edit self, row: [Entry]) {
  proved require is_within(row, @gaps.size)
  claim @gaps.size == old @gaps.size
  claim every target, gap in @gaps { gap == (old @gaps)[target] + added_by(row, target) }

  for entry in row {
    @gaps[entry.target] = Gap.of(@gaps[entry.target] + entry.amount) else too_many_members()
  }
}

fn Fit.remove(edit self, row: [Entry]) {
  proved require is_within(row, @gaps.size)
  proved require every target, gap in @gaps { gap - added_by(row, target) >= -(1 << 56) }
  claim @gaps.size == old @gaps.size
  claim every target, gap in @gaps { gap == (old @gaps)[target] - added_by(row, target) }

  for at, entry in row {
    invariant every target, gap in @gaps {
      gap == (old @gaps)[target] - added_by(row[..at], target)
    }

    @gaps[entry.target] -= entry.amount
  }
}

// Returns the example whose copy would leave the least misfit. Of those that tie, as examples that
// the targets can't tell apart do, it's the one with the lowest rank.
inline fn Fit.best_addition(self, rows: [List<Entry>], rank: fn(Size) -> (F64, Int)) -> Size {
  require rows.size > 0
  proved require @scales.size == @gaps.size and every row in rows { is_within(row, @gaps.size) }
  claim result < rows.size

  var best: Size = 0, least = F64.infinity()
  for example, row in rows {
    rise = @rise_from(row)
    if rise < least or (rise == least and rank(example) < rank(best)) {
      best = example
      least = rise
    }
  }

  best
}

// Returns how much adding a copy would raise the misfit: (gap + amount)² - gap², for each target.
fn Fit.rise_from(self, row: [Entry]) -> F64 {
  proved require @scales.size == @gaps.size and is_within(row, @gaps.size)

  row.sum(entry => {
    amount = F64(entry.amount)
    amount * (2.0 * F64(@gaps[entry.target]) + amount) * @scales[entry.target]
  })
}

// The rest is only for proofs. This is what these numbers of copies add to the target's count.
pub spec fn count_for(copies: [Size], margin: Margin) -> Int {
  range_list(0, copies.size).sum(example => part_of(copies, margin, example))
}

pub spec fn part_of(copies: [Size], margin: Margin, example: Int) -> Int {
  claim result >= 0

  (copies.get(example) else 0) * (margin.amounts.get(example) else 0)
}

spec fn Fit.is_true_of(self, copies: [Size], margins: [Margin]) -> Bool {
  @gaps.size == margins.size and @scales.size == margins.size and every target, margin in margins {
    @gaps[target] == count_for(copies, margin) - margin.total
  }
}

spec fn is_within(row: [Entry], target_count: Int) -> Bool {
  every entry in row { entry.target < target_count }
}

spec fn added_by(row: [Entry], target: Int) -> Int {
  row.sum(entry => if entry.target == target { Int(entry.amount) } else { 0 })
}

proof fn has_each_amount(copies: [Size], margin: Margin, example: Size) {
  require example < copies.size == margin.amounts.size and copies[example] > 0
  claim margin.amounts[example] <= count_for(copies, margin)
}

proof fn one_more_copy(fewer: [Size], more: [Size], margin: Margin, example: Size) {
  require example < fewer.size and fewer.size == more.size == margin.amounts.size
  require every at, count in more { count == fewer[at] + Int(at == example) }
  claim count_for(more, margin) == count_for(fewer, margin) + margin.amounts[example]
}
