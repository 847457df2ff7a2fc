// Improves a population's fit, by replacing a copy of one kind with a copy of another in the
// same pool.
//
// The misfit is chi-square, the sum of gap² / total. So when totals conflict, each gives way in
// proportion to its size, and a small category isn't wiped out to please a large one.

import random
import ./margins {
  Margin, are_indexes, are_targets_of, as_count, covering_targets, too_many_members,
}

// When swaps are steered (see Drift), a kind's weight counts as this many targets. At 1, a town
// of 2,000 zones ends up 4 or so short of people of every age.
const steering = 4.0

// A copy of some kind adds `amount` to the count of the target at this index.
type Entry { target: Size, amount: Size }

// This holds a gap, which is a count less its total.
type SignedSize = Int where -(1 << 56) <= it <= 1 << 56

// How far the population is from each of a pool's targets.
type Fit {
  gaps: List<SignedSize>,
  scales: [F64],  // A squared gap is multiplied by its target's scale.
}

// The targets that count one pool's groups, which are all that a swap there can change. A large
// town has far more, so a swap only works on these. Its entries and its Fit number them from 0.
type View {
  targets: List<Size>,      // These are their indexes among all of the margins.
  rows: List<List<Entry>>,  // There's a row for each kind.
  scales: List<F64>,
}
  claim @scales.size == @targets.size and every row in @rows { is_within(row, @targets.size) }

// How many copies the whole town has of each kind, and how many the fitting wanted.
//
// Left alone, the many swaps that mend the pools' totals each favor a small group, which upsets the
// areas' totals least. The town then ends up short of members in every category, and no single swap
// can mend that. So at first a town's swaps are steered: they choose the kind to add as though
// each kind's weight were a target too. Each swap still has to lower the real misfit.
type Drift { copies: List<F64>, weights: List<F64>, scales: List<F64> }
  claim @copies.size == @weights.size == @scales.size

// The copies that are being improved, and all that it takes to choose the next swap.
type Swapper {
  margins: [Margin],
  weights: [List<F64>],
  kind_count: Size,
  views: List<View>,           // There's one for each pool.
  turns: List<(Size, Size)>,   // Each is a pool, and the kind that may give up a copy there.
  positions: List<List<Int>>,  // `turns[positions[pool][kind]]` is that pool and kind.
  copies: List<List<Size>>,
  gaps: List<SignedSize>,
  swaps_left: Size,
}
  claim @weights.size == @views.size == @positions.size == @copies.size
  claim every row in @weights { row.size == @kind_count }
  claim every row in @positions { row.size == @kind_count }
  claim every row in @copies { row.size == @kind_count and row.sum() <= 1 << 56 }
  claim every turn in @turns { turn.0 < @copies.size and turn.1 < @kind_count }
  claim every margin in @margins { margin.is_for(@copies.size, @kind_count) }
  claim every pool, view in @views { view.rows.size == @kind_count and view.shows(pool, @margins) }

  // The gaps are kept up to date swap by swap, and never drift from a recount.
  claim are_gaps_of(@gaps, @copies, @margins)

// Swaps until no single swap in any pool would lower the misfit, or until it has made `max_swaps`
// of them. `copies[pool][kind]` is how many copies a pool has of a kind, and `weights` says
// how many the fitting wanted, which settles ties.
pub fn improve(
  edit copies: List<List<Size>>,
  margins: [Margin],
  weights: [List<F64>],
  kind_count: Size,
  max_swaps: Size,
  edit rng: random.Rng,
) {
  proved require weights.size == copies.size and every row in weights { row.size == kind_count }
  proved require every row in copies { row.size == kind_count and row.sum() <= 1 << 56 }
  proved require every margin in margins { margin.is_for(copies.size, kind_count) }
  claim has_same_sizes(copies, old copies)
  claim never panics except [too_many_members]
  claim terminates

  // A perfect fit is left alone.
  claim if every margin in margins { count_across(old copies, margin) == margin.total } {
    copies == old copies
  }

  // Each pool's kinds take turns to give up one copy, so that none is drained ahead of the others.
  // Their order also settles exact ties, so it's random: the caller's lists may be sorted.
  turns = shuffled_turns(copies.map(row => row.sum(count => F64(count))), kind_count, edit rng)
  gaps = margins.map(margin => gap_for(copies, margin))
  if gaps.all(gap => gap == 0) { return }

  var swapper = Swapper {
    margins,
    weights,
    kind_count,
    views: views_for(margins, copies.size, kind_count),
    positions: positions_in(turns, copies.size, kind_count),
    turns,
    copies,
    gaps,
    swaps_left: max_swaps,
  }

  has_shared_total = margins.any(margin => margin.covered.size > 1)
  if has_shared_total { swapper.make_passes(Drift(copies, weights, kind_count)) }

  // Steering can pass over a swap that would help, so the last passes go without it.
  swapper.make_passes(none)
  copies = take swapper.copies
}

// One swap can make another worthwhile, so this goes on until a whole pass makes none, or no swaps
// are left. They're steered if there's a `drift`.
fn Swapper.make_passes(edit self, take drift: Drift?) {
  proved require @can_follow(drift)
  claim has_same_sizes(@copies, old @copies)

  var swaps_left_at_turn = List.filled(@turns.size, Size(0))
  loop {
    decreases @swaps_left

    before = @swaps_left
    @make_pass(edit swaps_left_at_turn, edit drift)
    if @swaps_left == before { return }
  }
}

// Gives every kind in every pool a turn, and another for as long as its last one made a swap. A
// turn searches all of the kinds, so one that doesn't help sits out the rest of the pass. Otherwise
// a rare kind with many copies to give up would wait on all of the others each time.
fn Swapper.make_pass(edit self, edit swaps_left_at_turn: [Size], edit drift: Drift?) {
  proved require swaps_left_at_turn.size == @turns.size and @can_follow(drift)
  claim has_same_sizes(@copies, old @copies) and @can_follow(drift)
  claim @swaps_left <= old @swaps_left

  var waiting = Deque.of(List.filled_by(@turns.size, turn => Size(turn)))
  while @swaps_left > 0 {
    decreases (@swaps_left, waiting.size)
    invariant every turn in waiting { turn < @turns.size }

    turn = waiting.pop_front() else return

    // With no swap since its last turn, the search would only find the same again.
    if swaps_left_at_turn[turn] == @swaps_left { continue }
    swaps_left_at_turn[turn] = @swaps_left

    (pool, leaving) = @turns[turn]
    if @swap(pool, leaving, edit drift) { waiting.push_back(turn) }
  }
}

// Replaces one of the pool's copies of `leaving` with the best kind. Returns false if there's no
// such copy, or if that wouldn't lower the misfit.
fn Swapper.swap(edit self, pool: Size, leaving: Size, edit drift: Drift?) -> Bool {
  proved require pool < @copies.size and leaving < @kind_count
  proved require @swaps_left > 0 and @can_follow(drift)
  claim has_same_sizes(@copies, old @copies) and @can_follow(drift)
  claim @swaps_left == old @swaps_left - Int(result)

  if @copies[pool][leaving] == 0 { return false }

  view = @views[pool]
  proof can_leave(view, pool, leaving, @gaps, @copies, @margins)
  (entering, fit) = view.best_swap(
    @gaps,
    leaving,
    drift,
    @copies[pool],
    @weights[pool],
    @positions[pool],
  ) else return false

  move_copy(edit @copies[pool], leaving, entering)
  view.record(fit.gaps, edit @gaps)
  proof stay_true(view, pool, leaving, entering, old @gaps, @gaps, old @copies, @copies, @margins)

  if edit drift is some(town) { town.move_copy(leaving, entering) }
  @swaps_left -= 1
  true
}

// Returns every pair of a pool and a kind, in a random order. A pool's chance to come next goes by
// its size, or a small one would make as many swaps as a large one, and be changed far more.
//
// For a uniform u, -ln(u) / size is the wait for an event that happens `size` times an hour, at
// random. Of several such waits, each has a chance to end first that's in proportion to its rate.
// Having waited makes no difference to them, so the same goes for those that are left, and sorting
// draws the whole order.
fn shuffled_turns(sizes: [F64], kind_count: Size, edit rng: random.Rng) -> List<(Size, Size)> {
  claim every turn in result { turn.0 < sizes.size and turn.1 < kind_count }

  var waits = List<(Size, Size, F64)>()
  for pool, size in sizes {
    for kind in 0..kind_count { waits.push((pool, kind, -rng.float().ln() / size)) }
  }

  waits.sort_by(each => each.2)
  waits.map(each => (each.0, each.1))
}

// Returns where each pool's kinds come in the order of turns.
fn positions_in(turns: [(Size, Size)], pool_count: Size, kind_count: Size) -> List<List<Int>> {
  proved require every turn in turns { turn.0 < pool_count and turn.1 < kind_count }
  claim result.size == pool_count and every row in result { row.size == kind_count }

  var positions = List.filled(pool_count, List.filled(kind_count, 0))
  for position, (pool, kind) in turns { positions[pool][kind] = position }
  positions
}

// Returns the best kind to replace a copy of `leaving` in this view's pool, and the fit that
// this would give. Returns none unless that would lower the misfit.
fn View.best_swap(
  self,
  gaps: [SignedSize],
  leaving: Size,
  drift: Drift?,
  copies: [Size],
  weights: [F64],
  positions: [Int],
) -> (Size, Fit)? {
  require leaving < @rows.size and @rows.size == copies.size == weights.size == positions.size
  proved require if drift is some(town) { town.copies.size == @rows.size }
  proved require @can_lose(leaving, gaps)
  claim if every target in @targets { gaps[target] == 0 } { result is none }
  claim if result is some((entering, fit)) {
    entering < @rows.size and fit.gaps.size == @targets.size and every at, target in @targets {
      fit.gaps[at] == gaps[target] + @change(at, leaving, entering)
    }
  }

  if @targets.all(target => gaps[target] == 0) { return none }

  fit = Fit { gaps: @targets.map(target => gaps[target]), scales: @scales }
  var trial = copy fit
  trial.remove(@rows[leaving])
  entering = if drift is some(town) {
    cheapest(copies, weights, positions, kind => {
      trial.rise_from(@rows[kind]) + town.rise_from(leaving, kind)
    })
  } else {
    cheapest(copies, weights, positions, kind => trial.rise_from(@rows[kind]))
  }

  trial.add(@rows[entering])
  if trial.is_better_than(fit) { (entering, trial) } else { none }
}

// Puts a swap's gaps back among those of the whole town.
fn View.record(self, changed: [SignedSize], edit gaps: [SignedSize]) {
  proved require changed.size == @targets.size and are_indexes(@targets, gaps.size)
  claim every at, target in @targets { gaps[target] == changed[at] }
  claim every target, gap in gaps { @targets.has(target) or gap == (old gaps)[target] }

  for at, target in @targets { gaps[target] = changed[at] }
}

fn move_copy(edit copies: [Size], leaving: Size, entering: Size) {
  proved require leaving < copies.size and entering < copies.size
  proved require copies[leaving] > 0 and copies.sum() <= 1 << 56
  claim copies.sum() == (old copies).sum()
  claim every margin: Margin {
    if margin.amounts.size == copies.size {
      count_for(copies, margin)
        == count_for(old copies, margin) - margin.amounts[leaving] + margin.amounts[entering]
    }
  } by {
    spec between = (old copies).with_item_at(leaving, (old copies)[leaving] - 1)
    one_more_copy(between, old copies, margin, leaving)
    one_more_copy(between, copies, margin, entering)
  }

  copies[leaving] -= 1

  // `+= 1` would be let off as a counter, and users would be told of it as an unproved guard.
  held = copies[entering]
  copies[entering] = held + 1
}

// Leaves out the targets that the kind adds nothing to, which are usually most of them.
fn entries_for(amounts: [Size]) -> List<Entry> {
  claim is_within(result, amounts.size)
  claim every target, amount in amounts { added_by(result, target) == amount }

  var entries = List<Entry>()
  for target, amount in amounts {
    invariant every at, each in amounts {
      added_by(entries, at) == if at < target { each } else { 0 }
    }

    if amount > 0 { entries.push(Entry { target, amount }) }
  }

  entries
}

fn views_for(margins: [Margin], pool_count: Size, kind_count: Size) -> List<View> {
  proved require every margin in margins { margin.is_for(pool_count, kind_count) }
  claim result.size == pool_count
  claim every pool, view in result { view.rows.size == kind_count and view.shows(pool, margins) }

  covering_targets(margins, pool_count).map(targets => View(targets, margins, kind_count))
}

fn View.new(targets: [Size], margins: [Margin], kind_count: Size) -> View {
  proved require every target in targets { target < margins.size }
  proved require every margin in margins { margin.amounts.size == kind_count }
  claim result.targets == targets and result.rows.size == kind_count
  claim result.has_amounts_of(margins)

  rows = List.filled_by(kind_count, kind => {
    entries_for(targets.map(target => margins[target].amounts[kind]))
  })

  View { targets, rows, scales: targets.map(target => 1.0 / F64(max(margins[target].total, 1))) }
}

fn gap_for(copies: [List<Size>], margin: Margin) -> SignedSize {
  proved require every pool in margin.covered {
    pool < copies.size and copies[pool].size == margin.amounts.size
  }

  claim result == count_across(copies, margin) - margin.total

  var count: Size = 0
  for pool in margin.covered {
    count = as_count(i128(count_in(copies[pool], margin)) + count)
  }

  count - margin.total
}

fn count_in(copies: [Size], margin: Margin) -> Size {
  require margin.amounts.size == copies.size
  claim result == count_for(copies, margin)

  var count: Size = 0
  for kind, amount in margin.amounts { count = as_count(i128(copies[kind]) * amount + count) }

  count
}

// This adds up the changes in the misfit, since a small one could be lost in the whole. The gain
// has to be more than rounding errors could explain, or the swaps might go round in a circle.
fn Fit.is_better_than(self, other: Fit) -> Bool {
  require other.gaps.size == @gaps.size and @scales.size == @gaps.size

  var gain = 0.0, magnitude = 0.0
  for target, gap in @gaps {
    before = other.gaps[target]
    change = F64(before - gap) * F64(before + gap) * @scales[target]
    gain += change
    magnitude += change.abs()
  }

  gain > magnitude * F64(@gaps.size + 4) * F64.epsilon()
}

fn Fit.add(edit self, row: [Entry]) {
  proved require is_within(row, @gaps.size)
  claim @gaps.size == old @gaps.size
  claim every target, gap in @gaps { gap == (old @gaps)[target] + added_by(row, target) }

  for entry in row {
    @gaps[entry.target] = SignedSize.of(@gaps[entry.target] + entry.amount) else too_many_members()
  }
}

fn Fit.remove(edit self, row: [Entry]) {
  proved require is_within(row, @gaps.size)
  proved require every target, gap in @gaps { gap - added_by(row, target) >= -(1 << 56) }
  claim @gaps.size == old @gaps.size
  claim every target, gap in @gaps { gap == (old @gaps)[target] - added_by(row, target) }

  for at, entry in row {
    invariant every target, gap in @gaps {
      gap == (old @gaps)[target] - added_by(row[..at], target)
    }

    @gaps[entry.target] -= entry.amount
  }
}

// Returns the kind whose copy would raise the misfit least. Of those that tie, it's the one
// furthest below its weight, and then the first in turn.
inline fn cheapest(
  copies: [Size],
  weights: [F64],
  positions: [Int],
  rise_from: fn(Size) -> F64,
) -> Size {
  require 0 < copies.size and copies.size == weights.size == positions.size
  claim result < copies.size

  var best: Size = 0, least = F64.infinity(), best_rank = (F64.infinity(), 0)
  for kind in 0..copies.size {
    rise = rise_from(kind)
    if rise > least { continue }

    rank = (F64(copies[kind]) - weights[kind], positions[kind])
    if rise < least or rank < best_rank {
      best = kind
      least = rise
      best_rank = rank
    }
  }

  best
}

// Returns how much adding a copy would raise the misfit: (gap + amount)² - gap², for each target.
fn Fit.rise_from(self, row: [Entry]) -> F64 {
  proved require @scales.size == @gaps.size and is_within(row, @gaps.size)

  row.sum(entry => {
    amount = F64(entry.amount)
    amount * (2.0 * F64(@gaps[entry.target]) + amount) * @scales[entry.target]
  })
}

fn Drift.new(copies: [List<Size>], weights: [List<F64>], kind_count: Size) -> Drift {
  proved require every row in copies { row.size == kind_count }
  proved require every row in weights { row.size == kind_count }
  claim result.copies.size == kind_count

  wanted = List.filled_by(kind_count, kind => weights.sum(row => row[kind]))
  Drift {
    copies: List.filled_by(kind_count, kind => copies.sum(row => F64(row[kind]))),
    weights: wanted,
    scales: wanted.map(weight => steering / max(weight, 1.0)),
  }
}

// This is `Fit.rise_from` for a kind's own weight, once a copy of `leaving` has gone.
fn Drift.rise_from(self, leaving: Size, kind: Size) -> F64 {
  require kind < @copies.size

  gap = @copies[kind] - F64(Int(kind == leaving)) - @weights[kind]
  (2.0 * gap + 1.0) * @scales[kind]
}

fn Drift.move_copy(edit self, leaving: Size, entering: Size) {
  require leaving < @copies.size and entering < @copies.size

  @copies[leaving] -= 1.0
  @copies[entering] += 1.0
}

// The rest is only for proofs. This is what these numbers of copies add to the target's count.
pub spec fn count_for(copies: [Size], margin: Margin) -> Int {
  claim result >= 0

  range_list(0, copies.size).sum(kind => part_of(copies, margin, kind))
}

pub spec fn part_of(copies: [Size], margin: Margin, kind: Int) -> Int {
  claim result >= 0

  (copies.get(kind) else 0) * (margin.amounts.get(kind) else 0)
}

// This is the target's whole count, over all of its pools.
pub spec fn count_across(copies: [List<Size>], margin: Margin) -> Int {
  margin.covered.sum(pool => count_for(copies.get(pool) else [], margin))
}

pub spec fn has_same_sizes(copies: [List<Size>], before: [List<Size>]) -> Bool {
  copies.size == before.size and every pool, row in copies {
    row.size == before[pool].size and row.sum() == before[pool].sum()
  }
}

spec fn are_gaps_of(gaps: [SignedSize], copies: [List<Size>], margins: [Margin]) -> Bool {
  gaps.size == margins.size and every target, margin in margins {
    gaps[target] == count_across(copies, margin) - margin.total
  }
}

spec fn Swapper.can_follow(self, drift: Drift?) -> Bool {
  if drift is some(town) { town.copies.size == @kind_count } else { true }
}

spec fn View.shows(self, pool: Int, margins: [Margin]) -> Bool {
  are_targets_of(@targets, pool, margins, margins.size) and @has_amounts_of(margins)
}

spec fn View.has_amounts_of(self, margins: [Margin]) -> Bool {
  every at, target in @targets {
    target < margins.size
      and margins[target].amounts.size == @rows.size
      and every kind, row in @rows { added_by(row, at) == margins[target].amounts[kind] }
  }
}

// No count would fall below zero.
spec fn View.can_lose(self, leaving: Size, gaps: [SignedSize]) -> Bool {
  leaving < @rows.size and every at, target in @targets {
    target < gaps.size and gaps[target] - added_by(@rows[leaving], at) >= -(1 << 56)
  }
}

spec fn View.change(self, at: Int, leaving: Size, entering: Size) -> Int {
  added_by(@rows.get(entering) else [], at) - added_by(@rows.get(leaving) else [], at)
}

spec fn is_within(row: [Entry], target_count: Int) -> Bool {
  every entry in row { entry.target < target_count }
}

spec fn added_by(row: [Entry], target: Int) -> Int {
  row.sum(entry => if entry.target == target { Int(entry.amount) } else { 0 })
}

proof fn has_each_amount(copies: [Size], margin: Margin, kind: Size) {
  require kind < copies.size == margin.amounts.size and copies[kind] > 0
  claim margin.amounts[kind] <= count_for(copies, margin)
}

proof fn one_more_copy(fewer: [Size], more: [Size], margin: Margin, kind: Size) {
  require kind < fewer.size and fewer.size == more.size == margin.amounts.size
  require every at, count in more { count == fewer[at] + Int(at == kind) }
  claim count_for(more, margin) == count_for(fewer, margin) + margin.amounts[kind]
}

proof fn can_leave(
  view: View,
  pool: Size,
  leaving: Size,
  gaps: [SignedSize],
  copies: [List<Size>],
  margins: [Margin],
) {
  require pool < copies.size and leaving < copies[pool].size == view.rows.size
  require copies[pool][leaving] > 0
  require view.shows(pool, margins) and are_gaps_of(gaps, copies, margins)
  claim view.can_lose(leaving, gaps)

  prove every target in view.targets {
    margins[target].amounts[leaving] <= count_across(copies, margins[target])
  } by {
    has_each_amount(copies[pool], margins[target], leaving)
  }
}

// A change in one pool changes a count once if the target lists that pool, and otherwise not at
// all.
proof fn one_pool_changes(before: [List<Size>], after: [List<Size>], margin: Margin, pool: Size) {
  require pool < before.size == after.size and are_indexes(margin.covered, before.size)
  require every other, row in after { other == pool or row == before[other] }
  claim count_across(after, margin) - count_across(before, margin)
    == if margin.covered.has(pool) {
      count_for(after[pool], margin) - count_for(before[pool], margin)
    } else {
      0
    }
}

// If the gaps of a pool's view follow a swap there, all of the town's gaps are still true.
proof fn stay_true(
  view: View,
  pool: Size,
  leaving: Size,
  entering: Size,
  old_gaps: [SignedSize],
  gaps: [SignedSize],
  before: [List<Size>],
  after: [List<Size>],
  margins: [Margin],
) {
  require pool < before.size == after.size
    and leaving < view.rows.size
    and entering < view.rows.size
  require every margin in margins { margin.is_for(before.size, view.rows.size) }
  require view.shows(pool, margins) and are_gaps_of(old_gaps, before, margins)
  require every other, row in after { other == pool or row == before[other] }
  require every margin in margins {
    count_for(after[pool], margin)
      == count_for(before[pool], margin) - margin.amounts[leaving] + margin.amounts[entering]
  }

  require gaps.size == old_gaps.size
  require every at, target in view.targets {
    gaps[target] == old_gaps[target] + view.change(at, leaving, entering)
  }

  require every target, gap in gaps { view.targets.has(target) or gap == old_gaps[target] }
  claim are_gaps_of(gaps, after, margins)

  prove every target, margin in margins {
    gaps[target] == count_across(after, margin) - margin.total
  } by {
    one_pool_changes(before, after, margin, pool)
  }
}
