// Finds each pool's weight for each kind. Of the weights whose misfit is least, they're the ones
// that are nearest to the starting weights (those of least relative entropy). So totals are met if
// they can be, and otherwise it's here that the compromise is found, and not in the swaps.
//
// Weights only ever change by pulls on the totals (see sparse_margins.stet), which is what keeps
// them nearest to the start. Totals that conflict would pull without end, so each acts as a spring:
// it's content once its gap is down to `give` times its total times its pull. That weighs the gaps
// as the misfit does. The springs are brought to rest in stages, each with less give than the one
// before.
//
// Within a stage, all of the pulls are found together, by Newton's method. Taking one total at a
// time is simpler, but crawls whenever one total nearly undoes another's step.

import ./sparse_margins { SparseMargins }
import ./linear { add_scaled, dot, is_grid }
import ./margins { Margin }

// Each stage's springs are this much stiffer. The first are so slack that even a total of 0 in a
// vast place pulls gently, and a stage that starts at rest costs next to nothing.
const first_give = 1e9
const stiffening = 10.0
const stage_count = 24

// Weights are rounded to whole copies, so a smaller gap than this isn't worth another round.
const close_enough = 1e-6

// A stage is at rest once no pull is more than this from where it should be.
const pull_tolerance = 0.1

// About this much of a count may be rounding error.
const count_noise = 1e-12

// The pulls of totals that conflict grow with each stage, and cancel out. Beyond this, what's left
// of them would be mostly rounding error.
const strongest_pull = 1e10

// A stage usually takes under ten steps. One that takes this many is lost in rounding errors.
const most_steps = 200

// A step that has been halved this often has no digits left.
const most_halvings = 60

// A step's pulls are good enough once they'd leave this much of the imbalance.
const step_tolerance = 0.03

// Or once they'd leave this much of each tolerance. Counts don't respond quite as a step expects,
// so aiming at the whole tolerance would often land just outside it.
const tolerance_aim = 0.5

// A step has to lower the energy (see `advance`) by a tenth of what its slope promises, so it may
// lose this much. If any gain would do, a step that overshoots could swing from side to side for
// ever less.
const most_lost = 0.9

// For a shift s that's shorter than this, exp(s) - 1 - s would lose six digits or more, and s² / 2
// is within 0.04% of it.
const short_shift = 0.001

// A weight is never less than this times its proportion, which keeps every count above zero.
const least_factor = 1e-100

// A smaller proportion counts as this, or its weight could fall out of a float's range.
const least_proportion = 1e-180

// A weight is its pool's size, times its kind's proportion, times exp(tilt). The tilts are kept
// because a weight that has fallen to its floor may be needed again.
type Mix { tilts: List<List<F64>>, weights: List<List<F64>> }

// `gives` says how wide a gap each total would put up with for a pull of 1.
type Stage { sparse: read SparseMargins, proportions: [F64], gives: List<F64> }
  claim @proportions.size == @sparse.kind_count and @gives.size == @sparse.totals.size

// Returns each pool's weights, which add up to its size. Every pool has the same `start`, with a
// positive, finite weight for each kind, and only their proportions matter.
pub fn fit_weights(
  margins: [Margin],
  start: [F64],
  sizes: [Size],
  max_rounds: Size,
) -> List<List<F64>> {
  proved require every margin in margins { margin.is_for(sizes.size, start.size) }
  claim is_grid(result, sizes.size, start.size)
  claim never panics
  claim terminates

  sparse = SparseMargins(margins, sizes, start.size)

  // Merging has done this for the examples, but a kind starts with their sum, which can be over 1.
  // Leaving it out would change the floats' last digits, and the floor for the lightest kinds.
  proportions = proportions_of(start)
  var mix = Mix(List.filled(sizes.size, List.filled(start.size, 0.0)), sparse.sizes, proportions)
  var pulls = List.filled(sparse.totals.size, 0.0), give = first_give, rounds_left = max_rounds
  for _ in 0..stage_count {
    invariant mix.is_for(sparse) and pulls.size == sparse.totals.size

    stage = Stage { sparse, proportions, gives: sparse.totals.map(total => give * max(total, 1.0)) }
    before = copy mix.weights
    pulls = stage.settle(edit mix, pulls, edit rounds_left) else {
      // Partway through a stage, the weights may be further off than they were at its start.
      return if misfit(sparse, before) < misfit(sparse, mix.weights) { before } else { mix.weights }
    }

    if stage.gives.all(each => each < close_enough) { break }
    if pulls.any(pull => pull.abs() > strongest_pull) { break }
    give /= stiffening
  }

  mix.weights
}

// Returns each weight as a fraction of the heaviest. Unlike the weights, these can always be added.
pub fn proportions_of(start: [F64]) -> List<F64> {
  claim result.size == start.size

  heaviest = start.max_by(weight => weight) else return []
  start.map(weight => max(weight / heaviest, least_proportion))
}

fn misfit(sparse: SparseMargins, weights: [List<F64>]) -> F64 {
  proved require sparse.fits(weights)

  var sum = 0.0
  for target, count in sparse.counts(weights) {
    total = sparse.totals[target]
    sum += (count - total) * (count - total) / max(total, 1.0)
  }

  sum
}

// Moves each pool's tilts alike, so that its weights add up to its size.
fn Mix.new(take tilts: List<List<F64>>, sizes: [F64], proportions: [F64]) -> Mix {
  proved require is_grid(tilts, sizes.size, proportions.size)
  claim is_grid(result.tilts, sizes.size, proportions.size)
  claim is_grid(result.weights, sizes.size, proportions.size)

  var weights = List<List<F64>>()
  for pool, size in sizes { weights.push(scale_to(size, edit tilts[pool], proportions)) }
  Mix { tilts, weights }
}

fn scale_to(size: F64, edit tilts: [F64], proportions: [F64]) -> List<F64> {
  require tilts.size == proportions.size
  claim result.size == proportions.size

  highest = tilts.max_by(tilt => tilt) else return []
  var weights = tilts.map(tilt => (tilt - highest).exp())
  whole = dot(weights, proportions)
  excess = whole.ln()
  for kind, proportion in proportions {
    tilts[kind] = tilts[kind] - highest - excess
    weights[kind] = size * proportion * max(weights[kind] / whole, least_factor)
  }

  weights
}

// Brings the springs to rest, and returns the pulls that this took. Returns none if the rounds run
// out first, or a float's digits do.
fn Stage.settle(self, edit mix: Mix, last_pulls: [F64], edit rounds_left: Size) -> List<F64>? {
  proved require mix.is_for(@sparse) and last_pulls.size == @gives.size
  claim mix.is_for(@sparse)
  claim if result is some(found) { found.size == @gives.size }

  var pulls = List.filled(@gives.size, 0.0)
  for steps in 0..most_steps {
    counts = @sparse.counts(mix.weights)
    imbalance = List.filled_by(counts.size, target => {
      @sparse.totals[target] - counts[target] - @gives[target] * pulls[target]
    })

    tolerances = List.filled_by(counts.size, target => {
      close_enough + pull_tolerance * @gives[target] + count_noise * counts[target]
    })

    if widest(imbalance, tolerances) <= 1.0 { return pulls }
    if rounds_left == 0 { return none }

    // Totals that conflict pull the same way as in the last stage, only harder.
    guess = if steps == 0 { copy last_pulls } else { List.filled(pulls.size, 0.0) }
    step = @newton_step(mix.weights, imbalance, tolerances, guess, edit rounds_left)
    length = try @advance(edit mix, step, dot(imbalance, step))
    add_scaled(edit pulls, length, step)
  }

  none
}

// Returns the pulls that would undo the imbalance, if counts responded in proportion to pulls. This
// is the method of conjugate gradients, starting from the best multiple of `guess`. Each pass of
// its loop is a round, and one place usually needs just one.
fn Stage.newton_step(
  self,
  weights: [List<F64>],
  imbalance: [F64],
  tolerances: [F64],
  guess: [F64],
  edit rounds_left: Size,
) -> List<F64> {
  proved require @sparse.fits(weights)
  proved require imbalance.size == tolerances.size == guess.size == @gives.size
  claim result.size == @gives.size

  var step = List.filled(@gives.size, 0.0), left = copy imbalance
  if guess.any(pull => pull != 0.0) { _ = @follow(guess, weights, edit step, edit left) }

  start = min(widest(imbalance, tolerances), widest(left, tolerances))
  estimate = @sparse.estimate(weights, @gives)
  var direction = List.filled(@gives.size, 0.0), last_promise = F64.infinity()

  // With exact numbers, it would never take more rounds than there are totals.
  for _ in 0..10 * @gives.size {
    if rounds_left == 0 { break }
    rounds_left -= 1

    var next = estimate.pulls_for(left)
    promise = dot(left, next)
    add_scaled(edit next, promise / last_promise, direction)
    direction = next
    last_promise = promise

    if not @follow(direction, weights, edit step, edit left) { break }
    if widest(left, tolerances) <= max(step_tolerance * start, tolerance_aim) { break }
  }

  step
}

// Adds the best multiple of `direction` to the step, and takes its effect from the imbalance that's
// left. Returns false if it has no effect.
fn Stage.follow(
  self,
  direction: [F64],
  weights: [List<F64>],
  edit step: [F64],
  edit left: [F64],
) -> Bool {
  proved require @sparse.fits(weights) and direction.size == step.size == left.size == @gives.size

  var effect = @sparse.response(direction, weights)
  for target, give in @gives { effect[target] += give * direction[target] }

  curvature = dot(direction, effect)
  if not (curvature > 0.0) { return false }

  length = dot(direction, left) / curvature
  add_scaled(edit step, length, direction)
  add_scaled(edit left, -length, effect)
  true
}

// Takes as much of the step as does good, and returns that fraction. The whole of it can be far too
// long for a rare kind, whose weight grows exponentially.
//
// The springs are at rest where a convex energy is least. A step lowers that by `slope` times its
// length, and raises it by how far the weights move and by what the springs take up. Since nothing
// is less than a NaN, and a NaN is less than nothing, the weights always stay usable.
fn Stage.advance(self, edit mix: Mix, step: [F64], slope: F64) -> F64? {
  proved require mix.is_for(@sparse) and step.size == @gives.size
  claim mix.is_for(@sparse)

  shifts = @sparse.shifts(step, mix.weights)
  stretch = dot(step.map(pull => pull * pull), @gives) / 2.0
  var length = 1.0
  for _ in 0..most_halvings {
    var tilts = copy mix.tilts
    for pool, row in shifts { add_scaled(edit tilts[pool], length, row) }

    trial = Mix(tilts, @sparse.sizes, @proportions)
    if mix.distance_to(trial, @sparse) + stretch * length * length < most_lost * slope * length {
      mix = trial
      return length
    }

    length /= 2.0
  }

  none
}

// This is relative entropy, in a form that keeps its digits for a very short distance.
fn Mix.distance_to(self, other: Mix, sparse: SparseMargins) -> F64 {
  proved require @is_for(sparse) and other.is_for(sparse)

  var distance = 0.0
  for pool, row in @weights {
    for kind, weight in row {
      shift = other.tilts[pool][kind] - @tilts[pool][kind]
      distance += if shift.abs() < short_shift {
        weight * shift * shift / 2.0
      } else {
        other.weights[pool][kind] - weight * (1.0 + shift)
      }
    }
  }

  distance
}

// Returns the most times that any of the numbers holds its tolerance.
fn widest(numbers: [F64], tolerances: [F64]) -> F64 {
  require numbers.size == tolerances.size

  var most = 0.0
  for at, number in numbers { most = max(most, number.abs() / tolerances[at]) }
  most
}

spec fn Mix.is_for(self, sparse: SparseMargins) -> Bool {
  sparse.fits(@tilts) and sparse.fits(@weights)
}
