// The totals as the fitting sees them: what the zones' weights count toward each, and how those
// counts respond to a pull.
//
// A pull of p on a total scales each example's weight by exp(p) for each time that it counts, in
// each of the total's zones. Those zones are then scaled back to their sizes.

import ./linear { Factor, add_scaled, dot, is_grid, is_triangle }
import ./margins { Margin }

// Factoring a block takes the cube of its number of goals, so a longer list is cut into several.
const block_size = 200

// About this much of a sum of squares may be rounding error.
const float_noise = 1e-13

// A copy of this example adds `amount` to a goal's count.
type Term { example: Size, amount: F64 }

// Some goals that count just these zones.
type Block { zones: List<Size>, goals: List<Size> }

pub type Goals {
  pub readonly sizes: List<F64>,
  pub readonly example_count: Size,
  pub readonly totals: List<F64>,
  terms: List<List<Term>>,
  blocks: List<Block>,
}
  claim @terms.size == @totals.size and every terms in @terms { is_within(terms, @example_count) }
  claim every block in @blocks { block.is_within(@sizes.size, @totals.size) }

// How each block's counts respond to its own pulls, as though there were no other blocks.
pub type Estimate { parts: List<(List<Size>, Factor)>, pub readonly goal_count: Size }
  claim every part in @parts {
    part.0.size == part.1.rows.size and every goal in part.0 { goal < @goal_count }
  }

// An empty zone has no weights to scale, so a total with only those to count is left out.
pub fn Goals.new(margins: [Margin], sizes: [Size], example_count: Size) -> Goals {
  proved require every margin in margins { margin.is_for(sizes.size, example_count) }
  claim result.sizes.size == sizes.size and result.example_count == example_count

  var totals = List<F64>(), terms = List<List<Term>>(), by_zones = Map<List<Size>, List<Size>>()
  for margin in margins {
    invariant every zones, goals in by_zones {
      (every zone in zones { zone < sizes.size }) and every goal in goals { goal < totals.size }
    }

    zones = margin.zones.filter(zone => sizes[zone] > 0)
    if zones.is_empty() { continue }

    by_zones.get_or_insert(zones, []).push(totals.size)
    totals.push(F64(margin.total))
    terms.push(terms_for(margin.amounts))
  }

  var blocks = List<Block>()
  for zones, goals in by_zones {
    invariant every block in blocks { block.is_within(sizes.size, totals.size) }

    for from in 0..goals.size by block_size {
      blocks.push(Block { zones, goals: goals[from..min(from + block_size, goals.size)] })
    }
  }

  Goals { sizes: sizes.map(size => F64(size)), example_count, totals, terms, blocks }
}

fn terms_for(amounts: [Size]) -> List<Term> {
  claim is_within(result, amounts.size)

  var terms = List<Term>()
  for example, amount in amounts {
    if amount > 0 { terms.push(Term { example, amount: F64(amount) }) }
  }

  terms
}

// Returns what these weights count toward each total.
pub fn Goals.counts(self, weights: [List<F64>]) -> List<F64> {
  proved require @fits(weights)
  claim result.size == @totals.size

  var counts = List.filled(@totals.size, 0.0)
  for block in @blocks {
    sums = @summed(block, weights)
    for goal in block.goals { counts[goal] = count_of(@terms[goal], sums) }
  }

  counts
}

// Returns how far these pulls would move the logarithm of each weight, if they were small.
pub fn Goals.shifts(self, pulls: [F64], weights: [List<F64>]) -> List<List<F64>> {
  proved require pulls.size == @totals.size and @fits(weights)
  claim @fits(result)

  var shifts = List.filled(@sizes.size, List.filled(@example_count, 0.0))
  for block in @blocks {
    var row = List.filled(@example_count, 0.0)
    for goal in block.goals {
      for term in @terms[goal] { row[term.example] += term.amount * pulls[goal] }
    }

    for zone in block.zones { add_scaled(edit shifts[zone], 1.0, row) }
  }

  // Each zone keeps its size.
  for zone, size in @sizes {
    if size == 0.0 { continue }
    mean = dot(shifts[zone], weights[zone]) / size
    for edit shift in shifts[zone] { shift -= mean }
  }

  shifts
}

// Returns how far these pulls would move each count, if they were small.
pub fn Goals.response(self, pulls: [F64], weights: [List<F64>]) -> List<F64> {
  proved require pulls.size == @totals.size and @fits(weights)
  claim result.size == @totals.size

  var moves = @shifts(pulls, weights)
  for zone, row in weights {
    edit moved = moves[zone]
    for example, weight in row { moved[example] *= weight }
  }

  @counts(moves)
}

// Estimates `response`, with `extra` times each pull added to its own count. It's exact for a place
// whose goals are one block.
pub fn Goals.estimate(self, weights: [List<F64>], extra: [F64]) -> Estimate {
  proved require extra.size == @totals.size and @fits(weights)
  claim result.goal_count == @totals.size

  var parts = List<(List<Size>, Factor)>()
  for block in @blocks {
    sums = @summed(block, weights)
    diagonal = block.goals.map(goal => {
      squares = @terms[goal].sum(term => term.amount * term.amount * sums[term.example])
      extra[goal] + float_noise * squares
    })

    parts.push((block.goals, Factor(@covariances(block.goals, sums), diagonal)))
  }

  Estimate { parts, goal_count: @totals.size }
}

// Returns about the pulls that would move the counts by these amounts.
pub fn Estimate.pulls_for(self, moves: [F64]) -> List<F64> {
  proved require moves.size == @goal_count
  claim result.size == moves.size

  var pulls = List.filled(moves.size, 0.0)
  for (goals, factor) in @parts {
    for at, pull in factor.solve(goals.map(goal => moves[goal])) { pulls[goals[at]] = pull }
  }

  pulls
}

// Returns how far a pull on each of these goals moves its own count and the earlier ones', in one
// zone with these weights.
fn Goals.covariances(self, goals: [Size], weights: [F64]) -> List<List<F64>> {
  proved require weights.size == @example_count and every goal in goals { goal < @totals.size }
  claim result.size == goals.size and is_triangle(result)

  size = weights.sum(weight => weight)
  var rows = List<List<F64>>()
  for at, goal in goals {
    mean = count_of(@terms[goal], weights) / size
    var moves = weights.map(weight => -mean * weight)
    for term in @terms[goal] {
      moves[term.example] = (term.amount - mean) * weights[term.example]
    }

    rows.push(goals[..at + 1].map(other => count_of(@terms[other], moves)))
  }

  rows
}

// Adds up each example's weights over the block's zones.
fn Goals.summed(self, block: Block, weights: [List<F64>]) -> List<F64> {
  proved require @fits(weights) and block.is_within(@sizes.size, @totals.size)
  claim result.size == @example_count

  var sums = List.filled(@example_count, 0.0)
  for zone in block.zones { add_scaled(edit sums, 1.0, weights[zone]) }
  sums
}

fn count_of(terms: [Term], weights: [F64]) -> F64 {
  proved require is_within(terms, weights.size)

  terms.sum(term => term.amount * weights[term.example])
}

// There's a row for each zone, with a number for each example.
pub spec fn Goals.fits(self, rows: [List<F64>]) -> Bool {
  is_grid(rows, @sizes.size, @example_count)
}

spec fn Block.is_within(self, zone_count: Int, goal_count: Int) -> Bool {
  (every zone in @zones { zone < zone_count }) and every goal in @goals { goal < goal_count }
}

spec fn is_within(terms: [Term], example_count: Int) -> Bool {
  every term in terms { term.example < example_count }
}
