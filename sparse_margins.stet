// The margins, laid out for rescaling: what the pools' weights count toward each total, and how
// those counts respond to a pull.
//
// A pull of p on a total scales each kind's weight by exp(p) for each time that it counts, in
// each of the total's pools. Those pools are then scaled back to their sizes.

import ./linear { Factor, add_scaled, dot, is_grid, is_triangle }
import ./margins { Margin }

// Factoring a block takes the cube of its number of targets, so a longer list is cut into several.
const block_size = 200

// About this much of a sum of squares may be rounding error.
const float_noise = 1e-13

// A copy of this kind adds `amount` to a target's count.
type Term { kind: Size, amount: F64 }

// Some targets that count just these pools.
type Block { pools: List<Size>, targets: List<Size> }

// It only holds the amounts that aren't 0, which are usually few, and holds them as floats.
pub type SparseMargins {
  pub readonly sizes: List<F64>,
  pub readonly kind_count: Size,
  pub readonly totals: List<F64>,
  terms: List<List<Term>>,
  blocks: List<Block>,
}
  claim @terms.size == @totals.size and every terms in @terms { is_within(terms, @kind_count) }
  claim every block in @blocks { block.is_within(@sizes.size, @totals.size) }

// How each block's counts respond to its own pulls, as though there were no other blocks.
pub type Estimate { parts: List<(List<Size>, Factor)>, pub readonly target_count: Size }
  claim every part in @parts {
    part.0.size == part.1.rows.size and every target in part.0 { target < @target_count }
  }

// An empty pool has no weights to scale, so a total with only those to count is left out.
pub fn SparseMargins.new(margins: [Margin], sizes: [Size], kind_count: Size) -> SparseMargins {
  proved require every margin in margins { margin.is_for(sizes.size, kind_count) }
  claim result.sizes.size == sizes.size and result.kind_count == kind_count

  var totals = List<F64>(), terms = List<List<Term>>(), by_pools = Map<List<Size>, List<Size>>()
  for margin in margins {
    invariant every pools, targets in by_pools {
      (every pool in pools { pool < sizes.size })
        and every target in targets { target < totals.size }
    }

    pools = margin.covered.filter(pool => sizes[pool] > 0)
    if pools.is_empty() { continue }

    by_pools.get_or_insert(pools, []).push(totals.size)
    totals.push(F64(margin.total))
    terms.push(terms_for(margin.amounts))
  }

  var blocks = List<Block>()
  for pools, targets in by_pools {
    invariant every block in blocks { block.is_within(sizes.size, totals.size) }

    for from in 0..targets.size by block_size {
      blocks.push(Block { pools, targets: targets[from..min(from + block_size, targets.size)] })
    }
  }

  SparseMargins { sizes: sizes.map(size => F64(size)), kind_count, totals, terms, blocks }
}

fn terms_for(amounts: [Size]) -> List<Term> {
  claim is_within(result, amounts.size)

  var terms = List<Term>()
  for kind, amount in amounts {
    if amount > 0 { terms.push(Term { kind, amount: F64(amount) }) }
  }

  terms
}

// Returns what these weights count toward each total.
pub fn SparseMargins.counts(self, weights: [List<F64>]) -> List<F64> {
  proved require @fits(weights)
  claim result.size == @totals.size

  var counts = List.filled(@totals.size, 0.0)
  for block in @blocks {
    sums = @summed(block, weights)
    for target in block.targets { counts[target] = count_of(@terms[target], sums) }
  }

  counts
}

// Returns how far these pulls would move the logarithm of each weight, if they were small.
pub fn SparseMargins.shifts(self, pulls: [F64], weights: [List<F64>]) -> List<List<F64>> {
  proved require pulls.size == @totals.size and @fits(weights)
  claim @fits(result)

  var shifts = List.filled(@sizes.size, List.filled(@kind_count, 0.0))
  for block in @blocks {
    var row = List.filled(@kind_count, 0.0)
    for target in block.targets {
      for term in @terms[target] { row[term.kind] += term.amount * pulls[target] }
    }

    for pool in block.pools { add_scaled(edit shifts[pool], 1.0, row) }
  }

  // Each pool keeps its size.
  for pool, size in @sizes {
    if size == 0.0 { continue }
    mean = dot(shifts[pool], weights[pool]) / size
    for edit shift in shifts[pool] { shift -= mean }
  }

  shifts
}

// Returns how far these pulls would move each count, if they were small.
pub fn SparseMargins.response(self, pulls: [F64], weights: [List<F64>]) -> List<F64> {
  proved require pulls.size == @totals.size and @fits(weights)
  claim result.size == @totals.size

  var moves = @shifts(pulls, weights)
  for pool, row in weights {
    edit moved = moves[pool]
    for kind, weight in row { moved[kind] *= weight }
  }

  @counts(moves)
}

// Estimates `response`, with `extra` times each pull added to its own count. It's exact for a place
// whose targets are one block.
pub fn SparseMargins.estimate(self, weights: [List<F64>], extra: [F64]) -> Estimate {
  proved require extra.size == @totals.size and @fits(weights)
  claim result.target_count == @totals.size

  var parts = List<(List<Size>, Factor)>()
  for block in @blocks {
    sums = @summed(block, weights)
    diagonal = block.targets.map(target => {
      squares = @terms[target].sum(term => term.amount * term.amount * sums[term.kind])
      extra[target] + float_noise * squares
    })

    parts.push((block.targets, Factor(@covariances(block.targets, sums), diagonal)))
  }

  Estimate { parts, target_count: @totals.size }
}

// Returns about the pulls that would move the counts by these amounts.
pub fn Estimate.pulls_for(self, moves: [F64]) -> List<F64> {
  proved require moves.size == @target_count
  claim result.size == moves.size

  var pulls = List.filled(moves.size, 0.0)
  for (targets, factor) in @parts {
    for at, pull in factor.solve(targets.map(target => moves[target])) { pulls[targets[at]] = pull }
  }

  pulls
}

// Returns how far a pull on each of these targets moves its own count and the earlier ones', in one
// pool with these weights.
fn SparseMargins.covariances(self, targets: [Size], weights: [F64]) -> List<List<F64>> {
  proved require weights.size == @kind_count and every target in targets { target < @totals.size }
  claim result.size == targets.size and is_triangle(result)

  size = weights.sum(weight => weight)
  var rows = List<List<F64>>()
  for at, target in targets {
    mean = count_of(@terms[target], weights) / size
    var moves = weights.map(weight => -mean * weight)
    for term in @terms[target] { moves[term.kind] = (term.amount - mean) * weights[term.kind] }

    rows.push(targets[..at + 1].map(other => count_of(@terms[other], moves)))
  }

  rows
}

// Adds up each kind's weights over the block's pools.
fn SparseMargins.summed(self, block: Block, weights: [List<F64>]) -> List<F64> {
  proved require @fits(weights) and block.is_within(@sizes.size, @totals.size)
  claim result.size == @kind_count

  var sums = List.filled(@kind_count, 0.0)
  for pool in block.pools { add_scaled(edit sums, 1.0, weights[pool]) }
  sums
}

fn count_of(terms: [Term], weights: [F64]) -> F64 {
  proved require is_within(terms, weights.size)

  terms.sum(term => term.amount * weights[term.kind])
}

// There's a row for each pool, with a number for each kind.
pub spec fn SparseMargins.fits(self, rows: [List<F64>]) -> Bool {
  is_grid(rows, @sizes.size, @kind_count)
}

spec fn Block.is_within(self, pool_count: Int, target_count: Int) -> Bool {
  (every pool in @pools { pool < pool_count })
    and every target in @targets { target < target_count }
}

spec fn is_within(terms: [Term], kind_count: Int) -> Bool {
  every term in terms { term.kind < kind_count }
}
