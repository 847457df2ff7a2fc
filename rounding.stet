// Turns fractional weights into whole numbers of copies. An *item* is whatever gets copies here,
// which is a kind at first, and in the end an example.

import random

// Rounding is done in whole tickets, so that no error in a float can gain or lose a copy. There are
// about this many tickets in all, which is as fine as a float's own digits.
const ticket_count = 1 << 52

// Rescaling only approaches its answer. If a pool's weights are this near to whole numbers in all,
// those are taken to be it.
const nearly_whole = 0.0001

// Rounds one pool's weights, which add up to `size`. Whole numbers that meet every total mustn't be
// left to chance, however slight: where areas overlap, no single swap may lead back to them.
pub fn round_pool(weights: [F64], size: Size, edit rng: random.Rng) -> List<Size> {
  claim result.size == weights.size and result.sum() == size
  claim never panics except [unusable_weights]

  distance = weights.sum(weight => (weight - weight.round()).abs())
  if distance < nearly_whole {
    // Beyond 2^53 every float is whole, but they may not add up.
    nearest = weights.filter_map(weight => Size.of(try weight.round().to_int()))
    if nearest.size == weights.size and nearest.sum(count => i128(count)) == size { return nearest }
  }

  round_to_copies(weights, size, edit rng)
}

// Shares `size` copies among the items in proportion to their weights, which mustn't be negative
// or all zero. Each gets its exact share rounded up or down, and on average the exact share itself.
pub fn round_to_copies(weights: [F64], size: Size, edit rng: random.Rng) -> List<Size> {
  claim result.size == weights.size and result.sum() == size
  claim never panics except [unusable_weights]

  total = weights.sum(weight => weight)
  tickets = weights.map(weight => {
    share = weight / total * F64(ticket_count)
    Size(share.to_int(0, ticket_count) else unusable_weights())
  })

  whole = Size.of(tickets.sum(held => i128(held))) else unusable_weights()
  if whole == 0 { unusable_weights() }
  apportion(tickets, whole, size, edit rng)
}

// Takes `size` copies out of the stock. Each item gives its share, rounded up or down, and on
// average the exact share itself.
pub fn take_share(edit stock: [Size], size: Size, edit rng: random.Rng) -> List<Size> {
  proved require size <= stock.sum() <= 1 << 56
  claim result.size == stock.size and result.sum() == size
  claim stock.sum() == (old stock).sum() - size

  if size == 0 { return List.filled(stock.size, 0) }

  taken = apportion(stock, stock.sum(), size, edit rng)
  for item, count in taken { stock[item] -= count }
  taken
}

// Rescaling keeps the weights positive and finite, but that's only tested, since the prover can't
// follow `exp` and `ln`. Carrying on with a NaN would hide a bug behind a poor fit.
pub fn unusable_weights() -> never { panic("the weights aren't shares of a positive total") }

// This is systematic sampling: each item's leftover fraction is carried on to the next, starting
// from a random fraction. The order is random too, or an item's luck would depend on its
// neighbors in the list.
fn apportion(tickets: [Size], whole: Size, size: Size, edit rng: random.Rng) -> List<Size> {
  require whole > 0
  proved require whole == tickets.sum()
  claim result.size == tickets.size and result.sum() == size
  claim if size <= whole {
    every item, count in result { count <= tickets[item] }
  }

  var turns = List.filled_by(tickets.size, item => (item, tickets[item]))
  rng.shuffle(edit turns)
  prove every each, held in tickets { held_by(turns, each) == held }

  var copies = List.filled(tickets.size, Size(0)), carry = rng.below(whole)
  spec start = carry
  for at, (item, held) in turns {
    invariant 0 <= carry < whole and copies.size == tickets.size
    invariant copies.sum() * whole + carry == start + size * turns[..at].sum(turn => turn.1)
    invariant if size <= whole {
      every each, count in copies { count <= held_by(turns[..at], each) }
    }

    due = i128(size) * held + carry

    // The copies so far, with these, are no more than `size`, so no count overflows.
    prove turns.sum(turn => turn.1) == whole
    prove turns[..at].sum(turn => turn.1) + held <= whole
    prove (copies.sum() + due / whole) * whole < (size + 1) * whole
    copies[item] += Size(due / whole)
    carry = Int(due % whole)
  }

  copies
}

// This is only for the proof that no item's copies are more than its tickets.
spec fn held_by(turns: [(Int, Size)], item: Int) -> Int {
  turns.sum(turn => if turn.0 == item { Int(turn.1) } else { 0 })
}
