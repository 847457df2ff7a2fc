// Turns fractional weights into whole numbers of copies.

import random

// Rounding is done in whole tickets, so that no error in a float can gain or lose a copy. There are
// about this many tickets in all, which is as fine as a float's own digits.
const ticket_count = 1 << 52

// Shares `size` copies among the examples in proportion to their weights, which mustn't be negative
// or all zero. Each gets its exact share rounded up or down, and on average the exact share itself.
pub fn round_to_copies(weights: [F64], size: Size, edit rng: random.Rng) -> List<Size> {
  claim result.size == weights.size and result.sum() == size

  total = weights.sum(weight => weight)
  tickets = weights.map(weight => {
    share = weight / total * F64(ticket_count)
    Size(share.to_int(0, ticket_count) else panic("a weight isn't a share of the total"))
  })

  share_out(tickets, size, edit rng)
}

// This is systematic sampling: each example's leftover fraction is carried on to the next, starting
// from a random fraction. The order is random too, or an example's luck would depend on its
// neighbors in the caller's list.
fn share_out(tickets: [Size], size: Size, edit rng: random.Rng) -> List<Size> {
  require tickets.sum() > 0
  claim result.size == tickets.size and result.sum() == size

  whole = tickets.sum()
  var turns = List.filled_by(tickets.size, example => (example, tickets[example]))
  rng.shuffle(edit turns)

  var copies = List.filled(tickets.size, Size(0)), carry = rng.below(whole)
  spec start = carry
  for at, (example, held) in turns {
    invariant 0 <= carry < whole and copies.size == tickets.size
    invariant copies.sum() * whole + carry == start + size * turns[..at].sum(turn => turn.1)

    due = i128(size) * held + carry
    copies[example] += Size(due / whole)
    carry = Int(due % whole)
  }

  copies
}
