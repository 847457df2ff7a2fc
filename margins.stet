// The problem as plain numbers, which is all that fitting and swapping need.
//
// A caller's Target holds a test of the caller's own types. A Margin is the same target once that
// test has been run on every example, so the code that uses it, and its proofs, hold for any types.
// In that code `target` is a margin's index, and a `total` is always just the number to reach.

// One target: its total, how much a copy of each example adds to its count, and the zones whose
// copies it counts. A place that's fitted by itself is zone 0. Once it has been merged (see
// alike.stet), it has an amount for each kind, and covers pools.
pub data Margin { total: Size, amounts: List<Size>, covered: List<Size> }

// The margin has this many amounts, and covers some of `coverable` zones or pools, each once and in
// order.
pub spec fn Margin.is_for(self, coverable: Int, amount_count: Int) -> Bool {
  @amounts.size == amount_count and are_indexes(@covered, coverable)
}

// These are indexes into a list of this size, each once and in order.
pub spec fn are_indexes(indexes: [Size], size: Int) -> Bool {
  (every index in indexes { index < size }) and every later in 0..indexes.size {
    every earlier in 0..later { indexes[earlier] < indexes[later] }
  }
}

// Returns the indexes of the margins that cover each zone, or each pool.
pub fn covering_targets(margins: [Margin], coverable: Size) -> List<List<Size>> {
  proved require every margin in margins { are_indexes(margin.covered, coverable) }
  claim result.size == coverable
  claim every index, targets in result { are_targets_of(targets, index, margins, margins.size) }

  var covering = List.filled(coverable, List<Size>())
  for target, margin in margins {
    invariant covering.size == coverable

    spec before = covering
    for at, index in margin.covered {
      invariant every each, targets in covering {
        targets
          == if margin.covered[..at].has(each) { before[each] + [target] } else { before[each] }
      }

      covering[index].push(target)
    }
  }

  covering
}

// Of the first `count` margins, these are the ones that cover this zone or pool, each once.
pub spec fn are_targets_of(targets: [Size], index: Int, margins: [Margin], count: Int) -> Bool {
  are_indexes(targets, count) and every target, margin in margins {
    if target < count { targets.has(target) == margin.covered.has(index) }
  }
}

// Returns the number as a Size. A count that's too large for one would take a population of more
// than 2^56 members.
pub inline fn as_count(number: i128) -> Size {
  proved require number >= 0

  Size.of(number) else too_many_members()
}

pub fn too_many_members() -> never { panic("the population has more members than fit in memory") }
