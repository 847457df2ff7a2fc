// Treats what the totals can't tell apart as one, and shares it out afterward.
//
// Examples that add the same to every total are a *kind*, and zones that the same totals count are
// a *pool*. Rescaling and swaps only see kinds and pools, so nothing that they do can favor a light
// example or a small zone over its like.

import random
import ./fitting
import ./margins { Margin, as_count, covering_targets }
import ./rounding

// Some items, numbered from 0, and sorted into classes.
type Classes { class_of: List<Size>, members: List<List<Size>> }
  claim every item, class in @class_of { class < @members.size and @members[class].has(item) }
  claim every items in @members {
    items.size > 0 and every item in items { item < @class_of.size }
  }

// The problem in terms of kinds and pools. `start` has each kind's starting weight, and `sizes` has
// each pool's size.
pub type Merged {
  pub readonly margins: List<Margin>,
  pub readonly start: List<F64>,
  pub readonly sizes: List<Size>,
  kinds: Classes,
  pools: Classes,
  pub readonly proportions: List<F64>,  // These two are for the caller's own examples and zones.
  pub readonly zone_sizes: List<Size>,
}
  claim every margin in @margins { margin.is_for(@sizes.size, @start.size) }
  claim @kinds.class_of.size == @proportions.size and @kinds.members.size == @start.size
  claim @pools.class_of.size == @zone_sizes.size and @pools.members.size == @sizes.size
  claim every pool, zones in @pools.members { @sizes[pool] == size_of(zones, @zone_sizes) }

// A pool's copies that have yet to be dealt. For each kind, it has their count and the kind's
// examples.
type Stock { counts: List<Size>, examples: List<List<Size>> }

pub fn Merged.new(margins: [Margin], start: [F64], sizes: [Size]) -> Merged {
  proved require every margin in margins { margin.is_for(sizes.size, start.size) }
  claim result.proportions.size == start.size and result.zone_sizes == sizes

  // A total that counts every example alike tells nothing apart, and no mix changes its gap.
  telling = margins.filter(margin => margin.amounts.min() != margin.amounts.max())
  kinds = classes_by(List.filled_by(telling.size, target => Size(target)), telling, start.size)
  pools = Classes(covering_targets(telling, sizes.size))

  // The caller's own weights could overflow when a kind's are added up.
  proportions = fitting.proportions_of(start)
  Merged {
    margins: telling.map(margin => merge(margin, kinds, pools)),
    start: kinds.members.map(examples => proportions_in(examples, proportions).sum(each => each)),
    sizes: pools.members.map(zones => pool_size(zones, sizes)),
    kinds,
    pools,
    proportions,
    zone_sizes: sizes,
  }
}

// Given each pool's copies of each kind, returns the example that each group of each zone is a copy
// of, in a random order.
pub fn Merged.share_out(self, copies: [List<Size>], edit rng: random.Rng) -> List<List<Size>> {
  proved require copies.size == @sizes.size
    and every pool, row in copies { row.size == @start.size and row.sum() == @sizes[pool] }

  claim result.size == @zone_sizes.size and every zone, drawn in result {
    drawn.size == @zone_sizes[zone] and every source in drawn { source < @proportions.size }
  }

  var sources = List.filled(@zone_sizes.size, List<Size>())
  for pool, targets in covering_targets(@margins, @sizes.size) {
    invariant sources.size == @zone_sizes.size
      and every zone, drawn in sources { @fills(zone, drawn) or @pools.class_of[zone] >= pool }

    stock = @stock_of(copies[pool], targets)
    @deal(stock, @pools.members[pool], edit sources, edit rng)
  }

  sources
}

// Regroups a pool's copies by just the targets that count it. Kinds that only other pools' totals
// tell apart are one kind here.
fn Merged.stock_of(self, copies: [Size], targets: [Size]) -> Stock {
  proved require copies.size == @start.size and copies.sum() <= 1 << 56
  proved require every target in targets { target < @margins.size }
  claim result.counts.sum() == copies.sum() and result.is_for(@proportions.size)

  local = classes_by(targets, @margins, @start.size)
  Stock {
    counts: local.add_up(copies),
    examples: local.members.map(kinds => @kinds.items_in(kinds)),
  }
}

// Deals a pool's whole stock to its zones by their sizes, and fills in their `sources`.
fn Merged.deal(
  self,
  take stock: Stock,
  zones: [Size],
  edit sources: [List<Size>],
  edit rng: random.Rng,
) {
  proved require sources.size == @zone_sizes.size and every zone in zones { zone < sources.size }
  proved require stock.is_for(@proportions.size)
  proved require stock.counts.sum() == size_of(zones, @zone_sizes) <= 1 << 56
  claim every zone, drawn in sources {
    if zones.has(zone) { @fills(zone, drawn) } else { drawn == (old sources)[zone] }
  }

  for at, zone in zones {
    // What's left in stock is just enough for the zones that are still to come.
    invariant stock.is_for(@proportions.size)
      and stock.counts.sum() == size_of(zones[at..], @zone_sizes)
    invariant every each, drawn in sources {
      if zones[..at].has(each) { @fills(each, drawn) } else { drawn == (old sources)[each] }
    }

    counts = rounding.take_share(edit stock.counts, @zone_sizes[zone], edit rng)
    sources[zone] = choose(counts, stock.examples, @proportions, edit rng)
  }
}

// Shares each kind's count among its examples by their proportions, and lists each example once for
// each of its copies, in a random order.
fn choose(
  counts: [Size],
  examples: [List<Size>],
  proportions: [F64],
  edit rng: random.Rng,
) -> List<Size> {
  proved require examples.size == counts.size and every kind in examples {
    every example in kind { example < proportions.size }
  }

  claim result.size == counts.sum() and every source in result { source < proportions.size }

  var sources = List<Size>()
  for kind, count in counts {
    if count == 0 { continue }

    weights = proportions_in(examples[kind], proportions)
    for at, copies in rounding.round_to_copies(weights, count, edit rng) {
      sources.grow_by(copies, examples[kind][at])
    }
  }

  rng.shuffle(edit sources)
  sources
}

// Sorts the items, which are examples or kinds, by what they add to just these targets.
fn classes_by(targets: [Size], margins: [Margin], item_count: Size) -> Classes {
  proved require every target in targets { target < margins.size }
  proved require every margin in margins { margin.amounts.size == item_count }
  claim result.class_of.size == item_count

  Classes(List.filled_by(item_count, item => {
    targets.map(target => margins[target].amounts[item])
  }))
}

fn proportions_in(examples: [Size], proportions: [F64]) -> List<F64> {
  proved require every example in examples { example < proportions.size }
  claim result.size == examples.size

  examples.map(example => proportions[example])
}

fn merge(margin: Margin, kinds: Classes, pools: Classes) -> Margin {
  proved require margin.is_for(pools.class_of.size, kinds.class_of.size)
  claim result.is_for(pools.members.size, kinds.members.size)

  var covered = margin.covered.map(zone => pools.class_of[zone])
  covered.sort()
  covered.dedup()
  amounts = kinds.members.map(examples => margin.amounts[examples[0]])
  Margin { total: margin.total, amounts, covered }
}

fn pool_size(zones: [Size], sizes: [Size]) -> Size {
  proved require every zone in zones { zone < sizes.size }
  claim result == size_of(zones, sizes)

  var size: Size = 0
  for zone in zones { size = as_count(i128(sizes[zone]) + size) }
  size
}

// Items whose keys are equal go in the same class.
fn Classes.new(keys: [List<Size>]) -> Classes {
  claim result.class_of.size == keys.size

  var by_key = Map<List<Size>, Size>(), class_of = List<Size>(), members = List<List<Size>>()
  for item, key in keys {
    invariant class_of.size == item and every _, class in by_key { class < members.size }
    invariant every each, class in class_of { class < members.size and members[class].has(each) }
    invariant every items in members {
      items.size > 0 and every each in items { each < item }
    }

    class = by_key.get_or_insert(key, members.size)
    if class == members.size { members.push([item]) } else { members[class].push(item) }
    class_of.push(class)
  }

  Classes { class_of, members }
}

fn Classes.items_in(self, classes: [Size]) -> List<Size> {
  proved require every class in classes { class < @members.size }
  claim every item in result { item < @class_of.size }

  var items = List<Size>()
  for class in classes { items.extend(@members[class]) }
  items
}

// Given a count for each item, returns one for each class.
fn Classes.add_up(self, counts: [Size]) -> List<Size> {
  proved require counts.size == @class_of.size and counts.sum() <= 1 << 56
  claim result.size == @members.size and result.sum() == counts.sum()

  var sums = List.filled(@members.size, Size(0))
  for item, count in counts { sums[@class_of[item]] += count }
  sums
}

// These are as many sources as the zone has groups, and each is an example.
spec fn Merged.fills(self, zone: Int, sources: [Size]) -> Bool {
  0 <= zone < @zone_sizes.size
    and sources.size == @zone_sizes[zone]
    and every source in sources { source < @proportions.size }
}

spec fn Stock.is_for(self, example_count: Int) -> Bool {
  @examples.size == @counts.size and every kind in @examples {
    every example in kind { example < example_count }
  }
}

spec fn size_of(zones: [Size], sizes: [Size]) -> Int { zones.sum(zone => sizes.get(zone) else 0) }
