// Treats what the totals can't tell apart as one, and shares it out afterward.
//
// Examples that add the same to every total are a *kind*. Rescaling and swaps only see kinds, so
// nothing that they do can favor a light example over its like.

import random
import ./fitting
import ./margins { Margin, targets_by_zone }
import ./rounding

// Some items, numbered from 0, and sorted into classes.
type Classes { class_of: List<Size>, members: List<List<Size>> }
  claim every item, class in @class_of { class < @members.size and @members[class].has(item) }
  claim every items in @members {
    items.size > 0 and every item in items { item < @class_of.size }
  }

// A problem whose examples are the caller's kinds.
pub type Merged {
  pub readonly margins: List<Margin>,
  pub readonly start: List<F64>,
  pub readonly sizes: List<Size>,
  kinds: Classes,
  pub readonly proportions: List<F64>,  // These are for the caller's own examples.
}
  claim every margin in @margins { margin.is_for(@sizes.size, @start.size) }
  claim @kinds.class_of.size == @proportions.size and @kinds.members.size == @start.size

pub fn Merged.new(margins: [Margin], start: [F64], sizes: [Size]) -> Merged {
  proved require every margin in margins { margin.is_for(sizes.size, start.size) }
  claim result.proportions.size == start.size and result.sizes == sizes

  kinds = kinds_for(List.filled_by(margins.size, target => Size(target)), margins, start.size)
  proportions = fitting.proportions_of(start)
  Merged {
    margins: margins.map(margin => merge(margin, kinds)),
    start: kinds.members.map(examples => proportions_in(examples, proportions).sum(each => each)),
    sizes,
    kinds,
    proportions,
  }
}

// Given each zone's copies of each kind, returns the example that each group of each zone is a copy
// of, in a random order.
pub fn Merged.share_out(self, copies: [List<Size>], edit rng: random.Rng) -> List<List<Size>> {
  proved require copies.size == @sizes.size
    and every zone, row in copies { row.size == @start.size and row.sum() == @sizes[zone] }

  claim result.size == @sizes.size and every zone, drawn in result {
    drawn.size == @sizes[zone] and every source in drawn { source < @proportions.size }
  }

  var sources = List<List<Size>>()
  for zone, targets in targets_by_zone(@margins, @sizes.size) {
    // Kinds that only other zones' totals tell apart are one kind here.
    local = kinds_for(targets, @margins, @start.size)
    examples = local.members.map(kinds => @kinds.items_in(kinds))
    sources.push(choose(local.add_up(copies[zone]), examples, @proportions, edit rng))
  }

  sources
}

// Shares each kind's count among its examples by their proportions, and lists each example once for
// each of its copies, in a random order.
fn choose(
  counts: [Size],
  examples: [List<Size>],
  proportions: [F64],
  edit rng: random.Rng,
) -> List<Size> {
  proved require examples.size == counts.size and every kind in examples {
    every example in kind { example < proportions.size }
  }

  claim result.size == counts.sum() and every source in result { source < proportions.size }

  var sources = List<Size>()
  for kind, count in counts {
    if count == 0 { continue }

    weights = proportions_in(examples[kind], proportions)
    for at, copies in rounding.round_to_copies(weights, count, edit rng) {
      sources.grow_by(copies, examples[kind][at])
    }
  }

  rng.shuffle(edit sources)
  sources
}

// Sorts the examples by what they add to just these targets.
fn kinds_for(targets: [Size], margins: [Margin], example_count: Size) -> Classes {
  proved require every target in targets { target < margins.size }
  proved require every margin in margins { margin.amounts.size == example_count }
  claim result.class_of.size == example_count

  Classes(List.filled_by(example_count, example => {
    targets.map(target => margins[target].amounts[example])
  }))
}

fn proportions_in(examples: [Size], proportions: [F64]) -> List<F64> {
  proved require every example in examples { example < proportions.size }
  claim result.size == examples.size

  examples.map(example => proportions[example])
}

fn merge(margin: Margin, kinds: Classes) -> Margin {
  proved require margin.amounts.size == kinds.class_of.size
  claim result.amounts.size == kinds.members.size and result.zones == margin.zones

  Margin { ..margin, amounts: kinds.members.map(examples => margin.amounts[examples[0]]) }
}

// Items whose keys are equal go in the same class.
fn Classes.new(keys: [List<Size>]) -> Classes {
  claim result.class_of.size == keys.size

  var by_key = Map<List<Size>, Size>(), class_of = List<Size>(), members = List<List<Size>>()
  for item, key in keys {
    invariant class_of.size == item and every _, class in by_key { class < members.size }
    invariant every each, class in class_of { class < members.size and members[class].has(each) }
    invariant every items in members {
      items.size > 0 and every each in items { each < item }
    }

    class = by_key.get_or_insert(key, members.size)
    if class == members.size { members.push([item]) } else { members[class].push(item) }
    class_of.push(class)
  }

  Classes { class_of, members }
}

fn Classes.items_in(self, classes: [Size]) -> List<Size> {
  proved require every class in classes { class < @members.size }
  claim every item in result { item < @class_of.size }

  var items = List<Size>()
  for class in classes { items.extend(@members[class]) }
  items
}

// Given a count for each item, returns one for each class.
fn Classes.add_up(self, counts: [Size]) -> List<Size> {
  proved require counts.size == @class_of.size and counts.sum() <= 1 << 56
  claim result.size == @members.size and result.sum() == counts.sum()

  var sums = List.filled(@members.size, Size(0))
  for item, count in counts { sums[@class_of[item]] += count }
  sums
}
