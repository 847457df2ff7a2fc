// Draws a population of whole households, or other groups, from a few examples, so that it
// approaches known totals for the groups and for their members.

pub module

part weights, zones

// This covers the modules that it imports too. `draw` names the two panics that are left.
must only panic explicitly

import random
import ./alike { Merged }
import ./fitting
import ./margins { Margin, are_indexes, as_count, too_many_members }
import ./rounding
import ./swapping

// A household, a firm or a herd. `shared` is what's true of the whole group, such as its tenure.
pub data Group<Shared: Owned, Member: Owned> { shared: Shared, members: List<Member> }

// What a target counts: the groups that pass a test, or the members that do. A group's test sees
// its members too, so it can ask for households of three, or for those with a child.
pub type Category<Shared: Owned, Member: Owned> =
  | groups(fn(Group<Shared, Member>) -> Bool)
  | members(fn(Member) -> Bool)

// A known total. Targets may overlap, and needn't cover everyone. The name is only for reports.
pub data Target<Shared: Owned, Member: Owned> {
  name: Text,
  total: Size,
  counts: Category<Shared, Member>,
}

// How far some groups are from a target. `gap` is `count - total`, so a shortfall is negative.
pub data Gap { name: Text, total: Size, count: Size, gap: Int }

// Limits on the work. Reaching one isn't a failure, and the gaps are still true.
pub data Options {
  max_rounds: Size = 10_000,  // Each round of rescaling looks at every target once.
  max_swaps: Size = 1 << 56,  // By default, swaps go on until none would help.
}

pub data Population<Shared: Owned, Member: Owned> {
  groups: List<Group<Shared, Member>>,  // They're in a random order.
  sources: List<Size>,                  // `groups[i]` is a copy of `examples[sources[i]]`.
  gaps: List<Gap>,                      // There's one for each target, in the targets' order.
}

// A positive target that no example adds to. `index` is its position in the list of targets.
pub data Unmatched { index: Size, name: Text }

pub type Refusal = unmatched(List<Unmatched>) | no_examples

Refusal is Shown {
  fn text(self) -> Text {
    match self {
      :unmatched(targets) =>
        "no example matches {targets.map(each => "\"{each.name}\"").join(", ")}"
      :no_examples => "there are no examples to copy"
    }
  }
}

// Returns `size` copies of the examples, and the gap that remains for each target.
pub fn synthesize<Shared: Owned + Copy, Member: Owned + Copy>(
  examples: [Group<Shared, Member>],
  targets: [Target<Shared, Member>],
  size: Size,
  edit rng: random.Rng,
  options: Options = Options {},
) -> Population<Shared, Member> fails Refusal uses nothing {
  claim if succeeds { result.groups.size == size and result.sources.size == size }
  claim if succeeds {
    every at, source in result.sources {
      source < examples.size and identical(result.groups[at], examples[source])
    }
  }

  claim if succeeds { are_true_gaps(result.gaps, result.groups, targets) }

  claim if any target in targets { is_unmatched(target, examples) } {
    fails Refusal.unmatched(listed) and lists_unmatched(listed, examples, targets)
  } else if examples.size == 0 and size > 0 {
    fails Refusal.no_examples
  } else {
    succeeds
  }

  // A refusal comes before any fitting, and uses none of the random numbers. This counts the draws,
  // since a function that did nothing would satisfy `draw never called`, and the prover would then
  // mark all of these claims as weak.
  claim draw.calls.size == if fails { 0 } else { 1 }
  claim never uses fitting.fit_weights except [draw]
  claim if fails { identical(rng, old rng) }

  check_place(examples, targets, size)

  start = List.filled(examples.size, 1.0)
  sources = draw(margins_for(targets, examples, [0]), start, [size], edit rng, options)
  population_of(sources[0], examples, targets)
}

fn check_place<Shared: Owned, Member: Owned>(
  examples: [Group<Shared, Member>],
  targets: [Target<Shared, Member>],
  size: Size,
) fails Refusal {
  unmatched = find_unmatched(examples, targets)
  if not unmatched.is_empty() { fail :unmatched(unmatched) }
  if examples.is_empty() and size > 0 { fail :no_examples }
}

// Copies the examples that were chosen, and measures the result.
fn population_of<Shared: Owned + Copy, Member: Owned + Copy>(
  take sources: List<Size>,
  examples: [Group<Shared, Member>],
  targets: [Target<Shared, Member>],
) -> Population<Shared, Member> {
  proved require every source in sources { source < examples.size }

  groups = sources.map(source => examples[source])
  gaps = measure(groups, targets)
  Population { groups, sources, gaps }
}

fn find_unmatched<Shared: Owned, Member: Owned>(
  examples: [Group<Shared, Member>],
  targets: [Target<Shared, Member>],
) -> List<Unmatched> {
  claim lists_unmatched(result, examples, targets)

  var unmatched = List<Unmatched>()
  for index, target in targets {
    if target.total > 0 and examples.all(example => target.count_in(example) == 0) {
      unmatched.push(Unmatched { index, name: target.name })
    }
  }

  unmatched
}

// Turns targets that count these zones into plain numbers.
fn margins_for<Shared: Owned, Member: Owned>(
  targets: [Target<Shared, Member>],
  examples: [Group<Shared, Member>],
  zones: [Size],
) -> List<Margin> {
  claim every margin in result {
    margin.amounts.size == examples.size and margin.covered == zones
  }

  targets.map(target => {
    amounts = examples.map(example => target.count_in(example))
    Margin { total: target.total, amounts, covered: zones }
  })
}

// Chooses the example that each group of each zone is a copy of, given their starting weights. One
// place is a town of one zone.
fn draw(
  margins: [Margin],
  start: [F64],
  sizes: [Size],
  edit rng: random.Rng,
  options: Options,
) -> List<List<Size>> {
  proved require every margin in margins { margin.is_for(sizes.size, start.size) }
  claim result.size == sizes.size and every zone, sources in result {
    sources.size == sizes[zone] and every source in sources { source < start.size }
  }

  claim never panics except [rounding.unusable_weights, too_many_members]
  claim terminates

  merged = Merged(margins, start, sizes)
  kind_count = merged.start.size
  weights = fitting.fit_weights(merged.margins, merged.start, merged.sizes, options.max_rounds)
  var copies = List<List<Size>>()
  for pool, size in merged.sizes {
    invariant copies.size == pool
    invariant every at, row in copies { row.size == kind_count and row.sum() == merged.sizes[at] }

    copies.push(rounding.round_pool(weights[pool], size, edit rng))
  }

  swapping.improve(edit copies, merged.margins, weights, kind_count, options.max_swaps, edit rng)
  merged.share_out(copies, edit rng)
}

// Counts the groups against each target, and returns the gaps in the targets' order.
pub fn measure<Shared: Owned, Member: Owned>(
  groups: [Group<Shared, Member>],
  targets: [Target<Shared, Member>],
) -> List<Gap> {
  claim are_true_gaps(result, groups, targets)

  targets.map(target => target.gap_at(target.count_among(groups)))
}

fn Target.gap_at(self, count: Size) -> Gap {
  Gap { name: @name, total: @total, count, gap: count - @total }
}

fn Target.count_among(self, groups: [Group<Shared, Member>]) -> Size {
  claim result == recount(groups, self)

  as_count(groups.sum(group => i128(@count_in(group))))
}

// Returns how much one group adds to the target's count.
fn Target.count_in(self, group: Group<Shared, Member>) -> Size {
  match @counts {
    :groups(matches) => Int(matches(group))
    :members(matches) => group.members.count(member => matches(member))
  }
}

// The claims' own way to count, which shares nothing with the code's.
pub spec fn recount<Shared: Owned, Member: Owned>(
  groups: [Group<Shared, Member>],
  target: Target<Shared, Member>,
) -> Int {
  match target.counts {
    :groups(_) => groups.count(group => target.counts_group(group))
    :members(_) => groups.sum(group => group.members.count(member => target.counts_member(member)))
  }
}

// Only `recount` calls these two. If its closures called a user's test directly, they'd have to be
// proved not to panic, which rules out a test that might overflow. But a claim may suppose that an
// ordinary function returns, and the code has already run the same test on the same values.
fn Target.counts_group(self, group: Group<Shared, Member>) -> Bool {
  @counts is :groups(matches) and matches(group)
}

fn Target.counts_member(self, member: Member) -> Bool {
  @counts is :members(matches) and matches(member)
}

pub spec fn are_true_gaps<Shared: Owned, Member: Owned>(
  gaps: [Gap],
  groups: [Group<Shared, Member>],
  targets: [Target<Shared, Member>],
) -> Bool {
  gaps.size == targets.size and every at, target in targets {
    gaps[at].name == target.name
      and gaps[at].total == target.total
      and gaps[at].count == recount(groups, target)
      and gaps[at].gap == recount(groups, target) - target.total
  }
}

pub spec fn is_unmatched<Shared: Owned, Member: Owned>(
  target: Target<Shared, Member>,
  examples: [Group<Shared, Member>],
) -> Bool {
  target.total > 0 and match target.counts {
    :groups(matches) => every example in examples { not matches(example) }
    :members(matches) => every example in examples {
      every member in example.members { not matches(member) }
    }
  }
}

// The list has all of the unmatched targets and no others, each once and in the targets' order.
pub spec fn lists_unmatched<Shared: Owned, Member: Owned>(
  listed: [Unmatched],
  examples: [Group<Shared, Member>],
  targets: [Target<Shared, Member>],
) -> Bool {
  (every each in listed {
    each.index < targets.size
      and each.name == targets[each.index].name
      and is_unmatched(targets[each.index], examples)
  })
    and every index, target in targets {
      if is_unmatched(target, examples) { listed.any(each => each.index == index) }
    }
    and every at in 1..listed.size { listed[at - 1].index < listed[at].index }
}
