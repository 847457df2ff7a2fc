// Draws a population of whole households, or other groups, from a few examples, so that it
// approaches known totals for the groups and for their members.

pub module

// A household, a firm or a herd. `shared` is what's true of the whole group, such as its tenure.
pub data Group<Shared: Owned, Member: Owned> { shared: Shared, members: List<Member> }

// What a target counts: the groups that pass a test, or the members that do. A group's test sees
// its members too, so it can ask for households of three, or for those with a child.
pub type Category<Shared: Owned, Member: Owned> =
  | groups(fn(Group<Shared, Member>) -> Bool)
  | members(fn(Member) -> Bool)

// A known total. Targets may overlap, and needn't cover everyone. The name is only for reports.
pub data Target<Shared: Owned, Member: Owned> {
  name: Text,
  total: Size,
  counts: Category<Shared, Member>,
}

// How far some groups are from a target. `gap` is `count - total`, so a shortfall is negative.
pub data Gap { name: Text, total: Size, count: Size, gap: Int }

// Counts the groups against each target, and returns the gaps in the targets' order.
pub fn measure<Shared: Owned, Member: Owned>(
  groups: [Group<Shared, Member>],
  targets: [Target<Shared, Member>],
) -> List<Gap> {
  claim are_true_gaps(result, groups, targets)

  targets.map(target => {
    count = groups.sum(group => target.count_in(group))
    Gap { name: target.name, total: target.total, count, gap: count - target.total }
  })
}

// Returns how much one group adds to the target's count.
fn Target.count_in(self, group: Group<Shared, Member>) -> Size {
  match @counts {
    :groups(matches) => Int(matches(group))
    :members(matches) => group.members.count(member => matches(member))
  }
}

// The claims' own way to count, which shares nothing with the code's.
pub spec fn recount<Shared: Owned, Member: Owned>(
  groups: [Group<Shared, Member>],
  target: Target<Shared, Member>,
) -> Int {
  match target.counts {
    :groups(matches) => groups.count(group => matches(group))
    :members(matches) => groups.sum(group => group.members.count(member => matches(member)))
  }
}

pub spec fn are_true_gaps<Shared: Owned, Member: Owned>(
  gaps: [Gap],
  groups: [Group<Shared, Member>],
  targets: [Target<Shared, Member>],
) -> Bool {
  gaps.size == targets.size and every at, target in targets {
    gaps[at].name == target.name
      and gaps[at].total == target.total
      and gaps[at].count == recount(groups, target)
      and gaps[at].gap == recount(groups, target) - target.total
  }
}
