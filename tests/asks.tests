// The tests' own model of a target. It counts by hand, and shares nothing with the package.

import synthpop { Gap, Options }
import ./homes { Household, Tenure, Total, aged, home, rented }
import ./ranges { UpTo3 }

// A target as plain data, which a test can generate. The last number of each case is its total.
pub type Ask = rented(Size) | aged(u8, u8, Size)

pub fn Ask.target(self) -> Total {
  match self {
    :rented(total) => rented(total)
    :aged(from, to, total) => aged(from, to, total)
  }
}

pub fn Ask.count(self, homes: [Household]) -> Int {
  match self {
    :rented(_) => homes.count(each => each.shared == :rented)
    :aged(from, to, _) => homes.sum(each => each.members.count(age => from <= age <= to))
  }
}

pub fn Ask.gap(self, homes: [Household]) -> Gap {
  target = @target()
  count = @count(homes)
  Gap { name: target.name, total: target.total, count, gap: count - target.total }
}

// Leaves out the asks that none of the examples matches, since they might be refused.
pub fn matched(asks: [Ask], examples: [Household]) -> List<Ask> {
  asks.filter(ask => ask.count(examples) > 0)
}

// This is one target's part of the misfit, as README.md defines it.
pub fn misfit_of(gap: Int, total: Size) -> F64 { F64(gap * gap) / F64(max(total, 1)) }

// Returns each ask's gap for these numbers of copies of the examples.
fn gaps_for(copies: [Int], examples: [Household], asks: [Ask]) -> List<Int> {
  asks.map(ask => {
    var gap = -ask.target().total
    for at, count in copies { gap += count * ask.count(examples[at..at + 1]) }
    gap
  })
}

pub fn misfit(copies: [Int], examples: [Household], asks: [Ask]) -> F64 {
  var sum = 0.0
  for at, gap in gaps_for(copies, examples, asks) { sum += misfit_of(gap, asks[at].target().total) }
  sum
}

// Expects that no single swap would lower the misfit. It only counts each example once, so that it
// can try a million swaps.
pub fn expect_no_better_swap(copies: [Int], examples: [Household], asks: [Ask]) {
  least = misfit(copies, examples, asks)
  gaps = gaps_for(copies, examples, asks)
  totals = asks.map(ask => ask.target().total)
  amounts = examples.map(example => asks.map(ask => ask.count([example])))
  for at, leaving in amounts {
    if copies[at] == 0 { continue }
    for entering in amounts {
      var other = 0.0
      for ask, gap in gaps {
        other += misfit_of(gap - leaving[ask] + entering[ask], totals[ask])
      }

      expect least <= other + 1e-9
    }
  }
}

type Decades = List<UpTo3> where it.size <= 4

// A home that a test can generate. It has few members, of few ages, so that targets overlap.
pub data SmallHome { tenure: Tenure, decades: Decades }

pub fn SmallHome.household(self) -> Household { home(@tenure, @decades.map(each => each * 10)) }

// For tests that an example's position in the list gives it no advantage. Twins that are `:alike`
// merge into one kind, so they only test how that is shared out. Rounding and swaps have to choose
// between twins that are `:apart`: one is 100 years older, and has the same totals for its own
// ages.
pub type Twins = alike | apart

// Returns the examples, and then their twins in the opposite order.
pub fn Twins.examples(self, half: [Household]) -> List<Household> {
  years = if self == :apart { 100 } else { 0 }
  half + half.reversed().map(each => home(each.shared, each.members.map(age => age + years)))
}

// Each ask's twin comes right after it, so that the floats of twin examples are added up in the
// same order, and their swaps tie exactly.
pub fn Twins.asks(self, asks: [Ask]) -> List<Ask> {
  var both = List<Ask>()
  for ask in asks {
    both.push(ask)
    if self == :apart and ask is :aged(from, to, total) {
      both.push(:aged(from + 100, to + 100, total))
    }
  }

  both
}

// Twins that are apart get either rounds or swaps. With both, a rounding error in their rescaled
// weights can settle every tie the same way, which is NOTES.md's open question.
pub fn Twins.options(self, max_rounds: Size, max_swaps: Size) -> Options {
  Options { max_rounds: if self == :apart and max_swaps > 0 { 0 } else { max_rounds }, max_swaps }
}
