# synthpop
synthpop is a Stet package that makes up a realistic population from a small survey and some published
totals. Say that your model of a town needs ten thousand households, and you only have a few hundred
real ones, and the census's counts of rented homes and of children. The package copies your households,
some more often than others, so that the copies come close to those counts. It works just as well for
firms, herds or any other *groups* that have *members*.

You give it the *examples* to copy, a *target* for each total that you know, and random numbers. You get
back exactly as many groups as you asked for, and each target's *gap*, which is how far the population
is from its total. That the size, the copies and the gaps are right is [proved](#whats-proved). How
small the gaps are is [only tested](#whats-only-tested).

It can fit one place, or [a town of many zones](#a-town-of-zones) at once, and it can start from
[your survey's own weights](#starting-weights).

## Making a population
Start a program, and add this package to it:

```sh
stet new village tool empty
cd village
stet add PATH/TO/THIS/FOLDER local/synthpop
```

Put this in src/main.stet, and run it with `stet run src/main.stet`:

```stet
import random
import local/synthpop { Group, Target }

type Tenure = owned | rented
type Household = Group<Tenure, Int>  // A member is just an age here, but can be any type.

fn is_rented(home: Household) -> Bool { home.shared == :rented }
fn is_aged(age: Int, from: Int, to: Int) -> Bool { from <= age <= to }

fn main() {
  survey: List<Household> = [
    Group { shared: :owned, members: [78] },
    Group { shared: :owned, members: [41, 39, 9, 6] },
    Group { shared: :rented, members: [24] },
    Group { shared: :rented, members: [33, 3] },
  ]

  targets: List<Target<Tenure, Int>> = [
    Target { name: "rented homes", total: 3_800, counts: :groups(is_rented) },
    Target { name: "children", total: 5_200, counts: :members(is_aged(_, 0, 17)) },
  ]

  var rng = random.new(2027)
  town = synthpop.synthesize(survey, targets, 10_000, edit rng)

  Console.print("{town.groups.size} households")
  for each in town.gaps { Console.print("{each.name}: {each.count}, gap {each.gap}") }
}
```
```text
10000 households
rented homes: 3800, gap 0
children: 5200, gap 0
```
There's a longer example in this folder, which you can run with `stet run demo/main.stet`.

## The calls
`synthesize(examples, targets, size, edit rng, options)` returns a `Population`:

| Field | What it holds |
|-|-|
| `groups` | `size` copies of examples, in a random order |
| `sources` | For each group, the index of the example that it's a copy of |
| `gaps` | For each target, its `name`, its `total`, the `count` that was reached, and `gap`, which is `count - total` |

It fails with `:unmatched(targets)` if any positive target matches no example, and lists them all in
order, by index and name. Otherwise it fails only with `:no_examples`, if you ask for groups and give
it none.

A target counts the `:groups` or the `:members` that pass a test. The test is a named function, with
`_` for the thing that's tested if it has other arguments. A group's test can look at its members.
Targets may overlap, and needn't cover everyone.

You can leave out `options`, which only [limits the work](#limiting-the-work).

`measure(groups, targets)` returns the gaps for any groups, such as for totals that you held back.

## A town of zones
If your totals come at several levels, fit them together. A *zone* has a size and gets groups of its
own. An *area* covers some zones, and its targets count over those zones together.

```stet
import random
import local/synthpop { Area, Group, Target, Zone }

type Tenure = owned | rented
type Household = Group<Tenure, Int>

fn is_rented(home: Household) -> Bool { home.shared == :rented }
fn is_aged(age: Int, from: Int, to: Int) -> Bool { from <= age <= to }

fn rented(total: Size) -> Target<Tenure, Int> {
  Target { name: "rented homes", total, counts: :groups(is_rented) }
}

fn children(total: Size) -> Target<Tenure, Int> {
  Target { name: "children", total, counts: :members(is_aged(_, 0, 17)) }
}

fn main() {
  survey: List<Household> = [
    Group { shared: :owned, members: [78] },
    Group { shared: :owned, members: [41, 39, 9, 6] },
    Group { shared: :rented, members: [24] },
    Group { shared: :rented, members: [33, 3] },
  ]

  zones: List<Zone<Tenure, Int>> = [
    Zone { name: "North", size: 10, targets: [rented(0)] },
    Zone { name: "South", size: 10, targets: [rented(10), children(4)] },
  ]

  areas: List<Area<Tenure, Int>> = [Area { name: "Town", zones: [0, 1], targets: [children(16)] }]

  var rng = random.new(2027)
  town = synthpop.synthesize_town(survey, zones, areas, edit rng)

  for zone in town.zones {
    copies = List.filled_by(survey.size, at => zone.sources.count(source => source == at))
    Console.print("{zone.name}: copies {copies}, gaps {zone.gaps.map(each => each.gap)}")
  }

  for area in town.areas { Console.print("{area.name}: gaps {area.gaps.map(each => each.gap)}") }
}
```
```text
North: copies [4, 6, 0, 0], gaps [0]
South: copies [0, 0, 6, 4], gaps [0, 0]
Town: gaps [0]
```

`synthesize_town(examples, zones, areas, edit rng, options)` returns a `Town`, in your order. Each of
its `zones` has a `name`, and `groups`, `sources` and `gaps` as above. Each of its `areas` has a `name`
and `gaps`.

An area lists zones by their indexes in the list, from 0, and one that's listed twice counts once.
Areas may nest or overlap, and needn't cover every zone. A zone may have size 0 and an area may cover
nothing: their totals show their gaps, and don't affect the rest.

It fails with the first of these that applies, and with nothing else:

| `TownRefusal` | When | What it holds |
|-|-|-|
| `:unmatched(targets)` | A positive target matches no example | All of them, the zones' and then the areas'. Each has a `level`, which is `:zone` or `:area`, that one's `index` and `name`, and the `target`'s own index and name |
| `:unknown_zone(area)` | An area lists a zone that doesn't exist | The first such area's `index` and `name`, and its first bad `zone` |
| `:no_examples` | There are no examples, and some zone's size is above 0 | |

## Starting weights
Every example starts equal, unless you say how many real homes each stands for. To do that, call
`synthesize_weighted` or `synthesize_town_weighted`, with a weight for each example, in the examples'
order. They're otherwise the same as the calls above. This goes on from the town's program:

```stet
  weights = [37.4, 112.2, 37.4, 149.6]
  village = synthpop.synthesize_weighted(survey, weights, [rented(500)], 1_000, edit rng)
  mix = List.filled_by(survey.size, at => village.sources.count(source => source == at))
  Console.print("Village: copies {mix}")

  weighted = synthpop.synthesize_town_weighted(survey, weights, zones, areas, edit rng)
  Console.print("Town: gap {weighted.areas[0].gaps[0].gap}")
```
```text
Village: copies [125, 375, 100, 400]
Town: gap 0
```

- A weight is any finite number that's 0 or more, and only the proportions matter. A positive one
  that's under 1e-180 of the heaviest counts as that much.
- The totals still come first, and the weights settle what they leave open, in every zone, whether or
  not the totals agree. With no targets, each example gets its share of the size, rounded up or down at
  random. A small place can [stray from your weights](#where-the-fit-stops) to meet its totals.
- **An example whose weight is 0 is never copied.** It's as though you'd left it out, but `sources`
  still gives indexes into your whole list. So a positive target that only such examples match is
  `:unmatched`, and if every weight is 0, you have no examples.

Ahead of any other refusal, both calls fail with the first of these that applies:

| `WeightRefusal` | When | What it holds |
|-|-|-|
| `:wrong_count(given)` | There isn't one weight for each example | The numbers of `weights` and `examples` |
| `:bad_weight(index)` | A weight is negative, infinite or not a number | The first such weight's index, from 0 |

## How it fits
The package looks for a population whose *misfit* is low. That's the sum of gap² / total, over the
targets of all zones and areas. One place is fitted just as a town of one zone is, in these five steps.

1. **Merge.** Examples that add the same to every total become one *kind*. Zones that the same totals
   count become one *pool*.
2. **Rescale.** In each pool, each kind gets a weight, which is how many copies it should have, and
   needn't be whole. These are scaled toward all of the totals at once, a *round* at a time. Of the
   weights whose misfit is least, this finds the ones that are nearest to your starting weights, or
   without those, the most even. So the weights meet the totals if they can be met, and otherwise they
   make a compromise.
3. **Make whole copies.** Each weight is rounded up or down at random, fairly, so that the copies add up
   to the size.
4. **Swap.** A *swap* replaces a copy of one kind with a copy of another in the same pool. Swaps go on
   for as long as one lowers the misfit. A town's first swaps lean toward kinds that it has too few of,
   so that small errors don't add up.
5. **Share out.** A pool's copies go to its zones by their sizes, and a kind's go to its examples by
   their weights, both rounded fairly.

So **zones that your totals can't tell apart get the same mix on average,** whatever their sizes. And in
each place or zone, **examples that its totals can't tell apart share their copies by their weights,** on
average. Both hold whether or not the totals agree.

**Read the gaps.** Totals that conflict, or that the examples can't reach, aren't refused, even if they
ask for more groups than the size. You get a compromise instead. It goes by gap² / total, so a gap of
10 matters more in a total of 50 than in one of 5,000. **A total of 0 is weighed like a total of 1, and
isn't a ban.** To rule some groups out, leave them out of the examples, or give them a weight of 0.

### Limiting the work
`Options { max_rounds, max_swaps }` limits the rounds of rescaling and the swaps, for the whole call. By
default there are up to 10,000 rounds, and as many swaps as help. Reaching a limit isn't a failure, and
only leaves wider gaps.

### Where the fit stops
- **Totals that can be met may be missed, and by a lot if an example is very large.** Swaps stop where
  no single one helps, though several together might. With ordinary homes, gaps of 1 or 2 are usual, and
  they can reach 10 or so if many areas overlap. But one copy too many or too few of a large group can
  leave a gap of dozens, even in one place, and the package promises no limit. For example, add an owned
  care home of 90 members aged 80 to the survey above. Ask for 575 homes, with 500 members aged 65 or
  over, 520 children and 510 rented homes. The copies 50, 10, 10, 500 and 5 would meet every total, but
  you get 0, 59, 108, 402 and 6, which is 40 old people too many.
- **Whole copies don't always keep to the weights of examples that the totals can tell apart.** A swap
  adds whichever kind fits best, however light. That matters in a small place with many totals. With 35
  totals, light examples that were due 1% of the homes got 17% of 50 homes, 3% of 500 and 1% of 10,000.
  No gap shows this, so count `sources`. `max_swaps: 0` keeps to the rescaled weights, for wider gaps.
- **A total of its own tells a zone apart,** even one that's in proportion to its neighbors'. It still
  takes its share of a compromise, but only to within a few homes. And if just one of an area's zones
  has no total for something, that zone takes up all that it can of the area's difference.
- **The order of your lists can settle a tie.** If the totals tell two examples apart, but treat them as
  mirror images, a float's rounding error can make swaps choose the same one every time.
- **A compromise may lean on a few extreme examples** and leave others out. `sources` shows if it does.
- **Rescaling can stop short.** A place takes dozens of rounds, and a town of nested areas hundreds. But
  hundreds of overlapping areas can use all 10,000, and leave the rest to swaps, so raise `max_rounds`
  for those. It also stops when a float runs out of digits, as it may for totals in the hundreds of
  millions from groups of thousands.

### How long it takes
bench/main.stet times a made-up town with 35 targets. On one core:

| Examples | Households | Totals that agree | Totals each off by up to 5% |
|-:|-:|-:|-:|
| 300 | 10,000 | 0.01 s, no gap over 1 | 0.01 s |
| 300 | 1,000,000 | 0.6 s, no gap over 1 | 0.6 s |
| 5,000 | 100,000 | 0.2 s, no gap over 1 | 0.5 s |

The time for swaps grows with the square of the number of kinds: 40,000 examples take about 5 s.

It also times towns of zones, from 300 examples. Each zone has 7 totals for tenure and size, each
district of 20 zones has 5 for income, and the town has 18 for age by sex.

| Zones | Homes in each | Totals that agree | Totals each off by up to 5% |
|-:|-:|-:|-:|
| 200 | 50 | 0.3 s, no gap over 1 | 0.6 s |
| 200 | 5,000 | 1 s, no gap over 1 | 1.2 s |
| 2,000 | 50 | 7 s, no gap over 2 | 18 s |

Time and memory grow at least as the zones times the examples, and the 2,000 zones take about 180 MB.

Starting weights, of which the heaviest is a few hundred times the lightest, give similar gaps and
times in all of these cases.

## What's proved
These hold for every call that ends without a panic, with or without weights:
- The population has exactly the requested number of groups, and so has each zone of a town.
- Each group is identical to the example that `sources` names.
- An example whose weight is 0 is never copied, in any zone.
- A call is refused if one of the refusals that this page lists applies, and never otherwise. It gives
  the first that applies, does no fitting, and uses none of your random numbers.
- The list of unmatched targets has all of them and no others, each once and in order. An unknown zone
  is the first bad number of the first area that has one. A refusal of weights gives both counts, or
  the index of the first bad one.
- Every reported count and gap equals a recount of the returned groups. The same goes for `measure`.
  A zone's gaps count its own groups. An area's count the groups in just the zones that it lists, each
  zone once.
- A town's zones and areas come back in your order, with their names.

And these hold for every call:
- The package's own code can only panic in the two ways that the next section lists. No index is
  out of range, and no other sum overflows.
- It comes to an end, if your targets' tests do. That doesn't say how soon.
- It reads no clock, file or other source of chance, so its answer depends only on its arguments.

**Where the proofs stop.** They don't say that the population comes close to your totals, that it
follows your weights above 0, or that zones get their fair shares. Merging, rescaling, fair rounding and
the choice of swaps are [only tested](#whats-only-tested). A poor fit always shows in the gaps, but a
mix that has strayed may not, so count `sources` to check that.

The prover checks the code for one choice of types at a time, and here each call is checked for one or
a few sample choices. The fitting works on plain numbers, so its proofs hold for any types. To have a
rule proved for your own groups and members, claim it on your function that calls the package.

## What's checked at run time
A call panics if one of these fails:
- The rescaled weights are usable numbers. They come from `exp` and `ln`, which the prover can't
  follow. No input is known to break this, and the tests try the ends of every range.
- No count is over 2^56, which is far more members than fit in memory.

It also panics if one of your own tests does, or if the population doesn't fit in memory.

## What's only tested
The tests check each of these on some inputs, and no proof covers them:
- How close the fit is: on small cases with known answers, on drawn surveys whose totals can be met, on
  the town of 10,000, on one of 2,000 zones, and on towns of 200, which also have to take under 10 seconds.
- That no weights have a lower misfit than the rescaled ones, and that a town of one zone fits as closely
  as the same place by itself.
- That zones which the totals can't tell apart get the same mix on average, and that such examples share
  their copies by their weights. Also that a small zone takes its share of a compromise.
- That each rounding is fair and moves a share by less than one copy, that an example which is listed
  twice starts with twice the weight, and that the groups come in a random order.
- That starting weights settle what the totals or their compromise leave open, and that with no targets
  each example gets its share, rounded up or down and fair on average. Shares are floats, good to about
  15 digits of the size.
- That equal weights give the same population as none, and a weight of 0 the same as no example.
- That swaps never make the fit worse, and by default go on until no single swap would better it by
  more than a float's rounding error. Also how ties between swaps are settled.
- That neither an example's position in the list nor a zone's makes a difference to its chances, apart
  from ties that a rounding error settles.
- That a total with no groups to count, or one that counts every group alike, doesn't spoil the others'
  fit.
- That a seed gives the population and the town that were recorded for it.
- That `max_rounds` and `max_swaps` limit the work, and that swaps stay quick when only a few
  examples can make them.

## Working on the package
`stet prove --thorough` checks the proofs, and `stet test --thorough --scripts` runs the tests. NOTES.md
has the rules that a change has to keep.

The public calls are in synthpop.stet and its two parts, zones.stet and weights.stet. They turn targets
into plain numbers (margins.stet), and then `draw` takes the five steps: alike.stet merges and shares out,
fitting.stet rescales, rounding.stet makes whole copies, and swapping.stet swaps.

Tests of the public calls are in tests/, where homes.tests, asks.tests and ranges.tests hold what they
share. Those that need the benchmark's town of real size are beside it, in bench/. A .tests file beside a
module tests that module's own functions.
