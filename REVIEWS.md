# Reviews

## 2027-01-07, at b1ad286
One bug, and four things for the owner to decide. A, B, C and D are the README's survey: A is owned
[78], B is owned [41, 39, 9, 6], C is rented [24] and D is rented [33, 3]. "Rented" counts homes,
"children" counts members under 18, and "people" counts all members. Seeds are `random.new`'s.

**Tried,** through callers that aren't committed:
- The ticket's cases, and the README's town and weights from a new project. There, a caller's own
  claim that no withdrawn example appears was proved.
- 12,000 random places and towns, with totals that agree or conflict, empty zones, overlapping areas,
  and weights from 5e-324 to 1.7e308 or 0. None panicked or copied a withdrawn example, and every size
  and gap matched a separate recount.
- 340,000 small surveys with totals counted from a known population, fitted as towns of one zone.
  100,000 of them, and the worst of the rest, were also fitted as one place.
- Examples that differ only in weight, in places and towns of several sizes.
- Times with and without weights, up to 20,000 tied examples, 20,000 zones and 10 million homes. The
  slowest, 5,000 examples in 100 zones, took about 30 s either way.

### Bug: with weights, a town misses totals that can be met, whatever `max_rounds` is
**Input.** Call `synthesize_town_weighted` with A, B, C and D, the weights 100, 1, 1 and 100, and no
areas. The one zone has size 10,000, rented 6,800, children 300 and people 10,400, in that order.

**Right answer.** The copies are 3,100, 100, 6,700 and 100, with every gap 0. No other mix meets these
totals, so they leave the weights nothing to settle, and the ticket and README.md say that the totals
come first. `synthesize_weighted` gives just that from the same weights, and so does `synthesize_town`
without them, for every seed from 0 to 99.

**What it did.** For 85 of those 100 seeds the copies are 3,128, 72, 6,643 and 157, with gaps of 0, 1
and -27. So B is 28% short, and D is 57% over. `max_rounds: 1_000_000` changes nothing. With ten zones
of 1,000, and the same totals on an area that covers them all, all 100 seeds give those wrong sums.

Weights as close as 10 to 1 show it too. Take a home of two adults and five children, one of a lone
adult, and one of an adult and a child, with the weights 1, 1 and 10. The zone has size 10,000, children
600 and people 10,700, which only 100, 9,800 and 100 copies meet. For every seed, the town has at most
3 large families and about 600 lone parents, and is 92 to 95 people short. As one place, or without
weights, it has 98 or 99 large families and no gap over 2.

It's rare, and the reported gaps are true. Of 60,000 small surveys with weights up to 100 to 1, given a
million rounds, 14 had a gap over 5. At 1,000 to 1 there were 52, and with equal weights none.

### For the owner to decide
1. **Should swaps keep to the weights in a small place?** They favor light examples even when the
   totals agree, though README.md only warns of totals that conflict. List A, B, C and D with weight
   1,000, and again with weight 1. Ask for 100 homes, with rented 38 and children 52. Over seeds 0 to
   999, the light four should get about 100 homes in all. They get 1,065, or 92 with `max_swaps: 0`. With
   150 made-up examples at weight 100, the same again at 1, and 35 totals that agree, the light half
   should be 1%. It's 8% of 50 homes, 3% of 500, and 1% of 10,000. So a village still has too many of the
   homes that the survey sought out. It isn't listed as a bug, since the ticket keeps swaps as they were
   and NOTES.md gives their rule for ties.
2. **And when totals conflict?** README.md says that the mix can move, but not how far. Give A, B, C
   and D the weights 100, 1, 100 and 1. Two zones each have size 5,000 and rented 1,900, and their town
   has rented 3,990, which is 5% more. The weights would give each zone about 30 of B and 19 of D. Seed 1
   gives 11 and 13 of B, and 42 of D in each.
3. **Is the warning about slow rescaling wide enough?** README.md only names examples with thousands
   of members, but ordinary homes can need more rounds too. Take a rented home of an adult and two
   children, an owned one of two adults and three children, an owned one of three adults and a rented one
   of two adults. Ask for 10,000 homes, with people 30,660, rented 260 and children 1,500. The answer is
   240, 340, 9,400 and 20, which `max_rounds: 1_000_000` finds. By default, `synthesize` gives about 124,
   417, 9,323 and 136, with 38 people too many. With the weights 1, 100, 1 and 1, it's 70 too many.
   Nothing tells the caller that the rounds ran out, so it looks like a conflict.
4. **Should withdrawing a record be able to stop the run?** This is NOTES.md's first open question.
   With the weights 1, 0, 1 and 0, a total of one child is refused as "no example matches", though B and
   D do match it. The message doesn't mention their weights.

## 2027-01-07, a second review, at 8127b8c
Two more bugs, and two things for the owner to decide. The first review looked mostly at starting
weights, so this one gives none. A, B, C, D and the totals' names are as above. The code hasn't changed
since then, so that review's bug is still open.

**Tried,** through callers that aren't committed:
- Zones of very unequal sizes, under totals that agree and totals that conflict.
- 5,500 small surveys with institutions of 20 to 100 members, each fitted as one place and as a town,
  and 1,000 surveys of firms with up to 800 staff, with the targets in both orders. Their totals were
  counted from known populations.
- Towns of up to 200 zones from 300 examples, with the flaws of published tables: totals rounded to 3, 5
  or 10, a zone whose totals are all suppressed to 0, and one table that's 10% off.
- Times for 191 overlapping areas, for 34 totals in every zone, and for one zone of 500,000 homes among
  199 small ones. The slowest took 50 s, for a million homes in overlapping areas that conflict. No call
  in this review panicked.

### Bug: when a town's totals conflict, a small zone gets a wild mix, and no gap shows it
**Input.** Call `synthesize_town` with A, B, C and D. Hamlet has size 100 and City has size 9,900, and
neither has targets. One area covers both, with children 5,200, adults (18 or over) 11,800 and people
17,850, in that order. So the people are 5% more than the children and adults together.

**Right answer.** Every total counts the two zones alike, and NOTES.md says that zones that the totals
can't tell apart get the same mix on average. The town ends up with about 53 children in each 100 homes,
so Hamlet should have about 53, from about 34, 21, 34 and 11 copies. That would leave every gap as it is.

**What it did.** Seed 2 gives Hamlet 2, 96, 2 and 0 copies, so 96 of its 100 homes are the same family of
four. Seed 7 gives it 50, 0, 50 and 0, with no child at all, and seed 8 gives it 100 copies of D. It
doesn't even out. Over seeds 0 to 999, Hamlet averages 104 children, where City has 53 in each 100
homes, and for 260 of those seeds all of Hamlet is copies of one example. Hamlet has no gaps to read, and
the area's are within 3 of 126, 290 and -434 whatever happens to it.

| The same call, over seeds 0 to 999 | Hamlet's children, on average | Fewest | Most |
|-|-:|-:|-:|
| As above | 104 | 0 | 200 |
| With City listed first | 104 | 0 | 200 |
| With rented 38 in Hamlet and 3,762 in City, which both end with a gap of 0 | 76 | 0 | 147 |
| With people 17,170, which is only 1% too many | 59 | 17 | 94 |
| With people 17,000, which agrees | 52 | 52 | 54 |
| With `max_swaps: 0` | 53 | 49 | 57 |

Two zones of 5,000 do get the same mix on average. A survey of real size shows the bug too. With 300
made-up examples and 34 town totals, each off by up to 5%, the worst of three tries gave Hamlet 50
children on average over 100 seeds, against City's 68 in each 100 homes.

### Bug: without weights, a town loses all of its care homes and misses totals that can be met
**Input.** Call `synthesize_town` with A, B, C, D and E, an owned care home of 40 members aged 80, and no
areas. The one zone has size 10,000, rented 5,895, people 24,090, members aged 65 or over 300, and homes
of one member 4,100, in that order.

**Right answer.** The copies are 100, 4,000, 4,000, 1,895 and 5, with every gap 0. No other mix meets
these totals, and rule 5 of NOTES.md asks for a close fit when the examples allow it. `synthesize` gives
just that, for every seed from 0 to 99.

**What it did.** For all of those seeds the copies are 293, 3,941, 3,762, 2,004 and 0, with gaps of -129,
-263, -7 and -45. So there's no care home, and nearly three times as many old people living alone.
README.md's advice is to raise `max_rounds`, but 1,000,000 changes nothing. Ten zones of 1,000, with the
same totals on an area that covers them all, give the same wrong sums.

The reported gaps are true. This looks like the first review's bug, but it needs no weights and its gaps
are wider, so try a cure on both. Of 1,425 populations of A, B, C, D and a care home of 20 to 100, which
`synthesize` fitted with no gap over 2, the town left a gap over 10 in 38, for at least one of 20 seeds.

### For the owner to decide
1. **Should a total of more groups than the size be refused?** Someone who wants a 10% sample may forget
   to scale her totals. With size 1,000, rented 3,800 and children 5,200, seed 1 gives 0, 156, 0 and 844
   copies, so nobody lives alone. With 300 examples and 34 totals, the same slip used just 9 examples. The
   gaps are huge and README.md says to read them, but the call succeeds.
2. **Should a zone's total of 0 give way to an area's?** Two zones each have size 100 and rented 0, and
   their town has rented 50. Each zone gets one rented home, and the town is still 48 short. README.md
   says that 0 isn't a ban, but here both zeros are broken for almost no gain. Its advice, to leave those
   examples out, can't be followed for just some of a town's zones.
