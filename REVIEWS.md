# Reviews

## 2027-01-07, at b1ad286
One bug, and four things for the owner to decide. A, B, C and D are the README's survey: A is owned
[78], B is owned [41, 39, 9, 6], C is rented [24] and D is rented [33, 3]. "Rented" counts homes,
"children" counts members under 18, and "people" counts all members. Seeds are `random.new`'s.

**Tried,** through callers that aren't committed:
- The ticket's cases, and the README's town and weights from a new project. There, a caller's own
  claim that no withdrawn example appears was proved.
- 12,000 random places and towns, with totals that agree or conflict, empty zones, overlapping areas,
  and weights from 5e-324 to 1.7e308 or 0. None panicked or copied a withdrawn example, and every size
  and gap matched a separate recount.
- 340,000 small surveys with totals counted from a known population, fitted as towns of one zone.
  100,000 of them, and the worst of the rest, were also fitted as one place.
- Examples that differ only in weight, in places and towns of several sizes.
- Times with and without weights, up to 20,000 tied examples, 20,000 zones and 10 million homes. The
  slowest, 5,000 examples in 100 zones, took about 30 s either way.

### Bug: with weights, a town misses totals that can be met, whatever `max_rounds` is
**Input.** Call `synthesize_town_weighted` with A, B, C and D, the weights 100, 1, 1 and 100, and no
areas. The one zone has size 10,000, rented 6,800, children 300 and people 10,400, in that order.

**Right answer.** The copies are 3,100, 100, 6,700 and 100, with every gap 0. No other mix meets these
totals, so they leave the weights nothing to settle, and the ticket and README.md say that the totals
come first. `synthesize_weighted` gives just that from the same weights, and so does `synthesize_town`
without them, for every seed from 0 to 99.

**What it did.** For 85 of those 100 seeds the copies are 3,128, 72, 6,643 and 157, with gaps of 0, 1
and -27. So B is 28% short, and D is 57% over. `max_rounds: 1_000_000` changes nothing. With ten zones
of 1,000, and the same totals on an area that covers them all, all 100 seeds give those wrong sums.

Weights as close as 10 to 1 show it too. Take a home of two adults and five children, one of a lone
adult, and one of an adult and a child, with the weights 1, 1 and 10. The zone has size 10,000, children
600 and people 10,700, which only 100, 9,800 and 100 copies meet. For every seed, the town has at most
3 large families and about 600 lone parents, and is 92 to 95 people short. As one place, or without
weights, it has 98 or 99 large families and no gap over 2.

It's rare, and the reported gaps are true. Of 60,000 small surveys with weights up to 100 to 1, given a
million rounds, 14 had a gap over 5. At 1,000 to 1 there were 52, and with equal weights none.

### For the owner to decide
1. **Should swaps keep to the weights in a small place?** They favor light examples even when the
   totals agree, though README.md only warns of totals that conflict. List A, B, C and D with weight
   1,000, and again with weight 1. Ask for 100 homes, with rented 38 and children 52. Over seeds 0 to
   999, the light four should get about 100 homes in all. They get 1,065, or 92 with `max_swaps: 0`. With
   150 made-up examples at weight 100, the same again at 1, and 35 totals that agree, the light half
   should be 1%. It's 8% of 50 homes, 3% of 500, and 1% of 10,000. So a village still has too many of the
   homes that the survey sought out. It isn't listed as a bug, since the ticket keeps swaps as they were
   and NOTES.md gives their rule for ties.
2. **And when totals conflict?** README.md says that the mix can move, but not how far. Give A, B, C
   and D the weights 100, 1, 100 and 1. Two zones each have size 5,000 and rented 1,900, and their town
   has rented 3,990, which is 5% more. The weights would give each zone about 30 of B and 19 of D. Seed 1
   gives 11 and 13 of B, and 42 of D in each.
3. **Is the warning about slow rescaling wide enough?** README.md only names examples with thousands
   of members, but ordinary homes can need more rounds too. Take a rented home of an adult and two
   children, an owned one of two adults and three children, an owned one of three adults and a rented one
   of two adults. Ask for 10,000 homes, with people 30,660, rented 260 and children 1,500. The answer is
   240, 340, 9,400 and 20, which `max_rounds: 1_000_000` finds. By default, `synthesize` gives about 124,
   417, 9,323 and 136, with 38 people too many. With the weights 1, 100, 1 and 1, it's 70 too many.
   Nothing tells the caller that the rounds ran out, so it looks like a conflict.
4. **Should withdrawing a record be able to stop the run?** This is NOTES.md's first open question.
   With the weights 1, 0, 1 and 0, a total of one child is refused as "no example matches", though B and
   D do match it. The message doesn't mention their weights.
