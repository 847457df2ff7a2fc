# Notes

## Open question
Should a float's rounding error settle a tie between swaps? If the totals treat two kinds as mirror
images, their rescaled weights or their misfits can still differ in the last digit, by the order of my
lists. The same kind then wins every tie, though that order should give no advantage. Take a place of
size 1, and the examples owned [20], rented [], rented [0, 0], rented [100, 100], rented [] and owned
[120]. Ask for no rented homes, and for one member each aged 0 to 10, 10 to 30, 110 to 130 and 100 to
110. Over seeds 0 to 999, the first example is drawn 305 times and the last 695. Mending this would
change some seeds' populations.

## Rules that must always hold
1. I get exactly as many groups as I asked for, in every zone.
2. Each group is an intact copy of one of my examples, and never of one whose weight is 0.
3. If no example matches a positive target, in any zone or area, I'm told so before any fitting.
4. Each gap is what I'd find by counting the returned population myself. A zone's gap counts its own
   groups, and an area's counts the groups in just the zones that it covers, each zone once.
5. The population comes close to my totals when the examples allow it, and swaps never make it worse.
   A town of one zone fits about as closely as the same place fitted by itself.
6. The same input and random numbers give me the same population.
7. Zones that the very same targets count get the same mix on average, whatever their sizes, and
   whether or not the totals agree.
8. In a place or zone of any size, examples that add the same to every target that counts it share
   their copies in proportion to their weights, on average, and whether or not the totals agree. With no
   targets, each gets its weight's share of the size, rounded up or down.

## Other rules
README.md explains kinds, pools, rounds and swaps.

- A target that counts every example alike tells nothing apart, not even the zones of rule 7.
- An example that's listed twice starts with the sum of its two weights.
- The floor on weights holds for kinds too: one that's under 1e-180 of the heaviest kind counts as
  that much.
- A weight of -0 counts as 0. An empty list of weights is a wrong count like any other.
- A group may have no members, a place may have size 0, and a town may have no zones or no areas.
  Targets, zones and areas may share a name.
- A positive target that no example matches is refused even if it has no groups to count, as in a place
  or zone of size 0, or an area that covers nothing.
- A negative zone number is refused like any other zone that doesn't exist.
- Rescaling stops once each count is within about 0.000001 of its total or its compromise, or as near as
  floats allow. If its rounds run out first, it keeps the better of its last two fits.
- If a pool's rescaled weights are within 0.0001 of whole numbers in all, it gets those numbers.
- Pools take turns to swap in a random order, in which a larger one tends to come sooner. Of swaps that
  fit equally well, the one that's made adds the kind that's furthest below its rescaled weight in that
  pool, and of those a random one. An example's position in the list gives it no advantage, and nor does
  a zone's.
- A town's first swaps only lean toward the kinds that it has too few of, by their rescaled weights, if
  some total counts several pools. Each still lowers the misfit, and the last look at nothing else.
