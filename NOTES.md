# Notes

## Open questions
None.

## Rules that must always hold
1. I get exactly as many groups as I asked for, in every zone.
2. Each group is an intact copy of one of my examples.
3. If no example matches a positive target, in any zone or area, I'm told so before any fitting.
4. Each gap is what I'd find by counting the returned population myself. A zone's gap counts its own
   groups, and an area's counts the groups in just the zones that it covers, each zone once.
5. The population comes close to my totals when the examples allow it, and swaps never make it worse.
6. The same input and random numbers give me the same population.
7. An example whose weight is 0 never appears in my population, in any zone.
8. With no targets, each example gets its weight's share of the size, rounded up or down, and on
   average exactly that share.
9. Zones that my totals can't tell apart get the same mix on average, whatever their sizes, and whether
   or not the totals agree.
10. Examples that my totals can't tell apart share their copies in proportion to their weights, on
    average, in a place or zone of any size, and whether or not the totals agree.
11. A town of one zone fits about as closely as the same place fitted by itself.

## Other rules
- Every zone starts from the proportions of my weights, or from equal weights if I give none. An
  example that's listed twice starts with the sum of its two. Weights are no part of the misfit.
- A positive weight that's under 1e-180 of the heaviest counts as that much, to stay in a float's range.
- A weight of 0, or of -0, is the same as leaving the example out, but the others keep their places.
- Bad weights are refused ahead of all else: first a count that isn't the examples', even of an empty
  list, and then the first weight that's negative, infinite or not a number.
- For rule 9, the totals can't tell two zones apart if the very same targets count both. For rule 10,
  only the targets that count that zone matter. A target that counts every example alike tells nothing
  apart.
- Of swaps that fit equally well, the one that's made adds the kind that's furthest below its rescaled
  weight in that pool, and of those a random one. An example's place in the list gives it no advantage,
  and nor does a zone's.
- Pools take turns to swap in a random order, in which a larger one tends to come sooner.
- If a total counts several pools, swaps at first lean toward the kinds that the whole town has too few
  of, by their rescaled weights. Each still lowers the misfit, and the last look at nothing else.
- If a pool's rescaled weights are within 0.0001 of whole numbers in all, it gets those numbers.
- Rescaling stops once each count is within about 0.000001 of its total or its compromise, or as near as
  floats allow. If its rounds run out first, it keeps the better of its last two fits.
- A total of more groups than the size isn't refused.
- A group may have no members, a size may be 0, and targets, zones and areas may share a name.
- A town may have no zones or no areas, and an area may cover nothing. A total with no groups to
  count shows its gap, and doesn't spoil the others' fit.
- A town is refused for the first of these that applies: bad weights, unmatched positive targets, an
  area that lists a zone that doesn't exist, and having no examples for a zone whose size is above 0.
- A refused call uses none of the random numbers.
- With no examples and a positive target, the refusal is `:unmatched`, even if the size is 0. So it
  is for an unmatched target of an empty zone, or of an area that covers nothing.
- A negative zone number is refused like any other zone that doesn't exist.
- `max_rounds` and `max_swaps` are for the whole call. Reaching one isn't a failure. It only leaves
  wider gaps.
