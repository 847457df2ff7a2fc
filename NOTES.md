# Notes

## Open questions
- **Should a positive target with no matching example stop the run?** SPEC.md only says that it's
  "reported before fitting". Here the call fails and names every such target, since a warning beside
  a population is easy to miss. To go on without them, the caller drops them and calls again.
- **Which fit is best when the totals can't all be met?** SPEC.md doesn't say. Here the swaps lower
  chi-square, the sum of gap² / total, so a gap of 10 matters more in a total of 50 than in one of
  5,000. A total of 0 is weighed like a total of 1, and isn't a ban.
- **Should a compromise keep the survey's variety?** SPEC.md doesn't say. Here swaps look only at the
  totals. On the benchmark's town, asking for 10% more households than the totals imply leaves out 75
  of the 300 examples, or 8 with the targets in reverse order, for the same fit. The alternative is
  to have the rescaling find the compromise, so that few swaps are needed.
- **Must it cope with tens of thousands of examples, or with groups of very different sizes?** SPEC.md
  speaks of a few hundred households, and those are quick and fit well. But 40,000 examples take 50 s.
  And 20 examples of 1 to 7,000 members missed a reachable total by 12%, which a million rounds met
  exactly. The alternatives are to stop swapping sooner, and to rescale for all totals at once.

## Rules that must always hold
1. I get exactly as many groups as I asked for.
2. Each group is an intact copy of one of my examples.
3. If no example matches a positive target, I'm told so before any fitting.
4. Each gap is what I'd find by counting the returned population myself.
5. The population comes close to my totals when the examples allow it, and swaps never make it worse.
6. The same input and random numbers give me the same population.

## Other rules
- All examples start with the same weight. One that's listed twice starts with twice as much.
- Of swaps that fit equally well, the one that's made adds the example that's furthest below its
  rescaled weight, and of those a random one. An example's place in the list gives it no advantage.
- A group may have no members, a size may be 0, and targets may share a name.
- A refused call uses none of the random numbers.
- With no examples and a positive target, the refusal is `:unmatched`, even if the size is 0.
- Reaching `max_rounds` or `max_swaps` isn't a failure. It only leaves wider gaps.
