# synthpop
Draws a population of whole households, or other groups, from a few examples, so that it approaches
known totals for the groups and for their members.
