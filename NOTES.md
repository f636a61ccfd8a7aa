# Notes

## Open questions about the spec
- **What does a plan cost?** Costs belong to plots, and a plan doesn't say which plots will be drawn.
  A plan's cost is taken to be the average, over all its samples, of the sum of the plots' walking
  costs. A team with a hard budget might want the dearest sample instead.
- **How much of an "exact spread" should be printed?** A real plan can have hundreds of millions of
  different estimates. Up to 40 are listed one by one. More are grouped into bands, whose counts are
  still exact, unless the user asks for every estimate.
- **Does a refused plan stop the run?** It's taken not to. The report says why the plan is refused,
  and the other plans are still compared.
- **What is the tolerance measured in?** It's taken to be a percentage of the true volume.

## Rules that must always hold
1. No plot appears twice in a sample.
2. Every possible sample is counted once, under its own estimate. No count is rounded.
3. Averaged over all of a plan's samples, the estimate equals the true volume exactly.
4. A plan that skips a forest type is refused.
5. The chosen plan meets the requested accuracy.
6. No plan that meets it is cheaper than the chosen one, and if any plan meets it, one is chosen.
