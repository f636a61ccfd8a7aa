# Notes

## Open questions about the spec
- **What does a plan cost?** Costs belong to plots, and a plan doesn't say which plots will be drawn.
  A plan's cost is taken to be the average, over all its samples, of the sum of the plots' walking
  costs. A team with a hard budget might want the dearest sample instead.
- **How much of an "exact spread" should be printed?** A real plan can have hundreds of millions of
  different estimates. Up to 40 are listed one by one. More are grouped into bands, whose counts are
  still exact, unless the user asks for every estimate.
- **Does a refused plan stop the run?** It's taken not to. The report says why the plan is refused,
  and the other plans are still compared.
- **What is the tolerance measured in?** It's taken to be a percentage of the true volume.
- **How large a forest must it handle, and what should happen beyond that?** The spec gives no size.
  The command tries every plan with no limit and no warning, and a plan that exhausts memory ends the
  run with nothing chosen. Three types of 83, 61 and 47 plots take a second with volumes in the
  hundreds, but minutes and gigabytes with volumes in the thousands. It could instead warn from its
  estimate of the tallies' sizes, or stop at a limit that the user sets.

## Rules that must always hold
1. No plot appears twice in a sample.
2. Every possible sample is counted once, under its own estimate. No count is rounded.
3. Averaged over all of a plan's samples, the estimate equals the true volume exactly.
4. A plan that skips a forest type is refused.
5. The chosen plan meets the requested accuracy.
6. No plan that meets it is cheaper than the chosen one, and if any plan meets it, one is chosen.
7. Each row of the plots counts once, under its own type, and a repeated plot is a mistake.
8. A plan's cost is the average walking cost of its samples.
9. Every count and extreme that's printed for a plan is that of its own samples.

## Other rules that a user would notice
- An estimate that's off by exactly the tolerance is within it, and a plan that reaches exactly the
  confidence is accurate enough.
- Of equally cheap plans, the one with more of its samples within tolerance is chosen, and then the
  one that's listed first.
- Choices use exact values. Printed shares are rounded down, and printed costs and standard errors
  to the nearest hundredth.
- `--tolerance` and `--confidence` are required, and need their % sign. Only the tolerance may be
  over 100%.
- Names of plots, types, plans and columns ignore case, surrounding space and invisible characters.
  Any run of spaces between words counts as one. No two plots may share a name, even in different
  types, and no two plans. Letters that only look alike, such as a Latin and a Cyrillic a, differ.
- The plots' columns may come in any order, and other columns are ignored. Empty rows are skipped.
- Volumes and costs are 0 or more. A cost may have decimal places.
- The plans' first column is `plan`. A type with no column, an empty cell or a 0 is skipped, so the
  plan is refused. A column for a type that no plot has is a mistake in the file.
- Estimates are counted as 63-bit multiples of 1/d, where d is the least common denominator of the
  factors that the types are scaled up by. A plan is too large if the forest's volume wouldn't fit
  with every plot 1 more than its type's largest. The run then stops with exit code 2 and chooses
  nothing, since that plan could have been the cheapest.
- Bands have a width of 1, 2 or 5 times a power of ten, and there are at most 20.
