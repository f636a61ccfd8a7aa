# Notes

## Open questions about the spec
None.

## Rules that must always hold
1. No plot appears twice in a sample.
2. Every possible sample is counted once, under its own estimate. No count is rounded.
3. Averaged over all of a plan's samples, the estimate equals the true volume exactly.
4. A plan that skips a forest type is refused.
5. The chosen plan meets the requested accuracy.
6. No plan that meets it is cheaper than the chosen one, and if any plan meets it, one is chosen.
7. Each row of the plots counts once, under its own type, and a repeated plot is a mistake.
8. A plan's cost is the average walking cost of its samples.
9. Every count and extreme that's printed for a plan is that of its own samples.
10. No plan is ever chosen while another, which isn't refused, goes uncounted.
11. A run that the memory limit lets through prints the same report, whatever the limit is.
12. A blank column never changes which type a number of plots belongs to.
13. The suggested plan is accurate often enough, by an exact count of its own samples.
14. No cheaper plan that meets `--at-least` has a standard error as small as the suggested plan's.
15. Without `--suggest`, there's no search, and the report is on the file's plans alone.
16. No plan is counted, in the search or for the report, before it has passed the checks of size.
17. A percentage never takes less than its share of a type's plots, and takes the fewest whole plots
    that reach it.
18. A plan's report depends only on the numbers of plots that it takes, whether they're written as
    numbers or as percentages.
19. A line of either file is never swallowed by another: each filled line is its own row, or the file
    is refused.
20. The factors that a plan shows are the ones behind its estimates.

## Other rules that a user would notice
- A refused plan doesn't stop the run. The report says why it's refused, and the other plans are
  still compared.
- The tolerance is a percentage of the true volume.
- An estimate that's off by exactly the tolerance is within it, and a plan that reaches exactly the
  confidence is accurate enough.
- Of equally cheap plans, the one with more of its samples within tolerance is chosen, and then the
  one that's listed first.
- Choices use exact values. Printed shares are rounded down, and printed costs and standard errors
  to the nearest hundredth.
- `--tolerance` and `--confidence` are required, and need their % sign. Only the tolerance may be
  over 100%. An option that's repeated takes its last value.
- Names of plots, types, plans and columns ignore case, surrounding space and invisible characters.
  Any run of spaces between words counts as one. No two plots may share a name, even in different
  types, and no two plans. Letters that only look alike, such as a Latin and a Cyrillic a, differ.
- The plots' columns may come in any order, and other columns are ignored. Empty rows are skipped.
- A line break in a cell is an LF or a CR, even a lone one. The mistake is on the first line that has
  a quote still open at its end, whether or not a later line closes it.
- Volumes and costs are 0 or more. A cost may have decimal places.
- The plans' first column is `plan`. A type with no column, an empty cell, a 0 or 0% is skipped, so
  the plan is refused. A column for a type that no plot has is a mistake in the file.
- A cell of the plans with a % in it must be a percentage from 0% to 100%, with no space before the
  sign. Anything else is a mistake on its line, even in a plan that would be refused. Any percentage
  over 0% takes at least one plot. As with `--tolerance`, it may have up to 5,000 digits.
- A column of the plans whose heading and cells are all blank is ignored, even before `plan`. A cell
  is blank if nothing in it can be seen. Something under a blank heading is a mistake, on the first
  line that has one.
- Estimates are counted as 63-bit multiples of 1/d, where d is the least common denominator of the
  factors that the types are scaled up by. A plan is too large if the forest's volume wouldn't fit
  with every plot 1 more than its type's largest.
- A plan is also too large if its forecast, rounded up to a whole MB, is over the memory limit. One
  that's exactly at the limit runs. `MB` and `GB` are in capitals, and the limit is shown as typed.
- If any plan in the file is too large, nothing is counted or printed, since that plan could have
  been the cheapest. Standard error has a line for each, in the file's order, and then one that says
  what helps. The line for a plan that can't be counted exactly has no forecast and no limit, but
  ends with its number from each type like any other.
- Mistakes in the files are reported first, then the sizes of the file's plans, and then the search
  for a suggestion starts. A refused plan is never too large.
- More than 40 different estimates are grouped into bands, whose counts are exact, unless the user
  asks for every estimate. Bands have a width of 1, 2 or 5 times a power of ten, and there are at most 20.
- Of plans that are equal in exact cost and standard error, only the one that takes fewest from the
  first type, then from the second and so on, is efficient. The same plots, goal and `--at-least`
  always give the same suggestion, whatever the plans and the memory limit are.
- `--at-least` takes just digits, of any length, and not 0. It's bad input without `--suggest`.
- With `--suggest`, a plan whose name counts as `suggested` is a mistake on its line, even if it
  would be refused. A plans file that's given must still have a plan in it.
- A plan that's too large stops the search, and isn't passed over. Its line names `suggested`.
  `--every-estimate` is only forecast for the final suggestion.
