# Notes

## Open questions about the spec
None.

## Rules that must always hold
1. No plot appears twice in a sample, and every possible sample is counted once, under its own
   estimate. No count is rounded.
2. Averaged over all of a plan's samples, the estimate equals the true volume exactly.
3. A plan that skips a forest type is refused.
4. The chosen plan and the suggested plan are accurate often enough, by an exact count of their own
   samples.
5. If any of the plans is accurate often enough, one is chosen, and none that is costs less.
6. No cheaper plan that meets `--at-least` has a standard error as small as the suggested plan's.
7. Each filled line of either file is its own row, or the file is refused. Each row of the plots
   counts once, under its own type, and a repeated plot is a mistake.
8. What's printed for a plan is true of its own samples: its counts, its extremes, the factors behind
   its estimates, and its cost, which is their average walking cost.
9. No plan is counted before it has passed the checks of size. One that fails them is never passed
   over, whether it's in the file or in the search: the run stops with no report and no choice.
10. A run that the memory limit lets through prints the same report, whatever the limit is.
11. A blank column never changes which type a number of plots belongs to.
12. A percentage takes the fewest whole plots that reach its share of a type, and the plan's report
    is the same as if that number had been written.

## Other rules that a user would notice

### The command line
- `--tolerance` and `--confidence` are required, and need their % sign. Only the tolerance may be
  over 100%. An option that's repeated takes its last value.
- `--at-least` takes just digits, of any length, and not 0. It's 1 by default, and is bad input
  without `--suggest`.
- In `--memory-limit`, `MB` and `GB` are in capitals. The limit is shown as it was typed.
- A percentage, here or in the plans, may have up to 5,000 digits.

### The files
- Names of plots, types, plans and columns ignore case, surrounding space and invisible characters.
  Any run of spaces between words counts as one. No two plots may share a name, even in different
  types, and no two plans. Letters that only look alike, such as a Latin and a Cyrillic a, differ.
- The plots' columns may come in any order, and other columns are ignored. Empty rows are skipped.
- A line break in a cell is an LF or a CR, even a lone one, and even in a heading or an ignored
  column. The mistake is on the first line that has a quote still open at its end, whether or not a
  later line closes it.
- Volumes and costs are 0 or more. A cost may have decimal places.
- The plans' first column is `plan`. A type with no column, an empty cell, a 0 or 0% is skipped. A
  column for a type that no plot has is a mistake in the file.
- A cell of the plans with a % in it must be a percentage from 0% to 100%, with no space before the
  sign. Anything else is a mistake on its line, even in a plan that would be refused. A cell without
  the sign is a whole number of plots, and a row may have both kinds.
- A column of the plans whose heading and cells are all blank is ignored, even before `plan`. A cell
  is blank if nothing in it can be seen. Something under a blank heading is a mistake, on the first
  line that has one.
- With `--suggest`, a plan whose name counts as `suggested` is a mistake on its line, even if it
  would be refused. A plans file that's given must still have a plan in it.

### The report
- An estimate that's off by exactly the tolerance is within it, and a plan that reaches exactly the
  confidence is accurate enough.
- Choices use exact values. Printed shares are rounded down, and printed costs and standard errors
  to the nearest hundredth.
- Bands have a width of 1, 2 or 5 times a power of ten.

### Sizes
- Estimates are counted as 63-bit multiples of 1/d, where d is the least common denominator of the
  factors that the types are scaled up by. A plan is too large if the forest's volume wouldn't fit
  with every plot 1 more than its type's largest.
- A plan is also too large if its forecast, rounded up to a whole MB, is over the memory limit. One
  that's exactly at the limit runs.
- The forecast is the same on every machine. It goes by the most totals that are held at once, either
  while one type is counted or once the types are combined into two halves. Each takes 120 bytes, and
  one more for each digit in the number of samples, or two more once combined. Every total between
  the lowest and the highest is taken to occur, unless there are too few samples or different volumes.
- With `--every-estimate`, each line of the listing is forecast as three more totals. In a search,
  that's only added for the final suggestion.
- Standard error has a line for each plan that's too large, in the file's order, and then one that
  says what helps. A plan's line has its forecast and the limit, unless it can't be counted exactly,
  and ends with its number from each type. A plan in the search is named `suggested`.
- Mistakes in the files are reported first, then the sizes of the file's plans, and then the search
  for a suggestion starts.

### The suggestion
- Of plans that are equal in exact cost and standard error, only the one that takes fewest from the
  first type, then from the second and so on, is efficient.
- The same plots, goal and `--at-least` always give the same suggestion, whatever the plans and the
  memory limit are.
