# Timber Plot Sampling Rehearsal

A timber survey team normally measures a few plots and scales up. Too few plots give a poor estimate
of the volume, and too many waste days of walking. This command helps a team decide how many to take
from each forest type.

You give it one tract where every plot was measured, some plans to try, and how accurate you need to
be. For each plan, it works out exactly how many of the possible samples would have come close enough
to the tract's true volume. Then it names the cheapest of the plans that do so often enough. It can
also suggest a plan. The figures are for that tract, so they're a guide to forests that are like it.

## Comparing plans

Build the command, and try it on the example:

    stet build -o tmp/rehearse
    tmp/rehearse examples/plots.csv examples/plans.csv --tolerance 10% --confidence 90%

That asks for an estimate within 10% of the true volume in at least 90% of samples. It prints
[examples/report.txt](examples/report.txt), which has a part for each plan. One of them begins:

    Plan careful: pine 3 of 4, oak 2 of 3
      Scale up by           pine 1 1/3, oak 1 1/2
      Possible samples      12
      Too low               0 (0.00%)
      Within tolerance      11 (91.66%)
      Too high              1 (8.33%)
      Accurate enough       yes
      Average walking cost  23.00

The report ends with the choice:

    Cheapest plan that is accurate often enough: careful
      It costs 23.00 on average, and 91.66% of its samples are within tolerance.

To get an estimate, multiply the volume that's sampled in each type by its "Scale up by" factor, and
add the results. **A plan's figures only hold for a survey that uses those factors.** Each part also
lists the plan's estimates. If there are more than 40 different ones, they're grouped into bands,
unless you pass `--every-estimate`.

## Writing the files

Both files are CSV. The plots have a name, a forest type, a whole-number volume and a walking cost.
The plans say how many plots to take from each type.

    plot,type,volume,cost          plan,pine,oak
    P1,pine,40,2                   quick,1,1
    O1,oak,10,5                    careful,3,2

- A plan is refused if it skips a type, or wants more plots than a type has. The report says why, and
  the other plans are still compared.
- A plan may give a percentage of a type's plots, such as `50%`, which is rounded up to a whole plot.
  The factor goes by the plots that are really taken. So 50% of three oaks is two, and they're scaled
  up by 1 1/2 and not by 2.
- **Types whose names differ only in case, such as `Pl` and `PL`, are one type.** There's no warning,
  so rename one of them if they're different.
- Each row has to be on one line, so a cell with a line break in it is a mistake. A ditto mark (a lone
  `"`) would open such a cell, so write it as `""""`.

[NOTES.md](NOTES.md) has the finer rules.

## Asking for a suggestion

    tmp/rehearse examples/plots.csv --tolerance 10% --confidence 90% --suggest

This searches for a plan, and prints a line on standard error for each one that it tries. It reports
what it finds as a plan named `suggested`. If you give a plans file too, the suggestion competes with
your plans as their last row. With `--at-least N`, the suggestion takes at least N plots from each
type, or all of a type that has fewer. That doesn't apply to your own plans.

The search only looks at *efficient* plans. A plan is efficient unless another costs less with no
larger standard error, or has a smaller standard error at no higher cost. With those plans in order of
cost, the search suggests one that's accurate often enough while the one just before it isn't.

## Limits

**A suggestion can be far from the cheapest plan.** The share of samples within tolerance doesn't
always rise with the cost, or go by the standard error. One tract had 300 plots of equal cost, with
one volume of 6,000 and the rest from 200 to 300. For 20% in 90% of samples, the command suggested 80
plots, where 2 would do. So try some cheap plans of your own beside it.

**A plan can be too large to count.** Before it counts a plan, the command forecasts the memory that
it will need. The limit is 4GB, and `--memory-limit` sets another, such as `500MB` or `16GB`, where
1GB is 1000MB. If any plan is over the limit, or has estimates that are too large to count exactly,
the command names it and prints no report. It helps to give volumes in coarser units, or to take
exactly the same share of each type.

**`--suggest` can stop as too large on an ordinary tract.** It did for four types of 83, 61, 47 and 29
plots with skewed volumes, for 10% in 90% of samples.

**The forecast is a guess.** It can be nearly nine times the real memory, so a plan that would fit may
be stopped. It was 201MB for a run of 23 MB, with 15% of 83, 61 and 47 plots whose volumes are
multiples of 10 but for one in each type. With six or more large types, it has been as little as half
the real memory, so a run can still run out.

**Time has no forecast.** Many plans take seconds, but 10% of one type of 2,000 plots, with volumes
from 100 to 400, passed the checks and was unfinished after five minutes. [SIZES.md](SIZES.md) gives
the time and memory for tracts of various shapes.

## Exit codes

| Exit code | Meaning                                                                    |
|-----------|----------------------------------------------------------------------------|
| 0         | A plan is chosen.                                                          |
| 1         | No plan is accurate often enough.                                          |
| 2         | The input is bad, or a plan is too large. No report is printed.            |
| 3         | The output couldn't be written.                                            |
| 101       | A check inside the program failed, or `--help` couldn't be written.        |
| 102       | Memory ran out. Any report stops at that plan's heading, and chooses none. |

The system may instead kill a run that takes too much memory, which a shell shows as 137.

## What's proved

The proofs start from the files' cells and the options' values, and end at the exact numbers behind
the report. They hold for every forest and plan, whenever the files are accepted and the count
finishes. They rely on what Stet's libraries claim, such as for big numbers.

**Reading**
- Each row of the plots counts once, under its own type, with the volume and the cost that are written
  in it. A file that repeats a plot's name is never accepted.
- Each row of the plans gives one plan, with a name of its own, which takes what's written under each
  type's name. A percentage takes the fewest whole plots that reach it.
- A number that's accepted, in a file or an option, has the value that was typed.
- A plans file is never accepted with something under a blank heading, with a percentage over 100%, or
  with a plan named `suggested` when `--suggest` is given.

**Each plan**
- It's refused just when it skips a type, or wants more plots than a type has, and the reason is true.
- No plot appears twice in a sample, and every possible sample is counted once, under its own
  unrounded estimate. The factors are the ones behind those estimates.
- The mean of its estimates is exactly the true volume, and its cost is the average walking cost of
  its samples.
- The counts of too low, within tolerance and too high are exact. So are the lowest and the highest
  estimate, the variance, and the count for each estimate or band. There are at most 20 bands, and
  they hold every sample.

**The choice**
- Every plan that isn't refused competes. If any is accurate often enough, by a count of its own
  samples, the cheapest of those is chosen. Of equally cheap ones it's the most accurate, and then the
  first.
- Once the report is written, the exit code is 0 if a plan is chosen, and 1 if none is.

**The suggestion**
- It meets `--at-least`, and is accurate often enough by a count of its own samples.
- It's efficient among the plans that meet `--at-least`, and the efficient plan just before it, if
  there is one, isn't accurate often enough. Plans with the same cost and standard error count as
  one.

**Sizes**
- Nothing is counted until every plan in the file is refused or has passed the checks of size. The
  search only counts a plan that has passed them, and it stops if one fails.
- A run is only stopped as too large if some plan fails those checks, which a refused plan never does.

## What's checked at run time

Arithmetic overflow and indexes are checked where they aren't proved safe. The library's greatest
common divisor isn't proved, so the program checks that a fraction keeps its value each time that
it's reduced or put over a common denominator. It also checks that the search ends with a suggestion,
and that no type costs less for taking more than its fewest plots. A check that fails ends the run
with 101.

## What's only tested

- Tests cover splitting the files into rows and cells, splitting the command line into options, and
  which spellings count as the same name or as blank.
- They check that good input is accepted, how mistakes and refusals are worded, and the exit codes 2
  and 3.
- They cover printing the report: that each plan appears with its own numbers and verdict, the layout,
  the shares, the rounding, the square root that gives the standard error, and the choice of bands.
- They check how good the forecast is, which plans are too large to count exactly, the lines that name
  those plans, and that the limit makes no difference to a report that's printed.
- They check which of two equal plans is efficient, how few plans the search tries and what it prints
  for them, and how long searches and counts take.

On small forests, the tests compare the whole printed report with one that's worked out from a list
of every sample. They check large forests against formulas and a plain count, and suggestions
against a comparison of every plan. Running out of memory was only tried by hand.
