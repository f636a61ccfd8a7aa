# Timber Plot Sampling Rehearsal

Given a forest where every plot was measured, this command tries out plans for how many plots to
sample from each forest type. It counts all of a plan's possible samples by their totals, without
listing them, and prints the exact spread of their estimates. Then it names the cheapest plan that's
accurate often enough. It can also suggest a plan.

## Running it

    stet build -o tmp/rehearse
    tmp/rehearse examples/plots.csv examples/plans.csv --tolerance 10% --confidence 90%

That asks for an estimate within 10% of the true volume in at least 90% of samples. It prints
[examples/report.txt](examples/report.txt), which ends:

    Cheapest plan that is accurate often enough: careful
      It costs 23.00 on average, and 91.66% of its samples are within tolerance.

Both files are CSV. The plots have a name, a forest type, a whole-number volume and a walking cost.
The plans say how many plots to take from each type, and their blank columns are ignored.

    plot,type,volume,cost          plan,pine,oak
    P1,pine,40,2                   quick,1,1
    O1,oak,10,5                    careful,3,2

**Each row has to be on one line.** A cell with a line break in it is a mistake, even in a heading or
an ignored column, since it can't be told from two ditto marks (a lone `"`) with plots between them.
Quotes that close on their own line are fine, so write a ditto mark as `""""`.

A sample's estimate is each type's sampled volume, times (plots in the type / plots taken), added
over the types. Each plan's first row gives those factors exactly, and its figures only hold for a
survey that multiplies by them:

    Plan careful: pine 3 of 4, oak 2 of 3
      Scale up by           pine 1 1/3, oak 1 1/2

A plan's cost is the average walking cost of its samples. Up to 40 different estimates are listed,
as exact fractions. More are grouped into bands, unless you pass `--every-estimate`.

| Exit code | Meaning                                                                   |
|-----------|---------------------------------------------------------------------------|
| 0         | A plan is chosen.                                                         |
| 1         | No plan is accurate often enough.                                         |
| 2         | The input is bad, or a plan is too large. No report is printed.           |
| 3         | The output couldn't be written.                                           |
| 101       | A check inside the program failed, or `--help` couldn't be written.       |
| 102       | Memory ran out. Any report stops at that plan's heading, and chooses none. |

The system may instead kill a run that takes too much memory, which a shell shows as 137.

## Plans in percentages

A cell of the plans may be a percentage of its type's plots, from `0%` to `100%`, and a row may mix
percentages and numbers. The share is worked out exactly, and then rounded up to a whole plot. With
the example's plots, these plans get the headings on the right:

    plan,pine,oak
    half,50%,50%                   Plan half: pine 2 of 4, oak 2 of 3
    mixed,62.5%,1                  Plan mixed: pine 3 of 4, oak 1 of 3

`0%` skips the type, so the plan is refused. A number without the sign is a number of plots, so
`0.25` is a mistake.

**A type is scaled up by the share that's really taken.** That's 100 over the percentage, unless the
plots were rounded up. So `half` multiplies its pine by 2, but its oak by 3/2, since it measures two
of the three plots. Doubling those would make the oak a third too high on average.

## Suggesting a plan

`--suggest` searches for a plan, and reports it as if it were the last row of the plans, named
`suggested`. So it competes in the choice, and a plan of yours wins a full tie. None of yours may
have that name, and the plans file may be left out. Standard error gets a line for each plan that
the search counts, and the report follows:

    $ tmp/rehearse examples/plots.csv --tolerance 10% --confidence 90% --suggest
    rehearse: tried pine 3 of 4, oak 2 of 3: cost 23.00, 91.66% within tolerance
    rehearse: tried pine 2 of 4, oak 2 of 3: cost 20.00, 83.33% within tolerance
    ...
    Cheapest plan that is accurate often enough: suggested
      It costs 23.00 on average, and 91.66% of its samples are within tolerance.

With `--at-least N`, the suggestion takes at least N plots from each type, or all of a type that has
fewer. N is 1 by default, and doesn't apply to the plans in the file.

A plan is *efficient* unless another costs less with no larger standard error, or has a smaller
standard error at no higher cost. With the efficient plans in order of cost, the suggestion is one
that's accurate often enough, while the one just before it isn't.

**It may not be the cheapest plan that would do.** A plan that isn't efficient can be cheaper and
still be accurate enough, since the share within tolerance doesn't go by the standard error alone.
For the same reason several efficient plans may fit, and the search stops at the first that it finds.

Each plan that's tried must first pass the checks of size below, and the listing of
`--every-estimate` is added only for the final suggestion. One that's too large stops the run:

    rehearse: plan "suggested": it's forecast to need 1.1GB, and the limit is 20MB (it takes pine 20 of 83, fir 11 of 61, oak 13 of 47)

The search guesses from a bell curve, and usually tries two to four plans. Where a few giant plots
make that a bad fit, it has tried up to 18. The suggestion is counted once more for the report, so
that only one plan is in memory at a time. These are whole runs, for 10% in 90% of samples, as
`slow/searches.py tmp/rehearse` measures them:

| Plots in each type           | Volumes | Suggested        | Plans tried | Time  |
|------------------------------|---------|------------------|-------------|-------|
| 83, 61, 47                   | even    | 11, 10, 8        | 2           | 0.6 s |
| 83, 61, 47                   | skewed  | 36, 31, 28       | 2           | 10 s  |
| 83, 61, 47, 29               | even    | 10, 9, 6, 5      | 2           | 2 s   |
| 500, 500, 500, 500, 500, 500 | even    | 5, 6, 5, 6, 4, 7 | 2           | 0.4 s |
| 2000, 2000, 2000             | even    | 11, 10, 11       | 2           | 3 s   |

Working out which plans to try takes under 0.1 s for each of those, since the efficient plans are
only listed as far as the search needs. A goal that needs nearly every plot takes longer: with a
tolerance of 0%, six types of 500 took 45 s and 300 MB. That step has no forecast, and its memory
grows with the square of the largest type's number of plots.

## How large a forest it can take

Before it counts or prints anything, the command forecasts the memory of each plan in the file. The
limit is 4GB, and `--memory-limit` sets another, such as `500MB` or `16GB`, where 1GB is 1000MB. If
any plan is over it, or has estimates that are too large to count exactly, the command names each
one, with its number of plots from each type, and exits with 2. This is a plan of 10% of each:

    rehearse: plan "cruise": it's forecast to need 10.9GB, and the limit is 4GB (it takes pine 11 of 101, fir 21 of 203, oak 30 of 298, birch 41 of 401)
    rehearse: what helps: volumes in coarser units, the same share of each type after rounding to whole plots, or a higher --memory-limit

**The rule** goes by the most totals that are held at once, which is either while one type is
counted, or once the types are combined into two halves. Each takes 120 bytes, and one more for each
digit in the number of samples, or two more once combined. With `--every-estimate`, each line of the
listing counts as three more totals. Every total that could lie between the lowest and the highest
is taken to occur, unless there are too few samples or different volumes for that.

The forecast is the same on every machine, but it's a guess, so a run can still end with 102. In
trials it was from about half the measured memory, with six or more large types, to four times it,
with a few plots of widely spread volumes.

Time and memory go by how many different totals there are, and not by how many samples. That depends
on the number of types, on the fractions that they're scaled up by, and on how widely the volumes
range. Each row is for one plan, and a run takes the sum of its plans' times. Even volumes are
between 100 and 400. Skewed ones average 250, and run from about 20 to 1,700.

| Plots in each type     | Plots taken         | Volumes | Time   | Memory | Forecast |
|------------------------|---------------------|---------|--------|--------|----------|
| 83, 61, 47             | 12, 9, 7            | skewed  | 1 s    | 340 MB | 518 MB   |
| 53, 47, 51, 49         | 7, 9, 11, 13        | even    | 5 s    | 430 MB | 920 MB   |
| 83, 61, 47, 29         | 12, 9, 7, 4         | even    | 1 s    | 280 MB | 321 MB   |
| 83, 61, 47, 29         | 12, 9, 7, 4         | skewed  | 2 s    | 570 MB | 710 MB   |
| 83, 61, 47, 29         | 25, 18, 14, 9       | skewed  | 10 s   | 970 MB | 1.9 GB   |
| 41, 52, 63, 37, 47     | 5, 7, 8, 6, 9       | even    | 4 s    | 420 MB | 718 MB   |
| 41, 52, 63, 37, 47, 71 | 7, 9, 11, 13, 8, 17 | even    | 8 min  | 8.5 GB | 20.6 GB  |

Those are the figures to expect of a real forest, whose types are unequal. More types or more
widely spread volumes take more, and the six types need a higher `--memory-limit`. It's far quicker
in the lucky cases where the types are the same size, or the plan takes exactly the same share of
each:

| Plots in each type     | Plots taken         | Volumes | Time  | Memory | Forecast |
|------------------------|---------------------|---------|-------|--------|----------|
| 50, 50, 50, 50         | 7, 9, 11, 13        | even    | 0.1 s | 15 MB  | 19 MB    |
| 84, 60, 48, 28         | 21, 15, 12, 7       | skewed  | 0.1 s | 15 MB  | 12 MB    |
| 100, 200, 300, 400     | 10, 20, 30, 40      | even    | 1 s   | 24 MB  | 69 MB    |

That holds with many types too. 20% of ten types of 60 plots, with volumes from 2,000 to 8,000, takes
3 s and 300 MB, for a forecast of 205 MB.

Volumes in coarser units help too. `slow/sizes.py tmp/rehearse` measures these rows on your machine.
Times vary a lot between machines, and have been up to four times as long.

## What's proved

The proofs start from the files' cells and the options' values as they're typed, and end at the
exact numbers that are worked out. Printing those is only tested. The proofs hold for every forest
and plan, whenever the files are accepted and the count finishes.

**Reading**
- Each row of the plots counts exactly once, under its own type, with the volume and the cost that
  are written in it. A file that repeats a plot's name is never accepted.
- Each row of the plans gives one plan, with a name of its own, which takes from each type what's
  written under that type's name, whatever blank columns there are. Plans with something under a
  blank heading are never accepted.
- A percentage in the plans takes at least that share of its type's plots, and the fewest whole plots
  that reach it. One that's over 100% is never accepted.
- A volume, a cost, a number of plots or a percentage that isn't a plain number is never accepted,
  except that an empty number of plots is 0. A percentage is a hundredth of the number that's typed.
- A memory limit that's accepted is a whole number of MB or GB, 1 or more, and has that value.
- An `--at-least` that's accepted is a whole number, 1 or more, and has that value.
- With `--suggest`, a plans file that has a plan named `suggested` is never accepted.

**Sizes**
- No report is begun unless each of its plans is refused, or can be counted exactly and has a
  forecast within the limit. Nothing is counted until that's known of every plan in the file.
- The search only counts a plan that passes those checks, and it stops if one of them fails.
- A run is only stopped as too large if a plan in the file, or one that the search tries, fails those
  checks. A refused plan never fails them.

**Each plan**

These hold when each type is scaled up by (plots in the type / plots taken), even in a plan that's
written in percentages. If a percentage was rounded up, they don't hold for a survey that scales up
by 100 over that percentage.

- It's refused just when it skips a type, or wants more plots than a type has. The reason is true of
  the type that it names.
- No plot appears twice in a sample, and every possible sample is counted once, under its own
  unrounded estimate.
- Each type's factor is its plots over the plots taken, and is the one behind the estimates.
- The mean of its estimates is exactly the true volume.
- Its cost is the average walking cost of its samples.
- The counts of too low, within tolerance and too high are exact, and add up to all its samples.
- The lowest and the highest estimate are those of real samples, and no sample is beyond them.
- A list of estimates has one row for each estimate that occurs, in rising order, with its exact
  count.
- There are at most 20 bands, of one width and with no gaps. Each has the exact count of the samples
  in it, and together they hold every sample.
- The variance, whose square root is the standard error, is exact.

**The suggestion**
- It meets `--at-least`, and is accurate often enough by a count of its own samples.
- It's efficient among all the plans that meet `--at-least`. So no cheaper one of those has a
  standard error as small, though one may still be accurate often enough.
- Of all those efficient plans in order of cost, the one just before the suggestion isn't accurate
  often enough. Plans with the same cost and standard error count as one.

**The choice**
- The plans that are compared are the file's, and then the suggestion if `--suggest` is given. Each
  one that isn't refused competes, with its own cost and share of samples within tolerance.
- The plan that's named is one of them, and is accurate often enough by a count of its own samples.
- If any of them is accurate often enough, the cheapest of those is named. Of equally cheap ones it's
  the most accurate, and then the first.
- Once the report is written, the exit code is 0 if a plan is named, and 1 if none is.

The proofs rely on what Stet's libraries claim, such as for big numbers.

## What's checked at run time

Arithmetic overflow and indexes are checked, where they aren't proved safe. The library's greatest
common divisor isn't proved, so each time that a fraction is reduced, as in adding up a cost or a
variance, or is put over a common denominator, the program checks that its value is kept. It also
checks that the search ends with a suggestion, and that no type costs less for taking more than its
fewest plots. A check that fails ends the run with 101.

## What's only tested

- Splitting the files into rows and cells, so that no line is swallowed by another, and the command
  line into its options.
- Which spellings count as the same name, or as blank.
- That good files, percentages and limits are accepted, and the wording of mistakes and refusals.
- How good the forecast is, and which plans are too large to count exactly.
- The lines that name the plans that are too large, and the exit codes 2 and 3.
- That the limit makes no difference to a report that's printed.
- Which of two equal plans is efficient, how few plans the search tries and how long it takes, and
  its lines on standard error.
- Whether a spread is listed or banded, and how wide its bands are.
- Printing the report: that each plan appears with its own numbers, their labels and layout, the
  rounding, and the square root. That includes the report's first two lines, each row's share, and
  each plan's "yes" or "no".
- That the order of the types makes little difference to the time.

On small forests, the tests compare the whole printed report with one that's worked out from a list
of every sample. They check large forests against formulas and a plain count, and suggestions
against a comparison of every plan. Running out of memory was only tried by hand.
