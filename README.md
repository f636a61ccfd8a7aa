# Timber Plot Sampling Rehearsal

Given a forest where every plot was measured, this command tries out plans for how many plots to
sample from each forest type. It counts all of a plan's possible samples by their totals, without
listing them, and prints the exact spread of their estimates. Then it names the cheapest plan that's
accurate often enough.

## Running it

    stet build -o tmp/rehearse
    tmp/rehearse examples/plots.csv examples/plans.csv --tolerance 10% --confidence 90%

That asks for an estimate within 10% of the true volume in at least 90% of samples. It prints
[examples/report.txt](examples/report.txt), which ends:

    Cheapest plan that is accurate often enough: careful
      It costs 23.00 on average, and 91.66% of its samples are within tolerance.

Both files are CSV. The plots have a name, a forest type, a whole-number volume and a walking cost.
The plans say how many plots to take from each type.

    plot,type,volume,cost          plan,pine,oak
    P1,pine,40,2                   quick,1,1
    O1,oak,10,5                    careful,3,2

A sample's estimate is each type's sampled volume, times (plots in the type / plots taken), added
over the types. A plan's cost is the average walking cost of its samples. Up to 40 different
estimates are listed, as exact fractions. More are grouped into bands, unless you pass
`--every-estimate`.

The exit code is 0 if a plan is chosen, 1 if none is accurate enough, 2 for bad input, and 3 if the
output couldn't be written.

## How large a forest it can take

Time and memory go by how many different totals there are, and not by how many samples. These are
for one plan, with volumes between 100 and 400:

| Plots | Types | Plots taken                        | Time  | Memory |
|-------|-------|------------------------------------|-------|--------|
| 200   | 4     | 7, 9, 11 and 13                    | 0.1 s | 13 MB  |
| 1,000 | 4     | a tenth of each type               | 5 s   | 22 MB  |
| 240   | 5     | 5, 7, 8, 6 and 9                   | 8 s   | 380 MB |
| 311   | 6     | 7, 9, 11, 13, 8 and 17             | 15 s  | 1.3 GB |

Each further type that's scaled up by an awkward fraction, such as 50/13, multiplies the work, and
enough of them will exhaust memory. Volumes in coarser units help, and so does taking a simple share
of each type. `--every-estimate` needs about 350 bytes for each line that it prints.

## What's proved

For every forest and plan, whenever the count finishes:
- No plot appears twice in a sample, and every possible sample is counted once, under its own
  unrounded estimate.
- The mean of a plan's estimates is exactly the true volume.
- A plan is refused just when it skips a type, or wants more plots than a type has.
- The share of a plan's samples that are within tolerance is exact.
- Given the plans' costs and shares, the chosen plan meets the requested accuracy, no plan that
  meets it costs less, and one is chosen if any meets it.

## What's only tested

Reading the files and percentages (which includes refusing a plot that's entered twice), passing
each plan's results to the choice, and printing. So are the average cost, the way ties are broken,
the counts of too low and too high, the extremes, the standard error, and the table of estimates or
bands. The tests compare the numbers with a list of every sample on small forests, and check large
ones against formulas and a plain count. Arithmetic overflow is checked at run time.
