# Time and memory, as measured

README.md gives the limits that a user needs to know, and NOTES.md has the forecast's rule. This page
has the measurements. Times vary a lot between machines, and have been up to four times as long.

## Counting a plan

Time and memory go by how many different totals there are, and not by how many samples. That depends
on the number of types, on the fractions that they're scaled up by, and on how widely the volumes
range. Each row is for one plan, and a run takes the sum of its plans' times. Even volumes are
between 100 and 400. Skewed ones average 250, and run from about 20 to 1,700.

| Plots in each type     | Plots taken         | Volumes | Time   | Memory | Forecast |
|------------------------|---------------------|---------|--------|--------|----------|
| 83, 61, 47             | 12, 9, 7            | skewed  | 1 s    | 340 MB | 518 MB   |
| 53, 47, 51, 49         | 7, 9, 11, 13        | even    | 5 s    | 430 MB | 920 MB   |
| 83, 61, 47, 29         | 12, 9, 7, 4         | even    | 1 s    | 280 MB | 321 MB   |
| 83, 61, 47, 29         | 12, 9, 7, 4         | skewed  | 2 s    | 570 MB | 710 MB   |
| 83, 61, 47, 29         | 25, 18, 14, 9       | skewed  | 10 s   | 970 MB | 1.9 GB   |
| 41, 52, 63, 37, 47     | 5, 7, 8, 6, 9       | even    | 4 s    | 420 MB | 718 MB   |
| 41, 52, 63, 37, 47, 71 | 7, 9, 11, 13, 8, 17 | even    | 8 min  | 8.5 GB | 20.6 GB  |

Those are the figures to expect of a real forest, whose types are unequal. More types or more
widely spread volumes take more, and the six types need a higher `--memory-limit`. It's far quicker
in the lucky cases where the types are the same size, or the plan takes exactly the same share of
each:

| Plots in each type     | Plots taken         | Volumes | Time  | Memory | Forecast |
|------------------------|---------------------|---------|-------|--------|----------|
| 50, 50, 50, 50         | 7, 9, 11, 13        | even    | 0.1 s | 15 MB  | 19 MB    |
| 84, 60, 48, 28         | 21, 15, 12, 7       | skewed  | 0.1 s | 15 MB  | 12 MB    |
| 100, 200, 300, 400     | 10, 20, 30, 40      | even    | 1 s   | 24 MB  | 69 MB    |

That holds with many types too. 20% of ten types of 60 plots, with volumes from 2,000 to 8,000, takes
3 s and 300 MB, for a forecast of 205 MB.

`slow/sizes.py tmp/rehearse` measures these two tables on your machine.

## Searching for a plan

The search guesses from a bell curve, and usually tries two to four plans. Where a few giant plots
make that a bad fit, it has tried up to 18. The suggestion is counted once more for the report, so
that only one plan is in memory at a time. These are whole runs, for 10% in 90% of samples, as
`slow/searches.py tmp/rehearse` measures them:

| Plots in each type           | Volumes | Suggested        | Plans tried | Time  |
|------------------------------|---------|------------------|-------------|-------|
| 83, 61, 47                   | even    | 11, 10, 8        | 2           | 0.6 s |
| 83, 61, 47                   | skewed  | 36, 31, 28       | 2           | 10 s  |
| 83, 61, 47, 29               | even    | 10, 9, 6, 5      | 2           | 2 s   |
| 500, 500, 500, 500, 500, 500 | even    | 5, 6, 5, 6, 4, 7 | 2           | 0.4 s |
| 2000, 2000, 2000             | even    | 11, 10, 11       | 2           | 3 s   |

Working out which plans to try takes under 0.1 s for each of those, since the efficient plans are
only listed as far as the search needs. A goal that needs nearly every plot takes longer: with a
tolerance of 0%, six types of 500 took 45 s and 300 MB. That step has no forecast, and its memory
grows with the square of the largest type's number of plots.
