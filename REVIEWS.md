# Reviews

## 2027-01-07, at c34eae1
One bug, which is about time. No wrong number, wrong choice or panic was found.

### What was tried
- 8,000 random small forests, against a separate program that lists every sample. They had
  percentages, ties, zero costs, volumes up to 2^59, `--suggest`, `--at-least` and
  `--every-estimate`. About 400 with huge volumes were stopped as too large to count exactly, and
  all the other reports agreed. So did the 24 given cases.
- Odd files: 27 odd cells of the plans, a byte order mark, CR and CR LF, stray quotes, Latin-1, a
  file pasted in twice, a row of totals, a type called `plan`, the largest volumes, pipes and a full
  disk.
- About 45 large tracts, of up to 100,000 plots or 500 types, for time and memory.

### Bug: `--suggest` takes minutes on a few thousand plots, for a plan that takes under a second
**Input.** Six types of 500 plots:

    python3 -c "import random; r=random.Random(1); print('plot,type,volume,cost'); [print(f'{i}-{j},t{i},{r.randint(100,400)},{r.uniform(5,35):.2f}') for i in range(6) for j in range(500)]" > plots.csv
    tmp/rehearse plots.csv -t 10% -c 90% --suggest

**Right answer.** The plan 5, 6, 6, 5, 5, 5, within seconds. The search tries only that and
5, 5, 7, 5, 5, 5, and the command reports on both in 0.6 s if they're in a plans file. A dozen lines
of Python, in exact fractions, list every efficient plan that costs up to 1,000 in 0.7 s, and those
two cost 633. README.md gives 12 s to work out which plans to try for 2,700 plots, and this has 3,000.

**What it did.** It gave that plan after 7 minutes. A run that was stopped at 4.5 minutes had printed
nothing, even on standard error, so it looks hung. Other tracts from the same command, timed like
that one with up to four runs on four cores:

| Types | Plots in each | Whole run |
|-------|---------------|-----------|
| 10    | 100           | 28 s      |
| 10    | 200           | 158 s     |
| 3     | 2,000         | 385 s     |
| 6     | 500           | 415 s     |

### For the owner to decide
These are deliberate or already named as gaps, but could hurt a user.

1. **A rounded percentage isn't scaled up as the ticket says** (the open question in NOTES.md), and
   the report doesn't show the factor. On test/percent/eleven-pines.csv, the plan `10%,100%` with
   `-t 20% -c 90%` is chosen, with 54 of 55 samples within tolerance. A crew that then multiplies its
   pine by 10, as the ticket does, is within tolerance in none of the 55, and averages 1,011 for a
   true 594. Only the program's factor keeps SPEC.md's exact mean. Should the report print it?
2. **The same percentage of each type is seldom "the same share of each type".** With volumes from 100
   to 400, a 10% cruise of 100, 200, 300 and 400 plots takes 10 s, by README.md. One of 101, 203, 298
   and 401 plots is stopped at a forecast of 10.8GB, and is advised to take the same share of each
   type, which its user thinks it does. With a higher limit it took 14 minutes and 4.8 GB.
3. **Time has no forecast.** 10% of one type of 2,000 such plots passes the checks of size, and then
   takes 11 minutes.
4. **The forecast can be further out than README.md's "four times".** It was 207MB for 25 MB, with 15%
   of 83, 61 and 47 plots whose volumes are multiples of 10 but for one in each type. It was 2.6GB for
   394 MB, with 10% of 83, 61, 47 and 29 plots and one giant in each type. So a plan that fits may be
   stopped.
5. **`--suggest` can stop on one of README.md's own shapes of tract.** For 83, 61, 47 and 29 skewed
   plots, at 10% in 90% of samples, its first try was forecast at 5.0GB, so there was no report.
6. **Ditto marks can hide plots.** If two rows of a hand-typed file have a lone `"` in a last column
   of notes, CSV makes one cell of all that's between them. The plots after the first mark, up to and
   including the second, are left out with no warning but the report's count of plots.

## 2027-01-07, second review, at 01c57f2
One more bug, also about time, but in counting a single plan. No wrong number, wrong choice or panic
was found. The code is the same as in the first review, so that one's bug is still open.

### What was tried
- 400 random forests that are mostly too large to list, with up to 15 types, against a separate
  exact count. In 279 the number of samples was over 2^48. One was stopped by the memory limit, and
  the rest agreed in each plan's summary, its bands or its listing, and the exit code.
- About 130 large tracts, for time, memory and the forecast: up to 200 types, volumes in the
  thousands, class midpoints, one giant plot, `--every-estimate`, and extreme goals with `--suggest`.
- About 60 odd files, with UTF-16, other separators, cells of several lines, names in other
  spellings or with control characters, odd costs, and 20,000 plans. Also the example's files cut
  short at every byte, about 25 odd command lines, a link, and closed outputs.

### Bug: a 20% cruise of 600 plots takes 9 minutes to count, where 8 seconds would do
**Input.** Ten types of 60 plots. The volumes are from 2,000 to 8,000, which is narrower than in the
first given case.

    python3 -c "import random; r=random.Random(1); print('plot,type,volume,cost'); [print(f'{i}-{j},t{i},{r.randint(2000,8000)},1') for i in range(10) for j in range(60)]" > plots.csv
    python3 -c "print('plan',*(f't{i}' for i in range(10)),sep=','); print('A'+',20%'*10)" > plans.csv
    tmp/rehearse plots.csv plans.csv -t 2% -c 90%

**Right answer.** 52.10% within tolerance, in seconds. The plan has only 563,278 different estimates,
and about 30 lines of plain Python count every one of them exactly in 8 s, by packing each type's
counts into one long number and multiplying those with `decimal`. The types are the same size and
the plan takes exactly the same share of each, so this is both of README.md's "lucky cases", whose
rows take 10 s at most. It's also what the program advises for a plan that's too large.

**What it did.** It passed the checks of size with a forecast of 205MB, printed the plan's heading,
and gave the same count as the script after 9 minutes. Each plan in a file takes its own time. These
are from the same commands, with up to four runs on four cores:

| Types | Plots in each | Volumes        | Share | The script | The command              |
|-------|---------------|----------------|-------|------------|--------------------------|
| 20    | 100           | 100 to 400     | 25%   | 6 s        | 133 s                    |
| 10    | 60            | 2,000 to 8,000 | 20%   | 8 s        | 533 s                    |
| 8     | 100           | 2,000 to 8,000 | 20%   | 17 s       | unfinished at 25 minutes |

### For the owner to decide
The first two are named as gaps, but are larger than README.md suggests.

1. **The suggestion can cost 40 times as much as another efficient plan that would do.** Take one
   type of 300 plots that each cost 1, with one volume of 6,000 and the rest from 200 to 300. With
   `-t 20% -c 90% --suggest`, the report names 80 plots as the "cheapest plan that is accurate often
   enough", at 91.48%. But 2 plots, which is efficient too, reach 93.88%. A team might well prefer
   the 80, since a sample of 2 that has the giant is over 11 times too high. But it isn't offered the
   choice, and with a giant of 9,000 it's told to take 3.
2. **With many types, a run can take seven times its memory limit.** README.md's worst trial had a
   forecast of about half. 25% of 30 types of 400 plots, with volumes from 0 to 10, is forecast at
   145MB. It ran under `--memory-limit 150MB`, and took 1,035 MB. 25% of 20 types of 100, from the
   table above, was forecast at 121MB and took 439 MB. So coarser units and equal shares, which the
   program advises, don't make the limit safe.
3. **Type codes that differ only in case are merged**, as NOTES.md says. Plots of `Pl` and `PL` become
   one type, and a plan with just a `Pl` column isn't refused. Only the report's counts show it.
