# Reviews

## 2027-01-07, at c34eae1
One bug, which is about time. No wrong number, wrong choice or panic was found.

### What was tried
- 8,000 random small forests, against a separate program that lists every sample. They had
  percentages, ties, zero costs, volumes up to 2^59, `--suggest`, `--at-least` and
  `--every-estimate`. About 400 with huge volumes were stopped as too large to count exactly, and
  all the other reports agreed. So did the 24 given cases.
- Odd files: 27 odd cells of the plans, a byte order mark, CR and CR LF, stray quotes, Latin-1, a
  file pasted in twice, a row of totals, a type called `plan`, the largest volumes, pipes and a full
  disk.
- About 45 large tracts, of up to 100,000 plots or 500 types, for time and memory.

### Bug: `--suggest` takes minutes on a few thousand plots, for a plan that takes under a second
**Input.** Six types of 500 plots:

    python3 -c "import random; r=random.Random(1); print('plot,type,volume,cost'); [print(f'{i}-{j},t{i},{r.randint(100,400)},{r.uniform(5,35):.2f}') for i in range(6) for j in range(500)]" > plots.csv
    tmp/rehearse plots.csv -t 10% -c 90% --suggest

**Right answer.** The plan 5, 6, 6, 5, 5, 5, within seconds. The search tries only that and
5, 5, 7, 5, 5, 5, and the command reports on both in 0.6 s if they're in a plans file. A dozen lines
of Python, in exact fractions, list every efficient plan that costs up to 1,000 in 0.7 s, and those
two cost 633. README.md gives 12 s to work out which plans to try for 2,700 plots, and this has 3,000.

**What it did.** It gave that plan after 7 minutes. A run that was stopped at 4.5 minutes had printed
nothing, even on standard error, so it looks hung. Other tracts from the same command, timed like
that one with up to four runs on four cores:

| Types | Plots in each | Whole run |
|-------|---------------|-----------|
| 10    | 100           | 28 s      |
| 10    | 200           | 158 s     |
| 3     | 2,000         | 385 s     |
| 6     | 500           | 415 s     |

### For the owner to decide
These are deliberate or already named as gaps, but could hurt a user.

1. **A rounded percentage isn't scaled up as the ticket says** (the open question in NOTES.md), and
   the report doesn't show the factor. On test/percent/eleven-pines.csv, the plan `10%,100%` with
   `-t 20% -c 90%` is chosen, with 54 of 55 samples within tolerance. A crew that then multiplies its
   pine by 10, as the ticket does, is within tolerance in none of the 55, and averages 1,011 for a
   true 594. Only the program's factor keeps SPEC.md's exact mean. Should the report print it?
2. **The same percentage of each type is seldom "the same share of each type".** With volumes from 100
   to 400, a 10% cruise of 100, 200, 300 and 400 plots takes 10 s, by README.md. One of 101, 203, 298
   and 401 plots is stopped at a forecast of 10.8GB, and is advised to take the same share of each
   type, which its user thinks it does. With a higher limit it took 14 minutes and 4.8 GB.
3. **Time has no forecast.** 10% of one type of 2,000 such plots passes the checks of size, and then
   takes 11 minutes.
4. **The forecast can be further out than README.md's "four times".** It was 207MB for 25 MB, with 15%
   of 83, 61 and 47 plots whose volumes are multiples of 10 but for one in each type. It was 2.6GB for
   394 MB, with 10% of 83, 61, 47 and 29 plots and one giant in each type. So a plan that fits may be
   stopped.
5. **`--suggest` can stop on one of README.md's own shapes of tract.** For 83, 61, 47 and 29 skewed
   plots, at 10% in 90% of samples, its first try was forecast at 5.0GB, so there was no report.
6. **Ditto marks can hide plots.** If two rows of a hand-typed file have a lone `"` in a last column
   of notes, CSV makes one cell of all that's between them. The plots after the first mark, up to and
   including the second, are left out with no warning but the report's count of plots.
