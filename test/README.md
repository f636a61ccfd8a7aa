# The tests' data

expected/ has the reports that tests compare with, in a folder for each subject. forests/ has the
files of plots, which the tests in src/ and the scripts here share.

| File              | Plots                                      | Volumes                            |
|-------------------|--------------------------------------------|------------------------------------|
| tract.csv         | 83 pine, 61 fir and 47 oak                 | 960 to 15,786                      |
| tract-in-20s.csv  | The same                                   | The same, rounded to units of 20   |
| tract-in-200s.csv | The same                                   | The same, rounded to units of 200  |
| eight-pines.csv   | 8 pine and 4 oak, which split in quarters  | Small                              |
| eleven-pines.csv  | 11 pine, of which 10% rounds up, and 4 oak | Small                              |
| uneven.csv        | 101 pine, 203 fir, 298 oak and 401 birch   | 100 to 400                         |
