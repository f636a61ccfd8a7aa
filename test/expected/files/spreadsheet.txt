Forest: 5 plots of 2 types, with a true volume of 179
Goal: within 10% of that (give or take 17 9/10) in at least 50% of samples

Plan A: Pl 2 of 3, Sw 1 of 2
  Scale up by           Pl 1 1/2, Sw 2
  Possible samples      6
  Too low               1 (16.66%)
  Within tolerance      3 (50.00%)
  Too high              2 (33.33%)
  Accurate enough       yes
  Average walking cost  10.58
  Lowest estimate       146
  Mean estimate         179
  Highest estimate      206
  Standard error        19.82

  Estimate  Samples   Share
  146             1  16.66%
  170             1  16.66%
  176             2  33.33%
  200             1  16.66%
  206             1  16.66%

Cheapest plan that is accurate often enough: A
  It costs 10.58 on average, and 50.00% of its samples are within tolerance.
