Forest: 7 plots of 2 types, with a true volume of 250
Goal: within 10% of that (give or take 25) in at least 90% of samples

Plan suggested: pine 3 of 4, oak 2 of 3
  Scale up by           pine 1 1/3, oak 1 1/2
  Possible samples      12
  Too low               0 (0.00%)
  Within tolerance      11 (91.66%)
  Too high              1 (8.33%)
  Accurate enough       yes
  Average walking cost  23.00
  Lowest estimate       228 1/2
  Mean estimate         250
  Highest estimate      276
  Standard error        14.53

  Estimate  Samples  Share
  228 1/2         1  8.33%
  233 5/6         1  8.33%
  237 1/2         1  8.33%
  239 1/6         1  8.33%
  242 5/6         1  8.33%
  244 1/2         1  8.33%
  248 1/6         1  8.33%
  253 1/2         1  8.33%
  260             1  8.33%
  265 1/3         1  8.33%
  270 2/3         1  8.33%
  276             1  8.33%

Cheapest plan that is accurate often enough: suggested
  It costs 23.00 on average, and 91.66% of its samples are within tolerance.
