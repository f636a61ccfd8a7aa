Forest: 7 plots of 2 types, with a true volume of 250
Goal: within 10% of that (give or take 25) in at least 90% of samples

Plan quick: pine 1 of 4, oak 1 of 3
  Scale up by           pine 4, oak 3
  Possible samples      12
  Too low               3 (25.00%)
  Within tolerance      6 (50.00%)
  Too high              3 (25.00%)
  Accurate enough       no
  Average walking cost  10.00
  Lowest estimate       190
  Mean estimate         250
  Highest estimate      301
  Standard error        31.97

  Estimate  Samples  Share
  190             1  8.33%
  206             1  8.33%
  222             1  8.33%
  235             1  8.33%
  238             1  8.33%
  251             1  8.33%
  253             1  8.33%
  267             1  8.33%
  269             1  8.33%
  283             1  8.33%
  285             1  8.33%
  301             1  8.33%

Plan balanced: pine 1 of 4, oak 2 of 3
  Scale up by           pine 4, oak 1 1/2
  Possible samples      12
  Too low               2 (16.66%)
  Within tolerance      8 (66.66%)
  Too high              2 (16.66%)
  Accurate enough       no
  Average walking cost  17.00
  Lowest estimate       212 1/2
  Mean estimate         250
  Highest estimate      292
  Standard error        22.26

  Estimate  Samples  Share
  212 1/2         1  8.33%
  221 1/2         1  8.33%
  228 1/2         1  8.33%
  237 1/2         1  8.33%
  244             1  8.33%
  244 1/2         1  8.33%
  253 1/2         1  8.33%
  260             1  8.33%
  260 1/2         1  8.33%
  269 1/2         1  8.33%
  276             1  8.33%
  292             1  8.33%

Plan careful: pine 3 of 4, oak 2 of 3
  Scale up by           pine 1 1/3, oak 1 1/2
  Possible samples      12
  Too low               0 (0.00%)
  Within tolerance      11 (91.66%)
  Too high              1 (8.33%)
  Accurate enough       yes
  Average walking cost  23.00
  Lowest estimate       228 1/2
  Mean estimate         250
  Highest estimate      276
  Standard error        14.53

  Estimate  Samples  Share
  228 1/2         1  8.33%
  233 5/6         1  8.33%
  237 1/2         1  8.33%
  239 1/6         1  8.33%
  242 5/6         1  8.33%
  244 1/2         1  8.33%
  248 1/6         1  8.33%
  253 1/2         1  8.33%
  260             1  8.33%
  265 1/3         1  8.33%
  270 2/3         1  8.33%
  276             1  8.33%

Plan pine only: pine 4 of 4, oak 0 of 3
  Refused: it skips the forest type oak.

Cheapest plan that is accurate often enough: careful
  It costs 23.00 on average, and 91.66% of its samples are within tolerance.
