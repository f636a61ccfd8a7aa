Forest: 7 plots of 2 types, with a true volume of 250
Goal: within 5% of that (give or take 12 1/2) in at least 75% of samples

Plan quick: pine 1 of 4, oak 1 of 3
  Scale up by           pine 4, oak 3
  Possible samples      12
  Too low               4 (33.33%)
  Within tolerance      3 (25.00%)
  Too high              5 (41.66%)
  Accurate enough       no
  Average walking cost  10.00
  Lowest estimate       190
  Mean estimate         250
  Highest estimate      301
  Standard error        31.97

  Estimate  Samples  Share
  190             1  8.33%
  206             1  8.33%
  222             1  8.33%
  235             1  8.33%
  238             1  8.33%
  251             1  8.33%
  253             1  8.33%
  267             1  8.33%
  269             1  8.33%
  283             1  8.33%
  285             1  8.33%
  301             1  8.33%

Plan pine only: pine 4 of 4, oak 0 of 3
  Refused: it skips the forest type oak.

Plan thorough: pine 3 of 4, oak 3 of 3
  Scale up by           pine 1 1/3, oak 1
  Possible samples      4
  Too low               0 (0.00%)
  Within tolerance      4 (100.00%)
  Too high              0 (0.00%)
  Accurate enough       yes
  Average walking cost  30.00
  Lowest estimate       242
  Mean estimate         250
  Highest estimate      258
  Standard error        5.96

  Estimate  Samples   Share
  242             1  25.00%
  247 1/3         1  25.00%
  252 2/3         1  25.00%
  258             1  25.00%

Plan suggested: pine 3 of 4, oak 3 of 3
  Scale up by           pine 1 1/3, oak 1
  Possible samples      4
  Too low               0 (0.00%)
  Within tolerance      4 (100.00%)
  Too high              0 (0.00%)
  Accurate enough       yes
  Average walking cost  30.00
  Lowest estimate       242
  Mean estimate         250
  Highest estimate      258
  Standard error        5.96

  Estimate  Samples   Share
  242             1  25.00%
  247 1/3         1  25.00%
  252 2/3         1  25.00%
  258             1  25.00%

Cheapest plan that is accurate often enough: thorough
  It costs 30.00 on average, and 100.00% of its samples are within tolerance.
