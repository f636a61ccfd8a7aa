Forest: 11 plots of 4 types, with a true volume of 201
Goal: within 25% of that (give or take 50 1/4) in at least 90% of samples

Plan suggested: pine 1 of 3, fir 2 of 3, roadside 3 of 3, bog 1 of 2
  Scale up by           pine 3, fir 1 1/2, roadside 1, bog 2
  Possible samples      18
  Too low               0 (0.00%)
  Within tolerance      18 (100.00%)
  Too high              0 (0.00%)
  Accurate enough       yes
  Average walking cost  12.00
  Lowest estimate       156
  Mean estimate         201
  Highest estimate      246
  Standard error        27.39

  Estimate  Samples   Share
  156             2  11.11%
  171             2  11.11%
  186             4  22.22%
  201             2  11.11%
  216             4  22.22%
  231             2  11.11%
  246             2  11.11%

Cheapest plan that is accurate often enough: suggested
  It costs 12.00 on average, and 100.00% of its samples are within tolerance.
