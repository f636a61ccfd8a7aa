Forest: 3 plots of 1 type, with a true volume of 0
Goal: within 0% of that (give or take 0) in at least 100% of samples

Plan all: burn 3 of 3
  Scale up by           burn 1
  Possible samples      1
  Too low               0 (0.00%)
  Within tolerance      1 (100.00%)
  Too high              0 (0.00%)
  Accurate enough       yes
  Average walking cost  6.01
  Lowest estimate       0
  Mean estimate         0
  Highest estimate      0
  Standard error        0.00

  Estimate  Samples    Share
  0               1  100.00%

Plan one: burn 1 of 3
  Scale up by           burn 3
  Possible samples      3
  Too low               0 (0.00%)
  Within tolerance      3 (100.00%)
  Too high              0 (0.00%)
  Accurate enough       yes
  Average walking cost  2.00
  Lowest estimate       0
  Mean estimate         0
  Highest estimate      0
  Standard error        0.00

  Estimate  Samples    Share
  0               3  100.00%

Cheapest plan that is accurate often enough: one
  It costs 2.00 on average, and 100.00% of its samples are within tolerance.
