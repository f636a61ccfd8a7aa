Forest: 10 plots of 3 types, with a true volume of 271
Goal: within 0% of that (give or take 0) in at least 100% of samples

Plan suggested: pine 4 of 4, bog 1 of 3, oak 3 of 3
  Scale up by           pine 1, bog 3, oak 1
  Possible samples      3
  Too low               0 (0.00%)
  Within tolerance      3 (100.00%)
  Too high              0 (0.00%)
  Accurate enough       yes
  Average walking cost  42.00
  Lowest estimate       271
  Mean estimate         271
  Highest estimate      271
  Standard error        0.00

  Estimate  Samples    Share
  271             3  100.00%

Cheapest plan that is accurate often enough: suggested
  It costs 42.00 on average, and 100.00% of its samples are within tolerance.
