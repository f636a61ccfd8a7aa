Forest: 6 plots of 2 types, with a true volume of 200
Goal: within 5% of that (give or take 10) in at least 50% of samples

Plan more pine: pine 2 of 2, oak 1 of 4
  Scale up by           pine 1, oak 4
  Possible samples      4
  Too low               1 (25.00%)
  Within tolerance      2 (50.00%)
  Too high              1 (25.00%)
  Accurate enough       yes
  Average walking cost  12.00
  Lowest estimate       180
  Mean estimate         200
  Highest estimate      220
  Standard error        14.14

  Estimate  Samples   Share
  180             1  25.00%
  200             2  50.00%
  220             1  25.00%

Plan more oak: pine 1 of 2, oak 2 of 4
  Scale up by           pine 2, oak 2
  Possible samples      12
  Too low               2 (16.66%)
  Within tolerance      8 (66.66%)
  Too high              2 (16.66%)
  Accurate enough       yes
  Average walking cost  12.00
  Lowest estimate       180
  Mean estimate         200
  Highest estimate      220
  Standard error        12.91

  Estimate  Samples   Share
  180             2  16.66%
  190             2  16.66%
  200             4  33.33%
  210             2  16.66%
  220             2  16.66%

Cheapest plan that is accurate often enough: more oak
  It costs 12.00 on average, and 66.66% of its samples are within tolerance.
