Forest: 8 plots of 2 types, with a true volume of 323
Goal: within 10% of that (give or take 32 3/10) in at least 75% of samples

Plan mine: pine 2 of 4, oak 3 of 4
  Scale up by           pine 2, oak 1 1/3
  Possible samples      24
  Too low               3 (12.50%)
  Within tolerance      18 (75.00%)
  Too high              3 (12.50%)
  Accurate enough       yes
  Average walking cost  13.00
  Lowest estimate       262 2/3
  Mean estimate         323
  Highest estimate      388
  Standard error        29.05

  Estimate  Samples  Share
  262 2/3         1  4.16%
  273 1/3         1  4.16%
  280             1  4.16%
  300             1  4.16%
  300 2/3         1  4.16%
  304 2/3         1  4.16%
  308 2/3         1  4.16%
  311 1/3         1  4.16%
  312 2/3         1  4.16%
  315 1/3         1  4.16%
  318             1  4.16%
  319 1/3         1  4.16%
  322             1  4.16%
  323 1/3         1  4.16%
  326             1  4.16%
  330             1  4.16%
  338             1  4.16%
  342             1  4.16%
  346             1  4.16%
  350             1  4.16%
  350 2/3         1  4.16%
  361 1/3         1  4.16%
  368             1  4.16%
  388             1  4.16%

Plan suggested: pine 3 of 4, oak 3 of 4
  Scale up by           pine 1 1/3, oak 1 1/3
  Possible samples      16
  Too low               1 (6.25%)
  Within tolerance      13 (81.25%)
  Too high              2 (12.50%)
  Accurate enough       yes
  Average walking cost  15.00
  Lowest estimate       289 1/3
  Mean estimate         323
  Highest estimate      360
  Standard error        20.12

  Estimate  Samples  Share
  289 1/3         1  6.25%
  294 2/3         1  6.25%
  300             1  6.25%
  305 1/3         1  6.25%
  306 2/3         1  6.25%
  312             1  6.25%
  320             1  6.25%
  322 2/3         1  6.25%
  326 2/3         1  6.25%
  330 2/3         1  6.25%
  332             1  6.25%
  333 1/3         1  6.25%
  337 1/3         1  6.25%
  340             1  6.25%
  357 1/3         1  6.25%
  360             1  6.25%

Cheapest plan that is accurate often enough: mine
  It costs 13.00 on average, and 75.00% of its samples are within tolerance.
