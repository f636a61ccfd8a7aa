Forest: 12 plots of 2 types, with a true volume of 464
Goal: within 10% of that (give or take 46 2/5) in at least 95% of samples

Plan mixed: pine 1 of 8, oak 3 of 4
  Scale up by           pine 8, oak 1 1/3
  Possible samples      32
  Too low               7 (21.87%)
  Within tolerance      16 (50.00%)
  Too high              9 (28.12%)
  Accurate enough       no
  Average walking cost  24.00
  Lowest estimate       358 2/3
  Mean estimate         464
  Highest estimate      578 2/3
  Standard error        61.69

  Estimate  Samples  Share
  358 2/3         1  3.12%
  366 2/3         1  3.12%
  376             1  3.12%
  386 2/3         1  3.12%
  390 2/3         1  3.12%
  398 2/3         1  3.12%
  408             1  3.12%
  418 2/3         1  3.12%
  422 2/3         2  6.25%
  430 2/3         2  6.25%
  440             2  6.25%
  450 2/3         2  6.25%
  454 2/3         1  3.12%
  462 2/3         1  3.12%
  472             1  3.12%
  482 2/3         1  3.12%
  486 2/3         1  3.12%
  494 2/3         1  3.12%
  504             1  3.12%
  514 2/3         1  3.12%
  518 2/3         1  3.12%
  526 2/3         1  3.12%
  536             1  3.12%
  546 2/3         1  3.12%
  550 2/3         1  3.12%
  558 2/3         1  3.12%
  568             1  3.12%
  578 2/3         1  3.12%

Plan by share: pine 5 of 8, oak 3 of 4
  Scale up by           pine 1 3/5, oak 1 1/3
  Possible samples      224
  Too low               2 (0.89%)
  Within tolerance      220 (98.21%)
  Too high              2 (0.89%)
  Accurate enough       yes
  Average walking cost  36.00
  Lowest estimate       409 13/15
  Mean estimate         464
  Highest estimate      514 2/3
  Standard error        20.64

  Estimate          Samples   Share
  400 to under 410        1   0.44%
  410 to under 420        2   0.89%
  420 to under 430        9   4.01%
  430 to under 440       15   6.69%
  440 to under 450       34  15.17%
  450 to under 460       34  15.17%
  460 to under 470       46  20.53%
  470 to under 480       31  13.83%
  480 to under 490       29  12.94%
  490 to under 500       13   5.80%
  500 to under 510        8   3.57%
  510 to under 520        2   0.89%

Plan by number: pine 5 of 8, oak 3 of 4
  Scale up by           pine 1 3/5, oak 1 1/3
  Possible samples      224
  Too low               2 (0.89%)
  Within tolerance      220 (98.21%)
  Too high              2 (0.89%)
  Accurate enough       yes
  Average walking cost  36.00
  Lowest estimate       409 13/15
  Mean estimate         464
  Highest estimate      514 2/3
  Standard error        20.64

  Estimate          Samples   Share
  400 to under 410        1   0.44%
  410 to under 420        2   0.89%
  420 to under 430        9   4.01%
  430 to under 440       15   6.69%
  440 to under 450       34  15.17%
  450 to under 460       34  15.17%
  460 to under 470       46  20.53%
  470 to under 480       31  13.83%
  480 to under 490       29  12.94%
  490 to under 500       13   5.80%
  500 to under 510        8   3.57%
  510 to under 520        2   0.89%

Cheapest plan that is accurate often enough: by share
  It costs 36.00 on average, and 98.21% of its samples are within tolerance.
