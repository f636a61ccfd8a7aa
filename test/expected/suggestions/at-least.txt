Forest: 10 plots of 3 types, with a true volume of 419
Goal: within 10% of that (give or take 41 9/10) in at least 75% of samples

Plan light: pine 2 of 5, yew 1 of 1, oak 2 of 4
  Scale up by           pine 2 1/2, yew 1, oak 2
  Possible samples      60
  Too low               5 (8.33%)
  Within tolerance      51 (85.00%)
  Too high              4 (6.66%)
  Accurate enough       yes
  Average walking cost  40.00
  Lowest estimate       356
  Mean estimate         419
  Highest estimate      484 1/2
  Standard error        28.56

  Estimate          Samples   Share
  350 to under 360        1   1.66%
  360 to under 370        1   1.66%
  370 to under 380        3   5.00%
  380 to under 390        4   6.66%
  390 to under 400        7  11.66%
  400 to under 410        7  11.66%
  410 to under 420        8  13.33%
  420 to under 430        8  13.33%
  430 to under 440        6  10.00%
  440 to under 450        5   8.33%
  450 to under 460        5   8.33%
  460 to under 470        2   3.33%
  470 to under 480        2   3.33%
  480 to under 490        1   1.66%

Plan suggested: pine 3 of 5, yew 1 of 1, oak 3 of 4
  Scale up by           pine 1 2/3, yew 1, oak 1 1/3
  Possible samples      40
  Too low               0 (0.00%)
  Within tolerance      40 (100.00%)
  Too high              0 (0.00%)
  Accurate enough       yes
  Average walking cost  50.00
  Lowest estimate       380 2/3
  Mean estimate         419
  Highest estimate      457
  Standard error        18.06

  Estimate  Samples  Share
  380 2/3         1  2.50%
  387 1/3         1  2.50%
  388 2/3         1  2.50%
  394             1  2.50%
  395 1/3         1  2.50%
  398             1  2.50%
  400 2/3         1  2.50%
  402             1  2.50%
  402 1/3         1  2.50%
  404 2/3         1  2.50%
  408 2/3         2  5.00%
  409             1  2.50%
  410 1/3         1  2.50%
  411 1/3         1  2.50%
  415 1/3         1  2.50%
  415 2/3         2  5.00%
  417             1  2.50%
  418             1  2.50%
  419 2/3         1  2.50%
  422             1  2.50%
  422 1/3         1  2.50%
  423 2/3         2  5.00%
  426 1/3         1  2.50%
  428 2/3         1  2.50%
  429             1  2.50%
  430 1/3         2  5.00%
  433             2  5.00%
  437             2  5.00%
  439 2/3         1  2.50%
  443 2/3         2  5.00%
  446 1/3         1  2.50%
  450 1/3         1  2.50%
  457             1  2.50%

Cheapest plan that is accurate often enough: light
  It costs 40.00 on average, and 85.00% of its samples are within tolerance.
