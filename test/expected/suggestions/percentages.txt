Forest: 12 plots of 2 types, with a true volume of 464
Goal: within 5% of that (give or take 23 1/5) in at least 80% of samples

Plan quarter: pine 2 of 8, oak 1 of 4
  Scale up by           pine 4, oak 4
  Possible samples      112
  Too low               41 (36.60%)
  Within tolerance      32 (28.57%)
  Too high              39 (34.82%)
  Accurate enough       no
  Average walking cost  13.00
  Lowest estimate       344
  Mean estimate         464
  Highest estimate      588
  Standard error        50.68

  Estimate  Samples  Share
  344             1  0.89%
  360             2  1.78%
  376             4  3.57%
  392             5  4.46%
  404             1  0.89%
  408             7  6.25%
  420             2  1.78%
  424             7  6.25%
  428             1  0.89%
  436             3  2.67%
  440             8  7.14%
  444             2  1.78%
  452             3  2.67%
  456             7  6.25%
  460             3  2.67%
  468             4  3.57%
  472             6  5.35%
  476             3  2.67%
  484             4  3.57%
  488             4  3.57%
  492             4  3.57%
  500             4  3.57%
  504             3  2.67%
  508             4  3.57%
  516             3  2.67%
  520             1  0.89%
  524             4  3.57%
  532             2  1.78%
  536             1  0.89%
  540             3  2.67%
  548             1  0.89%
  556             2  1.78%
  564             1  0.89%
  572             1  0.89%
  588             1  0.89%

Plan half: pine 4 of 8, oak 2 of 4
  Scale up by           pine 2, oak 2
  Possible samples      420
  Too low               96 (22.85%)
  Within tolerance      228 (54.28%)
  Too high              96 (22.85%)
  Accurate enough       no
  Average walking cost  26.00
  Lowest estimate       384
  Mean estimate         464
  Highest estimate      544
  Standard error        29.26

  Estimate          Samples   Share
  380 to under 390        1   0.23%
  390 to under 400        3   0.71%
  400 to under 410       10   2.38%
  410 to under 420       14   3.33%
  420 to under 430       19   4.52%
  430 to under 440       39   9.28%
  440 to under 450       46  10.95%
  450 to under 460       56  13.33%
  460 to under 470       44  10.47%
  470 to under 480       56  13.33%
  480 to under 490       46  10.95%
  490 to under 500       39   9.28%
  500 to under 510       19   4.52%
  510 to under 520       14   3.33%
  520 to under 530       10   2.38%
  530 to under 540        3   0.71%
  540 to under 550        1   0.23%

Plan suggested: pine 6 of 8, oak 3 of 4
  Scale up by           pine 1 1/3, oak 1 1/3
  Possible samples      112
  Too low               10 (8.92%)
  Within tolerance      90 (80.35%)
  Too high              12 (10.71%)
  Accurate enough       yes
  Average walking cost  39.00
  Lowest estimate       422 2/3
  Mean estimate         464
  Highest estimate      504
  Standard error        16.89

  Estimate  Samples  Share
  422 2/3         1  0.89%
  428             1  0.89%
  430 2/3         1  0.89%
  433 1/3         2  1.78%
  436             1  0.89%
  438 2/3         3  2.67%
  440             1  0.89%
  441 1/3         2  1.78%
  444             4  3.57%
  445 1/3         1  0.89%
  446 2/3         3  2.67%
  449 1/3         4  3.57%
  450 2/3         3  2.67%
  452             4  3.57%
  454 2/3         4  3.57%
  456             4  3.57%
  457 1/3         4  3.57%
  460             3  2.67%
  461 1/3         6  5.35%
  462 2/3         4  3.57%
  465 1/3         3  2.67%
  466 2/3         7  6.25%
  468             3  2.67%
  470 2/3         2  1.78%
  472             8  7.14%
  473 1/3         3  2.67%
  476             1  0.89%
  477 1/3         7  6.25%
  478 2/3         2  1.78%
  482 2/3         7  6.25%
  484             1  0.89%
  488             5  4.46%
  493 1/3         4  3.57%
  498 2/3         2  1.78%
  504             1  0.89%

Cheapest plan that is accurate often enough: suggested
  It costs 39.00 on average, and 80.35% of its samples are within tolerance.
