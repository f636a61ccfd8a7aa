Forest: 15 plots of 2 types, with a true volume of 594
Goal: within 20% of that (give or take 118 4/5) in at least 90% of samples

Plan cruise: pine 2 of 11, oak 4 of 4
  Scale up by           pine 5 1/2, oak 1
  Possible samples      55
  Too low               0 (0.00%)
  Within tolerance      54 (98.18%)
  Too high              1 (1.81%)
  Accurate enough       yes
  Average walking cost  32.91
  Lowest estimate       496 1/2
  Mean estimate         594
  Highest estimate      722
  Standard error        53.05

  Estimate  Samples  Share
  496 1/2         1  1.81%
  502             1  1.81%
  507 1/2         1  1.81%
  518 1/2         1  1.81%
  524             3  5.45%
  529 1/2         1  1.81%
  540 1/2         2  3.63%
  546             3  5.45%
  551 1/2         2  3.63%
  557             1  1.81%
  562 1/2         1  1.81%
  568             3  5.45%
  573 1/2         2  3.63%
  579             1  1.81%
  584 1/2         2  3.63%
  590             4  7.27%
  595 1/2         1  1.81%
  601             2  3.63%
  606 1/2         1  1.81%
  612             4  7.27%
  617 1/2         1  1.81%
  623             1  1.81%
  628 1/2         1  1.81%
  634             4  7.27%
  639 1/2         1  1.81%
  645             1  1.81%
  656             3  5.45%
  667             1  1.81%
  678             2  3.63%
  689             1  1.81%
  700             1  1.81%
  722             1  1.81%

Plan no oak: pine 2 of 11, oak 0 of 4
  Refused: it skips the forest type oak.

Plan half: pine 6 of 11, oak 2 of 4
  Scale up by           pine 1 5/6, oak 2
  Possible samples      2772
  Too low               0 (0.00%)
  Within tolerance      2772 (100.00%)
  Too high              0 (0.00%)
  Accurate enough       yes
  Average walking cost  28.73
  Lowest estimate       503 1/3
  Mean estimate         594
  Highest estimate      680 1/3
  Standard error        29.14

  Estimate          Samples   Share
  500 to under 510        1   0.03%
  510 to under 520       11   0.39%
  520 to under 530       21   0.75%
  530 to under 540       49   1.76%
  540 to under 550      108   3.89%
  550 to under 560      156   5.62%
  560 to under 570      235   8.47%
  570 to under 580      307  11.07%
  580 to under 590      355  12.80%
  590 to under 600      357  12.87%
  600 to under 610      343  12.37%
  610 to under 620      298  10.75%
  620 to under 630      215   7.75%
  630 to under 640      154   5.55%
  640 to under 650       91   3.28%
  650 to under 660       44   1.58%
  660 to under 670       21   0.75%
  670 to under 680        4   0.14%
  680 to under 690        2   0.07%

Cheapest plan that is accurate often enough: half
  It costs 28.73 on average, and 100.00% of its samples are within tolerance.
