Forest: 15 plots of 2 types, with a true volume of 594
Goal: within 5% of that (give or take 29 7/10) in at least 90% of samples

Plan no oak: pine 2 of 11, oak 0 of 4
  Refused: it skips the forest type oak.

Plan too many: pine 1 of 11, oak 5 of 4
  Refused: it takes 5 plots of oak, which has only 4.

Plan nearly all: pine 11 of 11, oak 0 of 4
  Refused: it skips the forest type oak.

Plan half the oak: pine 1 of 11, oak 2 of 4
  Scale up by           pine 11, oak 2
  Possible samples      66
  Too low               28 (42.42%)
  Within tolerance      14 (21.21%)
  Too high              24 (36.36%)
  Accurate enough       no
  Average walking cost  16.45
  Lowest estimate       452
  Mean estimate         594
  Highest estimate      772
  Standard error        81.13

  Estimate          Samples   Share
  440 to under 460        1   1.51%
  460 to under 480        2   3.03%
  480 to under 500        5   7.57%
  500 to under 520        5   7.57%
  520 to under 540        7  10.60%
  540 to under 560        7  10.60%
  560 to under 580        5   7.57%
  580 to under 600        6   9.09%
  600 to under 620        3   4.54%
  620 to under 640        5   7.57%
  640 to under 660        5   7.57%
  660 to under 680        3   4.54%
  680 to under 700        3   4.54%
  700 to under 720        3   4.54%
  720 to under 740        2   3.03%
  740 to under 760        3   4.54%
  760 to under 780        1   1.51%

No plan is accurate often enough.
