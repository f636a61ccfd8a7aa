Forest: 5 plots of 1 type, with a true volume of 285
Goal: within 10% of that (give or take 28 1/2) in at least 90% of samples

Plan A: pine 2 of 5
  Scale up by           pine 2 1/2
  Possible samples      10
  Too low               4 (40.00%)
  Within tolerance      2 (20.00%)
  Too high              4 (40.00%)
  Accurate enough       no
  Average walking cost  4.00
  Lowest estimate       212 1/2
  Mean estimate         285
  Highest estimate      375
  Standard error        54.43

  Estimate  Samples   Share
  212 1/2         1  10.00%
  225             1  10.00%
  237 1/2         1  10.00%
  250             1  10.00%
  262 1/2         1  10.00%
  275             1  10.00%
  325             1  10.00%
  337 1/2         1  10.00%
  350             1  10.00%
  375             1  10.00%

No plan is accurate often enough.
