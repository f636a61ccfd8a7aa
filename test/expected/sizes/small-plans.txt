Forest: 191 plots of 3 types, with a true volume of 942698
Goal: within 10% of that (give or take 94269 4/5) in at least 90% of samples

Plan quick: pine 1 of 83, fir 1 of 61, oak 1 of 47
  Scale up by           pine 83, fir 61, oak 47
  Possible samples      237961
  Too low               92209 (38.74%)
  Within tolerance      68474 (28.77%)
  Too high              77278 (32.47%)
  Accurate enough       no
  Average walking cost  108.88
  Lowest estimate       279352
  Mean estimate         942698
  Highest estimate      2165050
  Standard error        244390.43

  Estimate                  Samples   Share
  200000 to under 300000          6  <0.01%
  300000 to under 400000        298   0.12%
  400000 to under 500000       2705   1.13%
  500000 to under 600000      10840   4.55%
  600000 to under 700000      24453  10.27%
  700000 to under 800000      35498  14.91%
  800000 to under 900000      38678  16.25%
  900000 to under 1000000     36097  15.16%
  1000000 to under 1100000    30275  12.72%
  1100000 to under 1200000    23094   9.70%
  1200000 to under 1300000    15668   6.58%
  1300000 to under 1400000     9663   4.06%
  1400000 to under 1500000     5529   2.32%
  1500000 to under 1600000     2913   1.22%
  1600000 to under 1700000     1345   0.56%
  1700000 to under 1800000      575   0.24%
  1800000 to under 1900000      224   0.09%
  1900000 to under 2000000       77   0.03%
  2000000 to under 2100000       20  <0.01%
  2100000 to under 2200000        3  <0.01%

Plan no oak: pine 25 of 83, fir 18 of 61, oak 0 of 47
  Refused: it skips the forest type oak.

Plan all: pine 83 of 83, fir 61 of 61, oak 47 of 47
  Scale up by           pine 1, fir 1, oak 1
  Possible samples      1
  Too low               0 (0.00%)
  Within tolerance      1 (100.00%)
  Too high              0 (0.00%)
  Accurate enough       yes
  Average walking cost  6454.70
  Lowest estimate       942698
  Mean estimate         942698
  Highest estimate      942698
  Standard error        0.00

  Estimate  Samples    Share
  942698          1  100.00%

Cheapest plan that is accurate often enough: all
  It costs 6454.70 on average, and 100.00% of its samples are within tolerance.
