Forest: 125 plots of 2 types, with a true volume of 2355
Goal: within 2% of that (give or take 47 1/10) in at least 90% of samples

Plan light: pine 7 of 100, fir 7 of 25
  Scale up by           pine 14 2/7, fir 3 4/7
  Possible samples      7694834476560000
  Too low               1025138392902272 (13.32%)
  Within tolerance      5672079997916608 (73.71%)
  Too high              997616085741120 (12.96%)
  Accurate enough       no
  Average walking cost  45.50
  Lowest estimate       2200
  Mean estimate         2355
  Highest estimate      2550
  Standard error        40.92

  Estimate                     Samples   Share
  2200 to under 2220      691501220256  <0.01%
  2220 to under 2240    10777375404224   0.14%
  2240 to under 2260    46835160960896   0.60%
  2260 to under 2280   194569071759216   2.52%
  2280 to under 2300   392803336322944   5.10%
  2300 to under 2320   877592087562624  11.40%
  2320 to under 2340  1334733339696432  17.34%
  2340 to under 2360  1291849966594656  16.78%
  2360 to under 2380  1459860332356480  18.97%
  2380 to under 2400   938792881985136  12.20%
  2400 to under 2420   695079632241120   9.03%
  2420 to under 2440   317749090714304   4.12%
  2440 to under 2460    96776886913232   1.25%
  2460 to under 2480    31668527009184   0.41%
  2480 to under 2500     4502198322048   0.05%
  2500 to under 2520      540130850688  <0.01%
  2520 to under 2540       12933171680  <0.01%
  2540 to under 2560          23474880  <0.01%

No plan is accurate often enough.
