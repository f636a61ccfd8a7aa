Forest: 250 plots of 10 types, with a true volume of 1265296
Goal: within 8% of that (give or take 101223 17/25) in at least 90% of samples

Plan A: pine 5 of 25, fir 5 of 25, oak 5 of 25, birch 5 of 25, spruce 5 of 25, larch 5 of 25, cedar 5 of 25, alder 5 of 25, beech 5 of 25, ash 5 of 25
  Scale up by           pine 5, fir 5, oak 5, birch 5, spruce 5, larch 5, cedar 5, alder 5, beech 5, ash 5
  Possible samples      179224822563555727137730716322853108490000000000
  Too low               6179315628304931541595197888896298735948151513 (3.44%)
  Within tolerance      166956523667790414143742907975820348988218544568 (93.15%)
  Too high              6088983267460381452392610458136460765833303919 (3.39%)
  Accurate enough       yes
  Average walking cost  50.00
  Lowest estimate       653410
  Mean estimate         1265296
  Highest estimate      1841720
  Standard error        55574.55

  Estimate                                                           Samples   Share
  600000 to under 700000                                     978916413941657  <0.01%
  700000 to under 800000                       11677463703855282833515343674  <0.01%
  800000 to under 900000                731982003401081387865003875304444604  <0.01%
  900000 to under 1000000         111026692734446437601781087255856136729868  <0.01%
  1000000 to under 1100000     256523577122032488196481688330962522057605190   0.14%
  1100000 to under 1200000   21343549102158165759624137967278466043855172613  11.90%
  1200000 to under 1300000  109764324041133505149161601406898396842687619069  61.24%
  1300000 to under 1400000   46539282590357618626952834674213693589315207633  25.96%
  1400000 to under 1500000    1319652925992950002745021381253087272655551308   0.73%
  1500000 to under 1600000       1379279240627903834027682201467698176110855  <0.01%
  1600000 to under 1700000            20126110258155576606031413180990848595  <0.01%
  1700000 to under 1800000                    487544888043828917843254355196  <0.01%
  1800000 to under 1900000                                  8182015637069738  <0.01%

Cheapest plan that is accurate often enough: A
  It costs 50.00 on average, and 93.15% of its samples are within tolerance.
