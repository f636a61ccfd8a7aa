Forest: 191 plots of 3 types, with a true volume of 4707
Goal: within 10% of that (give or take 470 7/10) in at least 90% of samples

Plan quarter: pine 21 of 83, fir 15 of 61, oak 12 of 47
  Scale up by           pine 3 20/21, fir 4 1/15, oak 3 11/12
  Possible samples      90447739939068048352796774210204154570403200
  Too low               3542485229018764862572760458117059815423258 (3.91%)
  Within tolerance      82877539936941517028551399352759888651285928 (91.63%)
  Too high              4027714773107766461672614399327206103694014 (4.45%)
  Accurate enough       yes
  Average walking cost  1621.22
  Lowest estimate       2508 103/420
  Mean estimate         4707
  Highest estimate      7686 7/12
  Standard error        272.33

  Estimate                                                 Samples   Share
  2500 to under 3000                173402394250936624776270433343  <0.01%
  3000 to under 3500        29271128067123505040316590450433184716  <0.01%
  3500 to under 4000    299435845465647527069274152115734028691185   0.33%
  4000 to under 4500  20203664703254463173753364553620198702389481  22.33%
  4500 to under 5000  57062540110247920516807394622497784033274449  63.08%
  5000 to under 5500  12679000695083356750953354251526778886934388  14.01%
  5500 to under 6000    202916737955628187865208068357635565196179   0.22%
  6000 to under 6500       152573701803119238316070454197961932540  <0.01%
  6500 to under 7000            2230988465151436737584679085510587  <0.01%
  7000 to under 7500                    86059134500822532014297111  <0.01%
  7500 to under 8000                                 9387588559221  <0.01%

Plan suggested: pine 18 of 83, fir 12 of 61, oak 13 of 47
  Scale up by           pine 4 11/18, fir 5 1/12, oak 3 8/13
  Possible samples      183112880485616658856632176375166110120625
  Too low               8635869822905101111893802952092821859129 (4.71%)
  Within tolerance      164879277238830642026359815351341650782059 (90.04%)
  Too high              9597733423880915718378558071731637479437 (5.24%)
  Accurate enough       yes
  Average walking cost  1485.35
  Lowest estimate       2445 73/117
  Mean estimate         4707
  Highest estimate      7847 173/234
  Standard error        285.84

  Estimate                                               Samples   Share
  2000 to under 2500                                   254581550  <0.01%
  2500 to under 3000               15478107538655530710413262719  <0.01%
  3000 to under 3500        242172405167419848645938768127883658  <0.01%
  3500 to under 4000     917092235335088975729051366148537715853   0.50%
  4000 to under 4500   42616130121322056002247935957647889317301  23.27%
  4500 to under 5000  111432564601106858575627693519807369923917  60.85%
  5000 to under 5500   27522838163125799313070815787707728258253  15.03%
  5500 to under 6000     623030615949152467387407727871978211232   0.34%
  6000 to under 6500        982515159370894655868279485721389606  <0.01%
  6500 to under 7000            61197644329722565765591850700951  <0.01%
  7000 to under 7500                  42770803527638528074632972  <0.01%
  7500 to under 8000                            8862898164242613  <0.01%

Cheapest plan that is accurate often enough: suggested
  It costs 1485.35 on average, and 90.04% of its samples are within tolerance.
