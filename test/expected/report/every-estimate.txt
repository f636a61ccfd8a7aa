Forest: 9 plots of 2 types, with a true volume of 391
Goal: within 15% of that (give or take 58 13/20) in at least 60% of samples

Plan light: pine 2 of 5, oak 2 of 4
  Scale up by           pine 2 1/2, oak 2
  Possible samples      60
  Too low               10 (16.66%)
  Within tolerance      40 (66.66%)
  Too high              10 (16.66%)
  Accurate enough       yes
  Average walking cost  19.80
  Lowest estimate       278 1/2
  Mean estimate         391
  Highest estimate      514 1/2
  Standard error        56.56

  Estimate  Samples  Share
  278 1/2         1  1.66%
  291             1  1.66%
  294 1/2         1  1.66%
  298 1/2         1  1.66%
  307             1  1.66%
  313 1/2         1  1.66%
  314 1/2         1  1.66%
  320 1/2         1  1.66%
  321             1  1.66%
  329 1/2         1  1.66%
  333             1  1.66%
  333 1/2         1  1.66%
  337             1  1.66%
  340 1/2         1  1.66%
  349 1/2         1  1.66%
  352 1/2         1  1.66%
  355 1/2         1  1.66%
  356             1  1.66%
  363             1  1.66%
  363 1/2         1  1.66%
  365             1  1.66%
  372             1  1.66%
  372 1/2         1  1.66%
  375 1/2         1  1.66%
  376             1  1.66%
  378 1/2         1  1.66%
  379 1/2         1  1.66%
  387 1/2         1  1.66%
  391             1  1.66%
  392             1  1.66%
  394 1/2         1  1.66%
  395             1  1.66%
  398             1  1.66%
  398 1/2         2  3.33%
  405 1/2         1  1.66%
  407             1  1.66%
  407 1/2         1  1.66%
  413 1/2         1  1.66%
  414 1/2         2  3.33%
  418             1  1.66%
  421             1  1.66%
  429 1/2         1  1.66%
  430             1  1.66%
  433 1/2         1  1.66%
  437             1  1.66%
  437 1/2         1  1.66%
  440 1/2         1  1.66%
  449 1/2         1  1.66%
  450             1  1.66%
  456             1  1.66%
  463 1/2         1  1.66%
  472             1  1.66%
  472 1/2         1  1.66%
  476             1  1.66%
  479 1/2         1  1.66%
  492             1  1.66%
  498 1/2         1  1.66%
  514 1/2         1  1.66%

Cheapest plan that is accurate often enough: light
  It costs 19.80 on average, and 66.66% of its samples are within tolerance.
