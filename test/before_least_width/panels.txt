PANEL LIST (millimeters)
Sail: foot 2739, leech 6109, luff 5802, area 9.85 m²
Cloth: 910 wide, 15 overlap, laid at 1.6°
Cut: 8 panels from 13.54 m of cloth

! Batten 3 crosses seam 6/7

HOW TO MARK A PANEL
Unroll the cloth from left to right, with the same face up each time.
Measure "along" from its left end, and "across" from the near selvedge.
Strike a line at the panel's width, and another at its upper seam.
Join the marks under each name in order. Cut on the sail's edges and
the width line, but only draw the pockets. Nothing is added for a hem.
Lay each lower seam on the previous panel's upper seam, ends matched.
A hollow edge can break a seam into stretches, and a panel into pieces.

PANEL 1: 834 long, 18 wide
  Upper seam 1/2: 480 long, 3 across, 1 to 481 along
               along  across
  foot             1       3
                 132       0
                 263       0
                 394       1
                 525       4
                 655       8
                 785      15
                 834      18
  luff             0      18
                   1       3

PANEL 2: 2727 long, 910 wide
  Lower seam 1/2: 480 long, 0 across, 17 to 497 along
  Upper seam 2/3: 2592 long, 895 across, 0 to 2592 along
               along  across
  foot           497       0
                 541       1
                 671       5
                 801      12
                 931      20
                1061      30
                1190      42
                1319      55
                1448      71
                1577      88
                1706     107
                1834     128
                1963     151
                2090     175
                2218     201
                2346     229
                2473     259
                2600     291
                2727     324
  leech         2727     324
                2691     485
                2654     643
                2616     799
                2588     910
  luff             0     910
                   1     748
                   3     545
                   6     353
                  11     171
                  17       0

PANEL 3: 2592 long, 910 wide
  Lower seam 2/3: 2592 long, 0 across, 0 to 2592 along
  Upper seam 3/4: 2332 long, 895 across, 9 to 2341 along
               along  across
  leech         2592       0
                2577      59
                2537     212
                2496     364
                2454     513
                2412     661
                2368     807
                2336     910
  luff            10     910
                   7     768
                   3     524
                   1     290
                   0      66
                   0       0
  pocket 1      2384     755
                1565     373
                1586     328
                2399     706
                2384     755

PANEL 4: 2332 long, 910 wide
  Lower seam 3/4: 2332 long, 0 across, 0 to 2332 along
  Upper seam 4/5: 2001 long, 895 across, 24 to 2025 along
               along  across
  leech         2332       0
                2314      57
                2269     199
                2223     340
                2175     479
                2127     617
                2078     752
                2028     886
                2019     910
  luff            25     910
                  17     670
                   9     394
                   3     128
                   0       0

PANEL 5: 2001 long, 910 wide
  Lower seam 4/5: 2001 long, 0 across, 0 to 2001 along
  Upper seam 5/6: 1586 long, 895 across, 33 to 1619 along
               along  across
  leech         2001       0
                1953     123
                1901     254
                1848     382
                1794     509
                1739     634
                1683     758
                1627     879
                1612     910
  luff            34     910
                  24     666
                  12     359
                   2      62
                   0       0
  pocket 2      1743     627
                 835     205
                 856     159
                1763     581
                1743     627

PANEL 6: 1586 long, 910 wide
  Lower seam 5/6: 1586 long, 0 across, 0 to 1586 along
  Upper seam 6/7: 1064 long, 895 across, 42 to 1106 along
  ! Batten 3 crosses seam 6/7, 154 to 175 along
               along  across
  leech         1586       0
                1536     104
                1478     222
                1418     339
                1358     453
                1297     566
                1235     677
                1171     787
                1107     894
                1097     910
  luff            43     910
                  35     757
                  19     418
                   4      89
                   0       0
  pocket 3       154     910
                 158     902
                 175     910

PANEL 7: 1064 long, 910 wide
  Lower seam 6/7: 1064 long, 0 across, 0 to 1064 along
  ! Batten 3 crosses seam 6/7, 112 to 133 along
  Upper seam 7/8: 396 long, 895 across, 46 to 442 along
               along  across
  leech         1064       0
                1000     105
                 934     209
                 868     312
                 800     412
                 731     511
                 661     608
                 591     704
                 519     797
                 447     889
                 430     910
  luff            47     910
                  29     571
                  11     211
                   0       0
  pocket 3       816     388
                  94      52
                 116       7
                 844     346
                 816     388

PANEL 8: 396 long, 428 wide
  Lower seam 7/8: 396 long, 0 across, 0 to 396 along
               along  across
  leech          396       0
                 328      85
                 253     173
                 178     260
                 102     345
                  25     428
  luff            25     428
                   3      47
                   0       0
