PANEL LIST (millimeters)
Sail: foot 2739, leech 6109, luff 5802, area 9.85 m²
Cloth: 910 wide, 15 overlap, laid at 26.6°
Cut: 7 panels from 13.89 m of cloth

No pocket crosses a seam.

HOW TO MARK A PANEL
Unroll the cloth from left to right, with the same face up each time.
Measure "along" from its left end, and "across" from the near selvedge.
Strike a line at the panel's width, and another at its upper seam.
Join the marks under each name in order. Cut on the sail's edges and
the width line, but only draw the pockets. Nothing is added for a hem.
Lay each lower seam on the previous panel's upper seam, ends matched.
A hollow edge can break a seam into stretches, and a panel into pieces.

PANEL 1: 2765 long, 866 wide
  Upper seam 1/2: 2763 long, 851 across, 0 to 2763 along
               along  across
  foot             0     851
                 118     793
                 236     737
                 355     683
                 475     630
                 595     579
                 715     530
                 837     483
                 959     437
                1081     393
                1204     351
                1327     310
                1451     271
                1576     234
                1701     199
                1827     165
                1953     133
                2080     103
                2208      75
                2336      48
                2464      23
                2593       0
  leech         2593       0
                2628     160
                2661     319
                2693     477
                2723     634
                2752     790
                2765     866
  luff             6     866
                   0     851

PANEL 2: 2897 long, 910 wide
  Lower seam 1/2: 2763 long, 0 across, 0 to 2763 along
  Upper seam 2/3: 2497 long, 895 across, 399 to 2896 along
               along  across
  leech         2763       0
                2779      93
                2804     246
                2828     398
                2850     549
                2871     699
                2890     847
                2897     910
  luff           406     910
                 391     878
                 301     685
                 218     500
                 139     324
                  67     158
                   0       0
  pocket 1      2842     495
                1938     495
                1938     445
                2835     445
                2842     495

PANEL 3: 2577 long, 910 wide
  Lower seam 2/3: 2497 long, 0 across, 0 to 2497 along
  Upper seam 3/4: 2145 long, 895 across, 431 to 2576 along
               along  across
  leech         2497       0
                2508     100
                2524     246
                2539     391
                2551     534
                2562     677
                2572     818
                2577     910
  luff           439     910
                 407     846
                 295     617
                 188     397
                  87     185
                   0       0

PANEL 4: 2165 long, 910 wide
  Lower seam 3/4: 2145 long, 0 across, 0 to 2145 along
  Upper seam 4/5: 1714 long, 895 across, 450 to 2164 along
               along  across
  leech         2145       0
                2149      63
                2155     202
                2160     340
                2163     476
                2165     612
                2165     746
                2164     879
                2163     910
  luff           458     910
                 347     692
                 218     436
                  94     189
                   0       0
  pocket 2      2164     469
                1163     469
                1163     419
                2163     419
                2164     469

PANEL 5: 1714 long, 910 wide
  Lower seam 4/5: 1714 long, 0 across, 0 to 1714 along
  Upper seam 5/6: 1193 long, 895 across, 464 to 1657 along
               along  across
  leech         1714       0
                1711     116
                1706     246
                1700     376
                1692     504
                1682     631
                1671     757
                1659     881
                1656     910
  luff           472     910
                 471     909
                 319     618
                 173     335
                  32      62
                   0       0

PANEL 6: 1193 long, 910 wide
  Lower seam 5/6: 1193 long, 0 across, 0 to 1193 along
  Upper seam 6/7: 574 long, 895 across, 473 to 1047 along
               along  across
  leech         1193       0
                1181     110
                1165     232
                1148     353
                1129     473
                1108     592
                1086     709
                1063     825
                1044     910
  luff           481     910
                 329     624
                 165     315
                   7      14
                   0       0
  pocket 3      1133     444
                 337     445
                 337     395
                1141     394
                1133     444

PANEL 7: 574 long, 711 wide
  Lower seam 6/7: 574 long, 0 across, 0 to 574 along
               along  across
  leech          574       0
                 564      46
                 538     159
                 509     272
                 479     384
                 448     494
                 415     603
                 380     711
  luff           380     711
                 199     375
                  25      48
                   0       0
