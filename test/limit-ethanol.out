Curve           15 measured mixtures, with an azeotrope at 0.8943
Feed 1          100.0 kmol/h at 0.3000, q = 1
Distillate      35.8974 kmol/h at 0.8000
Bottoms         64.1026 kmol/h at 0.0200
Efficiency      0.70 above the feeds, 0.50 below
Minimum reflux  1.0538, a tangent pinch at x = 0.6058, y = 0.7004
Tray limit      20

Yearly costs, at 5000 a tray, 10 a GJ of heating and 0.5 a GJ of cooling,
for 8000 hours with a latent heat of 35 kJ/mol:

Reflux  R/Rmin  Ideal  Trays  Feed tray  Reboiler kW  Tray cost  Heating  Cooling    Total
1.0749    1.02     73    106        103        724.1    530,000  208,554   10,428  748,982  too tall
1.1065    1.05     44     65         62        735.2    325,000  211,730   10,587  547,317  too tall
1.1592    1.10     30     45         42        753.6    225,000  217,027   10,851  452,878  too tall
1.2646    1.20     21     32         30        790.4    160,000  227,621   11,381  399,002  too tall
1.3700    1.30     17     26         24        827.1    130,000  238,215   11,911  380,126  too tall
1.5807    1.50     13     21         20        900.7    105,000  259,393   12,970  377,363  too tall
2.1076    2.00     10     16         15       1084.6     80,000  312,354   15,618  407,972  cheapest that fits
3.1615    3.00      8     13         13       1452.4     65,000  418,284   20,914  504,198

At reflux 2.1076, 16 real trays between a total condenser and the reboiler:

    Tray  Liquid x  Vapor y  Efficiency
       1    0.7951   0.8095        0.70
       2    0.7770   0.7967        0.70
       3    0.7592   0.7844        0.70
       4    0.7412   0.7723        0.70
       5    0.7224   0.7601        0.70
       6    0.7020   0.7474        0.70
       7    0.6792   0.7335        0.70
       8    0.6532   0.7181        0.70
       9    0.6229   0.7005        0.70
      10    0.5864   0.6799        0.70
      11    0.5407   0.6551        0.70
      12    0.4730   0.6242        0.70
      13    0.3801   0.5782        0.70
      14    0.2501   0.5152        0.70
      15    0.2109   0.4271        0.50  <- feed 1
      16    0.1190   0.3207        0.50
Reboiler    0.0200   0.1760        1.00

The count is rounded up, so tray 1's vapor may be richer than was asked for.
