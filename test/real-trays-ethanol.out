Curve           15 measured mixtures, with an azeotrope at 0.8943
Feed 1          100.0 kmol/h at 0.3000, q = 1
Distillate      35.8974 kmol/h at 0.8000
Bottoms         64.1026 kmol/h at 0.0200
Efficiency      0.70 above the feeds, 0.50 below
Minimum reflux  1.0538, a tangent pinch at x = 0.6058, y = 0.7004

Yearly costs, at 5000 a tray, 10 a GJ of heating and 0.5 a GJ of cooling,
for 8000 hours with a latent heat of 35 kJ/mol:

Reflux  R/Rmin  Ideal  Trays  Feed tray  Reboiler kW  Tray cost  Heating  Cooling    Total
1.0749    1.02     73    106        103        724.1    530,000  208,554   10,428  748,982
1.1065    1.05     44     65         62        735.2    325,000  211,730   10,587  547,317
1.1592    1.10     30     45         42        753.6    225,000  217,027   10,851  452,878
1.2646    1.20     21     32         30        790.4    160,000  227,621   11,381  399,002
1.3700    1.30     17     26         24        827.1    130,000  238,215   11,911  380,126
1.5807    1.50     13     21         20        900.7    105,000  259,393   12,970  377,363  cheapest
2.1076    2.00     10     16         15       1084.6     80,000  312,354   15,618  407,972
3.1615    3.00      8     13         13       1452.4     65,000  418,284   20,914  504,198

At reflux 1.5807, 21 real trays between a total condenser and the reboiler:

    Tray  Liquid x  Vapor y  Efficiency
       1    0.7939   0.8087        0.70
       2    0.7757   0.7963        0.70
       3    0.7590   0.7851        0.70
       4    0.7434   0.7749        0.70
       5    0.7284   0.7654        0.70
       6    0.7134   0.7561        0.70
       7    0.6980   0.7469        0.70
       8    0.6820   0.7375        0.70
       9    0.6650   0.7277        0.70
      10    0.6469   0.7173        0.70
      11    0.6270   0.7062        0.70
      12    0.6048   0.6940        0.70
      13    0.5794   0.6804        0.70
      14    0.5498   0.6649        0.70
      15    0.5103   0.6468        0.70
      16    0.4556   0.6226        0.70
      17    0.3854   0.5891        0.70
      18    0.2931   0.5460        0.70
      19    0.1819   0.4895        0.70
      20    0.1955   0.4214        0.50  <- feed 1
      21    0.1122   0.3169        0.50
Reboiler    0.0200   0.1760        1.00

The count is rounded up, so tray 1's vapor may be richer than was asked for.
