Curve           15 measured mixtures, with an azeotrope at 0.8943
Feed 1          100.0 kmol/h at 0.3000, q = 1
Distillate      35.8974 kmol/h at 0.8000
Bottoms         64.1026 kmol/h at 0.0200
Minimum reflux  1.0538, a tangent pinch at x = 0.6058, y = 0.7004

Yearly costs, at 5000 a tray, 10 a GJ of heating and 0.5 a GJ of cooling,
for 8000 hours with a latent heat of 35 kJ/mol:

Reflux  R/Rmin  Trays  Feed tray  Reboiler kW  Tray cost  Heating  Cooling    Total
1.0749    1.02     73         72        724.1    365,000  208,554   10,428  583,982
1.1065    1.05     44         43        735.2    220,000  211,730   10,587  442,317
1.1592    1.10     30         29        753.6    150,000  217,027   10,851  377,878
1.2646    1.20     21         20        790.4    105,000  227,621   11,381  344,002
1.3700    1.30     17         16        827.1     85,000  238,215   11,911  335,126  cheapest
1.5807    1.50     13         12        900.7     65,000  259,393   12,970  337,363
2.1076    2.00     10         10       1084.6     50,000  312,354   15,618  377,972
3.1615    3.00      8          8       1452.4     40,000  418,284   20,914  479,198

At reflux 1.3700, 17 ideal trays between a total condenser and the reboiler:

    Tray  Liquid x  Vapor y
       1    0.7851   0.8078
       2    0.7618   0.7914
       3    0.7418   0.7779
       4    0.7237   0.7664
       5    0.7063   0.7559
       6    0.6892   0.7459
       7    0.6718   0.7359
       8    0.6537   0.7259
       9    0.6345   0.7154
      10    0.6136   0.7044
      11    0.5897   0.6922
      12    0.5617   0.6785
      13    0.5262   0.6622
      14    0.4676   0.6418
      15    0.3862   0.6079
      16    0.2675   0.5608  <- feed 1
      17    0.1089   0.4540
Reboiler    0.0200   0.1760

The count is rounded up, so tray 1's vapor may be richer than was asked for.
Real trays fall short of equilibrium, so give --efficiency to count them.
