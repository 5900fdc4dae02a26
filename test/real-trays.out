Curve           3 measured mixtures, with no azeotrope
Feed 1          100.0 kmol/h at 0.5000, q = 1
Distillate      50.0 kmol/h at 0.8000
Bottoms         50.0 kmol/h at 0.2000
Efficiency      0.70
Minimum reflux  0.5000, pinched by feed 1 at x = 0.5000, y = 0.7000

Yearly costs, at 5000 a tray, 10 a GJ of heating and 0.5 a GJ of cooling,
for 8000 hours with a latent heat of 35 kJ/mol:

Reflux  R/Rmin  Ideal  Trays  Feed tray  Reboiler kW  Tray cost  Heating  Cooling    Total
0.5100    1.02     13     18          8        734.0     90,000  211,400   10,570  311,970
0.5250    1.05     10     15          7        741.3     75,000  213,500   10,675  299,175
0.5500    1.10      9     13          6        753.5     65,000  217,000   10,850  292,850
0.6000    1.20      7     11          6        777.8     55,000  224,000   11,200  290,200  cheapest
0.6500    1.30      7     10          5        802.1     50,000  231,000   11,550  292,550
0.7500    1.50      6      8          4        850.7     40,000  245,000   12,250  297,250
1.0000    2.00      5      7          4        972.2     35,000  280,000   14,000  329,000
1.5000    3.00      4      6          4       1215.3     30,000  350,000   17,500  397,500

At reflux 0.6000, 11 real trays between a total condenser and the reboiler:

    Tray  Liquid x  Vapor y  Efficiency
       1    0.7541   0.8463        0.70
       2    0.6387   0.7828        0.70
       3    0.5668   0.7395        0.70
       4    0.5246   0.7126        0.70
       5    0.5007   0.6967        0.70
       6    0.4919   0.6878        0.70  <- feed 1
       7    0.4791   0.6743        0.70
       8    0.4595   0.6536        0.70
       9    0.4296   0.6217        0.70
      10    0.3854   0.5731        0.70
      11    0.3231   0.5012        0.70
Reboiler    0.2000   0.4000        1.00

The count is rounded up, so tray 1's vapor may be richer than was asked for.
