Curve           15 measured mixtures, with an azeotrope at 0.8943
Feed 1          100.0 kmol/h at 0.3000, q = 1
Distillate      33.735 kmol/h at 0.8500
Bottoms         66.265 kmol/h at 0.0200
Efficiency      0.90
Minimum reflux  1.9971, a tangent pinch at x = 0.7464, y = 0.7810
Tray limit      40

Yearly costs, at 5000 a tray, 10 a GJ of heating and 0.5 a GJ of cooling,
for 8000 hours with a latent heat of 35 kJ/mol:

Reflux  R/Rmin  Ideal  Trays  Feed tray  Reboiler kW  Tray cost  Heating  Cooling    Total
2.9957    1.50     21     24         24       1310.5    120,000  377,425   18,871  516,296  cheapest

At reflux 2.9957, 24 real trays between a total condenser and the reboiler:

    Tray  Liquid x  Vapor y  Efficiency
       1    0.8491   0.8556        0.90
       2    0.8411   0.8493        0.90
       3    0.8335   0.8433        0.90
       4    0.8261   0.8376        0.90
       5    0.8189   0.8321        0.90
       6    0.8117   0.8267        0.90
       7    0.8046   0.8213        0.90
       8    0.7973   0.8159        0.90
       9    0.7898   0.8105        0.90
      10    0.7820   0.8048        0.90
      11    0.7738   0.7990        0.90
      12    0.7650   0.7928        0.90
      13    0.7554   0.7863        0.90
      14    0.7449   0.7791        0.90
      15    0.7330   0.7712        0.90
      16    0.7189   0.7623        0.90
      17    0.7017   0.7517        0.90
      18    0.6800   0.7388        0.90
      19    0.6520   0.7226        0.90
      20    0.6142   0.7015        0.90
      21    0.5602   0.6732        0.90
      22    0.4649   0.6327        0.90
      23    0.3054   0.5612        0.90
      24    0.1246   0.4417        0.90  <- feed 1
Reboiler    0.0200   0.1760        1.00

The count is rounded up, so tray 1's vapor may be richer than was asked for.
