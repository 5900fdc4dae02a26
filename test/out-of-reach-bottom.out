Curve           3 measured mixtures, with no azeotrope
Feed 1          100.0 kmol/h at 0.6000, q = 1
Distillate      69.697 kmol/h at 0.8000
Bottoms         30.303 kmol/h at 0.1400
Minimum reflux  0.1335, a tangent pinch at x = 0.4103, y = 0.5140
Warning         no mixture below x = 0.4000 was measured, so the curve there is a guess
Warning         the measurements head for an azeotrope near x = 0.1500, so the bottoms purity may be out of reach

Yearly costs, at 5000 a tray, 10 a GJ of heating and 0.5 a GJ of cooling,
for 8000 hours with a latent heat of 35 kJ/mol:

Reflux  R/Rmin  Trays  Feed tray  Reboiler kW  Tray cost    Heating  Cooling      Total
8.0000   59.90      9          2       6098.5     45,000  1,756,364   87,818  1,889,182  cheapest

At reflux 8.0000, 9 ideal trays between a total condenser and the reboiler:

    Tray  Liquid x  Vapor y
       1    0.7551   0.9054
       2    0.5812   0.7601  <- feed 1
       3    0.4699   0.6025
       4    0.3893   0.4858
       5    0.3251   0.4014
       6    0.2732   0.3341
       7    0.2306   0.2796
       8    0.1951   0.2350
       9    0.1653   0.1978
Reboiler    0.1400   0.1666

The count is rounded up, so tray 1's vapor may be richer than was asked for.
Real trays fall short of equilibrium, so give --efficiency to count them.
