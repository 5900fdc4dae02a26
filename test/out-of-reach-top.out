Curve           3 measured mixtures, with no azeotrope
Feed 1          100.0 kmol/h at 0.3000, q = 1
Distillate      17.544 kmol/h at 0.7700
Bottoms         82.456 kmol/h at 0.2000
Minimum reflux  0.7289, a tangent pinch at x = 0.5565, y = 0.6800
Warning         no mixture above x = 0.6000 was measured, so the curve there is a guess
Warning         the measurements head for an azeotrope near x = 0.7667, so the distillate purity may be out of reach

Yearly costs, at 5000 a tray, 10 a GJ of heating and 0.5 a GJ of cooling,
for 8000 hours with a latent heat of 35 kJ/mol:

Reflux  R/Rmin  Trays  Feed tray  Reboiler kW  Tray cost  Heating  Cooling    Total
5.0000    6.86      4          4       1023.4     20,000  294,737   14,737  329,474  cheapest

At reflux 5.0000, 4 ideal trays between a total condenser and the reboiler:

    Tray  Liquid x  Vapor y
       1    0.7364   0.7806
       2    0.6759   0.7420
       3    0.5827   0.6916
       4    0.3850   0.6139  <- feed 1
Reboiler    0.2000   0.5300

The count is rounded up, so tray 1's vapor may be richer than was asked for.
Real trays fall short of equilibrium, so give --efficiency to count them.
