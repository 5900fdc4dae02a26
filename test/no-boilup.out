Curve           3 measured mixtures, with no azeotrope
Feed 1          100.0 kmol/h at 0.5000, q = 0
Distillate      25.0 kmol/h at 0.8000
Bottoms         75.0 kmol/h at 0.4000
Minimum reflux  3.0000, where the reboiler would make no vapor

Yearly costs, at 5000 a tray, 10 a GJ of heating and 0.5 a GJ of cooling,
for 1000 hours with a latent heat of 36 kJ/mol:

Reflux  R/Rmin  Trays  Feed tray  Reboiler kW  Tray cost  Heating  Cooling   Total
3.0000    1.00      -          -            -          -        -        -       -  no design: at or below the minimum
4.0000    1.33      3          3        250.0     15,000    9,000    2,250  26,250  cheapest
5.0000    1.67      2          2        500.0     10,000   18,000    2,700  30,700

At reflux 4.0000, 3 ideal trays between a total condenser and the reboiler:

    Tray  Liquid x  Vapor y
       1    0.7932   0.8961
       2    0.6287   0.7946
       3    0.4542   0.6630  <- feed 1
Reboiler    0.4000   0.6170

The count is rounded up, so tray 1's vapor may be richer than was asked for.
Real trays fall short of equilibrium, so give --efficiency to count them.
