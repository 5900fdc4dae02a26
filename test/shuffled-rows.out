Curve           3 measured mixtures, with no azeotrope
Feed 1          100.0 kmol/h at 0.5000, q = 1
Distillate      50.0 kmol/h at 0.8000
Bottoms         50.0 kmol/h at 0.2000
Minimum reflux  0.5000, pinched by feed 1 at x = 0.5000, y = 0.7000

Yearly costs, at 5000 a tray, 10 a GJ of heating and 0.5 a GJ of cooling,
for 8000 hours with a latent heat of 35 kJ/mol:

Reflux  R/Rmin  Trays  Feed tray  Reboiler kW  Tray cost  Heating  Cooling    Total
0.6000    1.20      7          4        777.8     35,000  224,000   11,200  270,200  cheapest
1.0000    2.00      5          3        972.2     25,000  280,000   14,000  319,000

At reflux 0.6000, 7 ideal trays between a total condenser and the reboiler:

    Tray  Liquid x  Vapor y
       1    0.6478   0.8073
       2    0.5557   0.7429
       3    0.5106   0.7084
       4    0.4893   0.6915  <- feed 1
       5    0.4631   0.6702
       6    0.4121   0.6275
       7    0.3231   0.5446
Reboiler    0.2000   0.4000

The count is rounded up, so tray 1's vapor may be richer than was asked for.
Real trays fall short of equilibrium, so give --efficiency to count them.
