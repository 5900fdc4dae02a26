Curve           3 measured mixtures, with no azeotrope
Feed 1          100.0 kmol/h at 0.5000, q = 1
Distillate      50.0 kmol/h at 0.8000
Bottoms         50.0 kmol/h at 0.2000
Minimum reflux  0.5000, pinched by feed 1 at x = 0.5000, y = 0.7000
Tray limit      5

Yearly costs, at 5000 a tray, 10 a GJ of heating and 0.5 a GJ of cooling,
for 8000 hours with a latent heat of 35 kJ/mol:

Reflux  R/Rmin  Trays  Feed tray  Reboiler kW  Tray cost  Heating  Cooling    Total
0.6000    1.20      7          4        777.8     35,000  224,000   11,200  270,200  too tall
0.7500    1.50      6          4        850.7     30,000  245,000   12,250  287,250  too tall
1.0000    2.00      5          3        972.2     25,000  280,000   14,000  319,000  cheapest that fits

At reflux 1.0000, 5 ideal trays between a total condenser and the reboiler:

    Tray  Liquid x  Vapor y
       1    0.7471   0.8694
       2    0.5982   0.7736
       3    0.4989   0.6991  <- feed 1
       4    0.4366   0.6483
       5    0.3333   0.5549
Reboiler    0.2000   0.4000

The count is rounded up, so tray 1's vapor may be richer than was asked for.
Real trays fall short of equilibrium, so give --efficiency to count them.
