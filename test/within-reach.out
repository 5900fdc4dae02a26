Curve           3 measured mixtures, with no azeotrope
Feed 1          100.0 kmol/h at 0.3000, q = 1
Distillate      17.857 kmol/h at 0.7600
Bottoms         82.143 kmol/h at 0.2000
Minimum reflux  0.6515, a tangent pinch at x = 0.5355, y = 0.6714
Warning         no mixture above x = 0.6000 was measured, so the curve there is a guess

Yearly costs, at 5000 a tray, 10 a GJ of heating and 0.5 a GJ of cooling,
for 8000 hours with a latent heat of 35 kJ/mol:

Reflux  R/Rmin  Trays  Feed tray  Reboiler kW  Tray cost  Heating  Cooling    Total
5.0000    7.67      4          4       1041.7     20,000  300,000   15,000  335,000  cheapest

At reflux 5.0000, 4 ideal trays between a total condenser and the reboiler:

    Tray  Liquid x  Vapor y
       1    0.7410   0.7837
       2    0.6795   0.7442
       3    0.5855   0.6929
       4    0.3868   0.6146  <- feed 1
Reboiler    0.2000   0.5300

The count is rounded up, so tray 1's vapor may be richer than was asked for.
Real trays fall short of equilibrium, so give --efficiency to count them.
