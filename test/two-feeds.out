Curve           15 measured mixtures, with an azeotrope at 0.8943
Feed 1          60.0 kmol/h at 0.1500, q = 1
Feed 2          40.0 kmol/h at 0.5000, q = 0
Distillate      36.986 kmol/h at 0.7500
Bottoms         63.014 kmol/h at 0.0200
Minimum reflux  0.7234, pinched by feed 2 at x = 0.1544, y = 0.5000

Yearly costs, at 5000 a tray, 10 a GJ of heating and 0.5 a GJ of cooling,
for 8000 hours with a latent heat of 35 kJ/mol:

Reflux  R/Rmin  Trays  Feed tray  Reboiler kW  Tray cost  Heating  Cooling    Total
0.5000    0.69      -          -            -          -        -        -        -  no design: at or below the minimum
1.0851    1.50      9       9, 8        360.9     45,000  103,936   10,797  159,733  cheapest
3.0000    4.15      5       5, 4       1049.5     25,000  302,247   20,712  347,959

At reflux 1.0851, 9 ideal trays between a total condenser and the reboiler:

    Tray  Liquid x  Vapor y
       1    0.7132   0.7599
       2    0.6627   0.7308
       3    0.6139   0.7045
       4    0.5632   0.6792
       5    0.4971   0.6528
       6    0.4113   0.6184
       7    0.3032   0.5738
       8    0.1797   0.5175  <- feed 2
       9    0.0778   0.4028  <- feed 1
Reboiler    0.0200   0.1760

The count is rounded up, so tray 1's vapor may be richer than was asked for.
Real trays fall short of equilibrium, so give --efficiency to count them.
