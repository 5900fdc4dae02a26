Curve           3 measured mixtures, with no azeotrope
Feed 1          20.0 kmol/h at 0.5000, q = 1
Distillate      10.0 kmol/h at 0.8000
Bottoms         10.0 kmol/h at 0.2000
Efficiency      0.50
Minimum reflux  0.5000, pinched by feed 1 at x = 0.5000, y = 0.7000
Tray limit      9

Yearly costs, at 5000 a tray, 10 a GJ of heating and 0.5 a GJ of cooling,
for 8000 hours with a latent heat of 35 kJ/mol:

Reflux  R/Rmin  Ideal  Trays  Feed tray  Reboiler kW  Tray cost  Heating  Cooling    Total
0.4000    0.80      -      -          -            -          -        -        -        -  no design: at or below the minimum
0.6000    1.20      7     15          7        155.6     75,000   44,800    2,240  122,040  too tall
0.8000    1.60      5     11          6        175.0     55,000   50,400    2,520  107,920  too tall
1.0000    2.00      5      9          5        194.4     45,000   56,000    2,800  103,800  cheapest
The cheapest is the highest reflux priced, so a higher one may cost less.

At reflux 1.0000, 9 real trays between a total condenser and the reboiler:

    Tray  Liquid x  Vapor y  Efficiency
       1    0.7249   0.8093        0.50
       2    0.6424   0.7624        0.50
       3    0.5732   0.7212        0.50
       4    0.5180   0.6866        0.50
       5    0.4861   0.6590        0.50  <- feed 1
       6    0.4603   0.6291        0.50
       7    0.4270   0.5904        0.50
       8    0.3850   0.5405        0.50
       9    0.3333   0.4774        0.50
Reboiler    0.2000   0.4000        1.00

The count is rounded up, so tray 1's vapor may be richer than was asked for.
