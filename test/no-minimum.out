Curve           3 measured mixtures, with no azeotrope
Feed 1          100.0 kmol/h at 0.5000, q = 1
Distillate      66.6667 kmol/h at 0.6500
Bottoms         33.3333 kmol/h at 0.2000
Minimum reflux  0.0000, so any reflux will do

Yearly costs, at 5000 a tray, 10 a GJ of heating and 0.5 a GJ of cooling,
for 8000 hours with a latent heat of 35 kJ/mol:

Reflux  R/Rmin  Trays  Feed tray  Reboiler kW  Tray cost  Heating  Cooling    Total
0.0200       -      2          1        661.1     10,000  190,400    9,520  209,920  cheapest
0.0500       -      2          1        680.6     10,000  196,000    9,800  215,800
0.1000       -      2          1        713.0     10,000  205,333   10,267  225,600
0.2000       -      2          1        777.8     10,000  224,000   11,200  245,200
0.5000       -      2          1        972.2     10,000  280,000   14,000  304,000
1.0000       -      2          2       1296.3     10,000  373,333   18,667  402,000
2.0000       -      2          2       1944.4     10,000  560,000   28,000  598,000

At reflux 0.0200, 2 ideal trays between a total condenser and the reboiler:

    Tray  Liquid x  Vapor y
       1    0.4387   0.6501  <- feed 1
       2    0.3342   0.5558
Reboiler    0.2000   0.4000

The count is rounded up, so tray 1's vapor may be richer than was asked for.
Real trays fall short of equilibrium, so give --efficiency to count them.
