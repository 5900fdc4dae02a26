Curve           3 measured mixtures, with no azeotrope
Feed 1          100.0 kmol/h at 0.5000, q = 1
Distillate      50.0 kmol/h at 0.8000
Bottoms         50.0 kmol/h at 0.2000
Efficiency      0.80 above the feeds, 0.40 below
Minimum reflux  0.5000, pinched by feed 1 at x = 0.5000, y = 0.7000

Yearly costs, at 5000 a tray, 10 a GJ of heating and 0.5 a GJ of cooling,
for 8000 hours with a latent heat of 35 kJ/mol:

Reflux  R/Rmin  Ideal  Trays  Feed tray  Reboiler kW  Tray cost  Heating  Cooling    Total
1.5000    3.00      4      7          5       1215.3     35,000  350,000   17,500  402,500  cheapest
3.0000    6.00      3      5          5       1944.4     25,000  560,000   28,000  613,000

At reflux 1.5000, 7 real trays between a total condenser and the reboiler:

    Tray  Liquid x  Vapor y  Efficiency
       1    0.7345   0.8416        0.80
       2    0.6072   0.7607        0.80
       3    0.5004   0.6843        0.80
       4    0.4180   0.6202        0.80
       5    0.4304   0.5708        0.40  <- feed 1
       6    0.3898   0.5226        0.40
       7    0.3429   0.4657        0.40
Reboiler    0.2000   0.4000        1.00

The count is rounded up, so tray 1's vapor may be richer than was asked for.
