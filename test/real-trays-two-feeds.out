Curve           3 measured mixtures, with no azeotrope
Feed 1          60.0 kmol/h at 0.3500, q = 1
Feed 2          40.0 kmol/h at 0.6500, q = 0
Distillate      45.0 kmol/h at 0.8000
Bottoms         55.0 kmol/h at 0.2000
Efficiency      0.500 above the feeds, 0.775 below
Minimum reflux  0.7179, pinched by feed 1 at x = 0.3500, y = 0.5711

Yearly costs, at 5000 a tray, 10 a GJ of heating and 0.5 a GJ of cooling,
for 8000 hours with a latent heat of 35 kJ/mol:

Reflux  R/Rmin  Ideal  Trays  Feed tray  Reboiler kW  Tray cost  Heating  Cooling    Total
1.5000    2.09      4      7       6, 4        704.9     35,000  203,000   15,750  253,750  cheapest
2.0000    2.79      4      6       5, 4        923.6     30,000  266,000   18,900  314,900

At reflux 1.5000, 7 real trays between a total condenser and the reboiler:

    Tray  Liquid x  Vapor y  Efficiency
       1    0.7439   0.8169       0.500
       2    0.6611   0.7663       0.500
       3    0.5836   0.7167       0.500
       4    0.5214   0.6701       0.500  <- feed 2
       5    0.4674   0.6234       0.500
       6    0.3732   0.5731       0.775  <- feed 1
       7    0.3137   0.5046       0.775
Reboiler    0.2000   0.4000       1.000

The count is rounded up, so tray 1's vapor may be richer than was asked for.
