Curve           3 measured mixtures, with no azeotrope
Feed 1          60.0 kmol/h at 0.3500, q = 1
Feed 2          40.0 kmol/h at 0.6500, q = 0
Distillate      49.333 kmol/h at 0.8500
Bottoms         50.667 kmol/h at 0.1000
Minimum reflux  0.9718, pinched by feed 1 at x = 0.3500, y = 0.5711
Tray limit      100000
Warning         no mixture above x = 0.8000 was measured, so the curve there is a guess
Warning         no mixture below x = 0.2000 was measured, so the curve there is a guess

Yearly costs, at 5000 a tray, 10 a GJ of heating and 0.5 a GJ of cooling,
for 8000 hours with a latent heat of 35 kJ/mol:

Reflux  R/Rmin  Trays  Feed tray  Reboiler kW  Tray cost  Heating  Cooling    Total
1.0205    1.05     18      13, 6        580.2     90,000  167,098   13,955  271,053  cheapest
1.4578    1.50      8       6, 4        789.9     40,000  227,504   16,975  284,479
2.9157    3.00      5       4, 3       1489.2     25,000  428,889   27,044  480,933

At reflux 1.0205, 18 ideal trays between a total condenser and the reboiler:

    Tray  Liquid x  Vapor y
       1    0.7244   0.8558
       2    0.6169   0.7866
       3    0.5415   0.7323
       4    0.4928   0.6942
       5    0.4623   0.6696
       6    0.4436   0.6542  <- feed 2
       7    0.4282   0.6412
       8    0.4129   0.6282
       9    0.3981   0.6153
      10    0.3841   0.6028
      11    0.3712   0.5910
      12    0.3594   0.5801
      13    0.3490   0.5702  <- feed 1
      14    0.3390   0.5605
      15    0.3204   0.5419
      16    0.2879   0.5075
      17    0.2364   0.4474
      18    0.1681   0.3522
Reboiler    0.1000   0.2259

The count is rounded up, so tray 1's vapor may be richer than was asked for.
Real trays fall short of equilibrium, so give --efficiency to count them.
