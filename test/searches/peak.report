Grid: 1,601 x 601 x 7 x 901 = 6,068,601,707 points
  passing                 6,063,660,886  99.9%
  failing                     4,940,821   0.1%
    hardness over 100.96      4,940,821   0.1%

No operating range: the preferred point isn't safe from drift
  force 16.00, speed 50.0, moisture 2.5, lubricant 1.100
  hardness over 100.96: 8,221 of 2,247,285 points within drift
    such as force 14.01, speed 50.0, moisture 2.5, lubricant 1.384: 100.4611 +/- 0.5

Nearest safe set point: force 16.00, speed 50.0, moisture 1.5, lubricant 1.100
