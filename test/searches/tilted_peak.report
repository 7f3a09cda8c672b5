Grid: 801 x 241 x 7 x 1,801 = 2,433,667,887 points
  passing                2,408,221,088  99.0%
  failing                   25,446,799   1.0%
    hardness over 99.86     25,446,799   1.0%

No operating range: the preferred point fails
  force 16.00, speed 50.00, moisture 2.5, lubricant 1.100
  hardness over 99.86: 100.0000 +/- 0.5

Nearest safe set point: force 16.00, speed 24.25, moisture 2.5, lubricant 1.100
