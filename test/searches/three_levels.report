Grid: 3 x 30,001 x 80,001 x 1 = 7,200,330,003 points
  passing                 5,268,584,157  73.2%
  failing                 1,931,745,846  26.8%
    crumbling over 0.52     998,684,973  13.9%
    hardness under -0.77  1,189,649,841  16.5%
    hardness over 1.23      167,492,508   2.3%

No operating range: the preferred point isn't safe from drift
  moisture 3, speed 59.500, force 10.3000, lubricant 0.9
  force below 8.0000: the grid ends
  hardness under -0.77: 173,858,177 of 682,605,201 points within drift
    such as moisture 3, speed 40.800, force 8.0000, lubricant 0.9: -1.2592 +/- 0

Nearest safe set point: moisture 3, speed 38.758, force 18.1154, lubricant 0.9
