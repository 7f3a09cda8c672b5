setting force from 8 to 24 step 0.02 prefer 16 drift 4.28
setting speed from 20 to 80 step 0.25 prefer 50
setting moisture from 1 to 4 step 0.5 prefer 2.5 drift 1
setting lubricant from 0.2 to 2 step 0.001 prefer 1.1 drift 0.569
test hardness formula 100 - (force-16)/8 + 0.79*(speed-50)/30 - 5*(moisture-2.5)/1.5
  - 8*((force-16)/8)^2 - 19*((moisture-2.5)/1.5)^2 - 17*((lubricant-1.1)/0.9)^2
  + 7*(force-16)/8*(lubricant-1.1)/0.9 - 0.29*(speed-50)/30*(moisture-2.5)/1.5
  - 0.76*(speed-50)/30*(lubricant-1.1)/0.9
  uncertainty 0.5 max 99.86
