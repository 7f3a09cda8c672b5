setting force from 8 to 24 step 0.01 prefer 16 drift 5.82
setting speed from 20 to 80 step 0.1 prefer 50
setting moisture from 1 to 4 step 0.5 prefer 2.5 drift 0.5
setting lubricant from 0.2 to 2 step 0.002 prefer 1.1 drift 0.642
test hardness formula 100 + 3*(lubricant-1.1)/0.9 - 8*((force-16)/8)^2
  - 16*((moisture-2.5)/1.5)^2 - 7*((lubricant-1.1)/0.9)^2 - (force-16)/8*(moisture-2.5)/1.5
  - 9*(force-16)/8*(lubricant-1.1)/0.9 - 6*(moisture-2.5)/1.5*(lubricant-1.1)/0.9
  uncertainty 0.5 max 100.96
