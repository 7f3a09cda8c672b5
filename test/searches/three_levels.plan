setting moisture from 1 to 3 step 1 prefer 3
setting speed from 20 to 80 step 0.002 prefer 59.5 drift 18.7
setting force from 8 to 24 step 0.0002 prefer 10.3 drift 5
setting lubricant from 0.9 to 0.9 step 0.1 prefer 0.9
test crumbling formula 0.0532*(moisture-2) + 0.34*(speed-50)/30 - 0.394*(force-16)/8
  + 0.144*(moisture-2)^2 + 0.548*(moisture-2)*(force-16)/8 + 0.458*(speed-50)/30*(force-16)/8
  uncertainty 0 max 0.52
test hardness formula 0.356*(speed-50)/30 + 1.15*(force-16)/8 uncertainty 0 min -0.77 max 1.23
