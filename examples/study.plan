# A final study: full quadratic and cubic fits on a grid of 8.4 billion points. The numbers are
# made up.

setting force "kN" from 8 to 24 step 0.02 prefer 16
setting speed "rpm" from 20 to 80 step 0.25 prefer 50
setting moisture "%" from 1 to 4 step 0.0125 prefer 2.5
setting lubricant "%" from 0.2 to 2 step 0.01 prefer 1.1

test hardness "N"
  formula -3.56041 + 8.95519*force + 1.30756*speed + 0.0971234*moisture + 29.077*lubricant
    - 0.245271*force^2 - 0.0723984*force*speed - 0.269744*force*moisture - 1.87315*force*lubricant
    + 0.001634*speed^2 + 0.064757*speed*moisture - 0.299991*speed*lubricant - 3.4782*moisture^2
    + 1.83896*moisture*lubricant + 10.9098*lubricant^2 + 0.00231349*force^3
    + 0.00077822*force^2*speed - 0.0138191*force^2*moisture + 0.0466469*force^2*lubricant
    + 0.000206906*force*speed^2 + 0.00297073*force*speed*moisture
    + 0.00620609*force*speed*lubricant + 0.0730865*force*moisture^2
    + 0.145073*force*moisture*lubricant - 0.380503*force*lubricant^2 + 1.51264e-05*speed^3
    - 0.00212631*speed^2*moisture - 0.00216091*speed^2*lubricant + 0.0109672*speed*moisture^2
    - 0.0279877*speed*moisture*lubricant + 0.118666*speed*lubricant^2 + 0.480922*moisture^3
    - 1.36406*moisture^2*lubricant + 0.269999*moisture*lubricant^2 - 2.37841*lubricant^3
  uncertainty 0.5
  min 81.56 max 119.01

test weight "% of target"
  formula 164.891 - 1.93608*force - 0.527*speed - 9.45789*moisture - 3.65891*lubricant
    + 0.0620662*force^2 - 0.00816224*force*speed + 0.255778*force*moisture
    + 0.889064*force*lubricant + 0.00138455*speed^2 + 0.0457727*speed*moisture
    - 0.207333*speed*lubricant - 0.265825*moisture^2 - 3.29353*moisture*lubricant
    - 1.81252*lubricant^2
  uncertainty 0.5
  min 79.23 max 122.54

test dissolved "% of target"
  formula 123.559 - 4.61713*force + 0.375469*speed - 29.0135*moisture + 17.3385*lubricant
    + 0.101761*force^2 + 0.0342072*force*speed + 1.61311*force*moisture + 2.24695*force*lubricant
    - 0.00956138*speed^2 - 0.066147*speed*moisture - 0.297065*speed*lubricant + 3.78328*moisture^2
    + 1.57506*moisture*lubricant - 20.1425*lubricant^2 + 0.00107612*force^3
    - 0.000305562*force^2*speed - 0.0205083*force^2*moisture - 0.0401035*force^2*lubricant
    - 7.16519e-05*force*speed^2 - 0.00326617*force*speed*moisture
    - 0.00412223*force*speed*lubricant - 0.0190248*force*moisture^2
    - 0.188976*force*moisture*lubricant - 0.0466061*force*lubricant^2 + 4.6766e-05*speed^3
    - 0.000220062*speed^2*moisture + 0.00189751*speed^2*lubricant + 0.0154349*speed*moisture^2
    + 0.017858*speed*moisture*lubricant + 0.0650993*speed*lubricant^2 - 0.375052*moisture^3
    + 0.212442*moisture^2*lubricant + 0.189782*moisture*lubricant^2 + 2.56105*lubricant^3
  uncertainty 0.5
  max 117.59

test assay "% of label"
  formula 95.918 + 1.20503*force + 0.360804*speed + 8.37681*moisture - 32.0034*lubricant
    + 0.0584225*force^2 - 0.0354387*force*speed - 0.192223*force*moisture
    + 0.264025*force*lubricant + 0.000998866*speed^2 - 0.075405*speed*moisture
    + 0.11623*speed*lubricant - 0.677633*moisture^2 - 0.422518*moisture*lubricant
    + 2.8039*lubricant^2
  uncertainty 0.5
  min 86.78 max 117.84
