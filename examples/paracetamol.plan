# Paracetamol 500 mg on a rotary press. The numbers are made up.

setting force     "kN"   from 8     to 24   step 0.1   prefer 15
setting speed     "rpm"  from 20    to 80   step 1     prefer 45
setting moisture  "%"    from 1     to 4    step 0.05  prefer 2.5
setting lubricant "%"    from 0.25  to 2    step 0.05  prefer 0.9

test hardness "N"
  formula -22.4 + 11.3*force - 0.21*force^2 - 0.18*speed + 19.6*moisture - 3.7*moisture^2
    - 9.5*lubricant - 0.42*force*lubricant - 0.006*force*speed
  uncertainty 4
  min 80
  max 130

test crumbling "%"
  formula 2.31 - 0.152*force + 0.0034*force^2 + 0.0021*speed + 3.1e-5*speed^2
    - 0.44*moisture + 0.081*moisture^2 + 0.17*lubricant
  uncertainty 0.06
  max 0.8

test dissolving "min"
  formula 11.2 + 2.9*((force - 16) / 8) + 0.8*((force - 16) / 8)^2 - 0.012*speed
    + 0.55*(moisture - 2.5) + 2.4*(lubricant - 1) + 0.11*force*(lubricant - 1)^2
  uncertainty 0.9
  max 13
