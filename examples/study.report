Grid: 801 x 241 x 241 x 181 = 8,420,641,461 points
  passing                              4,268,591,438  50.7%
  failing                              4,152,050,023  49.3%
    hardness under 81.56 N               868,375,674  10.3%
    hardness over 119.01 N               864,779,456  10.3%
    weight under 79.23 % of target       841,331,194  10.0%
    weight over 122.54 % of target       784,590,381   9.3%
    dissolved over 117.59 % of target    834,255,146   9.9%
    assay under 86.78 % of label         860,327,977  10.2%
    assay over 117.84 % of label         759,323,549   9.0%

Operating range: 233,721,180 points, all passing
  setting      from  preferred      to  unit
  force       13.04      16.00   19.62  kN
  speed       36.50      50.00   60.75  rpm
  moisture   1.8125     2.5000  3.0375  %
  lubricant    0.70       1.10    1.42  %

What blocks each side:
  force below 13.04 kN: weight under 79.23 % of target
    weight fails at 1 of the next 708,246 points
      such as force 13.02, speed 60.75, moisture 3.0375, lubricant 1.42: 79.7197 +/- 0.5 % of target
  force above 19.62 kN: assay over 117.84 % of label
    assay fails at 4 of the next 708,246 points
      such as force 19.64, speed 36.50, moisture 1.8125, lubricant 0.70: 117.3762 +/- 0.5 % of label
  speed below 36.50 rpm: assay over 117.84 % of label
    assay fails at 10 of the next 2,384,910 points
      such as force 19.60, speed 36.25, moisture 1.8125, lubricant 0.70: 117.3737 +/- 0.5 % of label
  speed above 60.75 rpm: weight under 79.23 % of target
    weight fails at 7 of the next 2,384,910 points
      such as force 13.04, speed 61.00, moisture 3.0250, lubricant 1.42: 79.7093 +/- 0.5 % of target
  moisture below 1.8125 %: assay over 117.84 % of label
    assay fails at 1 of the next 2,360,820 points
      such as force 19.62, speed 36.50, moisture 1.8000, lubricant 0.70: 117.3465 +/- 0.5 % of label
  moisture above 3.0375 %: weight under 79.23 % of target
    weight fails at 5 of the next 2,360,820 points
      such as force 13.04, speed 60.75, moisture 3.0500, lubricant 1.42: 79.6237 +/- 0.5 % of target
  lubricant below 0.70 %: assay over 117.84 % of label
    assay fails at 68 of the next 3,201,660 points
      such as force 19.54, speed 36.50, moisture 1.8125, lubricant 0.69: 117.3673 +/- 0.5 % of label
  lubricant above 1.42 %: weight under 79.23 % of target
    weight fails at 13 of the next 3,201,660 points
      such as force 13.04, speed 60.50, moisture 3.0375, lubricant 1.43: 79.7016 +/- 0.5 % of target
