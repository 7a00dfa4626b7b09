# The taxes and benefits of Riverton, a made-up place. Every amount is for a week.

tax Income tax
  takes 12% above 280
  takes 24% above 1100
  rounds half up to 0.01

tax Payroll tax
  takes 7.65%
  rounds half up to 0.01

benefit Family grant
  only if children
  pays 30 + 25 * children
  stops above 320 + 50 * children

benefit School meals
  only with Family grant
  pays 14 * school_children

benefit Childcare aid
  pays 60% of childcare up to 75 * children
  starts at 160                       # It's for parents in work.
  stops above 900
  rounds down to 0.01

benefit Food aid
  only if savings < 5000
  pays 45 * adults + 40 * children
  counts earnings, Family grant
  withdraws 10% above 200
  withdraws 45% above 580
  rounds down to 0.01

benefit Rent aid
  pays 70% of rent up to 200
  counts earnings, Family grant
  deducts Income tax, Payroll tax
  withdraws 10% above 300
  withdraws 65% above 520
  rounds down to 0.01
