import ./samples { riverton, scheme_of }

const cliff = "benefit A\npays 5\nstops above 10"

test "the recovery is the first wage that matches the earlier total" {
  expect Curve.new(scheme_of(cliff), 20_00).recovery(10_00) == 15_00
}

test "a second cliff on the way puts the recovery off" {
  two = scheme_of("{cliff}\nbenefit B\npays 2\nstops above 14.99")
  expect Curve.new(two, 20_00).recovery(10_00) == 17_00
}

test "a recovery counts even if it's lost again a cent later" {
  two = scheme_of("{cliff}\nbenefit B\npays 2\nstops above 15")
  expect Curve.new(two, 20_00).recovery(10_00) == 15_00
}

test "the curve goes on until the loss is recovered" {
  expect Curve.new(scheme_of(cliff), 10_01).last_wage() == 15_00
}

test "the range takes in the last rule to change, and the household's earnings" {
  expect range_for(riverton(), 400_00) == 2000_00
  expect range_for(riverton(), 1500_00) == 3000_00
  expect range_for(riverton(), max_wage) == max_wage
  expect range_for(scheme_of("benefit A\npays 5\nstarts at 3000\nstops above 3999"), 0) == 5000_00
}

test "the range takes in where a benefit runs out, and where a rate changes" {
  expect range_for(scheme_of("benefit A\npays 1500\nwithdraws 50%\nrounds up to 0.01"), 0)
    == 3800_00
  expect range_for(scheme_of("tax A\ntakes 9%\ntakes 8% above 3999\nrounds up to 0.01"), 0)
    == 5000_00
}
