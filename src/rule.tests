const grant = Rule { name: "Grant", kind: :benefit, base: 100_00 * million }

test "a threshold includes its own cent" {
  limited = Rule { ..grant, starts_at: 50_00, stops_above: 600_00 }
  expect [49_99, 50_00, 600_00, 600_01].map(wage => limited.part([wage])) == [0, 100_00, 100_00, 0]
  expect limited.bar([49_99]) == :too_little(50_00)
  expect limited.bar([600_01]) == :too_much(600_00)
}

test "a taper withdraws a benefit until nothing is left" {
  tapered = Rule { ..grant, bands: [Band { from: 200_00, rate: -300_000 }] }
  expect tapered.part([200_00]) == 100_00
  expect tapered.part([200_01]) == 99_99  // $99.997, rounded down
  expect tapered.part([300_00]) == 70_00
  expect tapered.part([900_00]) == 0
}

test "a tax's bands are added up, and then rounded once" {
  bands = [Band { from: 0, to: 5, rate: 100_000 }, Band { from: 5, rate: 250_000 }]
  expect Rule { name: "Tax", kind: :tax, bands }.part([7]) == -1  // Each band takes half a cent.
}

test "a rule can count a benefit and deduct a tax" {
  tapered = Rule { ..grant, counted: [0, 1, 2], bands: [Band { from: 0, rate: -500_000 }] }
  expect tapered.part([100_00, -10_00, 30_00]) == 40_00
  expect tapered.part([0, -10_00, 0]) == 100_00  // An income below zero adds nothing.
}

test "a rule can depend on another, or on the household" {
  meals = Rule { ..grant, needs: 1 }
  expect meals.part([0, 1]) == 100_00 and meals.part([0, 0]) == 0
  expect Rule { ..grant, unmet_condition: "children" }.part([0]) == 0
}
