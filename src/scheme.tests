import ./rule { Band }

test "with no rules, the income is the earnings" {
  expect Scheme.new().income_at(123).parts == [123]
}

test "a benefit that counts as income lowers a later one" {
  var scheme = Scheme.new()
  scheme.add(Rule { name: "Tax", kind: :tax, bands: [Band { from: 0, rate: 100_000 }] })
  scheme.add(Rule { name: "Grant", kind: :benefit, base: 80_00 * million, stops_above: 200_00 })
  taper = Band { from: 0, rate: -250_000 }
  scheme.add(Rule {
    name: "Rent",
    kind: :benefit,
    base: 90_00 * million,
    counted: [0, 1, 2],
    bands: [taper],
  })

  expect scheme.income_at(200_00).parts == [200_00, -20_00, 80_00, 25_00]
  expect scheme.income_at(200_00).total == 285_00
  expect scheme.income_at(200_01).parts == [200_01, -20_00, 0, 44_99]
  expect [0, 1, 3].map(part => scheme.name_of(part)) == ["Earnings", "Tax", "Rent"]
}

test "rules that multiply each other are refused before they can overflow" {
  var scheme = Scheme.new()
  tenfold = Rule { name: "Boost", kind: :benefit, bands: [Band { from: 0, rate: 10 * million }] }
  for part in 0..3 { scheme.add(Rule { ..tenfold, counted: [part] }) }
  expect scheme.add(Rule { ..tenfold, counted: [3] }) fails TooLarge {}
  expect scheme.income_at(max_wage).total == 1111 * max_wage
}
