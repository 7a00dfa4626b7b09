import ./money { Cents, Rate, Rounding }
import ./rule { Band, Kind }

test "with no rules, the income is the earnings" {
  expect Scheme.new().income_at(123).parts == [123]
}

test "a benefit that counts as income lowers a later one" {
  var scheme = Scheme.new()
  scheme.add(Rule { name: "Tax", kind: :tax, bands: [Band { from: 0, rate: 100_000 }] })
  scheme.add(Rule { name: "Grant", kind: :benefit, base: 80_00 * million, stops_above: 200_00 })
  taper = Band { from: 0, rate: -250_000 }
  scheme.add(Rule {
    name: "Rent",
    kind: :benefit,
    base: 90_00 * million,
    counted: [0, 1, 2],
    bands: [taper],
  })

  expect scheme.income_at(200_00).parts == [200_00, -20_00, 80_00, 25_00]
  expect scheme.income_at(200_00).total == 285_00
  expect scheme.income_at(200_01).parts == [200_01, -20_00, 0, 44_99]
  expect [0, 1, 3].map(part => scheme.name_of(part)) == ["Earnings", "Tax", "Rent"]
}

test "rules that multiply each other are refused before they can overflow" {
  var scheme = Scheme.new()
  tenfold = Rule { name: "Boost", kind: :benefit, bands: [Band { from: 0, rate: 10 * million }] }
  for part in 0..3 { scheme.add(Rule { ..tenfold, counted: [part] }) }
  expect scheme.add(Rule { ..tenfold, counted: [3] }) fails TooLarge {}
  expect scheme.income_at(max_wage).total == 1111 * max_wage
}

// A rule of any size that a file can give. `counts` has a flag for each part.
data Large {
  kind: Kind,
  base: Cents,
  rates: (Rate, Rate),
  bend: Wage,
  rounding: Rounding,
  counts: [Bool; 6],
}

test "the parts of rules that are accepted stay within a billion" (drawn: [Large; 6], wage: Wage) {
  var scheme = Scheme.new()
  for large in drawn {
    next = Rule {
      name: "Large",
      kind: large.kind,
      counted: List
        .filled_by(scheme.rules.size + 1, part => Size(part))
        .filter(part => large.counts[part]),
      base: large.base * million,
      bands: [
        Band { from: 0, to: large.bend, rate: large.rates.0 },
        Band { from: large.bend, rate: large.rates.1 },
      ],
      rounding: large.rounding,
    }

    scheme.add(next) catch TooLarge(_) {}
  }

  for earnings in [0, wage, max_wage] {
    expect scheme.income_at(earnings).parts.sum(cents => cents.abs()) <= 1_000_000_000_00
  }
}
