fn home() -> Household {
  household.parse("earnings = 0\nchildren = 2\nrent = 260.55\ndisabled = no")
}

fn problem_with(formula: Str) -> Text {
  _ = threshold(formula, home()) catch Problem(problem) { return problem.message }
  "no problem"
}

test "products are added and subtracted from left to right" {
  expect threshold("45 + 38 * children", home()) == 121_00
  expect threshold("rent - 50 - 10 + 1", home()) == 201_55
  expect threshold("50 - rent", home()) == 0
}

test "`up to` caps an amount" {
  expect threshold("rent up to 200 + 10*children", home()) == 220_00
  expect threshold("rent up to 300", home()) == 260_55
}

test "a percentage keeps its fraction of a cent, which a threshold refuses" {
  expect evaluate("70% of rent", home()) == 182_38 * million + 500_000
  expect problem_with("70% of rent").contains("fraction of a cent")
}

test "each comparison, below, at and above its boundary" {
  signs = ["<", "<=", "=", ">=", ">"]
  expect signs.filter(sign => holds("children {sign} 3", home())) == ["<", "<="]
  expect signs.filter(sign => holds("children {sign} 2", home())) == ["<=", "=", ">="]
  expect signs.filter(sign => holds("children{sign}1", home())) == [">=", ">"]
  expect holds("children", home()) and not holds("disabled", home())
}

test "a formula that can't be worked out says why" {
  expect problem_with("5 * pets") == "the household's file doesn't give `pets`"
  expect problem_with(each("", "5 +", "-5")) == "a number is missing"
  expect problem_with("1,200").starts_with("`1,200` isn't an amount")
  expect problem_with("10% of earnings").starts_with("a formula can't use `earnings`")
  expect problem_with("1000000000 * 1000000000").contains("more than a billion")
  expect problem_with("1000000000 + 0.01").contains("more than a billion")
  expect problem_with("0.0001% of 0.0001%").contains("too many decimal places")
}
