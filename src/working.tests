import ./samples { riverton, scheme_of }

fn explained(rules: Scheme, wage: scheme.Wage, part: Size) -> Text {
  explain(rules, rules.income_at(wage).parts, part)
}

test "it shows what's counted, and the amount before rounding" {
  expect explained(riverton(), 420_01, 6)
    == "Counts $420.01 (Earnings, Family grant). Comes to $102.999, rounded down to $0.01."
  expect explained(riverton(), 400_00, 7)
    == "Counts $435.00 (Earnings, Family grant, less Income tax, less Payroll tax). Comes to $168.50."
  expect explained(riverton(), 400_00, 4) == "Comes to $14.00."
}

test "it says why a rule doesn't apply" {
  expect explained(riverton(), 420_01, 3) == "Counts $420.01 (Earnings), and stops above $420.00."
  expect explained(riverton(), 420_01, 4) == "Only with Family grant."
  expect explained(riverton(), 0, 5) == "Counts $0.00 (Earnings), and starts at $160.00."
  expect explained(scheme_of("benefit A\npays 1\nonly if adults > 1"), 0, 1)
    == "Only if adults > 1."
}
