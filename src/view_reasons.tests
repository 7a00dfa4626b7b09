// The reasons that the screen gives for a drop.
import ./sittings { example, opened, screen_after, screen_of, visitor_screen }

// The screen for the first cliff or slope above $100, with room for all of its reasons.
fn first_drop(rules: Str) -> Text { screen_of(opened("earnings = 100", rules), "", (120, 40)) }

// Whether a row ends with this amount and this reason. The list has a swatch between the two.
fn lists(screen: Str, amount: Str, reason: Str) -> Bool {
  screen.lines().any(row => {
    row.contains("{amount} ") and row.trim_suffix("│").trim().ends_with(" {reason}")
  })
}

// The screen for a grant that stops, a tax with these lines, and a benefit that depends on both.
fn screen_with_tax(lines: Str) -> Text {
  first_drop(
    "benefit Grant; pays 100; stops above 300; tax Tax; {lines}; benefit Rent aid; pays 200;"
      + "counts earnings, Grant; deducts Tax; withdraws 50% above 100; rounds half up to 0.01"
  )
}

test "a rate that ends where a slope starts isn't named" {
  screen = screen_after("nn")
  expect screen.contains("Slope: $28.36 lost from $605.35 to $773.29. Rent aid tapers at 65%.")
  for shown in [screen, screen_of(example(), "nnw", (120, 40))] {
    expect lists(shown, "-$87.72", "Rent aid tapers at 65%")
    expect lists(shown, "-$75.58", "Food aid tapers at 45%")
  }
}

test "the rate that makes a slope is named, and so is one that only takes its last cent" {
  rules = "tax Income tax; takes 30%; rounds half up to 0.01; benefit Rent aid; pays 300;"
    + "withdraws 10% above 100; withdraws 80% above 200; withdraws 20% above 400; rounds down to 1"
  expect first_drop(rules)
    .contains("Slope: $20.99 lost from $200.00 to $400.01. Rent aid tapers at 80%, then 20%.")
}

test "a rate that starts after the benefit is gone isn't named" {
  screen = first_drop(
    "tax Tax; takes 120% above 100; takes 20% above 400; rounds half up to 0.01; benefit Aid;"
      + "pays 20; withdraws 20% above 100; withdraws 50% above 300; rounds down to 0.01"
  )
  expect screen.contains("lost from $100.00 to $399.98.")
  expect lists(screen, "-$20.00", "Aid tapers at 20%")
}

test "a rate in the middle of a slope is named" {
  screen = first_drop(
    "tax Tax; takes 10%; takes 20% above 150; takes 30% above 200; rounds half up to 0.01;"
      + "benefit Aid; pays 200; withdraws 100% above 100; rounds down to 0.01"
  )
  expect screen.contains("lost from $100.04 to $299.99.")
  expect lists(screen, "-$45.00", "Tax takes 10%, then 20%, then 30%")
}

test "a benefit that has finished building is only said to taper" {
  rules = "benefit Credit; pays 0; adds 40%; withdraws 120% above 200; rounds down to 0.01"
  expect first_drop(rules)
    .contains("Slope: $13.34 lost from $200.00 to $266.66. Credit tapers at 120%.")
}

test "a rate that comes back is named again" {
  rules = "benefit Aid; pays 500; withdraws 110% above 100; withdraws 200% above 200;"
    + "withdraws 110% above 300; rounds down to 0.01"
  expect first_drop(rules).contains(
    "Slope: $127.28 lost from $100.00 to $472.71. Aid tapers at 110%, then 200%, then 110%."
  )
}

test "a cliff only names the rate on its own cent" {
  screen = first_drop(
    "tax Tax; takes 10%; takes 100% above 300; takes 10% above 310; rounds up to 0.01;"
      + "benefit Grant; pays 50; stops above 300"
  )
  expect screen.contains("Cliff: $50.00 lost at $300.01. Grant stops above $300.00.")
  expect lists(screen, "-$0.01", "Tax takes 100%")
}

test "a benefit that rises because a tax starts is said to deduct it" {
  app = opened(
    "earnings = 100",
    "tax Health fee; charges 50; starts at 300; benefit Rent aid; pays 200; deducts Health fee;"
      + "withdraws 65% above 100; rounds down to 0.01",
  )
  expect screen_of(app, "").contains("Cliff: $17.49 lost at $300.00. Health fee starts at $300.00.")
  for keys in ["", "w"] {
    expect lists(screen_of(app, keys), "+$32.50", "Rent aid deducts Health fee")
  }
}

test "a cliff names both the benefit that's counted and the tax that's deducted" {
  screen = screen_with_tax("counts earnings, Grant; takes 20%; rounds half up to 0.01")
  expect screen.contains("Cliff: $39.99 lost at $300.01.")
  expect lists(screen, "+$20.00", "Tax counts Grant as income")
  expect lists(screen, "+$40.00", "Rent aid counts Grant as income, and deducts Tax")
}

test "a deducted tax isn't named if it only moves by its rate" {
  screen = screen_with_tax("takes 20%; rounds up to 0.01")
  expect lists(screen, "-$0.01", "Tax takes 20%")
  expect lists(screen, "+$50.00", "Rent aid counts Grant as income")
}

test "a cliff is blamed on the rule that loses most, even if it only stops because another does" {
  screen = visitor_screen(
    "benefit Grant; pays 60; stops above 300;"
      + "benefit Childcare; pays 100; counts earnings, Grant; starts at 340"
  )
  rows = screen.lines()
  expect rows.has(
    "▼ Cliff: $159.99 lost at $300.01. Childcare stops below $340.00 of counted income."
  )
  expect rows.has("◆ Back to $460.00 at $360.00: $60.00 more pay than at $300.00 (3.8 h).")
}
