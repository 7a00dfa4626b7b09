// What the screen calls a drop, and what it says of the recovery.
import ./samples { okafor_details, visitor_details }
import ./screens { dialog_lines }
import ./sittings {
  Sitting, down, example, medium, opened, screen_after, screen_of, visitor_screen,
}

const coarse_grant = "benefit Grant; pays 100; withdraws 20% above 300; rounds down to"
const grant_and_meals = "benefit Grant; pays 60; stops above 300; benefit Meals; pays 200"

test "it opens on the next cliff" {
  expect screen_after("").contains("Cliff: $78.00 lost at $420.01")
}

test "it says so if nothing drops" {
  calm = opened(okafor_details, "tax Fee\ncharges 1")
  expect screen_of(calm, "\rrn").contains("No drops: up to $2,000.00 a week")
}

test "a step of rounding that loses $5.00 or more is a slope" {
  told = "Slope: $24.99 lost at $300.01. Grant tapers at 20%, rounded down to $25.00."
  expect visitor_screen("{coarse_grant} 25", each("", "s{down}")).contains(told)
  expect visitor_screen("{coarse_grant} 25", "n").contains("A week at $300.01")
  expect visitor_screen("{coarse_grant} 5.01").contains("Slope: $5.00 lost at $324.06")
  expect visitor_screen("{coarse_grant} 5").contains("only 20 small dips")
}

test "a steep taper isn't put down to another rule's coarse rounding" {
  screen = visitor_screen(
    "benefit Grant; pays 100; withdraws 1% above 100; rounds up to 10;"
      + "benefit Aid; pays 54; withdraws 120% above 300; rounds down to 0.01"
  )
  expect screen.contains("Slope: $9.00 lost from $300.00 to $344.96. Aid tapers at 120%.")
}

test "a recovery that a later cliff or slope takes away says how long it lasts" {
  (ending, until) = each(
    ("stops above 360.50", ", until $360.50"),
    ("stops above 360", ", until $360.00"),
    ("stops above 559.98", ", until $559.98"),
    ("stops above 559.99", ""),
    ("withdraws 200% above 400; rounds down to 0.01", ", until $440.00"),
  )
  expect visitor_screen("{grant_and_meals}; {ending}")
    .lines()
    .has("◆ Back to $560.00 at $360.00{until}: $60.00 more pay than at $300.00 (3.8 h).")
}

test "the example's first two recoveries end at $900.00, and leave out their figure to fit" {
  whole = "Back to $840.96 at $545.18, until $900.00: $125.18 more pay than at $420.00 (7.9 h)."
  expect screen_of(example(), "", medium).lines().has("◆ {whole}")
  expect dialog_lines(screen_of(example(), "w", (60, 50))).join(" ").ends_with(whole)

  (keys, line) = each(
    ("", "Back at $545.18, until $900.00: $125.18 more pay than at $420.00 (7.9 h)."),
    ("nn", "Back at $874.15, until $900.00: $268.80 more pay than at $605.35 (16.8 h)."),
    ("nnn", "Back to $876.86 at $1,049.49: $149.49 more pay than at $900.00 (9.4 h)."),
  )
  expect screen_after(keys).lines().has("◆ {line}")
}

test "a loss that's never recovered says so, and r stays where it is" {
  set_time_limit(120s)
  app = opened(visitor_details, "tax Levy; takes 110% above 500; rounds down to 0.01")
  var sitting = Sitting.new(app, medium)
  first = sitting.press("")
  expect first.contains("Slope: $9,950.00 lost from $500.09 to $100,000.00. Levy takes 110%.")
  expect first.contains("No wage up to $100,000.00 restores $500.00.")

  second = sitting.press("r")
  expect second.contains("A week at $280.00")
  expect second.contains("There's no recovery point to go to.")
}
