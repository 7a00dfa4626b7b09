// Showing the take-home by the month.
import ./screens { Screen, dialog_lines }
import ./sittings {
  Sitting, end, example, opened, parts_after, screen_after, screen_of, smallest, wide,
}
import ./view { App }

const grant = "benefit Grant; pays 60; stops above 300"

fn comparison_after(take app: App, keys: Str, size: (Int, Int) = wide) -> Text {
  screen = Screen.new(screen_of(app, keys, size), size.0)
  screen.row(screen.axis + 3).trim_prefix("● ")
}

test "m lists the parts by the month, and leaves the drop weekly" {
  expect parts_after(example(), "m") == [
    "A month at $400.00/wk",
    "Earnings $1,733.33",
    "Income tax -$62.40",
    "Payroll tax -$132.60",
    "Family grant $346.67",
    "School meals $60.67",
    "Childcare aid $494.00",
    "Food aid $420.33",
    "Rent aid $730.17",
    "Take-home $3,590.17",
  ]

  expect screen_of(example(), "m", wide).contains("Cliff: $78.00 lost at $420.01")
  expect comparison_after(example(), "m") == "Earning $400.00 now. Move the cursor to compare."
}

test "by the month, a loss is the difference between the two monthly take-homes" {
  expect parts_after(example(), "mg912\r") == [
    "A month at $912.00/wk",
    "Earnings $3,952.00",
    "Income tax -$328.64",
    "Payroll tax -$302.34",
    "Family grant $0.00",
    "School meals $0.00",
    "Childcare aid $0.00",
    "Food aid $0.00",
    "Rent aid $0.00",
    "Take-home $3,321.02",
  ]

  expect comparison_after(example(), "mg912\r")
    == "From $400.00, +$512.00 of pay (32.0 h): $269.15 WORSE off a month"
}

test "by the month, so is a gain" {
  expect parts_after(example(), "mg600\r").last() == "Take-home $3,761.90"
  expect comparison_after(example(), "mg600\r")
    == "From $400.00, +$200.00 of pay (12.5 h): $171.73 better off a month"
}

test "by the month, the same take-home is no better off, and a cent less is worse" {
  app = opened("earnings = 300", grant)
  expect parts_after(app, "m")[1..]
    == ["Earnings $1,300.00", "Grant $260.00", "Take-home $1,560.00"]
  expect parts_after(app, "mg360\r").last() == "Take-home $1,560.00"
  expect comparison_after(app, "mg360\r") == "From $300.00, +$60.00 of pay: no better off"
  expect parts_after(app, "mg359.99\r").last() == "Take-home $1,559.96"
  expect comparison_after(app, "mg359.99\r")
    == "From $300.00, +$59.99 of pay: $0.04 WORSE off a month"
}

test "a month's parts add up to its take-home, where their nearest cents wouldn't" {
  app = opened("earnings = 100", "benefit Grant; pays 10; benefit Meals; pays 3")
  expect parts_after(app, "m")[1..]
    == ["Earnings $433.33", "Grant $43.34", "Meals $13.00", "Take-home $489.67"]
}

test "in the smallest window, a month's parts are gathered and its line is shortened" {
  expect parts_after(example(), "m", smallest).last_items(3)
    == ["Childcare aid $494.00", "2 others $1,150.50", "Take-home $3,590.17"]
  expect comparison_after(example(), "mg912\r", smallest)
    == "From $400.00, +$512.00 (32.0 h): $269.15 WORSE off a month"
}

test "in the smallest window, a month's heading is whole at the highest wages" {
  var sitting = Sitting.new(opened("earnings = 90000", grant), smallest)
  for (keys, wage, total) in [
    ("m", "$90,000.00", "$390,000.00"),
    (end, "$100,000.00", "$433,333.33"),
  ] {
    rows = sitting.press(keys).lines().map(row => row.words().list().join(" "))
    expect rows.any(row => row.ends_with("▲ A month at {wage}/wk"))
    expect rows.any(row => row.ends_with("Take-home {total}"))
  }
}

test "pressing m twice gives back the same screen, even with a notice on it" {
  keys = each("", "p", "n\r")
  expect screen_of(example(), "{keys}mm", wide) == screen_of(example(), keys, wide)
}

test "the other pages stay weekly, and m does nothing in them" {
  page = each("w", "s", "?")
  weekly = screen_of(example(), "g600\r{page}", wide)
  var sitting = Sitting.new(example(), wide)
  monthly = sitting.press("mg600\r")
  expect sitting.press(page) == weekly
  expect sitting.press("m") == weekly
  expect sitting.press("\x1b") == monthly
}

test "m doesn't switch from the box for g, or in a window that's too small" {
  expect screen_after("gm\x1b") == screen_after("")

  var sitting = Sitting.new(example(), (59, 18))
  _ = sitting.press("m")
  expect sitting.app.period is :week
}

test "m is listed in the help, and on the main screen if it cuts no other key" {
  expect dialog_lines(screen_after("?")).has("m Show take-home by the month, or by the week again.")

  (keys, width, ending) = each(
    ("", 80, "0 overview"),
    ("", 88, "0 overview"),
    ("", 89, "0 overview  m month"),
    ("m", 89, "0 overview  m week"),
  )
  expect screen_of(example(), keys, (width, 24)).trim_end().ends_with(ending)
}
