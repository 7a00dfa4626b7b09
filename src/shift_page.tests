import ./samples { okafor_details, riverton_rules }
import ./screens { ShiftScreen }
import ./sittings { Sitting, down, example, opened, smallest, standard, up, wide }

fn four_hour_shifts(size: (Int, Int) = wide) -> Sitting {
  Sitting.new(opened("{okafor_details}; shift_hours = 4", riverton_rules), size)
}

fn Sitting.page_after(edit self, keys: Str) -> ShiftScreen { ShiftScreen.new(@press(keys)) }

fn count_of(row: Str) -> Text { row.cut(' ').0 }

fn ends_of(page: ShiftScreen) -> Text {
  "{count_of(page.rows[0])} to {count_of(page.rows[page.rows.size - 1])}"
}

const first_cliff = "▼ Cliff: $78.00 lost at $420.01. Family grant stops above $420.00."

test "the example's four-hour shifts are listed, with +1 selected" {
  var sitting = four_hour_shifts()
  page = sitting.page_after("s")
  expect ends_of(page) == "-6 to +10" and page.rows.size == 17 and count_of(page.selected) == "+1"
  expect page.summary == "Worse off with +1, +8 to +9."
  expect page.titles == "Count Hours Earnings Take-home Gain Kept Note"
  expect [0, 6, 7, 8, 9, 10, 15, 16].map(at => page.rows[at]) == [
    "-6 -24 $16.00 $415.78 -$412.72 WORSE off",
    "now 0 $400.00 $828.50 $0.00",
    "+1 +4 $464.00 $790.37 -$38.13 -60% WORSE off",
    "+2 +8 $528.00 $830.26 +$1.76 1%",
    "+3 +12 $592.00 $865.94 +$37.44 19%",
    "+4 +16 $656.00 $861.04 +$32.54 12% less than +3",
    "+9 +36 $976.00 $817.82 -$10.68 -2% WORSE off",
    "+10 +40 $1,040.00 $869.24 +$40.74 6%",
  ]
}

test "the account of a row has its changes, largest loss first, and then its drops" {
  var sitting = four_hour_shifts()
  expect sitting.page_after("s").below == [
    "What changes from $400.00 to $464.00:",
    "-$80.00 Family grant",
    "-$14.00 School meals",
    "-$7.68 Income tax",
    "-$4.90 Payroll tax",
    "+$1.60 Food aid",
    "+$2.85 Rent aid",
    "+$64.00 Earnings",
    first_cliff,
  ]

  expect sitting.page_after(up).below == ["Nothing changes at $400.00."]
  expect sitting.page_after(down.repeat(8)).below.last_items(4) == [
    "+$512.00 Earnings",
    first_cliff,
    "▽ Slope: $28.36 lost from $605.35 to $773.29. Rent aid tapers at 65%.",
    "▼ Cliff: $114.00 lost at $900.01. Childcare aid stops above $900.00.",
  ]
}

test "where room is short, changes are gathered and drops are counted" {
  var sitting = four_hour_shifts(smallest)
  expect sitting.page_after("s{down.repeat(7)}").below == [
    "What changes from $400.00 to $912.00:",
    "-$168.50 Rent aid",
    "-$114.00 Childcare aid",
    "+$220.39 6 others",
    "▼ Cliff: $78.00 lost at $420.01. Family grant stops above",
    "$420.00.",
    "2 drops not shown here",
  ]
}

test "the rows count from the wage that's compared with" {
  var sitting = four_hour_shifts()
  page = sitting.page_after("g480\rcs{up}{up}")
  expect ends_of(page) == "-7 to +10" and page.summary == "Worse off with +7."
  expect page.selected == "-1 -4 $416.00 $838.47 +$38.12"
  expect page.rows[7] == "now 0 $480.00 $800.35 $0.00 less than -1"
  expect page.below[1] == "-$64.00 Earnings"
  expect page.below.last_items(2) == ["+$80.00 Family grant", first_cliff]
}

test "a row that ends at a limit keeps the benefit" {
  app = opened(
    "earnings = 100; hourly_pay = 12.21; shift_hours = 7.5",
    "benefit Grant; pays 50; stops above 283.15",
  )
  var sitting = Sitting.new(app, wide)
  page = sitting.page_after("s")
  expect page.summary == "No extra shifts listed leave you worse off."
  expect page.rows == [
    "-1 -7.5 $8.43 $58.43 -$91.57 WORSE off",
    "now 0 $100.00 $150.00 $0.00",
    "+1 +7.5 $191.57 $241.57 +$91.57 100%",
    "+2 +15 $283.15 $333.15 +$183.15 100%",
    "+3 +22.5 $374.72 $374.72 +$224.72 81%",
    "+4 +30 $466.30 $466.30 +$316.30 86%",
    "+5 +37.5 $557.87 $557.87 +$407.87 89%",
  ]

  expect sitting.page_after(down).below[1..] == ["+$183.15 Earnings"]
  expect sitting.page_after(down).below.last()
    == "▼ Cliff: $49.99 lost at $283.16. Grant stops above $283.15."
}

test "gaining nothing isn't worse off, and a tie isn't less" {
  app = opened(
    "earnings = 350; hourly_pay = 10; shift_hours = 5",
    "benefit Grant; pays 100; stops above 400",
  )
  var sitting = Sitting.new(app, wide)
  page = sitting.page_after("s")
  expect page.summary == "No extra shifts listed leave you worse off."
  expect page.rows[0].starts_with("-7 -35 $0.00 ")
  expect page.rows[8..11] == [
    "+1 +5 $400.00 $500.00 +$50.00 100%",
    "+2 +10 $450.00 $450.00 $0.00 0% less than +1",
    "+3 +15 $500.00 $500.00 +$50.00 33%",
  ]
}

const grant = "benefit Grant; pays 50; stops above 400"
const beyond = "More shifts would pass $2,000.00, where the graph ends."

test "the rows stop where the graph does, and the page says so" {
  var sitting =
    Sitting.new(opened("earnings = 800; hourly_pay = 60; shift_hours = 10", grant), wide)
  page = sitting.page_after("s")
  expect ends_of(page) == "-1 to +2" and page.rows[3].starts_with("+2 +20 $2,000.00 ")
  expect page.below[0] == beyond

  // With no row for +1, it opens on now.
  at_end = sitting.page_after("sg1400.01\rcs")
  expect count_of(at_end.selected) == "now" and at_end.below[0] == beyond
}

test "without hourly pay, s only gives a notice" {
  var sitting = Sitting.new(opened("earnings = 800; shift_hours = 10", grant), wide)
  (before, after) = (sitting.press(""), sitting.press("s"))
  expect after.lines()[..35] == before.lines()[..35]
  expect after.lines()[35] == "Shifts need hourly_pay in the household's file."
}

test "in the smallest window, the arrows reach every row" {
  var sitting = Sitting.new(example(), smallest)
  expect sitting.page_after("s{up.repeat(30)}").summary == "Worse off with +2 to +7, +32 to +36."

  var visited = List<Text>()
  for _ in 0..66 {
    visited.push(sitting.page_after("").selected)
    _ = sitting.press(down)
  }

  expect visited.map(row => count_of(row).replace("now", "0").to_int() else 99)
    == List.filled_by(66, at => at - 25)
  expect sitting.page_after("").selected == visited[65]
  expect visited[25 + 29].ends_with(" +$38.23 8% less than +13")
  expect not visited[25 + 30].contains("less") and visited[25 + 40].ends_with(" less than +31")
}

test "Esc, s and q close the page, and no key gets through it" {
  var sitting = Sitting.new(example(), smallest)
  before = sitting.press("")
  expect sitting.press("s{down}{up}{up}n+cvw?g{each("\x1b", "s", "q")}") == before
  expect not sitting.has_quit()
}

test "the main screen and the help list s" {
  var sitting = Sitting.new(example(), smallest)
  expect sitting.press("").contains("s shifts") and sitting.press("?").contains("│ s ")
}

test "in a narrow window the hours go, then the share, and then the take-home" {
  (rules, width, titles) = each(
    ("pays 50", 70, "Count Hours Earnings Take-home Gain Kept Note"),
    ("pays 50", 60, "Count Earnings Take-home Gain Kept Note"),
    ("pays 50000", 60, "Count Earnings Take-home Gain Note"),
    ("pays 400000000", 60, "Count Earnings Gain Note"),
  )
  app = opened(
    "earnings = 300; hourly_pay = 16",
    "benefit Grant; {rules}; stops above 400; benefit Later; {rules}; starts at 1500",
  )
  var sitting = Sitting.new(app, (width, 18))
  expect sitting.page_after("s").titles == titles
}

test "the longest summary is whole in the smallest window, with a row and its account" {
  // Each shift pays $1, and two in every three lose money.
  app = opened(
    "earnings = 0; hourly_pay = 4; shift_hours = 0.25",
    "benefit Aid; pays 300; withdraws 100%; rounds down to 3",
  )
  var sitting = Sitting.new(app, smallest)
  page = sitting.page_after("s")
  spans = List.filled_by(53, at => "+{3 * at + 1} to +{3 * at + 2}")
  expect page.summary == "Worse off with {spans.join(", ")}, +160."
  expect page.selected.ends_with(" -$2.00 -200% WORSE off")
  expect page.below == ["-$3.00 Aid", "+$1.00 Earnings"]
}

test "Enter goes to a row's earnings, and selects the largest loss on the way" {
  var sitting = four_hour_shifts()
  far = sitting.press("s{down.repeat(7)}\r")
  expect far.contains("A week at $912.00") and far.contains("▼ Cliff: $114.00 lost at $900.01")

  near = sitting.press("s\r")
  expect near.contains("A week at $464.00")
  expect near.contains("● From $400.00, +$64.00 of pay (4.0 h): $38.13 WORSE off\n{first_cliff}")
  expect sitting.press("w").contains("-$4.90 Payroll tax")
}

test "of equal losses Enter selects the lowest, in either direction" {
  (earnings, keys) = each((100, "s\r"), (500, "s{up}{up}\r"))
  app = opened(
    "earnings = {earnings}; hourly_pay = 40; shift_hours = 10",
    "benefit A; pays 50; stops above 200; {grant}",
  )
  var sitting = Sitting.new(app, wide)
  expect sitting.press(keys).contains("Cliff: $49.99 lost at $200.01")
}

test "with no drop on the way, Enter acts like g" {
  // The cliff at $420.01 isn't on the way to $416.00, but it's in the same column.
  var by_row = Sitting.new(example(), standard), by_wage = Sitting.new(example(), standard)
  screen = by_row.press("nnns\r")
  expect screen == by_wage.press("nnng416\r") and screen.contains(first_cliff)
}
