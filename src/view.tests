import ./household { HourlyPay, Household }
import ./model { money_text, monthly }
import ./rules_file
import ./samples { file_of, graph_of, okafor_details, visitor_details }
import ./screens { Screen, amounts_in, cents_in, dialog_lines, income_labels }
import ./sittings {
  Sitting, down, end, example, medium, opened, parts_after, right, screen_after, screen_of,
  smallest, visitor_screen, wide,
}

test "n and p go from drop to drop, and say when there are no more" {
  expect screen_after("nnn").contains("Childcare aid stops above $900.00")
  expect screen_after("nnnp").contains("Slope:")
  expect screen_after("p").contains("There's no cliff or slope at lower earnings.")
}

test "the parts at the cursor are listed with their total" {
  screen = screen_after("n")
  expect screen.contains("A week at $420.01") and screen.contains("Take-home         $762.96")
  expect screen.contains("+ Food aid          $102.99")
  expect screen.contains("-$14.00 * School meals stops with Family grant")
}

test "with more parts than rows, those that are listed still add up to the total" {
  fees = List.filled_by(14, at => "tax Fee {at}\ncharges {at % 5}.0{at % 5}").join("\n")
  app = opened(okafor_details, fees)
  (keys, total) = each(("", 373_74), ("m", 1619_54))
  for height in 18..=32 {
    rows = Screen.new(screen_of(app, keys, (60, height)), 60).parts()
    amounts = rows[1..rows.size - 1].map(row => cents_in(row.cut_last(' ').1 else ""))
    expect rows.last() == "Take-home {money_text(total)}" and amounts.sum() == total
  }
}

test "r goes to the recovery, which c can compare from" {
  expect screen_after("r").contains("A week at $545.18")
  expect screen_after("r").contains("Take-home         $840.96")
  expect screen_after("rc{right}").contains("From $545.18, +$14.82 of pay (1.0 h)")
}

test "Enter zooms in on a drop, and 0 zooms out again" {
  expect screen_after("\r").contains("$450") and not screen_after("\r").contains("$1,000")
  expect screen_after("\r0") == screen_after("n")
}

const generous = "benefit Basic\npays 900\nbenefit Grant\npays 50\nstops above 420"

test "v fits the income axis to the totals, or starts it at $0" {
  bottoms = ["", "v", "\r", "\rv"].map(keys => {
    screen = Screen.new(screen_of(opened(okafor_details, generous), keys), 80)
    screen.income_below(screen.axis - 1)
  })

  expect bottoms.map(bottom => bottom > 0) == [false, true, true, false]
}

test "g selects a drop only if it's in the cursor's column" {
  // At 80 by 24, the cliff at $900.01 is in the column from $878.06 to $907.32.
  selected = ["878.05", "878.06", "907.32", "907.33"].filter(wage => {
    screen_after("g{wage}\r").contains("lost at $900.01")
  })

  expect selected == ["878.06", "907.32"]
}

test "a notice lasts until the next key" {
  expect not screen_after("p{right}").contains("There's no")
}

test "N and P find a dip" {
  expect screen_after(each("N", "{end}P")).contains("Dip: $0.01 lost at")
}

test "a window that's too small says so" {
  expect screen_of(example(), "", each((59, 24), (80, 17))).contains("The graph needs a window")
  expect screen_of(example(), "", smallest).contains("Take-home")
}

test "g goes to an exact wage, and refuses one that's off the graph" {
  expect screen_after("g464\r").contains("From $400.00, +$64.00 of pay (4.0 h): $38.13 WORSE off")
  refused = screen_after("g{each("2000.01", "1.234", "1.500", "q", "")}\r")
  expect refused.contains("Go to weekly earnings") and refused.contains("A week at $400.00")
}

test "w shows the working, and ? the keys" {
  expect screen_after("nw").contains("$102.999, rounded down to $0.01.")
  expect screen_after("?").contains("Go to an exact wage.")
}

test "keys don't reach the graph through a dialog" {
  expect screen_after(each("wn+w", "?n+?", "wq", "gn+\x1b")) == screen_after("")
}

test "a cap or a late start is accepted if it names a fact, and so is a rule for one wage" {
  (details, lines, shown) = each(
    ("rent = 40", "pays 50 up to rent", "Cliff: $39.99 lost at $400.01"),
    ("", "pays 50; starts at 400", "Cliff: $49.99 lost at $400.01"),
    ("adults = 2", "pays 50; starts at 250 * adults", "No drops"),
  )
  expect screen_of(
    opened("earnings = 100; {details}", "benefit Grant; {lines}; stops above 400"),
    "",
  ).contains(shown)
}

test "at 60 columns, the comparison leaves out words to keep its verdict" {
  (wage, line) = each(
    (1200, "From $400.00, +$800.00 of pay (50.0 h): $157.30 better off"),
    (1400, "From $400.00, +$1,000.00 (62.5 h): $294.00 better off"),
  )
  expect screen_of(example(), "g{wage}\r", smallest).lines().has("● {line}")
}

test "the full working keeps the whole comparison, over two lines if need be" {
  expect dialog_lines(screen_of(example(), "g1400\rw", (60, 50)))
    .join(" ")
    .contains("From $400.00, +$1,000.00 of pay (62.5 h): $294.00 better off")
}

type Pay = Int where 0 <= it <= 1100_00

// Cents of any length, up to $400 million.
type Digit = Int where 0 <= it <= 4
type Zeros = Int where 0 <= it <= 10
data Figure { first: Digit, zeros: Zeros }

fn Figure.cents(self) -> Int { @first * Int(10).pow(@zeros) }

test "in any window, the verdict is whole, however long the figures" (
  earnings: Pay,
  wage: Pay,
  hourly_pay: HourlyPay?,
  grant: Figure,
  extra: (u8, u8),
) {
  if wage == earnings { return }
  amount = money_text(grant.cents()).replace(",", "")
  limit = money_text(min(earnings, wage)).replace(",", "")

  // The second rule makes up the loss, so that the curve is short.
  rules = "benefit A\npays {amount}\nstops above {limit}\nbenefit B\npays {amount}\nstarts at 1101"
  var viewer = Viewer.of(Household { earnings, hourly_pay }, graph_of(rules, 1100_00))
  viewer.go_to(wage, 20)

  had = earnings + if earnings < wage { grant.cents() } else { 0 }
  has = wage + if wage < earnings { grant.cents() } else { 0 }
  way = if has < had { "WORSE" } else { "better" }
  for (keys, gain, ending) in [
    ("", has - had, ""),
    ("m", monthly(has) - monthly(had), " a month"),
  ] {
    verdict = if has == had {
      ": no better off"
    } else {
      ": {money_text(gain.abs())} {way} off{ending}"
    }

    for (width, height) in [smallest, (60 + Int(extra.0), 18 + Int(extra.1))] {
      rows = screen_of(App { viewer }, keys, (width, height))
      expect rows.lines().any(row => row.starts_with("● From ") and row.ends_with(verdict))
    }
  }
}

test "the full working begins with the facts that no rule uses, if there are any" {
  app = opened(
    "earnings = 100; partner_pay = 300; children = 0; hourly_rate = 16; rent = 200",
    "benefit Grant; only if children; pays 50% of rent",
  )
  expect dialog_lines(screen_of(app, "w"))[0] == "Not used by any rule: partner_pay, hourly_rate."
  expect dialog_lines(screen_of(example(), "w", medium))[0] == "A week at $400.00"
}

// These include parts of each other, a rule's name, and words of the rules file.
const facts: List<Text> = ["rent_2", "rent", "Rent", "Fee", "of", "above", "up", "a", "b", "c"]

type Fact = Int where 0 <= it <= 9

test "a fact is listed as unused just when the rules can be read without it" (picks: [Fact?; 11]) {
  // Each ? is a place for a fact. The tax never applies.
  var rules = "tax Fee; only if 0; charges ? + 1; takes 5% above 2*?; rounds up to 1;"
    + "benefit Aid; pays 5% of ? up to c-?; deducts Fee; only if ?; only if ?>=?;"
    + "adds 1% above ?; withdraws 1% above 9 + ?; starts at ?; stops above ?; rounds up to 1"
  for pick in picks {
    (before, after) = rules.cut('?')
    rules = "{before}{pick.map(at => facts[at]) else "1"}{after else panic("there's a place")}"
  }

  details = facts.map(fact => "{fact} = 1").join(";")
  app = opened("earnings = 100; {details}", rules)
  unused = facts.filter(fact => {
    var home = copy app.viewer.home
    _ = home.facts.swap_remove(fact)
    _ = rules_file.parse(file_of(rules), home) catch _ { return false }
    true
  })

  expect dialog_lines(screen_of(app, "w"))[0]
    == if unused.is_empty() {
      "A week at $100.00"
    } else {
      "Not used by any rule: {unused.join(", ")}."
    }
}

test "close-up income labels are whole above $10,000" {
  app = opened("earnings = 100", "benefit Grant; pays 50; stops above 12000")
  labels = income_labels(screen_of(app, "g12100\r{"+".repeat(20)}")).map(((_, label)) => label)
  expect labels == ["$12,100.12", "$12,100.04", "$12,099.96", "$12,099.88", "$12,099.80"]
}

test "at any width, each amount in the words is whole, even in a name or below zero" {
  app = opened(
    "earnings = 100; name = The family whose rent is $1,234.50 a week; hourly_pay = 16",
    "tax Fee of $2000.00; charges 2000; benefit Grant for the first of two children; pays 50;"
      + "deducts Fee of $2000.00; stops above 1234.56",
  )
  for keys in ["", "nw"] {
    whole = amounts_in(screen_of(app, keys, (240, 40)))
    for width in 60..=120 {
      // The graph's own labels depend on its size, so there only the words that are cut are read.
      screen = screen_of(app, keys, (width, 40))
      words = screen.words().filter(word => keys != "" or word.contains("…"))
      expect amounts_in(words.join(" ")).all(amount => whole.has(amount))
    }
  }
}

test "at 60 columns, the recovery leaves out the amount that doesn't fit" {
  (keys, line) = each(
    ("", "Back at $545.18, until $900.00: $125.18 more pay than at …"),
    ("nnn", "Back to $876.86 at $1,049.49: $149.49 more pay than at …"),
  )
  expect screen_of(example(), keys, smallest).lines().has("◆ {line}")
}

test "the box for g cuts no amount, in it or behind it" {
  app = opened("earnings = 100", "benefit Grant; pays 50; stops above 12000")
  (before, after) = (screen_of(app, "", smallest), screen_of(app, "g", smallest))
  expect after.contains("such as 512.50.")
  expect after.lines().all(row => before.lines().has(row) or not row.has('$'))
}

test "the full working has the cursor's account, under its better or worse off line" {
  lines = dialog_lines(screen_of(example(), "g464\rw", wide))
  total_at = lines.find("$790.37 Take-home") else panic("the working has the total")
  expect lines[total_at + 1..][..10] == [
    "From $400.00, +$64.00 of pay (4.0 h): $38.13 WORSE off",
    "-$80.00 Family grant",
    "-$14.00 School meals",
    "-$7.68 Income tax",
    "-$4.90 Payroll tax",
    "+$1.60 Food aid",
    "+$2.85 Rent aid",
    "+$64.00 Earnings",
    "Cliff: $78.00 lost at $420.01. Family grant stops above $420.00.",
    "Cliff: $78.00 lost at $420.01",
  ]
}

test "in the smallest window, ↓ reaches every line of the full working" {
  var seen = Set<Text>(), sitting = Sitting.new(example(), smallest)
  for count in 0..60 {
    lines = dialog_lines(sitting.press(if count == 0 { "g1000\rw" } else { down }))
    for line in lines { seen.extend(line.words().map(word => "{word}")) }
  }

  whole = dialog_lines(screen_of(example(), "g1000\rw", (240, 60))).join(" ")
  expect whole.words().all(word => seen.has(word))
}

test "the example's earnings axis is marked from each cliff or slope to its recovery" {
  screen = Screen.new(screen_of(example(), "", wide), 120)
  axis = screen.graph_row(screen.axis)
  for column, char in axis {
    wage = ((column + 1) * 1200_01 - 1) / axis.size
    is_worse_off = 420_00 < wage < 545_18 or 605_35 < wage < 874_15 or 900_00 < wage < 1049_49
    if char is not '▲' | '◆' | '┬' {
      expect char == if is_worse_off { '░' } else { '─' }
    }
  }

  expect axis.has('▲') and axis.has('◆')
  expect screen.wage_labels().all(((column, _)) => axis[column] is '┬' | '▲')
}

test "while the income axis starts above $0, it says that v shows every layer" {
  var sitting = Sitting.new(example(), each(wide, smallest))

  // The p only gives a notice.
  for (keys, is_said) in [("", false), ("n\r", true), ("p", true), ("v", false)] {
    screen = sitting.press(keys)
    expect screen.contains(" v shows every layer ") == is_said
    expect screen.words().has("v") == is_said
  }
}

fn comparison_after(take app: App, keys: Str, size: (Int, Int) = wide) -> Text {
  screen = Screen.new(screen_of(app, keys, size), size.0)
  screen.row(screen.axis + 3).trim_prefix("● ")
}

test "m lists the parts by the month, and leaves the drop weekly" {
  expect parts_after(example(), "m") == [
    "A month at $400.00/wk",
    "Earnings $1,733.33",
    "Income tax -$62.40",
    "Payroll tax -$132.60",
    "Family grant $346.67",
    "School meals $60.67",
    "Childcare aid $494.00",
    "Food aid $420.33",
    "Rent aid $730.17",
    "Take-home $3,590.17",
  ]

  expect screen_of(example(), "m", wide).contains("Cliff: $78.00 lost at $420.01")
  expect comparison_after(example(), "m") == "Earning $400.00 now. Move the cursor to compare."
}

test "pressing m twice gives back the same screen, even with a notice on it" {
  keys = each("", "p", "n\r")
  expect screen_of(example(), "{keys}mm", wide) == screen_of(example(), keys, wide)
}

test "by the month, a loss is the difference between the two monthly take-homes" {
  expect parts_after(example(), "mg912\r") == [
    "A month at $912.00/wk",
    "Earnings $3,952.00",
    "Income tax -$328.64",
    "Payroll tax -$302.34",
    "Family grant $0.00",
    "School meals $0.00",
    "Childcare aid $0.00",
    "Food aid $0.00",
    "Rent aid $0.00",
    "Take-home $3,321.02",
  ]

  expect comparison_after(example(), "mg912\r")
    == "From $400.00, +$512.00 of pay (32.0 h): $269.15 WORSE off a month"
}

test "by the month, so is a gain" {
  expect parts_after(example(), "mg600\r").last() == "Take-home $3,761.90"
  expect comparison_after(example(), "mg600\r")
    == "From $400.00, +$200.00 of pay (12.5 h): $171.73 better off a month"
}

test "the other pages stay weekly, and m does nothing in them" {
  page = each("w", "s", "?")
  weekly = screen_of(example(), "g600\r{page}", wide)
  var sitting = Sitting.new(example(), wide)
  monthly = sitting.press("mg600\r")
  expect sitting.press(page) == weekly
  expect sitting.press("m") == weekly
  expect sitting.press("\x1b") == monthly
}

test "m doesn't switch from the box for g, or in a window that's too small" {
  expect screen_after("gm\x1b") == screen_after("")

  var sitting = Sitting.new(example(), (59, 18))
  _ = sitting.press("m")
  expect sitting.app.period is :week
}

const grant_to_300 = "benefit Grant; pays 60; stops above 300"

test "by the month, the same take-home is no better off, and a cent less is worse" {
  app = opened("earnings = 300", grant_to_300)
  expect parts_after(app, "m")[1..]
    == ["Earnings $1,300.00", "Grant $260.00", "Take-home $1,560.00"]
  expect parts_after(app, "mg360\r").last() == "Take-home $1,560.00"
  expect comparison_after(app, "mg360\r") == "From $300.00, +$60.00 of pay: no better off"
  expect parts_after(app, "mg359.99\r").last() == "Take-home $1,559.96"
  expect comparison_after(app, "mg359.99\r")
    == "From $300.00, +$59.99 of pay: $0.04 WORSE off a month"
}

test "a month's parts add up to its take-home, where their nearest cents wouldn't" {
  app = opened("earnings = 100", "benefit Grant; pays 10; benefit Meals; pays 3")
  expect parts_after(app, "m")[1..]
    == ["Earnings $433.33", "Grant $43.34", "Meals $13.00", "Take-home $489.67"]
}

test "in the smallest window, a month's parts are gathered and its line is shortened" {
  expect parts_after(example(), "m", smallest).last_items(3)
    == ["Childcare aid $494.00", "2 others $1,150.50", "Take-home $3,590.17"]
  expect comparison_after(example(), "mg912\r", smallest)
    == "From $400.00, +$512.00 (32.0 h): $269.15 WORSE off a month"
}

test "in the smallest window, a month's heading is whole at the highest wages" {
  var sitting = Sitting.new(opened("earnings = 90000", grant_to_300), smallest)
  for (keys, wage, total) in [
    ("m", "$90,000.00", "$390,000.00"),
    (end, "$100,000.00", "$433,333.33"),
  ] {
    rows = sitting.press(keys).lines().map(row => row.words().list().join(" "))
    expect rows.any(row => row.ends_with("▲ A month at {wage}/wk"))
    expect rows.any(row => row.ends_with("Take-home {total}"))
  }
}

test "m is listed in the help, and on the main screen if it cuts no other key" {
  expect dialog_lines(screen_after("?")).has("m Show take-home by the month, or by the week again.")

  (keys, width, ending) = each(
    ("", 80, "0 overview"),
    ("", 88, "0 overview"),
    ("", 89, "0 overview  m month"),
    ("m", 89, "0 overview  m week"),
  )
  expect screen_of(example(), keys, (width, 24)).trim_end().ends_with(ending)
}

test "a subtraction is accepted if it names a fact, or doesn't go below zero" {
  ages = "only if age >= 18; only if age <= 64"
  expect visitor_screen("benefit Grant; {ages}; pays 60; stops above 400 - 100")
    .contains("Cliff: $59.99 lost at $300.01")
  expect parts_after(opened(visitor_details, "benefit Grant; pays 50 - 30 * children"), "", medium)
    .has("Grant $0.00")
}

test "where different formulas meet, the later rate applies" {
  start = each("300", "100 + 100 * children", "3 * 50 * children")
  rates = "withdraws 150% above 150 * children; withdraws 20% above {start}"
  expect visitor_screen("benefit Aid; pays 100; {rates}; rounds down to 0.01").contains("No drops")
}

test "a rule for smaller families doesn't stop a large one's graph" {
  (only_if, rates) = ("only if children <= 4", "withdraws 45% above 300; rounds down to 0.01")
  aid = "pays 100; withdraws 10% above 50 * children; {rates}"
  large = "benefit Large aid; only if children > 4; pays 100; withdraws 10% above 200; {rates}"
  lines = each("{only_if}; {aid}", "{aid}; {only_if}")
  app = opened("earnings = 400; children = 7", "benefit Aid; {lines}; {large}")
  expect parts_after(app, "", medium)[2..] == ["Aid $0.00", "Large aid $45.00", "Take-home $445.00"]
  expect dialog_lines(screen_of(app, "w", medium)).has("$0.00 Aid: Only if children <= 4.")
}
