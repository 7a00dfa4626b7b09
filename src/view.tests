import ./model { money_text }
import ./rules_file
import ./samples { file_of, okafor_details, visitor_details }
import ./screens { Screen, cents_in, dialog_lines, income_labels }
import ./sittings {
  Sitting, down, end, example, medium, opened, parts_after, right, screen_after, screen_of,
  smallest, visitor_screen, wide,
}

test "n and p go from drop to drop, and say when there are no more" {
  expect screen_after("nnn").contains("Childcare aid stops above $900.00")
  expect screen_after("nnnp").contains("Slope:")
  expect screen_after("p").contains("There's no cliff or slope at lower earnings.")
}

test "the parts at the cursor are listed with their total" {
  screen = screen_after("n")
  expect screen.contains("A week at $420.01") and screen.contains("Take-home         $762.96")
  expect screen.contains("+ Food aid          $102.99")
  expect screen.contains("-$14.00 * School meals stops with Family grant")
}

test "with more parts than rows, those that are listed still add up to the total" {
  fees = List.filled_by(14, at => "tax Fee {at}\ncharges {at % 5}.0{at % 5}").join("\n")
  app = opened(okafor_details, fees)
  (keys, total) = each(("", 373_74), ("m", 1619_54))
  for height in 18..=32 {
    rows = Screen.new(screen_of(app, keys, (60, height)), 60).parts()
    amounts = rows[1..rows.size - 1].map(row => cents_in(row.cut_last(' ').1 else ""))
    expect rows.last() == "Take-home {money_text(total)}" and amounts.sum() == total
  }
}

test "r goes to the recovery, which c can compare from" {
  expect screen_after("r").contains("A week at $545.18")
  expect screen_after("r").contains("Take-home         $840.96")
  expect screen_after("rc{right}").contains("From $545.18, +$14.82 of pay (1.0 h)")
}

test "Enter zooms in on a drop, and 0 zooms out again" {
  expect screen_after("\r").contains("$450") and not screen_after("\r").contains("$1,000")
  expect screen_after("\r0") == screen_after("n")
}

const generous = "benefit Basic\npays 900\nbenefit Grant\npays 50\nstops above 420"

test "v fits the income axis to the totals, or starts it at $0" {
  bottoms = ["", "v", "\r", "\rv"].map(keys => {
    screen = Screen.new(screen_of(opened(okafor_details, generous), keys), 80)
    screen.income_below(screen.axis - 1)
  })

  expect bottoms.map(bottom => bottom > 0) == [false, true, true, false]
}

test "g selects a drop only if it's in the cursor's column" {
  // At 80 by 24, the cliff at $900.01 is in the column from $878.06 to $907.32.
  selected = ["878.05", "878.06", "907.32", "907.33"].filter(wage => {
    screen_after("g{wage}\r").contains("lost at $900.01")
  })

  expect selected == ["878.06", "907.32"]
}

test "a notice lasts until the next key" {
  expect not screen_after("p{right}").contains("There's no")
}

test "N and P find a dip" {
  expect screen_after(each("N", "{end}P")).contains("Dip: $0.01 lost at")
}

test "g goes to an exact wage, and refuses one that's off the graph" {
  expect screen_after("g464\r").contains("From $400.00, +$64.00 of pay (4.0 h): $38.13 WORSE off")
  refused = screen_after("g{each("2000.01", "1.234", "1.500", "q", "")}\r")
  expect refused.contains("Go to weekly earnings") and refused.contains("A week at $400.00")
}

test "w shows the working, and ? the keys" {
  expect screen_after("nw").contains("$102.999, rounded down to $0.01.")
  expect screen_after("?").contains("Go to an exact wage.")
}

test "keys don't reach the graph through a dialog" {
  expect screen_after(each("wn+w", "?n+?", "wq", "gn+\x1b")) == screen_after("")
}

test "a cap or a late start is accepted if it names a fact, and so is a rule for one wage" {
  (details, lines, shown) = each(
    ("rent = 40", "pays 50 up to rent", "Cliff: $39.99 lost at $400.01"),
    ("", "pays 50; starts at 400", "Cliff: $49.99 lost at $400.01"),
    ("adults = 2", "pays 50; starts at 250 * adults", "No drops"),
  )
  expect screen_of(
    opened("earnings = 100; {details}", "benefit Grant; {lines}; stops above 400"),
    "",
  ).contains(shown)
}

test "the full working keeps the whole comparison, over two lines if need be" {
  expect dialog_lines(screen_of(example(), "g1400\rw", (60, 50)))
    .join(" ")
    .contains("From $400.00, +$1,000.00 of pay (62.5 h): $294.00 better off")
}

test "the full working begins with the facts that no rule uses, if there are any" {
  app = opened(
    "earnings = 100; partner_pay = 300; children = 0; hourly_rate = 16; rent = 200",
    "benefit Grant; only if children; pays 50% of rent",
  )
  expect dialog_lines(screen_of(app, "w"))[0] == "Not used by any rule: partner_pay, hourly_rate."
  expect dialog_lines(screen_of(example(), "w", medium))[0] == "A week at $400.00"
}

// These include parts of each other, a rule's name, and words of the rules file.
const facts: List<Text> = ["rent_2", "rent", "Rent", "Fee", "of", "above", "up", "a", "b", "c"]

type Fact = Int where 0 <= it <= 9

test "a fact is listed as unused just when the rules can be read without it" (picks: [Fact?; 11]) {
  // Each ? is a place for a fact. The tax never applies.
  var rules = "tax Fee; only if 0; charges ? + 1; takes 5% above 2*?; rounds up to 1;"
    + "benefit Aid; pays 5% of ? up to c-?; deducts Fee; only if ?; only if ?>=?;"
    + "adds 1% above ?; withdraws 1% above 9 + ?; starts at ?; stops above ?; rounds up to 1"
  for pick in picks {
    (before, after) = rules.cut('?')
    rules = "{before}{pick.map(at => facts[at]) else "1"}{after else panic("there's a place")}"
  }

  details = facts.map(fact => "{fact} = 1").join(";")
  app = opened("earnings = 100; {details}", rules)
  unused = facts.filter(fact => {
    var home = copy app.viewer.home
    _ = home.facts.swap_remove(fact)
    _ = rules_file.parse(file_of(rules), home) catch _ { return false }
    true
  })

  expect dialog_lines(screen_of(app, "w"))[0]
    == if unused.is_empty() {
      "A week at $100.00"
    } else {
      "Not used by any rule: {unused.join(", ")}."
    }
}

test "close-up income labels are whole above $10,000" {
  app = opened("earnings = 100", "benefit Grant; pays 50; stops above 12000")
  labels = income_labels(screen_of(app, "g12100\r{"+".repeat(20)}")).map(((_, label)) => label)
  expect labels == ["$12,100.12", "$12,100.04", "$12,099.96", "$12,099.88", "$12,099.80"]
}

test "the box for g cuts no amount, in it or behind it" {
  app = opened("earnings = 100", "benefit Grant; pays 50; stops above 12000")
  (before, after) = (screen_of(app, "", smallest), screen_of(app, "g", smallest))
  expect after.contains("such as 512.50.")
  expect after.lines().all(row => before.lines().has(row) or not row.has('$'))
}

test "the full working has the cursor's account, under its better or worse off line" {
  lines = dialog_lines(screen_of(example(), "g464\rw", wide))
  total_at = lines.find("$790.37 Take-home") else panic("the working has the total")
  expect lines[total_at + 1..][..10] == [
    "From $400.00, +$64.00 of pay (4.0 h): $38.13 WORSE off",
    "-$80.00 Family grant",
    "-$14.00 School meals",
    "-$7.68 Income tax",
    "-$4.90 Payroll tax",
    "+$1.60 Food aid",
    "+$2.85 Rent aid",
    "+$64.00 Earnings",
    "Cliff: $78.00 lost at $420.01. Family grant stops above $420.00.",
    "Cliff: $78.00 lost at $420.01",
  ]
}

test "in the smallest window, ↓ reaches every line of the full working" {
  var seen = Set<Text>(), sitting = Sitting.new(example(), smallest)
  for count in 0..60 {
    lines = dialog_lines(sitting.press(if count == 0 { "g1000\rw" } else { down }))
    for line in lines { seen.extend(line.words().map(word => "{word}")) }
  }

  whole = dialog_lines(screen_of(example(), "g1000\rw", (240, 60))).join(" ")
  expect whole.words().all(word => seen.has(word))
}

test "the example's earnings axis is marked from each cliff or slope to its recovery" {
  screen = Screen.new(screen_of(example(), "", wide), 120)
  axis = screen.graph_row(screen.axis)
  for column, char in axis {
    wage = ((column + 1) * 1200_01 - 1) / axis.size
    is_worse_off = 420_00 < wage < 545_18 or 605_35 < wage < 874_15 or 900_00 < wage < 1049_49
    if char is not '▲' | '◆' | '┬' {
      expect char == if is_worse_off { '░' } else { '─' }
    }
  }

  expect axis.has('▲') and axis.has('◆')
  expect screen.wage_labels().all(((column, _)) => axis[column] is '┬' | '▲')
}

test "while the income axis starts above $0, it says that v shows every layer" {
  var sitting = Sitting.new(example(), each(wide, smallest))

  // The p only gives a notice.
  for (keys, is_said) in [("", false), ("n\r", true), ("p", true), ("v", false)] {
    screen = sitting.press(keys)
    expect screen.contains(" v shows every layer ") == is_said
    expect screen.words().has("v") == is_said
  }
}

test "a subtraction is accepted if it names a fact, or doesn't go below zero" {
  ages = "only if age >= 18; only if age <= 64"
  expect visitor_screen("benefit Grant; {ages}; pays 60; stops above 400 - 100")
    .contains("Cliff: $59.99 lost at $300.01")
  expect parts_after(opened(visitor_details, "benefit Grant; pays 50 - 30 * children"), "", medium)
    .has("Grant $0.00")
}

test "where different formulas meet, the later rate applies" {
  start = each("300", "100 + 100 * children", "3 * 50 * children")
  rates = "withdraws 150% above 150 * children; withdraws 20% above {start}"
  expect visitor_screen("benefit Aid; pays 100; {rates}; rounds down to 0.01").contains("No drops")
}

test "a rule for smaller families doesn't stop a large one's graph" {
  (only_if, rates) = ("only if children <= 4", "withdraws 45% above 300; rounds down to 0.01")
  aid = "pays 100; withdraws 10% above 50 * children; {rates}"
  large = "benefit Large aid; only if children > 4; pays 100; withdraws 10% above 200; {rates}"
  lines = each("{only_if}; {aid}", "{aid}; {only_if}")
  app = opened("earnings = 400; children = 7", "benefit Aid; {lines}; {large}")
  expect parts_after(app, "", medium)[2..] == ["Aid $0.00", "Large aid $45.00", "Take-home $445.00"]
  expect dialog_lines(screen_of(app, "w", medium)).has("$0.00 Aid: Only if children <= 4.")
}
