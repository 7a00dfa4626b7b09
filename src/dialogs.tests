import ./screens { dialog_lines }
import ./sittings {
  Sitting, down, example, medium, opened, screen_after, screen_of, smallest, wide,
}

test "w shows the working, and ? the keys" {
  expect screen_after("nw").contains("$102.999, rounded down to $0.01.")
  expect screen_after("?").contains("Go to an exact wage.")
}

test "keys don't reach the graph through a dialog" {
  expect screen_after(each("wn+w", "?n+?", "wq", "gn+\x1b")) == screen_after("")
}

test "g goes to an exact wage, and refuses one that's off the graph" {
  expect screen_after("g464\r").contains("From $400.00, +$64.00 of pay (4.0 h): $38.13 WORSE off")
  refused = screen_after("g{each("2000.01", "1.234", "1.500", "q", "")}\r")
  expect refused.contains("Go to weekly earnings") and refused.contains("A week at $400.00")
}

test "g takes a dollar sign and one decimal place, but no comma" {
  expect screen_of(example(), "g$512.5\r", medium).contains("A week at $512.50")
  refused = screen_of(example(), "g1,000\r", medium)
  expect refused.contains("Go to weekly earnings") and refused.contains("A week at $400.00")
}

test "the box for g cuts no amount, in it or behind it" {
  app = opened("earnings = 100", "benefit Grant; pays 50; stops above 12000")
  (before, after) = (screen_of(app, "", smallest), screen_of(app, "g", smallest))
  expect after.contains("such as 512.50.")
  expect after.lines().all(row => before.lines().has(row) or not row.has('$'))
}

test "the full working has the cursor's account, under its better or worse off line" {
  lines = dialog_lines(screen_of(example(), "g464\rw", wide))
  total_at = lines.find("$790.37 Take-home") else panic("the working has the total")
  expect lines[total_at + 1..][..10] == [
    "From $400.00, +$64.00 of pay (4.0 h): $38.13 WORSE off",
    "-$80.00 Family grant",
    "-$14.00 School meals",
    "-$7.68 Income tax",
    "-$4.90 Payroll tax",
    "+$1.60 Food aid",
    "+$2.85 Rent aid",
    "+$64.00 Earnings",
    "Cliff: $78.00 lost at $420.01. Family grant stops above $420.00.",
    "Cliff: $78.00 lost at $420.01",
  ]
}

test "the full working keeps the whole comparison, over two lines if need be" {
  expect dialog_lines(screen_of(example(), "g1400\rw", (60, 50)))
    .join(" ")
    .contains("From $400.00, +$1,000.00 of pay (62.5 h): $294.00 better off")
}

test "in the smallest window, ↓ reaches every line of the full working" {
  var seen = Set<Text>(), sitting = Sitting.new(example(), smallest)
  for count in 0..60 {
    lines = dialog_lines(sitting.press(if count == 0 { "g1000\rw" } else { down }))
    for line in lines { seen.extend(line.words().map(word => "{word}")) }
  }

  whole = dialog_lines(screen_of(example(), "g1000\rw", (240, 60))).join(" ")
  expect whole.words().all(word => seen.has(word))
}

test "the full working begins with the facts that no rule uses, if there are any" {
  app = opened(
    "earnings = 100; partner_pay = 300; children = 0; hourly_rate = 16; rent = 200",
    "benefit Grant; only if children; pays 50% of rent",
  )
  expect dialog_lines(screen_of(app, "w"))[0] == "Not used by any rule: partner_pay, hourly_rate."
  expect dialog_lines(screen_of(example(), "w", medium))[0] == "A week at $400.00"
}
