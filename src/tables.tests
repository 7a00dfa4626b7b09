import ./model { money_text }
import ./samples { okafor_details, riverton }
import ./screens { Screen, cents_in }
import ./sittings { opened, screen_after, screen_of }

fn listed(rows: [Row]) -> List<Text> { rows.map(row => "{row.text} {dollars(row.cents)}") }

test "parts that don't fit are gathered, after those that are zero have gone" {
  at_600 = riverton().income_at(600_00).parts
  expect part_rows(riverton(), at_600, 8).size == 8
  expect listed(part_rows(riverton(), at_600, 5)) == [
    "Earnings $600.00",
    "Income tax -$38.40",
    "Payroll tax -$45.90",
    "Childcare aid $114.00",
    "2 others $238.43",
  ]
}

test "the largest losses are listed first" {
  cliff = Drop { from: 420_00, to: 420_01, kind: :cliff }
  rows = change_rows(riverton(), cliff.from, cliff.to, 2)
  expect listed(rows.map(row => Row { ..row, text: with_reason(riverton(), cliff, row) }))
    == ["Family grant stops above $420.00 -$80.00", "4 others $2.00"]
}

test "the parts at the cursor are listed with their total" {
  screen = screen_after("n")
  expect screen.contains("A week at $420.01") and screen.contains("Take-home         $762.96")
  expect screen.contains("+ Food aid          $102.99")
  expect screen.contains("-$14.00 * School meals stops with Family grant")
}

test "with more parts than rows, those that are listed still add up to the total" {
  fees = List.filled_by(14, at => "tax Fee {at}\ncharges {at % 5}.0{at % 5}").join("\n")
  app = opened(okafor_details, fees)
  (keys, total) = each(("", 373_74), ("m", 1619_54))
  for height in 18..=32 {
    rows = Screen.new(screen_of(app, keys, (60, height)), 60).parts()
    amounts = rows[1..rows.size - 1].map(row => cents_in(row.cut_last(' ').1 else ""))
    expect rows.last() == "Take-home {money_text(total)}" and amounts.sum() == total
  }
}
