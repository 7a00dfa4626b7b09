import ./samples { riverton }

fn listed(rows: [Row]) -> List<Text> { rows.map(row => "{row.text} {dollars(row.cents)}") }

test "parts that don't fit are gathered, after those that are zero have gone" {
  at_600 = riverton().income_at(600_00).parts
  expect part_rows(riverton(), at_600, 8).size == 8
  expect listed(part_rows(riverton(), at_600, 5)) == [
    "Earnings $600.00",
    "Income tax -$38.40",
    "Payroll tax -$45.90",
    "Childcare aid $114.00",
    "2 others $238.43",
  ]
}

test "the largest losses are listed first" {
  expect listed(change_rows(riverton(), Drop { from: 420_00, to: 420_01, kind: :cliff }, 2))
    == ["Family grant stops above $420.00 -$80.00", "4 others $2.00"]
}
