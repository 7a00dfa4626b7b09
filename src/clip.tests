import ./screens { cut_to }

test "an amount is shown whole or not at all" {
  expect [17, 16, 15, 10, 9, 8, 0].map(columns => shortened("than at $420.00, a", columns)) == [
    "than at $420.00,…", "than at $420.00…", "than at …", "than at …", "than at …", "than at…", "",
  ]
}

test "so is a rate, and a sign goes with its amount" {
  expect shortened("takes 7.65% of it", each(8, 11)) == "takes …"
  expect shortened("to -$1,200.00", each(5, 6, 12)) == "to …"
}

test "a line that fits is left alone, and wide characters take two columns" {
  expect shortened("at $420.00.", 11) == "at $420.00."
  expect shortened("家族手当 $420.00", 12) == "家族手当 …"
}

const words: List<Text> = [
  "at", "Zoë", "$420.00.", "-$1,200.50,", "+$0.01", "7.65%", "(7.9 h)", "R1",
]

test "any line is cut where the model cuts it" (picks: List<u8>) {
  line = picks.first_items(8).map(pick => words[pick % words.size]).join(" ")
  for columns in 1..=line.size { expect shortened(line, columns) == cut_to(columns, line) }
}
