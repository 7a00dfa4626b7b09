import ./lines { Mistake }

fn mistake_in(file: Str) -> Text {
  _ = parse(file) catch Mistake(found) { return "{found.line}: {found.message}" }
  "no mistake"
}

test "a household has a name, pay and facts" {
  home = parse("name = Zoë's home\nearnings=$480\nhourly_pay = 16.5\nchildren = 2\nrents = yes")
  expect home.name == "Zoë's home" and home.earnings == 480_00 and home.hourly_pay == 16_50
  expect home.facts.get("children") == 200 and home.facts.get("rents") == 100
  expect home.facts.size == 2
}

test "only the earnings have to be given" {
  expect parse("earnings = 0") == Household {}
  expect mistake_in(each("", "earning = 400"))
    .starts_with("1: this file has to give the weekly pay")
}

test "a mistake is reported with its line" {
  expect mistake_in("\nchildren 2").starts_with("2: expected a name and a value")
  expect mistake_in("rent = 1\nrent = 2") == "2: `rent` is given twice"
  expect mistake_in("rent = -1").starts_with("1: `-1` isn't a number")
  expect mistake_in("rent = 1.005").starts_with("1: `1.005` isn't a number")
  expect mistake_in("hourly pay = 9").starts_with("1: `hourly pay` isn't a name")
  expect mistake_in("= 9").starts_with("1: `` isn't a name")
  expect mistake_in("hourly_pay = 0") == "1: hourly pay has to be more than 0"
  expect mistake_in("earnings = 100000.01") == "1: weekly earnings can be at most $100,000.00"
}

test "no text makes the reader panic" (file: Text) { _ = mistake_in(file) }

test "a number with three places is refused, even if they're zeros" {
  expect mistake_in("earnings = 100\nsavings = 9.000").starts_with("2: `9.000` isn't a number")
}

test "a shift is from 0.25 to 24 hours, or else 1, and isn't a fact" {
  (line, hundredths) = each(("", 1_00), ("shift_hours = 0.25", 25), ("shift_hours = 24", 24_00))
  home = parse("earnings = 0\n{line}")
  expect home.shift_hours == hundredths and home.facts.is_empty()
}
