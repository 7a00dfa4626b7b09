fn rounded(direction: Direction, step: Step, tenths_of_a_cent: Int) -> Int {
  Rounding { direction, step }.apply(tenths_of_a_cent * 100_000)
}

test "each direction settles a tie in its own way" {
  expect Direction.all.map(direction => rounded(direction, 1, 25)) == [2, 3, 3, 2]
  expect Direction.all.map(direction => rounded(direction, 1, 35)) == [3, 4, 4, 4]
}

test "a step can be a whole dollar" {
  expect Direction.all.map(direction => rounded(direction, 100, 1499)) == [100, 200, 100, 100]
  expect Direction.all.map(direction => rounded(direction, 100, 2000)) == [200, 200, 200, 200]
}

test "amounts are read exactly, or not at all" {
  expect read_cents("12") == 1200 and read_cents("$12.5") == 1250 and read_cents("0.07") == 7
  expect read_cents(each("", ".", "$", "-1", "1e3", "1.005", "1,200", "1000000000.01")) is none
}

test "rates are read exactly, or not at all" {
  expect read_rate("7.65%") == 76_500 and read_rate("1000%") == 10 * million
  expect read_rate(each("7.65", "%", "-5%", "0.00001%", "1000.1%")) is none
}

test "amounts and rates are written as people write them" {
  expect dollars(123_456) == "$1,234.56" and dollars(-5) == "-$0.05"
  expect signed_dollars(5) == "+$0.05" and signed_dollars(0) == "$0.00"
  expect short_dollars(100_000) == "$1,000" and short_dollars(1050) == "$10.50"
  expect percent(76_500) == "7.65%" and percent(million) == "100%"
}

test "an amount that's written reads back" (cents: Cents) {
  expect read_cents(dollars(cents).replace(",", "")) == cents
}

// Zeros are common, since they add places without adding a fraction of a cent.
type Places = List<Bool> where 1 <= it.size <= 4

test "an amount can have two places and a rate four, whatever their digits" (
  whole: u8,
  places: Places,
) {
  digits = places.map(is_five => if is_five { "5" } else { "0" }).join("")
  ten_thousandths = "{whole}{digits.pad_end(4, '0')}".to_int() else panic("it's all digits")
  cents: Int? = if places.size <= 2 { ten_thousandths / 100 } else { none }
  for sign in ["", "$"] { expect read_cents("{sign}{whole}.{digits}") == cents }
  expect read_rate("{whole}.{digits}%") == ten_thousandths
}
