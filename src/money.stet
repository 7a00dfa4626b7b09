// Amounts, rates and rounding. An amount is a whole number of cents, so that a wage can index a
// list with an item for each cent.

// A billion dollars. An amount of this size, times the largest rate, still fits in an Int.
pub const max_cents = 100_000_000_000

// A rate counts in millionths, so cents times a rate is exact in millionths of a cent.
pub const million = 1_000_000

pub type Cents = Int where 0 <= it <= max_cents
pub type Unrounded = Int where 0 <= it <= max_cents * million  // in millionths of a cent
pub type Rate = Int where -10 * million <= it <= 10 * million
pub type Step = Int where 1 <= it <= max_cents

type Dollars = Decimal(2)
type FineDollars = Decimal(8)
type Percent = Decimal(4)

pub table Direction | words: Str {
  down              | "down"
  up                | "up"
  half_up           | "half up"
  half_even         | "half even"
}

// A rule's amount is rounded to a multiple of `step` cents.
pub data Rounding { direction: Direction = :down, step: Step = 1 }

// Whether `rounded` is the multiple of `step` that `direction` picks for `exact`.
pub spec fn is_rounded(rounded: Int, exact: Int, step: Int, direction: Direction) -> Bool {
  error = rounded - exact
  step > 0 and rounded % step == 0 and match direction {
    :down => -step < error <= 0
    :up => 0 <= error < step
    :half_up => -step < 2 * error <= step
    :half_even => -step < 2 * error < step or (2 * error.abs() == step and rounded / step % 2 == 0)
  }
}

// Rounds millionths of a cent to cents.
pub fn Rounding.apply(self, exact: Int) -> Int {
  require exact >= 0
  claim result >= 0
  claim is_rounded(result * million, exact, @step * million, @direction)

  unit = @step * million
  (steps, rest) = (exact / unit, exact % unit)
  goes_up = match @direction {
    :down => false
    :up => rest > 0
    :half_up => 2 * rest >= unit
    :half_even => 2 * rest > unit or (2 * rest == unit and steps % 2 == 1)
  }

  (if goes_up { steps + 1 } else { steps }) * @step
}

pub fn Rounding.describe(self) -> Text { "{@direction.words} to {dollars(@step)}" }

// Reads an amount such as 1200, 12.50 or $12.50. A third decimal place is refused even if it's 0,
// since 9.000 may mean nine thousand.
pub fn read_cents(text: Str) -> Cents? {
  digits = text.trim_prefix("$")
  places = digits.cut('.').1 else ""
  if not is_plain_number(digits) or places.size > 2 { return none }
  Cents.of((try Dollars.read(digits)).units)
}

// Reads a rate such as 7.65%.
pub fn read_rate(text: Str) -> Rate? {
  digits = try text.strip_suffix("%")
  if not is_plain_number(digits) { return none }
  Rate.of((try Percent.read(digits)).units)
}

// A Decimal's own reader would also take a sign or an exponent.
fn is_plain_number(text: Str) -> Bool { text.bytes.all(byte => byte.is_digit() or byte == '.') }

pub fn dollars(cents: Int) -> Text {
  sign = if cents < 0 { "-" } else { "" }
  "{sign}${Dollars.units(cents.abs()).text().with_commas()}"
}

// The same for millionths of a cent, with as many places as it takes.
pub fn unrounded_dollars(exact: Int) -> Text {
  if exact % million == 0 { return dollars(exact / million) }
  "${FineDollars.units(exact).text().without_trailing_zeros().with_commas()}"
}

// An amount without ".00", for an axis.
pub fn short_dollars(cents: Int) -> Text { dollars(cents).trim_suffix(".00") }

pub fn signed_dollars(cents: Int) -> Text {
  if cents > 0 { "+{dollars(cents)}" } else { dollars(cents) }
}

pub fn percent(rate: Int) -> Text { "{Percent.units(rate).text().without_trailing_zeros()}%" }
