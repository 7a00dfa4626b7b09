fn home() -> Household {
  household.parse("earnings = 0\nchildren = 2\nrent = 260.55\ndisabled = no")
}

fn evaluate(text: Str) -> Int { Formula.read(text).amount(home()) }

fn threshold(text: Str) -> Int { Formula.read(text).threshold(home()).cents }

fn holds(text: Str) -> Bool { Condition.read(text).holds(home()) }

fn problem_with(formula: Str) -> Text {
  _ = threshold(formula) catch Problem(problem) { return problem.message }
  "no problem"
}

test "products are added and subtracted from left to right" {
  expect threshold("45 + 38 * children") == 121_00
  expect threshold("rent - 50 - 10 + 1") == 201_55
  expect threshold("50 - rent") == 0
}

test "`up to` caps an amount" {
  expect threshold("rent up to 200 + 10*children") == 220_00
  expect threshold("rent up to 300") == 260_55
}

test "a percentage keeps its fraction of a cent, which a threshold refuses" {
  expect evaluate("70% of rent") == 182_38 * million + 500_000
  expect problem_with("70% of rent").contains("fraction of a cent")
}

test "each comparison, below, at and above its boundary" {
  signs = ["<", "<=", "=", ">=", ">"]
  expect signs.filter(sign => holds("children {sign} 3")) == ["<", "<="]
  expect signs.filter(sign => holds("children {sign} 2")) == ["<=", "=", ">="]
  expect signs.filter(sign => holds("children{sign}1")) == [">=", ">"]
  expect holds("children") and not holds("disabled")
}

test "a formula that can't be worked out says why" {
  expect problem_with("5 * pets") == "the household's file doesn't give `pets`"
  expect problem_with(each("", "5 +", "-5")) == "a number is missing"
  expect problem_with("1,200").starts_with("`1,200` isn't an amount")
  expect problem_with("10% of earnings").starts_with("a formula can't use `earnings`")
  expect problem_with("1000000000 * 1000000000").contains("more than a billion")
  expect problem_with("1000000000 + 0.01").contains("more than a billion")
  expect problem_with("0.0001% of 0.0001%").contains("too many decimal places")
}

type Price = Int where 0 <= it <= 500_00
type Share = Int where 0 <= it <= 150
type DrawnTerm = flat(Price) | per_child(Price) | of_rent(Share)

// true for a term that's taken away
data DrawnSum { first: DrawnTerm, rest: List<(Bool, DrawnTerm)> }

// A term as it's written, and what it comes to in hundredths of a cent.
fn written_term(term: DrawnTerm) -> (Text, Int) {
  match term {
    :flat(cents) => ("{cents / 100}.{(cents % 100).zero_pad(2)}", 100 * cents)
    :per_child(cents) => ("children * ${cents / 100}.{(cents % 100).zero_pad(2)}", 200 * cents)
    :of_rent(percent) => ("{percent}% of rent", percent * 260_55)
  }
}

fn written(terms: DrawnSum) -> (Text, Int) {
  var text = written_term(terms.first).0, total = written_term(terms.first).1
  for (is_taken, term) in terms.rest {
    (words, value) = written_term(term)
    text.add(if is_taken { " - {words}" } else { " + {words}" })
    total += if is_taken { -value } else { value }
  }

  (text, total)
}

// A sum can only be below zero if it names a fact, so this adds one that changes nothing.
const plus_nothing: Text = " + 0 * children"

fn allowed(terms: DrawnSum) -> (Text, Int) {
  (text, total) = written(terms)
  (if total < 0 { text + plus_nothing } else { text }, total)
}

test "a sum is refused just when it names no fact and is below zero" (terms: DrawnSum) {
  (text, total) = written(terms)
  has_fact = text.contains("children") or text.contains("rent")
  expect problem_with(text).contains("range") == (total < 0 and not has_fact)
}

test "a formula comes to what its terms do, and is compared exactly" (
  left: DrawnSum,
  right: DrawnSum,
) {
  ((a, a_value), (b, b_value)) = (allowed(left), allowed(right))
  expect evaluate(a) == max(a_value, 0) * 10_000
  capped = "{a} up to {b}"
  if capped.contains("children") or capped.contains("rent") {
    expect evaluate(capped) == max(min(a_value, b_value), 0) * 10_000
  } else {
    expect problem_with(capped).starts_with("`up to` needs a fact")
  }

  expect holds("{a} < {b}") == (a_value < b_value)
  expect holds("{a} >= {b}") == (a_value >= b_value)
  expect holds(a) == (a_value > 0)
}

test "a side of a comparison can be below zero" {
  expect not holds("children - 3 >= 0")
  expect holds("rent - 300 < 0")
}

test "moving a term across the sign doesn't change a comparison" (
  a: DrawnSum,
  b: DrawnSum,
  moved: DrawnTerm,
) {
  (left, right) = (written(a).0 + plus_nothing, written(b).0 + plus_nothing)
  term = written_term(moved).0
  for sign in ["<", "<=", "=", ">=", ">"] {
    expect holds("{left} - {term} {sign} {right}") == holds("{left} {sign} {right} + {term}")
  }
}

// A term is a price, percentages, or percentages of a price.
data Scaled { price: Price?, shares: (Share?, Share?) }

// The terms added up, with `times` halves of each price, so that it stays a Price.
fn scaled_sum(terms: [Scaled], times: Int) -> Text {
  terms
    .map(term => {
      var factors = [term.shares.0, term.shares.1].filter_map(share => "{try share}%")
      if term.price is some(cents) { factors.push(written_term(:flat(cents / 2 * times)).0) }
      factors.join(" of ")
    })
    .join(" + ")
}

test "doubling every price in a formula doubles it, unless it's refused" (terms: [Scaled; 3]) {
  for count in 1..=terms.size {
    once = evaluate(scaled_sum(terms[..count], 1)) catch _ {
      expect terms[..count].any(term => term.price is none)
      return
    }

    expect evaluate(scaled_sum(terms[..count], 2)) == 2 * once
  }
}
