// Amounts and conditions that depend on a household's facts, such as `45 + 38 * children`.
import ./household { Household, is_fact_name }
import ./lines { Problem }
import ./money { Cents, Unrounded, million, read_cents, read_rate }

// The number 1, in the units of an Unrounded.
const one = 100 * million

const signs = ascii_set("+-*<=>")

// The longer signs come first, so that `<=` isn't read as `<`.
table Comparison | sign: Str | if_less: Bool | if_equal: Bool | if_more: Bool {
  at_most        | "<="      | true          | true           | false
  at_least       | ">="      | false         | true           | true
  less           | "<"       | true          | false          | false
  more           | ">"       | false         | false          | true
  equal          | "="       | false         | true           | false
}

// Works out a sum of products, or the smaller of two in `A up to B`. A sum that the household's
// facts take below zero is zero.
pub fn evaluate(formula: Str, home: Household) -> Unrounded {
  (uncapped, cap) = formula.cut_text(" up to ")
  value = amount(uncapped, home)
  most = amount(cap else return value, home)

  // Between plain amounts a cap is of no use, so its writer may have meant a limit on earnings.
  if is_plain(formula) {
    fail Problem {
      message: "`up to` needs a fact on one side: a limit on income is written with `stops above`",
    }
  }

  min(value, most)
}

// The facts that an amount or a condition names.
pub fn facts_in(formula: Str) -> List<Text> {
  factors = formula.replace(" up to ", "*").replace(" of ", "*")
  factors.split_in(signs).map(word => "{word.trim()}").filter(word => is_fact_name(word))
}

// Whether it names no fact, and so is the same for every household.
pub fn is_plain(formula: Str) -> Bool { facts_in(formula).is_empty() }

// A threshold has no stated rounding, so it has to come to whole cents by itself.
pub fn threshold(formula: Str, home: Household) -> Cents {
  value = evaluate(formula, home)
  if value % million != 0 {
    fail Problem { message: "`{formula}` has a fraction of a cent, which a threshold can't" }
  }

  value / million
}

// The threshold at which a rule or a rate starts. A cap isn't allowed there, since `100 up to 500`
// would read like a range. `to_end_it` says how a range is written.
pub fn start(formula: Str, home: Household, to_end_it: Str) -> Cents {
  if formula.contains(" up to ") {
    fail Problem { message: "`up to` can't end a range: use {to_end_it}" }
  }

  threshold(formula, home)
}

// A condition compares two sums, which facts can take below zero. A sum by itself holds if it's
// above zero.
pub fn holds(condition: Str, home: Household) -> Bool {
  if condition.contains(" up to ") {
    fail Problem { message: "`up to` can't be in a condition: use a sign such as `<=`" }
  }

  for comparison in Comparison.all {
    (before, some(after)) = condition.cut_text(comparison.sign) else continue
    (left, right) = (sum(before, home), sum(after, home))
    if left == right { return comparison.if_equal }
    return if left < right { comparison.if_less } else { comparison.if_more }
  }

  sum(condition, home) > 0
}

// Whether two sums differ only in how they're spelled, and in the order of their terms and factors.
pub fn is_same(formula: Str, other: Str) -> Bool { standard_form(formula) == standard_form(other) }

fn standard_form(formula: Str) -> List<(Int, List<Text>)> {
  terms_of(formula)
    .map(((sign, term)) => {
      (sign, factors_of(term).map(word => number(word).map(value => "{value}") else word).sorted())
    })
    .sorted()
}

// Each comes with its sign, which is 1 or -1.
fn terms_of(formula: Str) -> List<(Int, Text)> {
  var terms = List<(Int, Text)>()
  for group in formula.split('+') {
    for at, term in group.split('-').list() {
      terms.push((if at == 0 { 1 } else { -1 }, term))
    }
  }

  terms
}

fn factors_of(term: Str) -> List<Text> {
  term.replace(" of ", "*").split('*').map(word => "{word.trim()}")
}

fn amount(formula: Str, home: Household) -> Unrounded {
  Unrounded.of(max(sum(formula, home), 0)) else fail too_large(formula)
}

fn sum(formula: Str, home: Household) -> i128 {
  var total = i128(0)
  for (sign, term) in terms_of(formula) { total += sign * product(term, home) }

  // Nobody has a use for a plain amount below zero, so `18-64` was meant as a range.
  if total < 0 and is_plain(formula) {
    fail Problem {
      message: "`{formula.trim()}` is less than zero: a range can't be written with a hyphen",
    }
  }

  total
}

fn product(term: Str, home: Household) -> Unrounded {
  var value: Unrounded = one
  factors = factors_of(term)
  for word in factors {
    scaled = i128(value) * factor(word, home)
    if scaled % one != 0 {
      fail Problem { message: "`{term.trim()}` has too many decimal places" }
    }

    value = Unrounded.of(scaled / one) else fail too_large(term)
  }

  if factors.all(word => read_rate(word) is not none) {
    fail Problem {
      message: "`{term.trim()}` has to be a percentage of something, as in `5% of rent`",
    }
  }

  value
}

fn factor(word: Str, home: Household) -> Int {
  if number(word) is some(value) { return value }
  if home.facts.get(word) is some(hundredths) { return hundredths * million }
  fail Problem { message: why_unknown(word) }
}

// An amount or a percentage, in the units of an Unrounded.
fn number(word: Str) -> Int? {
  if read_cents(word) is some(cents) { cents * million } else { (try read_rate(word)) * 100 }
}

fn why_unknown(word: Str) -> Text {
  match word {
    "" => "a number is missing"
    "earnings" => "a formula can't use `earnings`: use a rate, `starts at` or `stops above`"
    "name" | "hourly_pay" | "shift_hours" => "a formula can't use `{word}`"
    _ if is_fact_name(word) => "the household's file doesn't give `{word}`"
    else => "`{word}` isn't an amount such as 1250.50, a percentage or one of the household's facts"
  }
}

fn too_large(formula: Str) -> Problem {
  Problem { message: "`{formula.trim()}` comes to more than a billion" }
}
