// Amounts and conditions that depend on a household's facts, such as `45 + 38 * children`.
//
// Reading a formula splits it up once, and never fails. Its mistakes are found from left to right,
// as it's worked out for a household.
import ./household { Household, is_fact_name }
import ./lines { Problem }
import ./money { Cents, Unrounded, million, read_cents, read_rate }

// The number 1, in the units of an Unrounded.
const one = 100 * million

// The numbers are in the units of an Unrounded. Any other word should be the name of a fact.
type Factor = number(Int) | percentage(Int) | name(Text)

// `sign` is 1 or -1. Here and below, `text` is only kept to be quoted in a mistake.
type Term { text: Text, sign: Int, factors: List<Factor> }
type Sum { text: Text, terms: List<Term> }

// A sum of products, or the smaller of two in `A up to B`.
pub type Formula { text: Text, sum: Sum, cap: Sum? }

// A formula that limits the counted income, and what it comes to for one household.
pub type Threshold { formula: Formula, pub readonly cents: Cents }

// With no comparison, it holds if `left` is above zero.
pub type Condition { left: Formula, right: (Comparison, Formula)? }

// The longer signs come first, so that `<=` isn't read as `<`.
table Comparison | sign: Str | if_less: Bool | if_equal: Bool | if_more: Bool {
  at_most        | "<="      | true          | true           | false
  at_least       | ">="      | false         | true           | true
  less           | "<"       | true          | false          | false
  more           | ">"       | false         | false          | true
  equal          | "="       | false         | true           | false
}

pub fn Formula.read(text: Str) -> Formula {
  (sum, cap) = text.cut_text(" up to ")
  Formula { text, sum: Sum.read(sum), cap: cap.map(most => Sum.read(most)) }
}

pub fn Condition.read(text: Str) -> Condition {
  for comparison in Comparison.all {
    (left, some(right)) = text.cut_text(comparison.sign) else continue
    return Condition { left: Formula.read(left), right: (comparison, Formula.read(right)) }
  }

  Condition { left: Formula.read(text), right: none }
}

fn Sum.read(text: Str) -> Sum {
  var terms = List<Term>()
  for group in text.split('+') {
    for at, term in group.split('-').list() {
      factors = term.replace(" of ", "*").split('*').map(word => Factor.read(word.trim()))
      terms.push(Term { text: term.trim(), sign: if at == 0 { 1 } else { -1 }, factors })
    }
  }

  Sum { text: text.trim(), terms }
}

fn Factor.read(word: Str) -> Factor {
  if read_cents(word) is some(cents) { return :number(cents * million) }
  if read_rate(word) is some(rate) { :percentage(rate * 100) } else { :name(word) }
}

pub fn Formula.facts(self) -> List<Text> {
  if @cap is some(cap) { @sum.facts() + cap.facts() } else { @sum.facts() }
}

pub fn Condition.facts(self) -> List<Text> {
  if @right is some((_, right)) { @left.facts() + right.facts() } else { @left.facts() }
}

fn Sum.facts(self) -> List<Text> {
  var names = List<Text>()
  for term in @terms {
    for factor in term.factors {
      if factor is :name(name) { names.push(name) }
    }
  }

  names
}

// A sum that the household's facts take below zero is zero.
pub fn Formula.amount(self, home: Household) -> Unrounded {
  value = @sum.amount(home)
  cap = @cap else return value
  most = cap.amount(home)

  // Between plain amounts a cap is of no use, so its writer may have meant a limit on earnings.
  if @facts().is_empty() {
    fail Problem {
      message: "`up to` needs a fact on one side: a limit on income is written with `stops above`",
    }
  }

  min(value, most)
}

// A threshold has no stated rounding, so it has to come to whole cents by itself.
pub fn Formula.threshold(take self, home: Household) -> Threshold {
  value = @amount(home)
  if value % million != 0 {
    fail Problem { message: "`{@text}` has a fraction of a cent, which a threshold can't" }
  }

  Threshold { formula: self, cents: value / million }
}

// The threshold at which a rule or a rate starts. A cap isn't allowed there, since `100 up to 500`
// would read like a range. `to_end_it` says how a range is written.
pub fn Formula.start(take self, home: Household, to_end_it: Str) -> Threshold {
  if @cap is not none {
    fail Problem { message: "`up to` can't end a range: use {to_end_it}" }
  }

  @threshold(home)
}

// Unlike an amount, either side can be taken below zero by the household's facts.
pub fn Condition.holds(self, home: Household) -> Bool {
  if @left.cap is not none or (@right is some((_, right)) and right.cap is not none) {
    fail Problem { message: "`up to` can't be in a condition: use a sign such as `<=`" }
  }

  first = @left.sum.total(home)
  (comparison, right) = @right else return first > 0
  second = right.sum.total(home)
  if first == second { return comparison.if_equal }
  if first < second { comparison.if_less } else { comparison.if_more }
}

fn Sum.amount(self, home: Household) -> Unrounded {
  Unrounded.of(max(@total(home), 0)) else fail too_large(@text)
}

fn Sum.total(self, home: Household) -> i128 {
  var total = i128(0)
  for term in @terms { total += term.sign * term.product(home) }

  // Nobody has a use for a plain amount below zero, so `18-64` was meant as a range.
  if total < 0 and @facts().is_empty() {
    fail Problem { message: "`{@text}` is less than zero: a range can't be written with a hyphen" }
  }

  total
}

fn Term.product(self, home: Household) -> Unrounded {
  var value: Unrounded = one
  for factor in @factors {
    scaled = i128(value) * factor.value(home)
    if scaled % one != 0 {
      fail Problem { message: "`{@text}` has too many decimal places" }
    }

    value = Unrounded.of(scaled / one) else fail too_large(@text)
  }

  if @factors.all(factor => factor is :percentage(_)) {
    fail Problem { message: "`{@text}` has to be a percentage of something, as in `5% of rent`" }
  }

  value
}

fn Factor.value(self, home: Household) -> Int {
  match self {
    :number(value) | :percentage(value) => value
    :name(name) => (home.facts.get(name) else fail Problem { message: why_unknown(name) }) * million
  }
}

fn why_unknown(word: Str) -> Text {
  match word {
    "" => "a number is missing"
    "earnings" => "a formula can't use `earnings`: use a rate, `starts at` or `stops above`"
    "name" | "hourly_pay" | "shift_hours" => "a formula can't use `{word}`"
    _ if is_fact_name(word) => "the household's file doesn't give `{word}`"
    else => "`{word}` isn't an amount such as 1250.50, a percentage or one of the household's facts"
  }
}

fn too_large(text: Str) -> Problem { Problem { message: "`{text}` comes to more than a billion" } }

// Whether it names no fact, and so is the same for every household.
pub fn Threshold.is_plain(self) -> Bool { @formula.facts().is_empty() }

// Whether two starts are the same plain amount or the same formula. Different formulas can meet for
// one household with no mistake in the file, as `0` and `50 * children` do.
pub fn Threshold.is_same(self, other: Threshold) -> Bool {
  if @is_plain() and other.is_plain() { return @cents == other.cents }
  @formula.sum.standard_form() == other.formula.sum.standard_form()
}

// This doesn't depend on how a sum is spelled, or on the order of its terms and factors.
fn Sum.standard_form(self) -> List<(Int, List<Text>)> {
  @terms.map(term => (term.sign, term.factors.map(factor => factor.spelling()).sorted())).sorted()
}

fn Factor.spelling(self) -> Text {
  match self {
    :number(value) | :percentage(value) => "{value}"
    :name(name) => name
  }
}
