// All the rules that one household lives under, and the income that they give at any wage.
import ./money { max_cents, million }
import ./rule { Rule, applies, earnings_part, is_stated_part }

// The highest weekly earnings that are ever looked at: $100,000.
pub const max_wage = 100_000_00

pub type Wage = Int where 0 <= it <= max_wage

// `parts` has the earnings, and then what each rule adds, in the order of the rules.
pub type Income { pub readonly parts: List<Int>, pub readonly total: Int }
  claim @total == @parts.sum()

// `ceilings` has a bound on the size of each part, at any wage. Keeping their sum within
// `max_cents` is what stops the arithmetic from overflowing.
pub type Scheme { pub readonly rules: List<Rule>, ceilings: List<Int> }
  // A rule only depends on the earnings and the rules above it.
  claim every at, rule in @rules {
    (rule.needs else 0) <= at and every part in rule.counted { part <= at }
  }

pub data TooLarge {}

pub fn Scheme.new() -> Scheme { Scheme { rules: [], ceilings: [max_wage] } }

pub fn Scheme.add(edit self, take next: Rule) {
  require next.counted.all(at => at <= @rules.size) and (next.needs else 0) <= @rules.size

  most_income = next.counted.filter(at => not @is_tax(at)).sum(at => @ceilings[at])
  steepest = max(next.bands.map(band => band.rate).max() else 0, 0)
  ceiling = (next.base + most_income * steepest).ceil_div(million) + next.rounding.step
  if @ceilings.sum() + ceiling > max_cents { fail TooLarge {} }
  @ceilings.push(ceiling)
  @rules.push(next)
}

pub fn Scheme.income_at(self, wage: Wage) -> Income {
  claim result.parts.size == @rules.size + 1 and result.parts[earnings_part] == wage
  claim every at in 0..@rules.size {
    is_stated_part(@rules[at], result.parts[..at + 1], result.parts[at + 1])
  }

  claim every at in 0..@rules.size {
    applies(@rules[at], result.parts) or result.parts[at + 1] == 0
  }

  var parts = List<Int>()
  parts.reserve(@rules.size + 1)
  parts.push(wage)
  for next in @rules { parts.push(next.part(parts)) }

  total = parts.sum()
  Income { parts, total }
}

pub fn Scheme.total_at(self, wage: Wage) -> Int { @income_at(wage).total }

// The rule that gives a part, which is none for the earnings.
pub fn Scheme.rule_of(self, part: Size) -> read Rule? { @rules.get(part - 1) }

pub fn Scheme.name_of(self, part: Size) -> Text { @rule_of(part)?.name else "Earnings" }

pub fn Scheme.is_tax(self, part: Size) -> Bool { @rule_of(part)?.kind == :tax }
