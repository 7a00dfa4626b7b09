// Puts into words why a part changes over a drop. causes.stet has the sums behind them.
import ./causes { bar_at, named_at_cliff, wages_in_force }
import ./drops { Drop }
import ./money { dollars, percent }
import ./rule { Bar, Rule, earnings_part }
import ./scheme { Scheme }

// On a slope, rounding is only worth a mention if it's to more than this.
const coarsest_untold_step = 1_00

// Why a part changes over a drop, in words that follow its name. Starting or stopping is only a
// reason if it moves money, which it doesn't for a benefit that has already tapered away.
pub fn reason(rules: Scheme, drop: Drop, part: Size) -> Text {
  changed = rules.rule_of(part) else return "are higher"
  (first, last) = wages_in_force(rules, changed, drop)
  (before, after) = (rules.income_at(first).parts, rules.income_at(last).parts)

  var steps = List<Text>()
  if first > drop.from and before[part] != 0 and bar_at(rules, changed, first - 1) is some(bar) {
    steps.push(why_it_starts(rules, changed, bar))
  }

  if before[part] != after[part] {
    steps.push(why_it_moves(rules, changed, drop, before, after))
  }

  if last < drop.to and after[part] != 0 and bar_at(rules, changed, last + 1) is some(bar) {
    steps.push(why_it_stops(rules, changed, bar))
  }

  steps.join(", then ")
}

// Why a rule's amount differs between two incomes, at both of which it applies.
fn why_it_moves(rules: Scheme, changed: Rule, drop: Drop, before: [Int], after: [Int]) -> Text {
  match drop.kind {
    :cliff => at_a_cliff(rules, changed, before, after)
    :slope => on_a_slope(rules, changed, before, after)
    :dip => "{describe_rates(changed, before, after)}, rounded {changed.rounding.describe()}"
  }
}

// What jumps in its counted income is told in place of its rates.
fn at_a_cliff(rules: Scheme, changed: Rule, before: [Int], after: [Int]) -> Text {
  benefits = moved_benefits(rules, changed, before, after)
  is_named = named_at_cliff(rules, before, after)
  taxes = changed.counted.filter(other => rules.is_tax(other) and is_named[other])

  var sources = List<Text>()
  if not benefits.is_empty() { sources.push("counts {names(rules, benefits)} as income") }
  if not taxes.is_empty() { sources.push("deducts {names(rules, taxes)}") }
  if sources.is_empty() { describe_rates(changed, before, after) } else { sources.join(", and ") }
}

fn on_a_slope(rules: Scheme, changed: Rule, before: [Int], after: [Int]) -> Text {
  var words = describe_rates(changed, before, after)
  if changed.rounding.step > coarsest_untold_step {
    words.add(", rounded {changed.rounding.describe()}")
  }

  benefits = moved_benefits(rules, changed, before, after)
  if not benefits.is_empty() { words.add(", counting {names(rules, benefits)}") }
  words
}

// The benefits that a rule counts, and that differ between two incomes.
fn moved_benefits(rules: Scheme, changed: Rule, before: [Int], after: [Int]) -> List<Size> {
  changed.counted.filter(other => {
    other != earnings_part and not rules.is_tax(other) and before[other] != after[other]
  })
}

fn why_it_stops(rules: Scheme, changed: Rule, bar: Bar) -> Text {
  match bar {
    :too_much(most) => "stops above {threshold(changed, most)}"
    :too_little(least) => "stops below {threshold(changed, least)}"
    :needed_part(needed) => "stops with {rules.name_of(needed)}"
    :household(_) => panic("a rule that isn't for this household never changes")
  }
}

fn why_it_starts(rules: Scheme, changed: Rule, bar: Bar) -> Text {
  match bar {
    :too_much(most) => "is back within {threshold(changed, most)}"
    :too_little(least) => "starts at {threshold(changed, least)}"
    :needed_part(needed) => "starts with {rules.name_of(needed)}"
    :household(_) => panic("a rule that isn't for this household never changes")
  }
}

fn threshold(changed: Rule, cents: Int) -> Text {
  amount = dollars(cents)
  if changed.counted == [earnings_part] { amount } else { "{amount} of counted income" }
}

fn names(rules: Scheme, parts: [Size]) -> Text { parts.map(part => rules.name_of(part)).join(", ") }

fn describe_rates(changed: Rule, before: [Int], after: [Int]) -> Text {
  rates = changed.rates_between(changed.counted_income(before), changed.counted_income(after))
  if rates.is_empty() {
    panic("only a rate changes a rule that doesn't start or stop")
  }

  var words = List<Text>(), previous = 0
  for rate in rates {
    if rate == previous { continue }
    size = percent(rate.abs())
    words.push(if rate.sign() == previous.sign() { size } else { "{verb(changed, rate)} {size}" })
    previous = rate
  }

  words.join(", then ")
}

fn verb(changed: Rule, rate: Int) -> Str {
  if changed.kind is :tax { "takes" } else if rate < 0 { "tapers at" } else { "builds at" }
}
