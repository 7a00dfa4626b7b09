// Shows how each rule's amount was reached, so that the adviser can check it by hand.
import ./household { Household }
import ./money { dollars, unrounded_dollars }
import ./rule { Bar, Rule }
import ./scheme { Scheme }

// In the order of the household's file. One of these may be a misspelling, as of `hourly_pay`.
pub fn unused_facts(rules: Scheme, home: Household) -> List<Text> {
  home.facts.keys().filter(fact => not rules.rules.any(rule => rule.facts.has(fact)))
}

// How the rule for `part` came to its amount, where `parts` is the whole income.
pub fn explain(rules: Scheme, parts: [Int], part: Size) -> Text {
  shown = rules.rule_of(part) else return "Pay for the week, before tax."
  if shown.bar(parts) is some(bar) { return why_barred(rules, shown, parts, bar) }

  exact = shown.exact_amount(shown.counted_income(parts))
  outcome = "Comes to {unrounded_dollars(exact)}"
  is_rounded = exact != parts[part].abs() * money.million
  rounding = if is_rounded { ", rounded {shown.rounding.describe()}" } else { "" }
  if shown.bands.is_empty() { return "{outcome}{rounding}." }
  "{counting(rules, shown, parts)}. {outcome}{rounding}."
}

fn why_barred(rules: Scheme, shown: Rule, parts: [Int], bar: Bar) -> Text {
  match bar {
    :household(condition) => "Only if {condition}."
    :needed_part(needed) => "Only with {rules.name_of(needed)}."
    :too_little(least) => "{counting(rules, shown, parts)}, and starts at {dollars(least)}."
    :too_much(most) => "{counting(rules, shown, parts)}, and stops above {dollars(most)}."
  }
}

fn counting(rules: Scheme, shown: Rule, parts: [Int]) -> Text {
  sources = shown.counted.map(part => {
    if rules.is_tax(part) { "less {rules.name_of(part)}" } else { rules.name_of(part) }
  })

  "Counts {dollars(shown.counted_income(parts))} ({sources.join(", ")})"
}
