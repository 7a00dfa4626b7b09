// Works out which rules are behind a change in the total. reasons.stet puts that into words.
import ./drops { Drop, Kind }
import ./rule { Bar, Rule, applies, earnings_part }
import ./scheme { Scheme, Wage }

pub data Change { part: Size, cents: Int }

// The parts that differ between two wages, with the largest loss first.
pub fn changes(rules: Scheme, from: Wage, to: Wage) -> List<Change> {
  claim result.sum(change => change.cents) == rules.total_at(to) - rules.total_at(from)

  // Each amount is on the part that it belongs to, and each part that changes is listed once.
  claim every change in result {
    change.part <= rules.rules.size
      and change.cents != 0
      and change.cents
        == rules.income_at(to).parts[change.part] - rules.income_at(from).parts[change.part]
  }

  claim every part in 0..rules.rules.size + 1 {
    has_changed = rules.income_at(to).parts[part] != rules.income_at(from).parts[part]
    result.count(change => change.part == part) == if has_changed { 1 } else { 0 }
  }

  claim every later in 0..result.size {
    every earlier in 0..later { result[earlier].cents <= result[later].cents }
  }

  (before, after) = (rules.income_at(from).parts, rules.income_at(to).parts)
  var found = List<Change>()
  for part in 0..before.size {
    invariant found.sum(change => change.cents) == after[..part].sum() - before[..part].sum()
    invariant every other in 0..before.size {
      found.count(change => change.part == other)
        == if other < part and after[other] != before[other] { 1 } else { 0 }
    }

    if after[part] != before[part] {
      found.push(Change { part, cents: after[part] - before[part] })
    }
  }

  found.sort_by(change => change.cents)
  found
}

// The part to blame. At a cliff that's the rule whose threshold was crossed, even if more is lost
// from a rule that depends on it. Otherwise it's the one that loses most.
pub fn main_cause(rules: Scheme, drop: Drop) -> Size {
  require drop.from < drop.to and rules.total_at(drop.to) < rules.total_at(drop.from)
  claim is_to_blame(
    rules.rules,
    rules.income_at(drop.from).parts,
    rules.income_at(drop.to).parts,
    drop.kind,
    result,
  )

  (before, after) = (rules.income_at(drop.from).parts, rules.income_at(drop.to).parts)
  found = changes(rules, drop.from, drop.to)
  crossed = found.first_where(change => {
    changed = rules.rule_of(change.part) else return false
    (changed.bar(after) else changed.bar(before)) is some(:too_little(_) | :too_much(_))
      and leads_to_loss(rules, before, after, change.part)
  })

  if drop.kind is :cliff and crossed is some(change) { change.part } else { found[0].part }
}

// Whether a part loses money, or its change is passed on to one that does.
fn leads_to_loss(rules: Scheme, before: [Int], after: [Int], part: Size) -> Bool {
  proved require part < after.size and before.size == after.size == rules.rules.size + 1
  claim if result {
    after[part] < before[part] or is_passed_on(rules.rules, before, after, part)
  }

  var reached: List<Size> = [part]
  for later in part + 1..after.size {
    invariant reached == [part] or is_passed_on(rules.rules, before, after, part)

    follows = reached.any(earlier => rules.rules[later - 1].depends_on(earlier))
    if follows and after[later] != before[later] { reached.push(later) }
  }

  reached.any(other => after[other] < before[other])
}

pub fn bar_at(rules: Scheme, changed: Rule, wage: Wage) -> Bar? {
  changed.bar(rules.income_at(wage).parts)
}

// The drop's own two ends, or in place of one at which the rule doesn't apply, the wage at which it
// starts or stops. This searches by halves, since a slope can be millions of cents long.
pub fn wages_in_force(rules: Scheme, changed: Rule, drop: Drop) -> (Wage, Wage) {
  require drop.from < drop.to
  require bar_at(rules, changed, drop.from) is none or bar_at(rules, changed, drop.to) is none
  claim drop.from <= result.0 <= result.1 <= drop.to
  claim bar_at(rules, changed, result.0) is none and bar_at(rules, changed, result.1) is none
  claim if bar_at(rules, changed, drop.from) is none {
    result.0 == drop.from
  } else {
    bar_at(rules, changed, result.0 - 1) is not none
  }

  claim if bar_at(rules, changed, drop.to) is none {
    result.1 == drop.to
  } else {
    bar_at(rules, changed, result.1 + 1) is not none
  }

  applies_first = bar_at(rules, changed, drop.from) is none
  if applies_first and bar_at(rules, changed, drop.to) is none { return (drop.from, drop.to) }

  var low = drop.from, high = drop.to
  while high - low > 1 {
    middle = (low + high) / 2
    if (bar_at(rules, changed, middle) is none) == applies_first {
      low = middle
    } else {
      high = middle
    }
  }

  if applies_first { (drop.from, low) } else { (high, drop.to) }
}

// For each part, whether a rule that counts or deducts it names it in place of its own rates. A tax
// isn't named if it's told by its rates alone, since a cent of pay moves most taxes.
pub fn named_at_cliff(rules: Scheme, before: [Int], after: [Int]) -> List<Bool> {
  require before.size == after.size == rules.rules.size + 1
  claim result.size == after.size and not result[earnings_part]

  // All that starts or stops with money in it is named, and nothing that stays the same.
  claim every at, rule in rules.rules {
    if before[at + 1] == after[at + 1] {
      not result[at + 1]
    } else {
      result[at + 1] or applies(rule, before) == applies(rule, after)
    }
  }

  var is_named = List.filled(rules.rules.size + 1, false)
  for at, rule in rules.rules {
    has_switched = rule.switches(before, after)
    names_another = rule.counted.any(other => is_named[other])
    is_named[at + 1] =
      before[at + 1] != after[at + 1] and (rule.kind is :benefit or has_switched or names_another)
  }

  is_named
}

// What's blamed is a rule, and never the pay. It has the largest loss, or else it starts or stops
// at a cliff. Even then, it isn't one that only gives money and changes nothing else.
spec fn is_to_blame(rules: [Rule], before: [Int], after: [Int], kind: Kind, part: Int) -> Bool {
  if not (1 <= part <= rules.size and before.size == after.size == rules.size + 1) { return false }
  gain = after[part] - before[part]
  loses_most = gain < 0 and every other in 0..after.size { gain <= after[other] - before[other] }
  switches = applies(rules[part - 1], before) != applies(rules[part - 1], after)
  matters = gain < 0 or is_passed_on(rules, before, after, part)
  loses_most or (kind is :cliff and switches and matters)
}

// Whether some rule that counts or needs this part changes too.
spec fn is_passed_on(rules: [Rule], before: [Int], after: [Int], part: Int) -> Bool {
  any at, rule in rules {
    after.get(at + 1) != before.get(at + 1)
      and (rule.counted.has(part) or (rule.needs is some(needed) and needed == part))
  }
}
