// Finds the stretches of earnings over which the total falls.
import ./curve { Curve }
import ./money { max_cents, million }
import ./rule { Rule, applies }
import ./scheme { Scheme, Wage }

// However coarsely the rules round, a greater loss than this is never a dip.
const largest_dip = 4_99

// These are in order of importance.
pub type Kind =
  | dip    // a small loss, no larger than the rules' rounding
  | slope  // any other loss to the rules' rates, as where they take more than each extra dollar
  | cliff  // a loss over one cent, where a rule starts or stops

// The total is at its earlier level at `from`, and at its lowest at `to`.
pub data Drop { from: Wage, to: Wage, kind: Kind }

// Whether it's a cliff or a slope. Dips are marked too, but most else passes over them.
pub fn Drop.is_serious(self) -> Bool { @kind != :dip }

pub fn Drop.loss(self, curve: Curve) -> Int { curve.totals[@from] - curve.totals[@to] }

// Whether the last cent of `wage` leaves the household with less.
pub spec fn falls_at(totals: [Int], wage: Int) -> Bool {
  1 <= wage < totals.size and totals[wage] < totals[wage - 1]
}

// Whether the household is worse off all through this drop than at its start.
pub spec fn is_real(totals: [Int], drop: Drop) -> Bool {
  drop.from < drop.to < totals.size
    and every wage in drop.from + 1..drop.to + 1 { totals[wage] < totals[drop.from] }
}

// Whether this drop's end is the first wage in it that has its lowest total.
pub spec fn ends_lowest(totals: [Int], drop: Drop) -> Bool {
  drop.to < totals.size and every wage in drop.from..drop.to { totals[wage] > totals[drop.to] }
}

// Whether the drops are in order of earnings, and no cent is in two of them.
pub spec fn are_in_order(found: [Drop]) -> Bool {
  every later in 0..found.size {
    every earlier in 0..later { found[earlier].to <= found[later].from }
  }
}

pub fn find(curve: Curve) -> List<Drop> {
  claim every wage in 0..curve.totals.size {
    if falls_at(curve.totals, wage) {
      any drop in result { drop.from < wage <= drop.to }
    }
  }

  claim every drop in result {
    is_real(curve.totals, drop) and ends_lowest(curve.totals, drop)
  }

  claim are_in_order(result)

  // A cliff is one cent, and is never hidden inside a slope or a dip.
  claim every drop in result {
    (drop.kind != :cliff or drop.to == drop.from + 1) and every wage in drop.from + 1..drop.to + 1 {
      is_cliff(curve, wage) == (drop.kind is :cliff)
    }
  }

  // Of the rest, a dip is exactly one that loses under $5.00, and no more than the rounding.
  claim every drop in result {
    loss = curve.totals[drop.from] - curve.totals[drop.to]
    drop.kind is :cliff
      or (drop.kind is :dip)
        == (loss < 5_00 and loss <= rounding_noise(curve.scheme, drop.from, drop.to))
  }

  // A drop isn't cut short: the total only goes on falling if one of the two is a cliff.
  claim every drop in result {
    if falls_at(curve.totals, drop.to + 1) { drop.kind is :cliff or is_cliff(curve, drop.to + 1) }
  }

  var found = List<Drop>(), from: Wage = 0
  while from < curve.last_wage() {
    if curve.totals[from + 1] < curve.totals[from] {
      drop = drop_from(curve, from)
      found.push(drop)
      from = drop.to
    } else {
      from += 1
    }
  }

  found
}

// Rounding makes a slope ragged, so it's followed through any rise that rounding could make.
// Otherwise it would be thousands of drops of a cent. It ends before a cliff, which stands alone.
fn drop_from(curve: Curve, from: Wage) -> Drop {
  proved require falls_at(curve.totals, from + 1)
  claim result.from == from and is_real(curve.totals, result) and ends_lowest(curve.totals, result)
  claim result.kind != :cliff or result.to == from + 1
  claim every wage in from + 1..result.to + 1 { is_cliff(curve, wage) == (result.kind is :cliff) }
  claim result.kind is :cliff
    or (result.kind is :dip)
      == (curve.totals[from] - curve.totals[result.to]
        <= min(rounding_noise(curve.scheme, from, result.to), largest_dip))
  claim if falls_at(curve.totals, result.to + 1) {
    result.kind is :cliff or is_cliff(curve, result.to + 1)
  }

  if is_cliff(curve, from + 1) { return Drop { from, to: from + 1, kind: :cliff } }
  totals = curve.totals
  var lowest: Wage = from + 1
  for wage in from + 2..totals.size {
    if totals[wage] >= totals[from] { break }
    if totals[wage] >= totals[wage - 1] { continue }

    rise = totals[wage - 1] - totals[lowest]
    has_risen = rise > 0 and rise > rounding_noise(curve.scheme, from, wage - 1)
    if has_risen or is_cliff(curve, wage) { break }
    if totals[wage] < totals[lowest] { lowest = wage }
  }

  loss = totals[from] - totals[lowest]
  is_dip = loss <= min(rounding_noise(curve.scheme, from, lowest), largest_dip)
  Drop { from, to: lowest, kind: if is_dip { :dip } else { :slope } }
}

fn is_cliff(curve: Curve, wage: Wage) -> Bool {
  require 1 <= wage < curve.totals.size
  claim result
    == (falls_at(curve.totals, wage)
      and any_switch(
        curve.scheme.rules,
        curve.scheme.income_at(wage - 1).parts,
        curve.scheme.income_at(wage).parts,
      ))

  if curve.totals[wage] >= curve.totals[wage - 1] { return false }
  (before, after) = (curve.scheme.income_at(wage - 1), curve.scheme.income_at(wage))
  for at, rule in curve.scheme.rules {
    has_changed = before.parts[at + 1] != after.parts[at + 1]
    if has_changed and rule.switches(before.parts, after.parts) { return true }
  }

  false
}

// Whether some rule starts or stops between two incomes, with an amount that isn't nothing.
spec fn any_switch(rules: [Rule], before: [Int], after: [Int]) -> Bool {
  any at, rule in rules {
    applies(rule, before) != applies(rule, after) and before.get(at + 1) != after.get(at + 1)
  }
}

// About the most that rounding can move the total by between two wages. Each rule whose rates move
// money there gives a step. A benefit that builds also passes on the rounding of what it counts,
// where a tax or a taper works against it.
fn rounding_noise(rules: Scheme, from: Wage, to: Wage) -> Int {
  (before, after) = (rules.income_at(from).parts, rules.income_at(to).parts)
  var noise = List.filled(before.size, 0)
  for at, rule in rules.rules {
    if rule.bar(before) is not none and rule.bar(after) is not none { continue }
    rates = rule.rates_between(rule.counted_income(before), rule.counted_income(after))
    highest = rates.max() else continue
    building = if rule.kind is :benefit { max(highest, 0) } else { 0 }
    counted = min(rule.counted_income(noise), max_cents)  // No counted income moves by more.
    noise[at + 1] = rule.rounding.step + (building * counted).ceil_div(million)
  }

  noise.sum()
}
