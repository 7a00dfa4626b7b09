// One tax or benefit, with the household's details already filled in.
//
// A rule is worked out from `parts`: the earnings, and then what each earlier rule came to, with
// taxes below zero. It names a part by its position in that list.
import ./money { Cents, Rate, Rounding, Unrounded, is_rounded, million }

pub const earnings_part = 0

pub type Kind = tax | benefit

// Each cent of counted income between `from` and `to` changes the amount by `rate`. A taper's rate
// is negative.
pub data Band { from: Cents, to: Cents? = none, rate: Rate }

pub data Rule {
  name: Text,
  kind: Kind,
  unmet_condition: Text? = none,  // one that this household fails, whatever it earns
  needs: Size? = none,            // the rule only applies while this part isn't zero
  counted: List<Size> = [earnings_part],
  starts_at: Cents? = none,
  stops_above: Cents? = none,
  base: Unrounded = 0,
  bands: List<Band> = [],
  rounding: Rounding = Rounding {},
  facts: List<Text> = [],  // those of the household's that its lines name
}

// Why a rule doesn't apply, with the condition, the part or the threshold that bars it.
pub type Bar = household(Str) | needed_part(Size) | too_little(Cents) | too_much(Cents)

pub fn Rule.counted_income(self, parts: [Int]) -> Int { @counted.sum(at => parts[at]) }

pub fn Rule.depends_on(self, part: Size) -> Bool { @counted.has(part) or @needs == part }

pub fn Rule.bar(self, parts: [Int]) -> Bar? {
  claim (result is none) == applies(self, parts)

  // The reason that's given is true.
  claim match result {
    none => true
    some(:household(condition)) => @unmet_condition is some(unmet) and unmet == condition
    some(:needed_part(at)) => @needs == at and (parts.get(at) else 0) == 0
    some(:too_little(least)) => @starts_at == least and stated_income(self, parts) < least
    some(:too_much(most)) => @stops_above == most and stated_income(self, parts) > most
  }

  income = @counted_income(parts)
  if @unmet_condition is some(condition) { return :household(condition) }
  if @needs is some(at) and parts[at] == 0 { return :needed_part(at) }
  if @starts_at is some(least) and income < least { return :too_little(least) }
  if @stops_above is some(most) and income > most { return :too_much(most) }
  none
}

// Whether it starts or stops between two incomes.
pub fn Rule.switches(self, before: [Int], after: [Int]) -> Bool {
  claim result == (applies(self, before) != applies(self, after))

  (@bar(before) is none) != (@bar(after) is none)
}

// The position of the band that the last cent of counted income falls in.
pub fn Rule.band_at(self, parts: [Int]) -> Size? {
  income = @counted_income(parts)
  @bands.find_last_where(band => band.from < income)
}

fn Band.share(self, income: Int) -> Int {
  claim result == stated_share(self, income)

  max(min(income, @to else income) - @from, 0) * @rate
}

// The amount before rounding, in millionths of a cent.
pub fn Rule.exact_amount(self, income: Int) -> Int {
  claim result == stated_amount(self, income)

  var exact = @base
  for band in @bands { exact += band.share(income) }

  max(exact, 0)
}

// The rates that change the amount as the counted income goes from `start` to `end`, in the order
// that it meets them. The income can fall, if it depends on other rules.
pub fn Rule.rates_between(self, start: Int, end: Int) -> List<Int> {
  require are_in_order(@bands)

  // Each rate that's given takes or adds money between the two, and none that does is left out.
  claim every rate in result {
    any band in @bands { band.rate == rate and moves_money(self, band, start, end) }
  }

  claim every band in @bands {
    if moves_money(self, band, start, end) { result.has(band.rate) }
  }

  (low, high) = (min(start, end), max(start, end))
  var rates = List<Int>(), so_far: Int = @base
  for at, band in @bands {
    invariant so_far == @base + @bands[..at].sum(done => stated_share(done, high))
    invariant every done in @bands[..at] {
      if moves_money(self, done, start, end) { rates.has(done.rate) }
    }

    (first, last) = (max(low, band.from), min(high, band.to else high))
    prove every income in first..last + 1 {
      stated_amount(self, income) == max(so_far + stated_share(band, income), 0)
    } by {
      splits_at_band(@bands, at, income, high)
    }

    // The amount only moves one way within a band, so it's enough to compare the two ends.
    if first < last and max(so_far + band.share(first), 0) != max(so_far + band.share(last), 0) {
      rates.push(band.rate)
    }

    so_far += band.share(high)
  }

  if end < start { rates.reverse() }
  rates
}

// Whether each band ends where the next one starts, and not below its own start.
fn are_in_order(bands: [Band]) -> Bool {
  every at in 1..bands.size {
    bands[at - 1].to == bands[at].from and bands[at - 1].from <= bands[at].from
  }
}

// What the rule adds to the household's income.
pub fn Rule.part(self, parts: [Int]) -> Int {
  claim is_stated_part(self, parts, result)

  // A taper never turns a benefit into a debt, and a tax never pays out.
  claim if @kind is :benefit { result >= 0 } else { result <= 0 }

  if @bar(parts) is not none { return 0 }
  amount = @rounding.apply(@exact_amount(@counted_income(parts)))
  match @kind {
    :benefit => amount
    :tax => -amount
  }
}

// What a rule means, in the words of README.md.
pub spec fn is_stated_part(rule: Rule, parts: [Int], part: Int) -> Bool {
  amount = if rule.kind is :tax { -part } else { part }
  if not applies(rule, parts) { return amount == 0 }

  exact = stated_amount(rule, stated_income(rule, parts))
  is_rounded(amount * million, exact, rule.rounding.step * million, rule.rounding.direction)
}

pub spec fn applies(rule: Rule, parts: [Int]) -> Bool {
  income = stated_income(rule, parts)
  rule.unmet_condition is none
    and (if rule.needs is some(at) { (parts.get(at) else 0) != 0 } else { true })
    and (rule.starts_at else income) <= income <= (rule.stops_above else income)
}

spec fn stated_income(rule: Rule, parts: [Int]) -> Int {
  rule.counted.sum(at => parts.get(at) else 0)
}

spec fn stated_amount(rule: Rule, income: Int) -> Int {
  max(rule.base + rule.bands.sum(band => stated_share(band, income)), 0)
}

spec fn stated_share(band: Band, income: Int) -> Int {
  top = if band.to is some(to) and income > to { to } else { income }
  if top > band.from { (top - band.from) * band.rate } else { 0 }
}

// Whether some cent between two counted incomes is in this band, and changes the rule's amount.
spec fn moves_money(rule: Rule, band: Band, start: Int, end: Int) -> Bool {
  any cent in min(start, end) + 1..max(start, end) + 1 {
    band.from < cent <= (band.to else cent) and changes_on(rule, cent)
  }
}

spec fn changes_on(rule: Rule, cent: Int) -> Bool {
  stated_amount(rule, cent) != stated_amount(rule, cent - 1)
}

// For an income in one band, the earlier bands give their full shares and the later ones nothing.
proof fn splits_at_band(bands: [Band], at: Int, income: Int, higher: Int) {
  require are_in_order(bands), 0 <= at < bands.size
  require bands[at].from <= income <= min(higher, bands[at].to else higher)
  claim bands.sum(band => stated_share(band, income))
    == bands[..at].sum(band => stated_share(band, higher)) + stated_share(bands[at], income)

  prove every earlier in 0..at {
    stated_share(bands[earlier], income) == stated_share(bands[earlier], higher)
  }

  prove every later in at + 1..bands.size { stated_share(bands[later], income) == 0 }
}
