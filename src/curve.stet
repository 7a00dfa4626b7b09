// The household's total income at every cent of earnings. Nothing is sampled or interpolated, so a
// drop can't fall between two points.
import ./rule { Bar }
import ./scheme { Scheme, Wage, max_wage }

// The graph always reaches $2,000 a week.
const least_range = 2000_00

// `totals[wage]` is the total at that wage.
pub type Curve { pub readonly scheme: Scheme, pub readonly totals: List<Int> }
  claim 1 <= @totals.size <= max_wage + 1
  claim every wage in 0..@totals.size { @totals[wage] == @scheme.total_at(wage) }
  // It ends on its highest total, so that every loss is recovered, unless that's out of reach.
  claim @totals.size == max_wage + 1
    or every wage in 0..@totals.size { @totals[wage] <= @totals[@totals.size - 1] }

pub fn Curve.new(take rules: Scheme, at_least: Wage) -> Curve {
  claim result.totals.size > at_least and identical(result.scheme, old rules)

  var totals = List<Int>(), highest = Int.min_value()
  for wage in 0..max_wage + 1 {
    invariant every done in 0..wage {
      totals[done] == rules.total_at(done) and totals[done] <= highest
    }

    total = rules.total_at(wage)
    totals.push(total)
    if wage >= at_least and total >= highest { break }
    highest = max(highest, total)
  }

  Curve { scheme: rules, totals }
}

pub fn Curve.last_wage(self) -> Wage { @totals.size - 1 }

// The first higher wage that restores the total at `from`.
pub fn Curve.recovery(self, from: Wage) -> Wage? {
  require from < @totals.size - 1
  claim (result else 0) < @totals.size
  claim if result is some(found) {
    found > from
      and @scheme.total_at(found) >= @scheme.total_at(from)
      and every wage in from + 1..found { @scheme.total_at(wage) < @scheme.total_at(from) }
  } else {
    every wage in from + 1..max_wage + 1 { @scheme.total_at(wage) < @scheme.total_at(from) }
  }

  for wage in from + 1..@totals.size {
    if @totals[wage] >= @totals[from] { return wage }
  }

  none
}

// How far the graph should go: well past the household's earnings, and past the last wage at which
// any rule starts, stops or changes its rate. This only looks at whole dollars.
pub fn range_for(rules: Scheme, earnings: Wage) -> Wage {
  claim result >= least_range and result >= min(2 * earnings, max_wage)

  // From four fifths of the way along, every whole dollar has the rules as they finally are.
  claim result == max_wage or every dollars in 0..max_wage / 100 {
    if 125 * dollars >= result { stages(rules, 100 * dollars) == stages(rules, max_wage) }
  }

  settled = stages(rules, max_wage)
  var wage: Wage = max_wage
  while wage >= 100 and stages(rules, wage - 100) == settled {
    invariant wage % 100 == 0
    invariant every dollars in wage / 100..max_wage / 100 {
      stages(rules, 100 * dollars) == settled
    }

    wage -= 100
  }

  min(max(max(wage + wage / 4, 2 * earnings), least_range).round_up(100_00), max_wage)
}

type Stage = barred(Bar) | nothing | in_band(Size?)

fn stages(rules: Scheme, wage: Wage) -> List<Stage> {
  parts = rules.income_at(wage).parts
  List.filled_by(rules.rules.size, at => {
    if rules.rules[at].bar(parts) is some(bar) { return Stage.barred(bar) }
    if parts[at + 1] == 0 { Stage.nothing } else { Stage.in_band(rules.rules[at].band_at(parts)) }
  })
}
