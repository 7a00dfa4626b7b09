// What the household would take home with more or fewer shifts.
import ./curve { Curve }
import ./household { HourlyPay, ShiftHours }
import ./scheme { Wage }

// The rows go as far as 40 hours each way.
const most_hours = 40_00

pub data Shift { hours: ShiftHours, hourly_pay: HourlyPay }

// `count` is how many more shifts than at the baseline, so it's below zero for fewer.
pub data Row { count: Int, wage: Wage, total: Int, gain: Int }

// The pay is rounded down once for all the shifts, and before it's added or taken away.
fn Shift.wage_after(self, count: Int, baseline: Wage) -> Int {
  claim result == stated_wage(self, count, baseline)

  pay = count.abs() * @hours * @hourly_pay / 100
  if count < 0 { baseline - pay } else { baseline + pay }
}

pub fn Shift.rows(self, curve: Curve, baseline: Wage) -> List<Row> {
  require baseline < curve.totals.size
  claim every row in result {
    is_listed(self, row.count, baseline, curve.last_wage())
      and row.wage == stated_wage(self, row.count, baseline)
      and row.total == curve.scheme.total_at(row.wage)
      and row.gain == row.total - curve.scheme.total_at(baseline)
  }

  // None is missing. Even the shortest shift only fits 160 times.
  claim every count in -160..161 {
    if is_listed(self, count, baseline, curve.last_wage()) {
      any row in result { row.count == count }
    }
  }

  claim are_rising(result)

  most = most_hours / @hours
  var found = List<Row>()
  for count in -most..most + 1 {
    wage = @wage_after(count, baseline)
    if not 0 <= wage <= curve.last_wage() { continue }
    total = curve.totals[wage]
    found.push(Row { count, wage, total, gain: total - curve.totals[baseline] })
  }

  found
}

// Whether any rows are left out for being beyond the graph.
pub fn Shift.passes_range(self, curve: Curve, baseline: Wage) -> Bool {
  @wage_after(most_hours / @hours, baseline) > curve.last_wage()
}

// The percentage of the extra pay that's kept, if there is any extra pay.
pub fn Row.share_kept(self, baseline: Wage) -> Int? {
  if @wage > baseline { (100 * @gain).floor_div(@wage - baseline) } else { none }
}

// The earlier row that takes home most, if that's more than this one does.
pub fn better_earlier(listed: [Row], at: Size) -> Row? {
  require at < listed.size
  claim (result is none) == every row in listed[..at] { row.total <= listed[at].total }
  claim if result is some(best) {
    any place in 0..at {
      listed[place] == best
        and every row in listed[..place] { row.total < best.total }
        and every row in listed[place..at] { row.total <= best.total }
    }
  }

  best = try listed[..at].max_by(row => row.total)
  if best.total > listed[at].total { best } else { none }
}

// The counts from `first` to `last`, which includes both.
pub data Span { first: Int, last: Int }

// The extra shifts that leave the household worse off, with neighbors joined.
pub fn losing_spans(listed: [Row]) -> List<Span> {
  claim every row in listed {
    if is_losing(row) {
      any span in result { span.first <= row.count <= span.last }
    }
  }

  claim every span in result {
    span.first <= span.last and every count in span.first..span.last + 1 {
      any row in listed { row.count == count and is_losing(row) }
    }
  }

  var spans = List<Span>()
  for row in listed {
    if row.count <= 0 or row.gain >= 0 { continue }
    if spans.last() is some(span) and span.last == row.count - 1 {
      spans[spans.size - 1].last = row.count
    } else {
      spans.push(Span { first: row.count, last: row.count })
    }
  }

  spans
}

spec fn stated_wage(shift: Shift, count: Int, baseline: Int) -> Int {
  // Division rounds toward zero, so fewer shifts take away what as many more would add.
  baseline + count * shift.hours * shift.hourly_pay / 100
}

spec fn is_listed(shift: Shift, count: Int, baseline: Int, last_wage: Int) -> Bool {
  -40_00 <= count * shift.hours <= 40_00 and 0 <= stated_wage(shift, count, baseline) <= last_wage
}

spec fn are_rising(listed: [Row]) -> Bool {
  every later in 0..listed.size {
    every earlier in 0..later { listed[earlier].count < listed[later].count }
  }
}

spec fn is_losing(row: Row) -> Bool { row.count >= 1 and row.gain < 0 }
