// The stretch of time that an income is shown for. The rules are weekly, so a month's figures are
// always worked out from a week's.
import ./rule { earnings_part }

pub table Period | in_a_year: Int {
  week           | 52
  month          | 12
}

pub fn Period.other(self) -> Period {
  if self is :week { :month } else { :week }
}

// A weekly amount over this period, to the nearest cent. There's never a tie.
pub fn Period.amount(self, weekly: Int) -> Int {
  claim if self is :week { result == weekly } else { -6 < 12 * result - 52 * weekly < 6 }

  (weekly * Period.week.in_a_year + @in_a_year / 2).floor_div(@in_a_year)
}

// The difference between two weekly totals, as each is shown for this period.
pub fn Period.gain(self, from: Int, to: Int) -> Int {
  claim result == @amount(to) - @amount(from)
  claim if self is :week { result == to - from } else { -12 < 12 * result - 52 * (to - from) < 12 }

  // Rounding never changes whether someone is better off.
  claim (result > 0) == (to > from) and (result < 0) == (to < from)

  @amount(to) - @amount(from)
}

// A week's parts over this period. Their nearest cents may not add up to the total's, and then the
// last rules that can make up the difference are rounded the other way.
pub fn Period.parts(self, weekly: [Int]) -> List<Int> {
  claim result.size == weekly.size and result.sum() == @amount(weekly.sum())
  claim if self is :week { result == weekly }

  // No part is as much as a cent out, so one that's zero stays zero.
  claim if self is :month {
    every part in 0..weekly.size { -12 < 12 * result[part] - 52 * weekly[part] < 12 }
  }

  claim if weekly.size > 0 { result[earnings_part] == @amount(weekly[earnings_part]) }

  var shown = weekly.map(cents => @amount(cents))
  var missing = @amount(weekly.sum()) - shown.sum()
  for part in reverse earnings_part + 1..weekly.size {
    invariant shown.size == weekly.size and shown.sum() + missing == @amount(weekly.sum())
    invariant every at in 0..part { shown[at] == @amount(weekly[at]) }
    invariant if self is :week { missing == 0 }

    // The parts that are left were rounded far enough to make up what's missing.
    invariant if self is :month and missing > 0 {
      12 * missing <= 52 * weekly[..part].sum() - 12 * shown[..part].sum() + 4
    }

    invariant if self is :month and missing < 0 {
      12 * missing >= 52 * weekly[..part].sum() - 12 * shown[..part].sum() - 4
    }

    rounded_off = weekly[part] * Period.week.in_a_year - shown[part] * @in_a_year
    cent = missing.sign()
    if rounded_off.sign() == cent {
      shown[part] += cent
      missing -= cent
    }
  }

  shown
}
