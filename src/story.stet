// The sentences that tell the visitor what the graph means.
import ./causes
import ./drops { Drop }
import ./household { Household }
import ./money { dollars, signed_dollars }
import ./period { Period }
import ./reasons
import ./viewer { Viewer }

// What's lost, and where.
pub fn headline(state: Viewer, drop: Drop) -> Text {
  loss = dollars(drop.loss(state.graph.curve))
  place = if drop.to == drop.from + 1 {
    "at {dollars(drop.to)}"
  } else {
    "from {dollars(drop.from)} to {dollars(drop.to)}"
  }

  match drop.kind {
    :cliff => "Cliff: {loss} lost {place}"
    :slope => "Slope: {loss} lost {place}"
    :dip => "Dip: {loss} lost {place}"
  }
}

pub fn headline_and_cause(state: Viewer, drop: Drop) -> Text {
  "{headline(state, drop)}. {cause(state, drop)}."
}

fn cause(state: Viewer, drop: Drop) -> Text {
  rules = state.graph.curve.scheme
  part = causes.main_cause(rules, drop)
  "{rules.name_of(part)} {reasons.reason(rules, drop, part)}"
}

// How much more pay than at the drop's start restores the total, and for how long. To fit in `room`
// columns, a recovery that doesn't last leaves out the total.
pub fn recovery(state: Viewer, drop: Drop, room: Int = Int.max_value()) -> Text {
  curve = state.graph.curve
  earlier = curve.totals[drop.from]
  wage = curve.recovery(drop.from)
    else return "No wage up to {dollars(curve.last_wage())} restores {dollars(earlier)}."

  extra = wage - drop.from
  cost = "{dollars(extra)} more pay than at {dollars(drop.from)}{hours(state.home, extra)}."
  last = state.graph.lasts_until(earlier, wage)
    else return "Back to {dollars(earlier)} at {dollars(wage)}: {cost}"

  rest = "at {dollars(wage)}, until {dollars(last)}: {cost}"
  whole = "Back to {dollars(earlier)} {rest}"
  if whole.size <= room { whole } else { "Back {rest}" }
}

// What to say while no drop is selected, which means that there's no cliff or slope.
pub fn without_selection(state: Viewer) -> Text {
  (range, count) = (dollars(state.last_wage()), state.graph.drops.size)
  if count == 0 {
    return "No drops: up to {range} a week, earning more never leaves less."
  }

  dips = count.with_noun("small dip", "small dips")
  "No cliffs or slopes up to {range} a week, only {dips}. N and P go to each."
}

// Whether the cursor's earnings are worth having, next to the baseline. To fit in `room` columns
// it says less about the pay, and never less of the verdict. Only the verdict is for `period`.
pub fn comparison(state: Viewer, period: Period = :week, room: Int = Int.max_value()) -> Text {
  totals = state.graph.curve.totals
  pay = state.cursor - state.baseline
  if pay == 0 {
    return "Earning {dollars(state.cursor)} now. Move the cursor to compare."
  }

  gain = period.gain(totals[state.baseline], totals[state.cursor])
  how_often = if period is :month { " a month" } else { "" }
  verdict = match gain.sign() {
    1 => "{dollars(gain)} better off{how_often}"
    0 => "no better off"
    else => "{dollars(-gain)} WORSE off{how_often}"
  }

  from = "From {dollars(state.baseline)}"
  (change, time) = (signed_dollars(pay), hours(state.home, pay.abs()))
  for detail in ["{change} of pay{time}", "{change}{time}", change] {
    line = "{from}, {detail}: {verdict}"
    if line.size <= room { return line }
  }

  "{from}: {verdict}"
}

// This rounds up, so that the hours are always enough to earn the pay.
fn hours(home: Household, pay: Int) -> Text {
  rate = home.hourly_pay else return ""
  tenths = (pay * 10).ceil_div(rate)
  " ({tenths / 10}.{tenths % 10} h)"
}
