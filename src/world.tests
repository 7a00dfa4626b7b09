// The second half of the plain model: what there is to see, for the rules and drops of model.tests.
// It too calls none of the program's code.
import ./drops { Drop, Kind }
import ./model { Model, money_text, monthly, monthly_parts, name_of }
import ./window { Window }

pub data World { plain: Model, totals: List<Int>, drops: List<Drop>, hourly_pay: Int? }

pub fn World.new(take plain: Model, range: Int, hourly_pay: Int?) -> World {
  totals = plain.totals(range)
  found = plain.drops(totals)
  World { plain, totals, drops: found, hourly_pay }
}

// The cliffs and slopes.
pub fn World.serious(self) -> List<Drop> { @drops.filter(drop => drop.kind != :dip) }

pub fn World.loss(self, drop: Drop) -> Int { @totals[drop.from] - @totals[drop.to] }

pub fn World.recovery(self, drop: Drop) -> Int {
  var wage = drop.from + 1
  while @totals[wage] < @totals[drop.from] { wage += 1 }
  wage
}

// The cliffs and slopes that have one of the cents between two wages.
pub fn World.on_the_way(self, one: Int, other: Int) -> List<Drop> {
  @drops.filter(drop => {
    drop.kind != :dip and any cent in drop.from + 1..drop.to + 1 { (cent > one) != (cent > other) }
  })
}

fn World.hours(self, pay: Int) -> Text {
  rate = @hourly_pay else return ""
  var tenths = 10 * pay / rate
  while tenths * rate < 10 * pay { tenths += 1 }
  " ({tenths / 10}.{tenths % 10} h)"
}

pub fn signed(cents: Int) -> Text {
  if cents > 0 { "+{money_text(cents)}" } else { money_text(cents) }
}

pub fn World.comparison(
  self,
  baseline: Int,
  cursor: Int,
  is_monthly: Bool = false,
  room: Int = Int.max_value(),
) -> Text {
  if cursor == baseline {
    return "Earning {money_text(cursor)} now. Move the cursor to compare."
  }

  (had, has) = (@totals[baseline], @totals[cursor])
  gap = money_text((if is_monthly { monthly(has) - monthly(had) } else { has - had }).abs())
  ending = if is_monthly { "off a month" } else { "off" }
  verdict = if has > had {
    "{gap} better {ending}"
  } else if has < had {
    "{gap} WORSE {ending}"
  } else {
    "no better off"
  }

  pay = cursor - baseline
  var line = "From {money_text(baseline)}, {signed(pay)} of pay{@hours(pay.abs())}: {verdict}"
  extras: List<Text> = [" of pay", @hours(pay.abs()), ", {signed(pay)}"]
  for extra in extras {
    if line.size > room and extra != "" { line = line.replace(extra, "") }
  }

  line
}

pub table names_for(kind: Kind) -> (Char, Str) {
  :cliff => ('▼', "Cliff")
  :slope => ('▽', "Slope")
  :dip   => ('·', "Dip")
}

pub fn World.headline(self, drop: Drop) -> Text {
  (from, to) = (money_text(drop.from), money_text(drop.to))
  place = if drop.to - drop.from == 1 { "at {to}" } else { "from {from} to {to}" }
  "{names_for(drop.kind).1}: {money_text(@loss(drop))} lost {place}"
}

// There's only more than one right answer if the rule starts or stops more than once.
pub fn World.headlines_with_cause(self, drop: Drop) -> List<Text> {
  cause = @plain.main_cause(drop)
  @plain.reasons(drop, cause).map(why => "{@headline(drop)}. {name_of(cause)} {why}.")
}

pub fn World.way_back(self, drop: Drop, room: Int = Int.max_value()) -> Text {
  (wage, figure) = (@recovery(drop), @totals[drop.from])
  restored = "to {money_text(figure)} at {money_text(wage)}"
  cost = "{money_text(wage - drop.from)} more pay than at {money_text(drop.from)}"
    + "{@hours(wage - drop.from)}."

  for later in wage + 1..@totals.size {
    if @totals[later] >= figure or @on_the_way(later - 1, later).is_empty() { continue }
    line = "Back {restored}, until {money_text(later - 1)}: {cost}"
    return if line.size <= room { line } else { line.replace("to {money_text(figure)} ", "") }
  }

  "Back {restored}: {cost}"
}

// The list beside the graph.
pub fn World.parts_list(self, cursor: Int, is_monthly: Bool) -> List<Text> {
  var heading = "A week at {money_text(cursor)}"
  var parts = @plain.parts(cursor), total = @totals[cursor]
  if is_monthly {
    heading = "A month at {money_text(cursor)}/wk"
    (parts, total) = (monthly_parts(parts), monthly(total))
  }

  var rows: List<Text> = [heading]
  for part, cents in parts { rows.push("{name_of(part)} {money_text(cents)}") }
  rows + ["Take-home {money_text(total)}"]
}

pub fn column_of(wage: Int, shown: Window, columns: Int) -> Int {
  (wage - shown.first) * columns / (shown.last - shown.first + 1)
}

// The highest wage that isn't in a later column.
fn wage_in(column: Int, shown: Window, columns: Int) -> Int {
  shown.first + ((column + 1) * (shown.last - shown.first + 1) - 1) / columns
}

pub fn World.marks(self, shown: Window, columns: Int) -> List<Char> {
  var row = List.filled(columns, ' ')
  for kind in [Kind.dip, :slope, :cliff] {
    for drop in @drops {
      (low, high) = (max(drop.from + 1, shown.first), min(drop.to, shown.last))
      if drop.kind != kind or low > high { continue }
      for column in column_of(low, shown, columns)..=column_of(high, shown, columns) {
        row[column] = names_for(kind).0
      }
    }
  }

  row
}

// The earnings axis, before its ticks and pins are drawn on it.
pub fn World.shaded_axis(self, shown: Window, columns: Int) -> List<Char> {
  var axis = List.filled(columns, '─')
  for drop in @serious() {
    end = @recovery(drop)
    for column in 0..columns {
      if drop.from < wage_in(column, shown, columns) < end { axis[column] = '░' }
    }
  }

  axis
}

// What's selected once the cursor has been moved there.
pub fn World.met(self, selected: Drop?, cursor: Int, shown: Window, columns: Int) -> Drop? {
  column = column_of(cursor, shown, columns)
  here = @drops.filter(drop => {
    any wage in max(drop.from + 1, shown.first)..min(drop.to, shown.last) + 1 {
      column_of(wage, shown, columns) == column
    }
  })

  for kind in [Kind.cliff, :slope] {
    if here.filter(drop => drop.kind == kind).max_by(drop => @loss(drop)) is some(worst) {
      return worst
    }
  }

  is_still_felt =
    selected is some(drop) and drop.kind != :dip and drop.from <= cursor <= @recovery(drop)
  if here.size == 1 and not is_still_felt { here[0] } else { selected }
}

// A row of the page of shifts. `hours` is in hundredths.
pub data Line { count: Int, hours: Int, wage: Int }

// Every count that fits in 40 hours, even if it's off the graph.
pub fn all_lines(baseline: Int, shift: Int, hourly_pay: Int) -> List<Line> {
  var lines: List<Line> = [Line { count: 0, hours: 0, wage: baseline }], count = 1
  while count * shift <= 40_00 {
    hours = count * shift
    pay = hours.mul_div(hourly_pay, 100, :floor) else panic("it's small")
    lines.insert(0, Line { count: -count, hours: -hours, wage: baseline - pay })
    lines.push(Line { count, hours, wage: baseline + pay })
    count += 1
  }

  lines
}

fn named(count: Int) -> Text {
  if count == 0 { "now" } else if count > 0 { "+{count}" } else { "{count}" }
}

fn hours_text(hours: Int) -> Text {
  if hours == 0 { return "0" }
  digits = "{hours.abs() / 100}.{(hours.abs() % 100).zero_pad(2)}"
  "{if hours > 0 { "+" } else { "-" }}{digits.trim_suffix("0").trim_suffix(".0")}"
}

// A row as it reads under these titles.
pub fn World.shift_row(self, lines: [Line], at: Int, baseline: Int, titles: Str) -> Text {
  line = lines[at]
  (total, pay) = (@totals[line.wage], line.wage - baseline)
  gain = total - @totals[baseline]

  var note = "", best = total
  for earlier in lines[..at] {
    if @totals[earlier.wage] > best {
      (note, best) = ("less than {named(earlier.count)}", @totals[earlier.wage])
    }
  }

  var words: List<Text> = [named(line.count)]
  if titles.contains("Hours") { words.push(hours_text(line.hours)) }
  if titles.contains("Earnings") { words.push(money_text(line.wage)) }
  if titles.contains("Take-home") { words.push(money_text(total)) }
  words.push(signed(gain))
  if titles.contains("Kept") and pay > 0 {
    words.push("{gain.mul_div(100, pay, :floor) else panic("it's small")}%")
  }

  words.push(if gain < 0 { "WORSE off" } else { note })
  words.join(" ").trim_end()
}

pub fn World.shift_summary(self, lines: [Line], baseline: Int) -> Text {
  losing = lines
    .filter(line => line.count > 0 and @totals[line.wage] < @totals[baseline])
    .map(line => line.count)
  if losing.is_empty() { return "No extra shifts listed leave you worse off." }

  var told = ""
  for count in losing {
    if not losing.has(count - 1) {
      told.add(", +{count}")
    } else if not losing.has(count + 1) {
      told.add(" to +{count}")
    }
  }

  "Worse off with {told.trim_prefix(", ")}."
}
