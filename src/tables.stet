// The lists of figures: the parts of the income at the cursor, and the changes over a drop or a
// shift.
import extra/term_ui as ui
import extra/tui { Style }
import ./causes
import ./clip
import ./drops { Drop }
import ./money { dollars, signed_dollars }
import ./period { Period }
import ./reasons
import ./scheme { Scheme, Wage }
import ./stack { Look }
import ./viewer { Viewer }
import ./widgets { bold, faint, one_cell }

// `part` is none for a row that stands for several.
data Row { part: Size?, text: Text, cents: Int }

// At most `room` rows with the same sum. Those that don't fit are gathered into the last one.
fn fit(take rows: List<Row>, room: Size) -> List<Row> {
  require room >= 1
  claim result.size <= room
  claim result.sum(row => row.cents) == (old rows).sum(row => row.cents)

  // The rows that fit are left as they were.
  claim if (old rows).size <= room {
    result == old rows
  } else {
    result.size == room
      and result[..room - 1] == (old rows)[..room - 1]
      and result[room - 1].part is none
  }

  if rows.size <= room { return rows }
  rest = rows.split_off(room - 1)
  rows.push(Row { part: none, text: "{rest.size} others", cents: rest.sum(row => row.cents) })
  rows
}

fn part_rows(rules: Scheme, parts: [Int], room: Size) -> List<Row> {
  require room >= 1
  claim result.sum(row => row.cents) == parts.sum()
  claim every row in result {
    if row.part is some(part) {
      parts.get(part) == row.cents and row.text == rules.name_of(part)
    }
  }

  var rows = List<Row>()
  for part, cents in parts {
    // Where room is short, a part that's zero is the first to go.
    if cents != 0 or parts.size <= room {
      rows.push(Row { part, text: rules.name_of(part), cents })
    }
  }

  fit(rows, room)
}

fn change_rows(rules: Scheme, from: Wage, to: Wage, room: Size) -> List<Row> {
  require room >= 1
  claim result.size <= room
  claim result.sum(row => row.cents) == rules.total_at(to) - rules.total_at(from)
  claim every row in result {
    if row.part is some(part) {
      row.cents == rules.income_at(to).parts[part] - rules.income_at(from).parts[part]
        and row.text == rules.name_of(part)
    }
  }

  rows = causes.changes(rules, from, to)
    .map(change => Row { part: change.part, text: rules.name_of(change.part), cents: change.cents })

  fit(rows, room)
}

// A row's name, and why its part changes over the drop.
fn with_reason(rules: Scheme, drop: Drop, row: Row) -> Text {
  part = row.part else return row.text
  "{row.text} {reasons.reason(rules, drop, part)}"
}

// The parts and their total, in `height` rows. This is also the key to the graph's colors.
pub fn parts(state: Viewer, period: Period, look: Look, height: Size, are_layers_hidden: Bool) {
  require height >= 4

  rules = state.graph.curve.scheme
  income = rules.income_at(state.cursor)
  heading = match period {
    :week => "▲ A week at {dollars(state.cursor)}"
    :month => "▲ A month at {dollars(state.cursor)}/wk"
  }

  ui.label(heading, style: bold)
  for row in part_rows(rules, period.parts(income.parts), height - 3) {
    ui.row(gap: 1, () => {
      swatch(rules, row, look)
      clip.label(row.text, Style { dim: row.cents == 0 })
      amount(dollars(row.cents), Style { dim: row.cents == 0 })
    })
  }

  if are_layers_hidden { separator_saying("v shows every layer") } else { ui.separator() }
  ui.row(gap: 1, () => {
    ui.label("  Take-home", style: bold, width: :fill)
    amount(dollars(period.amount(income.total)), bold)
  })
}

// This takes no row from the graph or the lists, and a notice doesn't hide it.
fn separator_saying(hint: Str) {
  ui.canvas(height: :fixed(1), (edit frame) => {
    frame.put(0, 0, "─".repeat(frame.columns), faint)
    frame.put(3, 0, " {hint} ", Style { color: :yellow, bold: true })
  })
}

// What each part gains or loses over a drop, in at most `height` rows.
pub fn changes(state: Viewer, drop: Drop, look: Look, height: Size) {
  require height >= 1

  rules = state.graph.curve.scheme
  list_changes(change_rows(rules, drop.from, drop.to, height), row => {
    swatch(rules, row, look)
    clip.label(with_reason(rules, drop, row))
  })
}

// The same between the baseline and `wage`, with no reasons and no key to the graph. Returns how
// many rows it took.
pub fn account(state: Viewer, wage: Wage, height: Size) -> Size {
  require height >= 1

  rows = change_rows(state.graph.curve.scheme, state.baseline, wage, height)
  list_changes(rows, row => clip.label(row.text))
  rows.size
}

fn list_changes(rows: [Row], after_amount: fn(Row)) {
  width = rows.map(row => signed_dollars(row.cents).size).max() else return
  for row in rows {
    ui.row(gap: 1, padding: (2, 0), () => {
      color: tui.Color = if row.cents < 0 { :red } else { :green }
      amount(signed_dollars(row.cents).pad_start(width), Style { color })
      after_amount(row)
    })
  }
}

// An amount gets all the room that it needs, and a name is cut short instead.
fn amount(text: Str, style: Style) { ui.label(text, style: style, width: :fixed(text.size)) }

fn swatch(rules: Scheme, row: Row, look: Look) {
  ink = if row.part is some(part) { stack.ink_of(rules, part) } else { none }
  one_cell(if ink is some(found) { found.solid(look) } else { stack.Cell { glyph: " " } })
}
