// The page of shifts. It takes the whole window, with no border, since a long summary needs it all.
import extra/term_ui as ui
import extra/tui { Run, Style }
import ./chart
import ./clip
import ./drops { Drop }
import ./money { dollars, signed_dollars }
import ./scheme { Wage }
import ./shifts { Row, Shift }
import ./story
import ./tables
import ./viewer { Viewer }
import ./widgets { after_mark, bold, faint, mark_width }
import ./window { Columns }

const titles_height = 1  // for the columns' titles
const least_table_height = 1

// The headings of the rows and of the account, and the keys. They're shown or left out together.
const headings_height = 3

// A line for all the changes together, and one to count the drops.
const least_account_height = 2

type Hours = Decimal(2)

// `selected` is a position in `rows`.
pub type Page { shift: Shift, rows: List<Row>, selected: Size }

// This is none if the household gives no hourly pay.
pub fn open(state: Viewer) -> Page? {
  shift = Shift { hours: state.home.shift_hours, hourly_pay: try state.home.hourly_pay }
  rows = shift.rows(state.graph.curve, state.baseline)
  selected = rows.find_last_where(row => row.count <= 1) else panic("there's always a row for now")
  Page { shift, rows, selected }
}

// Returns true when the page should close. `columns` is the width of the graph behind it.
pub fn Page.show(
  edit self,
  edit state: Viewer,
  width: Size,
  height: Size,
  columns: Columns,
) -> Bool {
  @draw(state, width, height)

  if ui.is_pressed(:enter) {
    state.visit_shift(@rows[@selected].wage, columns)
    return true
  }

  if ui.is_pressed(:up) and @selected > 0 { @selected -= 1 }
  if ui.is_pressed(:down) and @selected < @rows.size - 1 { @selected += 1 }
  ui.is_pressed(:escape) or ui.is_pressed(:char('s')) or ui.is_pressed(:char('q'))
}

fn Page.draw(self, state: Viewer, width: Size, height: Size) {
  told = summary(@rows)
  is_cut_short = @shift.passes_range(state.graph.curve, state.baseline)
  notice_height = if is_cut_short { 1 } else { 0 }

  // The rows and the account share `room`. The headings give way to a long summary.
  spare = height - line_count(told, width) - titles_height - notice_height
  has_headings = spare - headings_height >= least_table_height + least_account_height
  room = if has_headings { spare - headings_height } else { spare }
  table_height = min(@rows.size, room - @account_height(state, width, room))

  (from, wage) = (dollars(state.baseline), @rows[@selected].wage)
  if has_headings {
    pay = dollars(@shift.hourly_pay)
    clip.label("Shifts of {hours_text(@shift.hours)} h at {pay} an hour, from ● {from}", faint)
  }

  ui.text(told, style: bold)
  @draw_rows(state.baseline, width, table_height)
  if is_cut_short {
    ui.label("More shifts would pass {dollars(state.last_wage())}, where the graph ends.")
  }

  if has_headings {
    ui.label(
      if wage == state.baseline {
        "Nothing changes at {from}."
      } else {
        "What changes from {from} to {dollars(wage)}:"
      },
      style: bold,
    )
  }

  draw_account(state, wage, width, room - table_height)
  ui.spacer()
  if has_headings {
    ui.label("↑↓ select  Enter show on the graph  Esc close", style: faint)
  }
}

// How many of `room` lines to keep from the rows. That's enough for any row's account, up to half,
// so the rows stay the same height whichever is selected.
fn Page.account_height(self, state: Viewer, width: Size, room: Size) -> Size {
  met = state.graph.on_the_way(@rows[0].wage, @rows[@rows.size - 1].wage)
  needed = state.graph.curve.scheme.rules.size + 1 + drop_heights(state, met, width, room).sum()
  max(min(needed, room / 2), least_account_height)
}

// The changes and then the drops, in at most `height` lines. Each can have half if both need more.
fn draw_account(state: Viewer, wage: Wage, width: Size, height: Size) {
  require height >= least_account_height

  met = state.graph.on_the_way(state.baseline, wage)
  heights = drop_heights(state, met, width, height)
  used = tables.account(state, wage, max(height - heights.sum(), (height + 1) / 2))

  var count = heights.size
  while heights[..count].sum() + (if count < met.size { 1 } else { 0 }) > height - used {
    count -= 1
  }

  for drop in met[..count] {
    told = story.headline_and_cause(state, drop)
    after_mark(chart.mark_of(drop.kind), () => ui.text(told, width: :fill))
  }

  if count < met.size {
    ui.label("  {(met.size - count).with_noun("drop", "drops")} not shown here")
  }
}

// How many lines each drop takes after its mark. No more than `room` of them could be shown.
fn drop_heights(state: Viewer, met: [Drop], width: Size, room: Size) -> List<Size> {
  met.first_items(room)
    .map(drop => line_count(story.headline_and_cause(state, drop), width - mark_width))
}

fn line_count(text: Str, width: Size) -> Size { tui.wrap([Run { text }], width).size }

fn summary(rows: [Row]) -> Text {
  spans = shifts.losing_spans(rows).map(span => {
    if span.first == span.last { "+{span.first}" } else { "+{span.first} to +{span.last}" }
  })

  if spans.is_empty() { return "No extra shifts listed leave you worse off." }
  "Worse off with {spans.join(", ")}."
}

table Column | title: Str {
  count      | "Count"
  hours      | "Hours"
  earnings   | "Earnings"
  take_home  | "Take-home"
  gain       | "Gain"
  kept       | "Kept"
  note       | "Note"
}

// The columns that a narrow window can do without, in the order that they go.
const spare_columns: List<Column> = [:hours, :kept, :take_home, :earnings]

// Draws the titles, and `height` rows with the selected one as near to their middle as it can be.
fn Page.draw_rows(self, baseline: Wage, width: Size, height: Size) {
  lines = @table_lines(baseline, width - 1)
  ui.label(" {lines[0]}", style: Style { underline: true })

  first = (@selected - (height - 1) / 2).clamp(0, @rows.size - height)
  for at in first..first + height {
    mark = if at == @selected {
      "▶"
    } else if at == first and at > 0 {
      "↑"
    } else if at == first + height - 1 and at < @rows.size - 1 {
      "↓"
    } else {
      " "
    }

    color: tui.Color = if @rows[at].gain < 0 { :red } else { :usual }
    ui.label("{mark}{lines[at + 1]}", style: Style { color, reverse: at == @selected })
  }
}

// The titles and then each row, with the columns that fit in `width`.
fn Page.table_lines(self, baseline: Wage, width: Size) -> List<Text> {
  cells = Column.all.map(column => {
    var texts: List<Text> = [column.title]
    for at in 0..@rows.size { texts.push(@cell(at, column, baseline)) }
    texts
  })

  widths = cells.map(texts => texts.map(text => text.size).max() else panic("it has a title"))
  var shown = Column.all.map(column => column)
  for spare in spare_columns {
    needed = shown.sum(column => widths[Int(column)]) + 2 * (shown.size - 1)
    if needed > width { shown.retain(column => column != spare) }
  }

  List.filled_by(@rows.size + 1, line => {
    shown
      .map(column => {
        (text, size) = (cells[Int(column)][line], widths[Int(column)])
        if column is :note { text.pad_end(size) } else { text.pad_start(size) }
      })
      .join("  ")
  })
}

fn Page.cell(self, at: Size, column: Column, baseline: Wage) -> Text {
  row = @rows[at]
  match column {
    :count => count_text(row)
    :hours => "{if row.count > 0 { "+" } else { "" }}{hours_text(row.count * @shift.hours)}"
    :earnings => dollars(row.wage)
    :take_home => dollars(row.total)
    :gain => signed_dollars(row.gain)
    :kept => if row.share_kept(baseline) is some(share) { "{share}%" } else { "" }
    :note if row.gain < 0 => "WORSE off"
    :note => shifts.better_earlier(@rows, at).map(best => "less than {count_text(best)}") else ""
  }
}

fn count_text(row: Row) -> Text {
  match row.count.sign() {
    1 => "+{row.count}"
    0 => "now"
    else => "{row.count}"
  }
}

fn hours_text(hundredths: Int) -> Text { Hours.units(hundredths).text().without_trailing_zeros() }
