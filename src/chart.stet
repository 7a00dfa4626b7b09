// Draws the graph. From the top, it has a row of marks, the stacks, the earnings axis, that axis's
// labels, and a strip that marks the drops of the whole range however far the view is zoomed in.
import extra/tui { Frame, Style }
import ./drops { Kind }
import ./money { short_dollars }
import ./scheme { Wage }
import ./stack { Cell, Look, Scale }
import ./viewer { Viewer }
import ./widgets { bold, faint }
import ./window { Columns, Window, round_step }

// The columns on the left, for the income axis.
pub const gutter = 10

// The blank columns on the right. The graph moves into them when the income labels are too long for
// the gutter, which makes room for -$99,999.99. It keeps its width, so no mark changes its column.
pub const margin = 2

const rows_below = 3

pub const recovery_mark = Cell { glyph: "◆", style: Style { color: :green, bold: true } }
pub const baseline_mark = Cell { glyph: "●", style: Style { color: :cyan, bold: true } }
pub const cursor_mark = Cell { glyph: "▲", style: bold }

pub table mark_of(kind: Kind) -> Cell {
  :cliff => Cell { glyph: "▼", style: Style { color: :red, bold: true } }
  :slope => Cell { glyph: "▽", style: Style { color: :yellow, bold: true } }
  :dip   => Cell { glyph: "·" }
}

// The part of the frame that has the stacks. Its top row is row 1.
data Plot { shown: Window, left: Int, columns: Columns, rows: Int }

fn Plot.x_of(self, wage: Wage) -> Int? {
  if @shown.has(wage) { @left + @shown.column_of(wage, @columns) } else { none }
}

// Returns whether the income axis starts above $0, which can hide the lower layers.
pub fn draw(edit frame: Frame, state: Viewer, look: Look) -> Bool {
  // The layout may offer any size, even none, while the terminal is being resized.
  columns = Columns.of(frame.columns - gutter - margin) else return false
  rows = frame.rows - 1 - rows_below
  if rows < 2 { return false }

  scale = income_scale(state, rows)
  labels = List.filled_by(rows, row => income_label(scale, row))
  longest = labels.map(label => label.size).max() else panic("there are two rows or more")
  plot = Plot { shown: state.shown, left: max(longest + 1, gutter), columns, rows }
  draw_marks(edit frame, state, plot)
  draw_income_axis(edit frame, plot, labels)
  draw_stacks(edit frame, state, plot, scale, look)
  draw_earnings_axis(edit frame, state, plot)
  draw_whole_range(edit frame, state, plot)
  scale.bottom > 0
}

fn income_scale(state: Viewer, rows: Int) -> Scale {
  totals = state.graph.curve.totals[state.shown.first..state.shown.last + 1]
  low = totals.min() else panic("a window is never empty")
  high = totals.max() else panic("a window is never empty")
  bottom = if state.is_close_up { low - (high - low) / 2 - 1 } else { min(low, 0) }
  Scale.covering(if low >= 0 { max(bottom, 0) } else { bottom }, high, rows)
}

// Every other row has a label. One that's too long is left out, since a part of it would mislead.
fn income_label(scale: Scale, row: Int) -> Text {
  label = short_dollars(scale.floor_of(row))
  if row % 2 == 0 and label.size < gutter + margin { label } else { "" }
}

fn draw_marks(edit frame: Frame, state: Viewer, plot: Plot) {
  frame.put(0, 0, "drops".pad_start(plot.left - 1), faint)
  selected = selected_columns(state, plot)
  for column, kind in state.graph.marks(plot.shown, plot.columns) {
    mark = mark_of(kind else continue)
    is_selected = selected is some((first, last)) and first <= plot.left + column <= last
    frame.put(plot.left + column, 0, mark.glyph, Style { ..mark.style, reverse: is_selected })
  }
}

// The first and last columns of the selected drop, if any of it is in sight.
fn selected_columns(state: Viewer, plot: Plot) -> (Int, Int)? {
  drop = try state.selected
  first = try plot.x_of(max(drop.from + 1, plot.shown.first))
  (first, try plot.x_of(min(drop.to, plot.shown.last)))
}

// A label is underlined because it gives the income at the bottom edge of its row.
fn draw_income_axis(edit frame: Frame, plot: Plot, labels: [Text]) {
  for row, label in labels {
    frame.put(plot.left - 1, plot.rows - row, "│", faint)
    frame.put(plot.left - 1 - label.size, plot.rows - row, label, Style { underline: true })
  }
}

fn draw_stacks(edit frame: Frame, state: Viewer, plot: Plot, scale: Scale, look: Look) {
  curve = state.graph.curve
  var best = curve.totals[0], passed = 0
  for column in 0..plot.columns {
    wage = plot.shown.wage_in(column, plot.columns)
    best = max(best, curve.totals[passed..wage + 1].max() else panic("the columns are in order"))
    passed = wage

    x = plot.left + column
    layers = stack.layers(curve.scheme, curve.scheme.income_at(wage))
    for row in 0..plot.rows {
      if stack.cell(layers, best, scale, row, look) is some(cell) {
        put(edit frame, x, plot.rows - row, cell)
      } else if plot.x_of(state.cursor) == x {
        frame.put(x, plot.rows - row, "│", Style {})
      }
    }
  }
}

fn draw_earnings_axis(edit frame: Frame, state: Viewer, plot: Plot) {
  y = plot.rows + 1
  frame.put(plot.left - 1, y, "└" + "─".repeat(plot.columns), faint)
  frame.put(0, y + 1, "earnings".pad_start(plot.left - 1), faint)

  // A small loss may not fill a cell of its stack. This is a pattern even where there are colors.
  shading = Cell { ..stack.loss_ink.solid(:patterns), style: mark_of(:cliff).style }
  for column, is_worse_off in state.graph.worse_off(plot.shown, plot.columns) {
    if is_worse_off { put(edit frame, plot.left + column, y, shading) }
  }

  // The labels are round amounts, as close together as the longest one allows.
  room = short_dollars(plot.shown.last.round_up(100)).size + 5
  spacing = round_step(plot.shown.size() * room * 2 / plot.columns)
  var free = plot.left
  for wage in plot.shown.first.round_up(spacing)..=plot.shown.last by spacing {
    x = plot.x_of(wage) else panic("it's in the window")
    label = short_dollars(wage)
    if x < free or x + label.size > plot.left + plot.columns { continue }
    frame.put(x, y, "┬", faint)
    frame.put(x, y + 1, label, Style {})
    free = x + label.size + 1
  }

  if plot.x_of(state.baseline) is some(x) { put(edit frame, x, y, baseline_mark) }
  if plot.x_of(state.cursor) is some(x) { put(edit frame, x, y, cursor_mark) }
  if state.recovery() is some(wage) and plot.x_of(wage) is some(x) {
    put(edit frame, x, y, recovery_mark)
  }
}

fn draw_whole_range(edit frame: Frame, state: Viewer, plot: Plot) {
  y = plot.rows + rows_below
  whole = Window { first: 0, last: state.last_wage() }
  frame.put(0, y, "all drops", faint)
  first = whole.column_of(plot.shown.first, plot.columns)
  last = whole.column_of(plot.shown.last, plot.columns)
  for column, kind in state.graph.marks(whole, plot.columns) {
    mark = if kind is some(worst) { mark_of(worst) } else { Cell { glyph: " " } }
    is_shown = first <= column <= last
    frame.put(plot.left + column, y, mark.glyph, Style { ..mark.style, reverse: is_shown })
  }
}

fn put(edit frame: Frame, x: Int, y: Int, cell: Cell) { frame.put(x, y, cell.glyph, cell.style) }
