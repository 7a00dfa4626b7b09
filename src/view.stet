// What the screen shows, and what each key does.
import extra/term_ui as ui
import extra/tui { Run, Style }
import ./chart
import ./clip
import ./dialogs
import ./drops { Kind }
import ./period { Period }
import ./shift_page
import ./stack { Cell, Look }
import ./story
import ./tables
import ./viewer { Heading, Viewer }
import ./widgets { after_mark, bold, faint, mark_width }
import ./window { Columns }

const min_columns = 60
const min_rows = 18

// The title, the comparison, the drop's headline and its recovery, and the keys.
const single_rows = 5

pub type Dialog = help | working | wage(dialogs.Entry)

pub data App {
  viewer: Viewer,
  look: Look = :patterns,
  period: Period = :week,  // for the list of parts and the comparison
  dialog: Dialog? = none,
  shifts: shift_page.Page? = none,  // which is shown in place of the graph
  notice: Text = "",                // why the last key did nothing
}

// This runs again after every key, so the state only changes inside a handler.
pub fn show(edit app: App) {
  ui.with_size((columns, rows) => {
    if columns < min_columns or rows < min_rows {
      ui.text(
        "The graph needs a window of {min_columns} columns by {min_rows} rows. Press q to quit."
      )
    } else if edit app.shifts is some(page) {
      if page.show(edit app.viewer, columns, rows, graph_width(columns)) { app.shifts = none }
    } else {
      full_screen(edit app, columns, rows)
    }
  })

  if ui.is_pressed(:char('q')) { ui.quit() }
}

fn parts_width(columns: Size) -> Size { (columns / 4).clamp(27, 44) }

fn graph_width(columns: Size) -> Columns {
  columns - parts_width(columns) - chart.gutter - chart.margin
}

fn full_screen(edit app: App, columns: Size, rows: Size) {
  chart_width = columns - parts_width(columns)
  graph_columns = graph_width(columns)
  change_rows = (rows / 4 - 1).clamp(2, 8)
  chart_height = rows - single_rows - change_rows

  title(app)
  ui.row(height: :fixed(chart_height), gap: 0, () => {
    var are_layers_hidden = false
    ui.canvas(width: :fixed(chart_width), (edit frame) => {
      are_layers_hidden = chart.draw(edit frame, app.viewer, app.look)
    })

    ui.column(
      width: :fixed(parts_width(columns)),
      () => tables.parts(app.viewer, app.period, app.look, chart_height, are_layers_hidden),
    )
  })

  room = columns - mark_width
  marked_line(chart.baseline_mark, story.comparison(app.viewer, app.period, room))
  ui.column(height: :fixed(change_rows + 2), () => selected_drop(app, room, change_rows))
  status_line(app, columns)
  handle_keys(edit app, graph_columns)
  open_dialog(edit app, graph_columns)
}

fn open_dialog(edit app: App, columns: Columns) {
  edit dialog = app.dialog else return
  is_done = match edit dialog {
    :help => dialogs.help()
    :working => dialogs.full_working(app.viewer)
    :wage(entry) => dialogs.go_to_wage(edit entry, edit app.viewer, columns)
  }

  if is_done { app.dialog = none }
}

fn run(cell: Cell) -> Run { Run { text: cell.glyph, style: cell.style } }

fn title(app: App) {
  var legend = List<Run>()
  for kind in Kind.all.reversed() {
    legend.extend([run(chart.mark_of(kind)), Run { text: " {kind}  " }])
  }

  legend.extend([run(stack.loss_ink.solid(app.look)), Run { text: " worse off" }])
  ui.row(gap: 2, () => {
    clip.label(app.viewer.home.name, bold)
    ui.styled_text(legend, wraps: false, width: :fit)
  })
}

fn selected_drop(app: App, room: Int, change_rows: Size) {
  state = app.viewer
  drop = state.selected else return ui.text(story.without_selection(state))
  headline = story.headline_and_cause(state, drop)
  marked_line(chart.mark_of(drop.kind), headline, bold)
  marked_line(chart.recovery_mark, story.recovery(state, drop, room))
  tables.changes(state, drop, app.look, change_rows)
}

fn marked_line(mark: Cell, text: Str, style: Style = Style {}) {
  after_mark(mark, () => clip.label(text, style))
}

fn status_line(app: App, columns: Size) {
  if not app.notice.is_empty() {
    return ui.label(app.notice, style: Style { color: :yellow, bold: true })
  }

  keys = "q quit  ? help  s shifts  ←→ move  +- zoom  n p drops  Enter zoom in  0 overview"
  with_period = "{keys}  m {app.period.other()}"
  has_room = with_period.char_count() <= columns
  ui.label(if has_room { with_period } else { keys }, style: faint)
}

fn handle_keys(edit app: App, columns: Columns) {
  // A notice outlasts m, so that pressing that twice gives back the same screen.
  ui.intercept_keys(event => {
    if event is not :key(:char('m'), :plain) { app.notice.clear() }
    false
  })

  if ui.is_pressed(:left) { app.viewer.step(:lower, columns) }
  if ui.is_pressed(:right) { app.viewer.step(:higher, columns) }
  if ui.is_pressed(:page_up) { app.viewer.leap(:lower, columns) }
  if ui.is_pressed(:page_down) { app.viewer.leap(:higher, columns) }
  if ui.is_pressed(:home) { app.viewer.go_to(0, columns) }
  if ui.is_pressed(:end) { app.viewer.go_to(app.viewer.last_wage(), columns) }

  if is_any_pressed([:char('+'), :char('='), :up]) { app.viewer.zoom_in() }
  if is_any_pressed([:char('-'), :down]) { app.viewer.zoom_out() }
  if ui.is_pressed(:enter) { app.viewer.zoom_to_drop() }
  if is_any_pressed([:char('0'), :escape]) { app.viewer.show_overview() }
  if ui.is_pressed(:char('v')) { app.viewer.toggle_close_up() }

  if ui.is_pressed(:char('n')) { app.visit_drop(:higher, with_dips: false) }
  if ui.is_pressed(:char('p')) { app.visit_drop(:lower, with_dips: false) }
  if ui.is_pressed(:char('N')) { app.visit_drop(:higher, with_dips: true) }
  if ui.is_pressed(:char('P')) { app.visit_drop(:lower, with_dips: true) }
  if ui.is_pressed(:char('r')) and not app.viewer.visit_recovery() {
    app.notice = "There's no recovery point to go to."
  }

  if ui.is_pressed(:char('c')) { app.viewer.compare_from_cursor() }
  if ui.is_pressed(:char('m')) { app.period = app.period.other() }
  if ui.is_pressed(:char('g')) { app.dialog = :wage(dialogs.Entry {}) }
  if ui.is_pressed(:char('s')) { app.open_shifts() }
  if ui.is_pressed(:char('w')) { app.dialog = :working }
  if ui.is_pressed(:char('?')) { app.dialog = :help }
}

fn is_any_pressed(keys: [tui.Key]) -> Bool { keys.count(key => ui.is_pressed(key)) > 0 }

fn App.visit_drop(edit self, heading: Heading, with_dips: Bool) {
  if @viewer.visit_drop(heading, with_dips) { return }
  kinds = if with_dips { "drop" } else { "cliff or slope" }
  @notice = "There's no {kinds} at {heading} earnings."
}

fn App.open_shifts(edit self) {
  @shifts = shift_page.open(@viewer)
  if @shifts is none { @notice = "Shifts need hourly_pay in the household's file." }
}
