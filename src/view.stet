// What the screen shows, and what each key does.
import extra/term_ui as ui
import extra/tui { Style }
import ./chart
import ./stack { Look }
import ./story
import ./viewer { Heading, Viewer }

pub data App {
  viewer: Viewer,
  look: Look = :patterns,
  notice: Text = "",  // why the last key did nothing
}

// This runs again after every key, so the state only changes inside a handler.
pub fn show(edit app: App) {
  ui.label("Benefit cliffs: {app.viewer.home.name}", style: Style { bold: true })
  ui.canvas((edit frame) => chart.draw(edit frame, app.viewer, app.look))
  ui.label(story.comparison(app.viewer))
  if app.viewer.selected is some(drop) {
    ui.label(story.headline(app.viewer, drop))
    ui.label(story.cause(app.viewer, drop))
    ui.text(story.recovery(app.viewer, drop))
  }

  ui.label(app.notice)
  if ui.is_pressed(:char('n')) { app.visit_drop(:higher, with_dips: false) }
  if ui.is_pressed(:char('p')) { app.visit_drop(:lower, with_dips: false) }
  if ui.is_pressed(:char('q')) { ui.quit() }
}

fn App.visit_drop(edit self, heading: Heading, with_dips: Bool) {
  if @viewer.visit_drop(heading, with_dips) { return }
  kinds = if with_dips { "drop" } else { "cliff or slope" }
  @notice = "There's no {kinds} at {heading} earnings."
}
