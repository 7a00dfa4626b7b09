// Keeps the program open while a test presses one key after another.
import extra/term_ui as ui
import ./view { App }

pub const up = "\x1b[A"
pub const down = "\x1b[B"

pub type Sitting { pub app: App, session: ui.Session }

pub fn Sitting.new(take app: App, size: (Int, Int)) -> Sitting {
  Sitting { app, session: ui.Session.new(size) }
}

// Returns the text on the screen after these keys.
pub fn Sitting.press(edit self, keys: Str) -> Text {
  @session.send_keys(keys, uses_alt: false)
  @session.render((edit provider) => with ui.View = edit provider { view.show(edit @app) }).text()
}

pub fn Sitting.has_quit(self) -> Bool { @session.has_quit() }
