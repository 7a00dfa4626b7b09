// Opens the program with no terminal, and presses its keys.
import extra/term_ui as ui
import ./samples { household_of, okafor_details, riverton_rules, scheme_for, visitor_details }
import ./screens { Screen }
import ./view { App }
import ./viewer { Viewer }

pub const up = "\x1b[A"
pub const down = "\x1b[B"
pub const right = "\x1b[C"
pub const end = "\x1b[F"

// Sizes of window, in columns and rows.
pub const smallest = (60, 18)
pub const standard = (80, 24)
pub const medium = (110, 30)
pub const wide = (120, 36)

// For a generated size of window.
pub type Width = Int where 60 <= it <= 160
pub type Height = Int where 18 <= it <= 50

// The program as it opens on these two files.
pub fn opened(details: Str, rules: Str) -> App {
  home = household_of(details)
  App { viewer: Viewer.new(home, scheme_for(home, rules)) }
}

pub fn example() -> App { opened(okafor_details, riverton_rules) }

// Keeps the program open while a test presses one key after another.
pub type Sitting { pub app: App, session: ui.Session }

pub fn Sitting.new(take app: App, size: (Int, Int)) -> Sitting {
  Sitting { app, session: ui.Session.new(size) }
}

// Returns the text on the screen after these keys.
pub fn Sitting.press(edit self, keys: Str) -> Text {
  @session.send_keys(keys, uses_alt: false)
  @session.render((edit provider) => with ui.View = edit provider { view.show(edit @app) }).text()
}

pub fn Sitting.has_quit(self) -> Bool { @session.has_quit() }

// The same for a test that only looks at the screen once.
pub fn screen_of(take app: App, keys: Str, size: (Int, Int) = standard) -> Text {
  var sitting = Sitting.new(app, size)
  sitting.press(keys)
}

// The example's screen after these keys.
pub fn screen_after(keys: Str) -> Text { screen_of(example(), keys) }

// The visitor's screen under these rules.
pub fn visitor_screen(rules: Str, keys: Str = "") -> Text {
  screen_of(opened(visitor_details, rules), keys, medium)
}

// The list beside the graph after these keys.
pub fn parts_after(take app: App, keys: Str, size: (Int, Int) = wide) -> List<Text> {
  Screen.new(screen_of(app, keys, size), size.0).parts()
}
