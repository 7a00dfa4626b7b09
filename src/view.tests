// A Session runs the view with no terminal.
import ./samples { okafors, riverton }

fn example() -> App { App { viewer: Viewer.new(okafors(), riverton()) } }

fn screen_of(take opened: App, keys: Str, size: (Int, Int) = (80, 24)) -> Text {
  var app = opened, session = ui.Session.new(size)
  session.send_keys(keys, uses_alt: false)
  session.render((edit provider) => with ui.View = edit provider { show(edit app) }).text()
}

// Returns the text on the screen after these keys are typed.
fn screen_after(keys: Str) -> Text { screen_of(example(), keys) }

test "it opens on the next cliff" {
  expect screen_after("").contains("Cliff: $78.00 lost at $420.01")
}

test "n and p go from drop to drop, and say when there are no more" {
  expect screen_after("nnn").contains("Childcare aid stops above $900.00")
  expect screen_after("nnnp").contains("Slope:")
  expect screen_after("p").contains("There's no cliff or slope at lower earnings.")
}
