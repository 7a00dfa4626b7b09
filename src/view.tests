// A Session runs the view with no terminal.
import ./samples { okafors, riverton, scheme_of }

fn example() -> App { App { viewer: Viewer.new(okafors(), riverton()) } }

fn screen_of(take opened: App, keys: Str, size: (Int, Int) = (80, 24)) -> Text {
  var app = opened, session = ui.Session.new(size)
  session.send_keys(keys, uses_alt: false)
  session.render((edit provider) => with ui.View = edit provider { show(edit app) }).text()
}

// Returns the text on the screen after these keys are typed.
fn screen_after(keys: Str) -> Text { screen_of(example(), keys) }

test "it opens on the next cliff" {
  expect screen_after("").contains("Cliff: $78.00 lost at $420.01")
}

test "n and p go from drop to drop, and say when there are no more" {
  expect screen_after("nnn").contains("Childcare aid stops above $900.00")
  expect screen_after("nnnp").contains("Slope:")
  expect screen_after("p").contains("There's no cliff or slope at lower earnings.")
}

const right = "\x1b[C"
const end = "\x1b[F"

test "the parts at the cursor are listed with their total" {
  screen = screen_after("n")
  expect screen.contains("A week at $420.01") and screen.contains("Take-home         $762.96")
  expect screen.contains("+ Food aid          $102.99")
  expect screen.contains("-$14.00 * School meals stops with Family grant")
}

test "r goes to the recovery, which c can compare from" {
  expect screen_after("r").contains("A week at $545.18")
  expect screen_after("r").contains("Take-home         $840.96")
  expect screen_after("rc{right}").contains("From $545.18, +$14.82 of pay (1.0 h)")
}

test "Enter zooms in on a drop, and 0 zooms out again" {
  expect screen_after("\r").contains("$450") and not screen_after("\r").contains("$1,000")
  expect screen_after("\r0") == screen_after("n")
}

test "a notice lasts until the next key" {
  expect not screen_after("p{right}").contains("There's no")
}

test "N finds a dip" { expect screen_after("{end}P").contains("Dip: $0.01 lost at") }

test "it says so if nothing drops" {
  calm = App { viewer: Viewer.new(okafors(), scheme_of("tax Fee\ncharges 1")) }
  expect screen_of(calm, "\rrn").contains("No drops: up to $2,000.00 a week")
}

test "a window that's too small says so" {
  expect screen_of(example(), "", each((59, 24), (80, 17))).contains("The graph needs a window")
  expect screen_of(example(), "", (60, 18)).contains("Take-home")
}

test "g goes to an exact wage, and refuses one that's off the graph" {
  expect screen_after("g464\r").contains("From $400.00, +$64.00 of pay (4.0 h): $38.13 WORSE off")
  refused = screen_after("g{each("2000.01", "1.234", "q", "")}\r")
  expect refused.contains("Go to weekly earnings") and refused.contains("A week at $400.00")
}

test "w shows the working, and ? the keys" {
  expect screen_after("nw").contains("$102.999, rounded down to $0.01.")
  expect screen_after("?").contains("Go to an exact wage.")
}

test "keys don't reach the graph through a dialog" {
  expect screen_after(each("wn+w", "?n+?", "wq", "gn+\x1b")) == screen_after("")
}
