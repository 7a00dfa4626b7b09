// Types into the built program, PROGRAM, on a terminal of its own, and checks what it draws.
//
// Keep this to starting, a key or two and quitting. Test whole screens with a ui.Session.
import exec
import io
import net
import settings
import tasks
import extra/tui

// Plays the program's output on `screen`, which is a terminal emulator, until that shows `text`.
fn wait_for(terminal: net.Conn, edit screen: tui.Pane, text: Str) {
  while not screen.frame(0).text().contains(text) {
    output = tasks.limit_waits(60s, () => terminal.next()) catch _ { none }
    _ = screen.push(output else panic("it didn't show {text}, but {screen.frame(0).text()}"))
  }
}

const details: Str = embed "../examples/okafor.household"
const riverton: Str = embed "../examples/riverton.rules"

// Starts the program on these rules. For each step, it types the keys and waits for the text.
fn play(rules: Str, steps: [(Str, Str)]) {
  io.save("home", details)
  io.save("rules", rules)
  program = settings.program("PROGRAM") else panic("PROGRAM isn't set")
  options = exec.Start {
    input: :terminal,
    output: :terminal,
    rows: 24,
    columns: 80,
    input_permit: exec.any_input(),
  }

  :started(child) = exec.start("{program} home rules", options) else panic("it didn't start")
  terminal = Exec.stream(child, :input) else panic("it has no terminal")
  var screen = tui.Pane.new(80, 24, 0)
  for (keys, text) in steps {
    terminal.add(keys.bytes)
    wait_for(terminal, edit screen, text)
  }

  terminal.add("q".bytes)

  // Read to the end, since it can't end while the terminal's buffer is full.
  while tasks.limit_waits(60s, () => terminal.next()) is not none {}
  if not exec.wait_for_end(child) is :exited(0) { panic("it didn't end cleanly") }
}

fn main() {
  play(riverton, [
    ("", "Cliff: $78.00 lost at $420.01"),
    ("nnn", "Childcare aid stops above $900.00"),
    ("s", "Worse off with +2 to +7, +32 to +36."),
    ("\r", "A week at $416.00"),
    ("m", "A month at $416.00/wk"),
  ])

  // The largest range: this loss is never recovered, so all ten million cents are worked out.
  play("{riverton}\ntax Levy\ntakes 100% above 1500\nrounds up to 0.01", [
    ("", "Cliff: $78.00 lost at $420.01"),
    ("nnnn", "No wage up to $100,000.00 restores"),
    ("g100000\r", "A week at $100,000.00"),
    ("m", "A month at $100,000.00/wk"),
    ("m", "A week at $100,000.00"),
    ("++++++++++++++++++++", "-$29,984.40│"),
    ("s", "What changes from $400.00 to $416.00"),
    ("scs", "More shifts would pass $100,000.00, where the graph ends."),
    ("\r", "A week at $100,000.00"),
  ])

  // The same range, with a slope every 52 cents, each of which ends the recovery before it.
  levy = "tax Levy\ntakes 1000%\nrounds down to 5.20\nstops above 99000"
  play("benefit Match\nadds 1000%\nrounds down to 0.01\n{levy}", [
    ("", "Slope: $5.09 lost at $400.40. Levy takes 1000%, rounded down to $5.20."),
    ("g90000\rn", "Back at $90,000.51, until $90,000.55"),
    ("w", "The working"),
    ("ws", "26 drops not shown here"),
    ("\r", "A week at $416.00"),
  ])
}
