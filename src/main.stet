// cliffs HOUSEHOLD RULES
//
// Graphs a household's take-home income against its earnings, until the user quits.
import cli
import io
import screen_io { ScreenIo }
import system { unquoted_line }
import terminal
import extra/term_ui as ui
import ./household
import ./lines { Mistake }
import ./rules_file
import ./view { App }
import ./viewer { Viewer }

// Shows where earning more would leave a household worse off, and why.
data Options {
  household: cli.File,  // the household's details
  rules: cli.File,      // the tax and benefit rules
}

Options is cli.Cli { household as "HOUSEHOLD", rules as "RULES" }

// How long the program has to finish after a signal such as SIGTERM.
const time_to_stop = 5s

type Failure { message: LogLine }

fn read(file: cli.File) -> Text {
  io.read_text(file.path()) catch e { fail Failure { message: unquoted_line(e.unquoted()) } }
}

fn located(file: cli.File, mistake: Mistake) -> Failure {
  Failure {
    message: "{unquoted_line(file.text())}:{mistake.line}: {unquoted_line(mistake.message)}",
  }
}

fn load(options: Options) -> Viewer {
  (details, rules) = (read(options.household), read(options.rules))
  home = household.parse(details) catch e { fail located(options.household, e) }
  scheme = rules_file.parse(rules, home) catch e { fail located(options.rules, e) }
  Viewer.new(home, scheme)
}

// Takes over the terminal, runs the view until it ends, and then puts the terminal back.
fn run_on_screen(edit app: App) -> ui.Ending {
  // Leaving the mouse to the terminal lets the adviser select and copy the figures.
  options = ui.Options { uses_mouse: false }
  (ending, received) = terminal.full_screen(time_to_stop, screen => with ScreenIo = screen.io() {
    ui.run(edit app, options, (edit draft, edit provider) => with ui.View = edit provider {
      view.show(edit draft)
    })
  })

  // If a signal stopped the program, it exits by that signal once main has returned.
  if received is some(signal) { Signals.exit_with_signal(signal) }
  ending
}

fn main() -> u8 {
  options = cli.read<Options>("cliffs") catch e { return cli.report(e) }
  loaded = load(options) catch e { return io.report(1, "cliffs: {e.message}") }
  has_many_colors = terminal.palette(:output) is :ansi256 | :true_color
  var app = App { viewer: loaded, look: if has_many_colors { :colors } else { :patterns } }
  ending = run_on_screen(edit app) catch e {
    return io.report(1, "cliffs: can't use the terminal: {e}")
  }

  match ending {
    :quit => 0
    :interrupted => 130  // as a shell reports Ctrl-C
  }
}
