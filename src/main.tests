// These tests run the real main on a simulated machine.
import extra/tui
import server/scenarios { HostProcess, becomes_true, run_command, start_command, write_file }
import ./samples { okafor_details, riverton_rules }

fn screen(app: HostProcess) -> Text {
  var pane = tui.Pane.new(80, 24, 0)
  _ = pane.push(app.terminal_output().bytes)
  pane.frame(0).text()
}

fn start_example() -> HostProcess {
  write_file("home", okafor_details)
  write_file("rules", riverton_rules)
  app = start_command("home rules", has_terminal: true)
  expect becomes_true(1s, () => screen(app).contains("Cliff: $78.00 lost at $420.01"))
  app
}

test "q quits, and Ctrl-C isn't a success" with scenarios {
  (key, code) = each(("q", 0), ("\x03", 130))
  scenarios.run(main, autostart: false, () => {
    app = start_example()
    app.type_text(key)
    expect app.wait_for_exit(1s) == code
  })
}

test "the terminal is put back after SIGTERM" with scenarios {
  scenarios.run(main, autostart: false, () => {
    app = start_example()
    app.signal(:term)
    expect becomes_true(1s, () => not screen(app).contains("Cliff"))
  })
}

// Runs it with no terminal, and returns what it complains of.
fn complaint(arguments: Str) -> Text {
  result = run_command(arguments)
  expect result.exit_code == 1 and result.stdout == ""
  result.stderr
}

test "it says which file is wrong, and where" with scenarios {
  scenarios.run(main, autostart: false, () => {
    write_file("home", "earnings = 0\nchildren = 2")
    write_file("rules", "benefit Grant\n  pays 5 * chidren")
    expect complaint("home rules")
      == "cliffs: rules:2: the household's file doesn't give `chidren`\n"
    expect complaint("rules home").starts_with("cliffs: rules:1: expected a name and a value")
    expect complaint("home gone") == "cliffs: gone: no such file or folder\n"
    expect run_command("home").exit_code == 2
  })
}

test "a misspelling in the household's file is reported" with scenarios {
  word = each("earnings", "400", "16", "adults", "school_children", "rent", "childcare", "800")
  scenarios.run(main, autostart: false, () => {
    write_file("home", okafor_details.replace(word, "{word}x"))
    write_file("rules", riverton_rules)
    expect complaint("home rules").contains(word)
  })
}

test "any other length of shift is refused at its line, and no rule can use one" with scenarios {
  hours = each("0", "0.24", "24.01", "yes", "$4", "7.125", "-4", "")
  scenarios.run(main, autostart: false, () => {
    write_file("home", "earnings = 800\nhourly_pay = 60\nshift_hours = {hours}")
    write_file("rules", "benefit Grant\npays 5 * shift_hours")
    expect complaint("home rules")
      == "cliffs: home:3: `{hours}` isn't a number of hours from 0.25 to 24\n"

    write_file("home", "earnings = 800\nshift_hours = 4")
    expect complaint("home rules") == "cliffs: rules:2: a formula can't use `shift_hours`\n"
  })
}

test "it says so if there's no terminal" with scenarios {
  scenarios.run(main, autostart: false, () => {
    write_file("home", "earnings = 0")
    write_file("rules", "tax Fee\ncharges 1")
    expect complaint("home rules").contains("can't use the terminal")
  })
}
