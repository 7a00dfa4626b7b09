// What the household's file and the rules file have in common: comments, and mistakes that name
// their line.

pub data Line { number: Int, text: Text }

// Something wrong with what a line says. `at_line` turns it into a Mistake.
pub data Problem { message: Text }

pub data Mistake { line: Int, message: Text }

// The lines that say something, with single spaces between their words. A comment starts with #.
pub fn meaningful_lines(file: Str) -> List<Line> {
  var found = List<Line>()
  for at, line in file.lines() {
    text = line.cut('#').0.words().list().join(" ")
    if not text.is_empty() { found.push(Line { number: at + 1, text }) }
  }

  found
}

pub fn at_line(line: Line, read_it: fn() fails Problem) {
  read_it() catch problem { fail Mistake { line: line.number, message: problem.message } }
}

expect meaningful_lines("# a\r\n\r\n  b \t c # d\n") == [Line { number: 3, text: "b c" }]
