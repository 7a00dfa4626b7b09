// Reads a screen as the adviser would, without asking the program where it put things.

// The columns on the left, for the income axis.
const gutter = 10

// `columns` is the graph's width, and `axis` is the row of its earnings axis.
pub type Screen { rows: List<List<Char>>, pub width: Int, pub columns: Int, pub axis: Int }

pub fn Screen.new(text: Str, width: Int) -> Screen {
  rows = text.lines().map(row => row.char_list() + List.filled(width - row.char_count(), ' '))
  axis = rows.find_where(row => row[gutter - 1] == '└') else panic("there's no graph in {text}")
  columns = rows[axis][gutter..].find(' ') else panic("there's a gap after the graph")
  Screen { rows, width, columns, axis }
}

fn text_of(chars: [Char]) -> Text { chars.map(char => "{char}").join("") }

pub fn Screen.row(self, y: Int) -> Text { text_of(@rows[y]).trim_end() }

// The part of a row that's over or under the graph, with a character for each column.
pub fn Screen.graph_row(self, y: Int) -> List<Char> { @rows[y][gutter..gutter + @columns] }

pub type Fill = income | loss | empty

pub fn Screen.fill(self, column: Int, y: Int) -> Fill {
  match @rows[y][gutter + column] {
    ' ' | '│' => :empty
    '░' => :loss
    else => :income
  }
}

pub fn cents_in(amount: Str) -> Int {
  digits = amount.trim().replace("$", "").replace(",", "").replace(".", "")
  number = digits.to_int() else panic("{amount} isn't an amount")
  if amount.has('.') { number } else { number * 100 }
}

// The income at the bottom edge of a row of the graph, from the two lowest labels.
pub fn Screen.income_below(self, y: Int) -> Int {
  bottom = cents_in(text_of(@rows[@axis - 1][..gutter - 1]))
  two_up = cents_in(text_of(@rows[@axis - 3][..gutter - 1]))
  bottom + (@axis - 1 - y) * (two_up - bottom) / 2
}

// The column and the amount of each label under the earnings axis.
pub fn Screen.wage_labels(self) -> List<(Int, Int)> {
  labels = @graph_row(@axis + 1)
  var found = List<(Int, Int)>()
  for column, char in labels {
    if char == '$' {
      found.push((column, cents_in(text_of(labels[column..]).cut(' ').0)))
    }
  }

  found
}

// The list beside the graph, without its swatches, its rule and its padding.
pub fn Screen.parts(self) -> List<Text> {
  @rows[1..@axis + 3]
    .map(row => text_of(row[gutter + @columns + 4..]).words().list().join(" "))
    .filter(row => row != "" and not row.starts_with("─"))
}

// How many rows there are for the changes, which lie between the recovery and the keys.
pub fn Screen.room_for_changes(self) -> Int { @rows.size - 1 - (@axis + 6) }

// The amount and the words of each listed change, and how many characters the words could take.
pub fn Screen.changes(self) -> List<(Text, Text, Int)> {
  @rows[@axis + 6..@rows.size - 1].filter_map(row => {
    dollar = try row.find('$')
    end = dollar + (try row[dollar..].find(' '))
    (text_of(row[..end]).trim_start(), text_of(row[end + 3..]).trim_end(), @width - end - 5)
  })
}

// What's left of a line where there's only room for so many characters. No number is split.
pub fn cut_to(room: Int, line: Str) -> Text {
  chars = line.char_list()
  if chars.size <= room { return line }

  var end = room - 1
  while end > 0 and is_joined(chars, end) { end -= 1 }
  "{text_of(chars[..end])}…"
}

// Whether the character at `at` carries on a number from the one before it.
fn is_joined(chars: [Char], at: Int) -> Bool {
  (before, next) = (chars[at - 1], chars[at])
  match next {
    '$' => before is '+' | '-'
    '0'..='9' | '%' => before is '0'..='9' | '$' | ',' | '.' | '+' | '-'
    ',' | '.' => before.is_digit() and chars.get(at + 1) is some('0'..='9')
    else => false
  }
}

// The lines of a dialog that fills the screen, without its border, its rules and its keys.
pub fn dialog_lines(text: Str) -> List<Text> {
  rows = text.lines()
  rows[1..rows.size - 2]
    .map(row => row.replace("│", "").words().list().join(" "))
    .filter(row => row != "" and not row.starts_with("─"))
}

// The labels on the income axis, from the top down, each with the row that it's on.
pub fn income_labels(text: Str) -> List<(Int, Text)> {
  var found = List<(Int, Text)>()
  for y, row in text.lines() {
    (label, some(_)) = row.cut_text("│") else continue
    if not label.is_blank() { found.push((y, label.trim())) }
  }

  found
}

// The words that have a dollar sign, without what follows their last digit.
pub fn amounts_in(text: Str) -> List<Text> {
  plain = text.replace("│", " ").replace("…", " ")
  plain.words()
    .filter(word => word.has('$'))
    .map(word => "{word.trim_end_chars(ascii_set(".,:)"))}")
}

// The page of shifts, with single spaces between the words of each line.
pub data ShiftScreen {
  summary: Text,
  titles: Text,
  rows: List<Text>,  // those in sight, without their marks
  selected: Text,
  below: List<Text>,  // all the lines that follow the rows, apart from the keys
}

pub fn ShiftScreen.new(text: Str) -> ShiftScreen {
  lines = text.lines()
    .map(line => line.words().list().join(" "))
    .filter(line => line != "" and not line.starts_with("Shifts of") and not line.starts_with("↑↓"))
  top = lines.find_where(line => line.starts_with("Count "))
    else panic("there's no table in {text}")
  marked = lines[top + 1..]
  end = marked.find_where(line => not is_shift_row(unmarked(line))) else marked.size
  selected =
    marked.first_where(line => line.starts_with("▶")) else panic("none is selected in {text}")
  ShiftScreen {
    summary: lines[..top].join(" "),
    titles: lines[top],
    rows: marked[..end].map(line => unmarked(line)),
    selected: unmarked(selected),
    below: marked[end..],
  }
}

fn unmarked(row: Str) -> Text {
  row.trim_prefix("▶").trim_prefix("↑").trim_prefix("↓").trim()
}

fn is_shift_row(line: Str) -> Bool {
  count = line.cut(' ').0
  count == "now" or (count.get(0) is some('+' | '-') and count.to_int() is not none)
}
