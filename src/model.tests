// Checks the whole program against a slow, plain model. Generated rules are written out as a file,
// and what the screen then shows is compared with what README.md says that those rules mean.
import extra/term_ui as ui
import ./chart
import ./curve { Curve }
import ./graph { Graph }
import ./household { Household }
import ./money { Direction, dollars }
import ./samples { scheme_of }
import ./view { App }
import ./viewer { Viewer }

// Everything happens within a few dollars, so that thresholds often meet.
type Amount = Int where 0 <= it <= 300
type Percent = Int where 0 <= it <= 150
type Step = Int where 1 <= it <= 25

data Sketch {
  is_tax: Bool,
  base: Amount,
  first_rate: Percent,
  builds_up: Bool,  // whether a benefit's first rate adds to it
  bend: Amount,
  second_rate: Percent,
  starts_at: Amount?,
  stops_above: Amount?,
  counts_earlier: Bool,
  needs_previous: Bool,
  direction: Direction,
  step: Step,
}

type Sketches = List<Sketch> where 1 <= it.size <= 4

// Rules that take more than everything would make the curve run to $100,000, so every generated
// rate ends here.
const rates_end = 400

fn file_of(sketches: [Sketch]) -> Text {
  var lines = List<Text>()
  for at, sketch in sketches {
    (kind, flat, first, second) = if sketch.is_tax {
      ("tax", "charges", "takes", "takes")
    } else {
      ("benefit", "pays", if sketch.builds_up { "adds" } else { "withdraws" }, "withdraws")
    }

    lines.push("{kind} R{at}\n{flat} {dollars(sketch.base)}\n{first} {sketch.first_rate}%")
    lines.push("{second} {sketch.second_rate}% above {dollars(sketch.bend)}")
    lines.push("{second} 0% above {dollars(rates_end)}")
    lines.push("rounds {sketch.direction.words} to {dollars(sketch.step)}")
    if sketch.starts_at is some(cents) { lines.push("starts at {dollars(cents)}") }
    if sketch.stops_above is some(cents) { lines.push("stops above {dollars(cents)}") }
    if sketch.needs_previous and at > 0 { lines.push("only with R{at - 1}") }
    if not sketch.counts_earlier { continue }

    var counted = "counts earnings", taxes = List<Text>()
    for earlier in 0..at {
      if sketches[earlier].is_tax { taxes.push("R{earlier}") } else { counted.add(", R{earlier}") }
    }

    lines.push(counted)
    if not taxes.is_empty() { lines.push("deducts {taxes.join(", ")}") }
  }

  lines.join("\n")
}

// This takes the income a cent at a time, and works in hundredths of a cent.
fn model_amount(sketch: Sketch, income: Int) -> Int {
  if income < (sketch.starts_at else income) or income > (sketch.stops_above else income) {
    return 0
  }

  var exact = sketch.base * 100
  for cent in 1..=min(income, rates_end) {
    is_first = cent <= sketch.bend
    rate = if is_first { sketch.first_rate } else { sketch.second_rate }
    exact += if sketch.is_tax or (is_first and sketch.builds_up) { rate } else { -rate }
  }

  mode: Round = match sketch.direction {
    :down => :floor
    :up => :ceiling
    :half_up => :half_up
    :half_even => :half_even
  }

  (max(exact, 0).mul_div(1, sketch.step * 100, mode) else panic("it's small")) * sketch.step
}

fn model_total(sketches: [Sketch], wage: Int) -> Int {
  var total = wage, previous = 1
  for sketch in sketches {
    income = if sketch.counts_earlier { total } else { wage }
    previous = if sketch.needs_previous and previous == 0 {
      0
    } else {
      model_amount(sketch, income)
    }

    total += if sketch.is_tax { -previous } else { previous }
  }

  total
}

fn render(edit session: ui.Session, edit app: App) -> Text {
  session.render((edit provider) => with ui.View = edit provider { view.show(edit app) }).text()
}

const keys: List<Text> = [
  "n", "p", "N", "P", "\r", "r", "+", "+++", "-", "0", "v", "c", "ww", "g1.5\r",
  "\x1b[C", "\x1b[D", "\x1b[5~", "\x1b[6~", "\x1b[H", "\x1b[F",
]

// At 80 by 24, the graph has this many columns, and the list of parts starts here.
const graph_columns = 41
const parts_column = 53

fn expect_marks(row: Str, totals: [Int], first: Int, last: Int) {
  cells = row.pad_end(200).char_list()
  for wage in max(first, 1)..=last {
    if totals[wage] >= totals[wage - 1] { continue }
    expect cells[chart.gutter + (wage - first) * graph_columns / (last - first + 1)] is '▼' | '▽'
      | '·'
  }
}

// The figures in the list of parts, of which the last is the total.
fn listed_amounts(rows: [Str]) -> List<Int> {
  rows.filter_map(row => {
    var panel = ""
    for char in row.pad_end(200).char_list()[parts_column..] { panel.push_char(char) }
    word = try panel.words().last()
    word.replace("$", "").replace(".", "").to_int()
  })
}

test "whatever keys are pressed, the screen agrees with the model" (
  sketches: Sketches,
  presses: [u8; 10],
) {
  graph = Graph.new(Curve.new(scheme_of(file_of(sketches)), 5_00))
  totals = List.filled_by(graph.curve.totals.size, wage => model_total(sketches, wage))
  expect graph.curve.totals == totals

  var app = App { viewer: Viewer.of(Household {}, graph) }, session = ui.Session.new((80, 24))
  for press in presses {
    session.send_keys(keys[press % keys.size])
    screen = render(edit session, edit app)
    (rows, state) = (screen.lines(), app.viewer)
    expect_marks(rows[1], totals, state.shown.first, state.shown.last)
    expect_marks(rows[14], totals, 0, totals.size - 1)

    amounts = listed_amounts(rows[2..15])
    expect amounts.size == sketches.size + 2 and amounts[0] == state.cursor
    expect amounts.last() == totals[state.cursor]
    expect amounts[..amounts.size - 1].sum() == totals[state.cursor]

    drop = state.selected else continue
    var recovery = drop.from + 1
    while model_total(sketches, recovery) < totals[drop.from] { recovery += 1 }
    expect screen.contains("{dollars(totals[drop.from] - totals[drop.to])} lost")
    expect screen.contains("Back to {dollars(totals[drop.from])} at {dollars(recovery)}:")
  }
}
