// Checks the whole program against a slow, plain model. Generated rules are written out as a file,
// and what the screen then shows is compared with what README.md says that those rules mean.
import extra/term_ui as ui
import ./causes
import ./chart
import ./curve { Curve }
import ./drops
import ./graph { Graph }
import ./household { Household }
import ./money { Direction, dollars }
import ./samples { scheme_of }
import ./view { App }
import ./viewer { Viewer }

// Everything happens within a few dollars, so that thresholds often meet.
type Amount = Int where 0 <= it <= 300
type Percent = Int where 0 <= it <= 150
type Step = Int where 1 <= it <= 25

// `builds_up` is whether a benefit's rate adds to it.
data Bend { above: Amount, percent: Percent, builds_up: Bool }
type Bends = List<Bend> where 1 <= it.size <= 4

data Sketch {
  is_tax: Bool,
  base: Amount,
  bends: Bends,  // in any order
  starts_at: Amount?,
  stops_above: Amount?,
  counts_earlier: Bool,
  needs_previous: Bool,
  direction: Direction,
  step: Step,
}

type Sketches = List<Sketch> where 1 <= it.size <= 4

// Rules that take more than everything would make the curve run to $100,000, so every generated
// rate ends here.
const rates_end = 400

fn file_of(sketches: [Sketch]) -> Text {
  var lines = List<Text>()
  for at, sketch in sketches {
    (kind, flat, up, down) = if sketch.is_tax {
      ("tax", "charges", "takes", "takes")
    } else {
      ("benefit", "pays", "adds", "withdraws")
    }

    lines.push("{kind} R{at}\n{flat} {dollars(sketch.base)}")
    for bend in sketch.bends.sorted_by(bend => bend.above) {
      verb = if bend.builds_up { up } else { down }
      lines.push("{verb} {bend.percent}% above {dollars(bend.above)}")
    }

    lines.push("{down} 0% above {dollars(rates_end)}")
    lines.push("rounds {sketch.direction.words} to {dollars(sketch.step)}")
    if sketch.starts_at is some(cents) { lines.push("starts at {dollars(cents)}") }
    if sketch.stops_above is some(cents) { lines.push("stops above {dollars(cents)}") }
    if sketch.needs_previous and at > 0 { lines.push("only with R{at - 1}") }
    if not sketch.counts_earlier { continue }

    var counted = "counts earnings", taxes = List<Text>()
    for earlier in 0..at {
      if sketches[earlier].is_tax { taxes.push("R{earlier}") } else { counted.add(", R{earlier}") }
    }

    lines.push(counted)
    if not taxes.is_empty() { lines.push("deducts {taxes.join(", ")}") }
  }

  lines.join("\n")
}

// The percentage of one cent of counted income that's added to the amount.
fn model_rate(sketch: Sketch, cent: Int) -> Int {
  var rate = 0, since = 0
  for bend in sketch.bends {
    if not since <= bend.above < cent <= rates_end { continue }
    rate = if sketch.is_tax or bend.builds_up { bend.percent } else { -bend.percent }
    since = bend.above
  }

  rate
}

// The amount before rounding, in hundredths of a cent, at each counted income up to `rates_end`.
fn model_exact_amounts(sketch: Sketch) -> List<Int> {
  var exact = sketch.base * 100
  List.filled_by(rates_end + 1, cent => {
    exact += model_rate(sketch, cent)
    max(exact, 0)
  })
}

fn model_amount(sketch: Sketch, income: Int) -> Int {
  if income < (sketch.starts_at else income) or income > (sketch.stops_above else income) {
    return 0
  }

  mode: Round = match sketch.direction {
    :down => :floor
    :up => :ceiling
    :half_up => :half_up
    :half_even => :half_even
  }

  exact = model_exact_amounts(sketch)[income.clamp(0, rates_end)]
  (exact.mul_div(1, sketch.step * 100, mode) else panic("it's small")) * sketch.step
}

fn model_total(sketches: [Sketch], wage: Int) -> Int {
  var total = wage, previous = 1
  for sketch in sketches {
    income = if sketch.counts_earlier { total } else { wage }
    previous = if sketch.needs_previous and previous == 0 {
      0
    } else {
      model_amount(sketch, income)
    }

    total += if sketch.is_tax { -previous } else { previous }
  }

  total
}

// How a rule's rates are told, where its counted income goes from `start` to `end`.
fn model_rates(sketch: Sketch, start: Int, end: Int) -> Text {
  exact = model_exact_amounts(sketch)
  var words = List<Text>(), previous = 0, income = start
  while income != end {
    next = income + (end - income).sign()
    cent = max(income, next)
    income = next
    rate = model_rate(sketch, cent)
    if rate == 0 or rate == previous or (exact[cent - 1] == 0 and exact[cent] == 0) { continue }

    verb = if sketch.is_tax { "takes" } else if rate > 0 { "builds at" } else { "tapers at" }
    words.push(
      if rate.sign() == previous.sign() { "{rate.abs()}%" } else { "{verb} {rate.abs()}%" }
    )
    previous = rate
  }

  words.join(", then ")
}

fn model_counted(sketches: [Sketch], at: Size, wage: Int) -> Int {
  if sketches[at].counts_earlier { model_total(sketches[..at], wage) } else { wage }
}

fn render(edit session: ui.Session, edit app: App) -> Text {
  session.render((edit provider) => with ui.View = edit provider { view.show(edit app) }).text()
}

const keys: List<Text> = [
  "n", "p", "N", "P", "\r", "r", "+", "+++", "-", "0", "v", "c", "ww", "g1.5\r",
  "\x1b[C", "\x1b[D", "\x1b[5~", "\x1b[6~", "\x1b[H", "\x1b[F",
]

// At 80 by 24, the graph has this many columns, and the list of parts starts here.
const graph_columns = 41
const parts_column = 53

fn expect_marks(row: Str, totals: [Int], first: Int, last: Int) {
  cells = row.pad_end(200).char_list()
  for wage in max(first, 1)..=last {
    if totals[wage] >= totals[wage - 1] { continue }
    expect cells[chart.gutter + (wage - first) * graph_columns / (last - first + 1)] is '▼' | '▽'
      | '·'
  }
}

// The figures in the list of parts, of which the last is the total.
fn listed_amounts(rows: [Str]) -> List<Int> {
  rows.filter_map(row => {
    var panel = ""
    for char in row.pad_end(200).char_list()[parts_column..] { panel.push_char(char) }
    word = try panel.words().last()
    word.replace("$", "").replace(".", "").to_int()
  })
}

test "whatever keys are pressed, the screen agrees with the model" (
  sketches: Sketches,
  presses: [u8; 10],
) {
  graph = Graph.new(Curve.new(scheme_of(file_of(sketches)), 5_00))
  totals = List.filled_by(graph.curve.totals.size, wage => model_total(sketches, wage))
  expect graph.curve.totals == totals

  var app = App { viewer: Viewer.of(Household {}, graph) }, session = ui.Session.new((80, 24))
  for press in presses {
    session.send_keys(keys[press % keys.size])
    screen = render(edit session, edit app)
    (rows, state) = (screen.lines(), app.viewer)
    expect_marks(rows[1], totals, state.shown.first, state.shown.last)
    expect_marks(rows[14], totals, 0, totals.size - 1)

    amounts = listed_amounts(rows[2..15])
    expect amounts.size == sketches.size + 2 and amounts[0] == state.cursor
    expect amounts.last() == totals[state.cursor]
    expect amounts[..amounts.size - 1].sum() == totals[state.cursor]

    drop = state.selected else continue
    var recovery = drop.from + 1
    while model_total(sketches, recovery) < totals[drop.from] { recovery += 1 }
    expect screen.contains("{dollars(totals[drop.from] - totals[drop.to])} lost")
    expect screen.contains("Back to {dollars(totals[drop.from])} at {dollars(recovery)}:")
  }
}

// The reasons that give no rates, since something starts or stops.
const switches: List<Text> = ["starts ", "stops ", "is back ", "counts "]

test "every drop is explained with the model's rates" (sketches: Sketches) {
  rules = scheme_of(file_of(sketches))
  for drop in drops.find(Curve.new(rules, 5_00)) {
    for change in causes.changes(rules, drop.from, drop.to) {
      why = causes.reason(rules, drop, change.part)
      if change.part == 0 or switches.any(words => why.starts_with(words)) { continue }

      at = change.part - 1
      (start, end) = (model_counted(sketches, at, drop.from), model_counted(sketches, at, drop.to))
      told = why.cut_text(", rounded ").0.cut_text(", counting ").0
      expect told == model_rates(sketches[at], start, end)
    }
  }
}
