// Presses generated keys, and compares what the screen then shows with the plain model.
import extra/term_ui as ui
import ./chart
import ./curve { Curve }
import ./graph { Graph }
import ./household { Household }
import ./model { Model, Sketches }
import ./money { dollars }
import ./samples { scheme_of }
import ./view { App }
import ./viewer { Viewer }

fn render(edit session: ui.Session, edit app: App) -> Text {
  session.render((edit provider) => with ui.View = edit provider { view.show(edit app) }).text()
}

const keys: List<Text> = [
  "n", "p", "N", "P", "\r", "r", "+", "+++", "-", "0", "v", "c", "ww", "g1.5\r",
  "\x1b[C", "\x1b[D", "\x1b[5~", "\x1b[6~", "\x1b[H", "\x1b[F",
]

// At 80 by 24, the graph has this many columns, and the list of parts starts here.
const graph_columns = 41
const parts_column = 53

fn expect_marks(row: Str, totals: [Int], first: Int, last: Int) {
  cells = row.pad_end(200).char_list()
  for wage in max(first, 1)..=last {
    if totals[wage] >= totals[wage - 1] { continue }
    expect cells[chart.gutter + (wage - first) * graph_columns / (last - first + 1)] is '▼' | '▽'
      | '·'
  }
}

// The figures in the list of parts, of which the last is the total.
fn listed_amounts(rows: [Str]) -> List<Int> {
  rows.filter_map(row => {
    var panel = ""
    for char in row.pad_end(200).char_list()[parts_column..] { panel.push_char(char) }
    word = try panel.words().last()
    word.replace("$", "").replace(".", "").to_int()
  })
}

test "whatever keys are pressed, the screen agrees with the model" (
  sketches: Sketches,
  presses: [u8; 10],
) {
  plain = Model.new(sketches)
  graph = Graph.new(Curve.new(scheme_of(plain.file()), 5_00))
  totals = plain.totals(5_00)
  expect graph.curve.totals == totals

  var app = App { viewer: Viewer.of(Household {}, graph) }, session = ui.Session.new((80, 24))
  for press in presses {
    session.send_keys(keys[press % keys.size])
    screen = render(edit session, edit app)
    (rows, state) = (screen.lines(), app.viewer)
    expect_marks(rows[1], totals, state.shown.first, state.shown.last)
    expect_marks(rows[14], totals, 0, totals.size - 1)

    amounts = listed_amounts(rows[2..15])
    expect amounts.size == sketches.size + 2 and amounts[0] == state.cursor
    expect amounts.last() == totals[state.cursor]
    expect amounts[..amounts.size - 1].sum() == totals[state.cursor]

    drop = state.selected else continue
    var recovery = drop.from + 1
    while plain.total(recovery) < totals[drop.from] { recovery += 1 }
    expect screen.contains("{dollars(totals[drop.from] - totals[drop.to])} lost")
    expect screen.contains("Back to {dollars(totals[drop.from])} at {dollars(recovery)}:")
  }
}
