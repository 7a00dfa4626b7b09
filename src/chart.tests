import ./curve { Curve }
import ./graph { Graph }
import ./household { Household }
import ./samples { scheme_of }

fn viewing(rules: Str) -> Viewer {
  Viewer.of(Household {}, Graph.new(Curve.new(scheme_of(rules), 99_99)))
}

fn drawn(state: Viewer, size: (Int, Int) = (30, 10)) -> Text {
  var frame = Frame.new(size)
  draw(edit frame, state, :patterns)
  frame.text()
}

const grant = "benefit Grant\npays 40\nstops above 30"

test "a cliff is drawn with its mark, its loss and its recovery" {
  expect drawn(viewing(grant)).lines() == [
    "    drops       ▼",
    "         ││                  █",
    "      $72││              █████",
    "         ││   ##░░░░░░████████",
    "      $36│######░░████████████",
    "         │#####███████████████",
    "       $0│#███████████████████",
    "         └▲─────────┬───◆─────",
    " earnings $0        $50",
    "all drops       ▼",
  ]
}

test "a drop that's out of sight is still marked in the whole range" {
  var state = viewing(grant)
  state.go_to(90_00, 20)
  for _ in 0..4 { state.zoom_in() }
  picture = drawn(state)
  rows = picture.lines()
  expect not rows[0].contains("▼") and rows[9] == "all drops       ▼"
}

test "it can be drawn at any size, and with totals below zero" {
  state = viewing(each(grant, "tax Fee\ncharges 500"))
  (columns, rows) = (each(0, 10, 11, 12, 300), each(0, 5, 6, 90))
  expect drawn(state, (columns, rows)).contains("└") == (columns > gutter and rows >= 6)
}
