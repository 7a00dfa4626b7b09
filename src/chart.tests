import ./household { Household }
import ./model { money_text }
import ./samples { graph_of, okafor_details }
import ./screens { Screen, income_labels }
import ./sittings { Sitting, example, opened, screen_of, smallest, wide }

fn viewing(rules: Str) -> Viewer { Viewer.of(Household {}, graph_of(rules, 99_99)) }

fn drawn(state: Viewer, size: (Int, Int) = (30 + margin, 10)) -> Text {
  var frame = Frame.new(size)
  _ = draw(edit frame, state, :patterns)
  frame.text()
}

const grant = "benefit Grant\npays 40\nstops above 30"

test "a cliff is drawn with its mark, its loss and its recovery" {
  expect drawn(viewing(grant)).lines() == [
    "    drops       ▼",
    "         ││                  █",
    "      $72││              █████",
    "         ││   ##░░░░░░████████",
    "      $36│######░░████████████",
    "         │#####███████████████",
    "       $0│#███████████████████",
    "         └▲─────░░░░┬░░░◆─────",
    " earnings $0        $50",
    "all drops       ▼",
  ]
}

test "a loss is marked on the axis, in a pattern, for as long as it isn't recovered" {
  // The fee makes dips, which aren't marked.
  state = viewing("benefit Grant\npays 12\nstops above 30\ntax Fee\ntakes 5%\nrounds up to 1")
  var frame = Frame.new((30 + margin, 10))
  _ = draw(edit frame, state, each(Look.all))
  expect frame.text().lines()[7] == "         └▲─────░░◆─┬─────────"
}

test "the axis is shaded in the red of a cliff's mark" {
  var frame = Frame.new((30 + margin, 10))
  _ = draw(edit frame, viewing(grant), each(Look.all))
  rows = frame.runs()
  cliff = rows[0].first_where(run => run.text.contains("▼")) else panic("there's a cliff")
  shaded = rows[7].filter(run => run.text.contains("░"))
  expect cliff.style.color == :red and not shaded.is_empty()

  // The mark is also lit up, as the selected drop.
  expect shaded.all(run => run.style == Style { ..cliff.style, reverse: false })
}

test "a drop that's out of sight is still marked in the whole range" {
  var state = viewing(grant)
  state.go_to(90_00, 20)
  for _ in 0..4 { state.zoom_in() }
  picture = drawn(state)
  rows = picture.lines()
  expect not rows[0].contains("▼") and rows[9] == "all drops       ▼"
}

test "it can be drawn at any size, and with totals below zero" {
  state = viewing(each(grant, "tax Fee\ncharges 500"))
  (columns, rows) = (each(0, 10, 11, 12, 13, 14, 300), each(0, 5, 6, 90))
  expect drawn(state, (columns, rows)).contains("└") == (columns > gutter + margin and rows >= 6)
}

// The columns of the graph that are lit up in one row.
fn lit(state: Viewer, row: Size) -> List<Int> {
  var frame = Frame.new((30 + margin, 10)), found = List<Int>(), column = -gutter
  _ = draw(edit frame, state, :patterns)
  for run in frame.runs()[row] {
    for _ in run.text.chars {
      if run.style.reverse { found.push(column) }
      column += 1
    }
  }

  found
}

test "the selected drop is lit up, and so is the part of the range that's in view" {
  var state = viewing("{grant}\nbenefit Bonus\npays 5\nstops above 80")
  expect lit(state, 0) == [6]
  state.go_to(80_01, 20)
  expect lit(state, 0) == [16]
  for _ in 0..3 { state.zoom_in() }
  expect lit(state, 9) == [14, 15, 16, 17]
}

type Zoom = Int where 0 <= it <= 7
type Rows = Int where 2 <= it <= 40

test "each income label is whole, and is only left out from $100,000" (zoom: Zoom, rows: Rows) {
  // The totals pass a power of ten at the cursor, which is where labels grow.
  for power in 3..=10 {
    level = Int(10).pow(power) / 100
    for rules in ["benefit A\npays {level - 1}", "tax A\ncharges {level + 1}"] {
      var state = Viewer.of(Household { earnings: 1_00 }, graph_of(rules, 10_00))
      for _ in 0..zoom { state.zoom_in() }

      labels = Map.of_pairs(income_labels(drawn(state, (30, rows + 4))))
      for row in 0..rows by 2 {
        cents = income_scale(state, rows).floor_of(row)
        if labels.get(rows - row) is some(label) {
          expect label == money_text(cents).trim_suffix(".00")
        } else {
          expect cents.abs() >= 100_000_00
        }
      }
    }
  }
}

test "long labels move the whole graph over" {
  var state = viewing("{grant}\nbenefit Fortune\npays 1000000")
  state.toggle_close_up()
  expect drawn(state).lines() == [
    "     drops       ▼",
    "          ││                ***",
    "$1,000,060││    *░░░░░░░*******",
    "          ││*****░░░***********",
    "$1,000,020│********************",
    "          │********************",
    "  $999,980│********************",
    "          └▲─────░░░░┬░░░◆─────",
    "  earnings $0        $50",
    "all drops        ▼",
  ]

  expect lit(state, 0) == [7]
}

const generous = "benefit Basic\npays 900\nbenefit Grant\npays 50\nstops above 420"

test "v fits the income axis to the totals, or starts it at $0" {
  bottoms = ["", "v", "\r", "\rv"].map(keys => {
    screen = Screen.new(screen_of(opened(okafor_details, generous), keys), 80)
    screen.income_below(screen.axis - 1)
  })

  expect bottoms.map(bottom => bottom > 0) == [false, true, true, false]
}

test "while the income axis starts above $0, it says that v shows every layer" {
  var sitting = Sitting.new(example(), each(wide, smallest))

  // The p only gives a notice.
  for (keys, is_said) in [("", false), ("n\r", true), ("p", true), ("v", false)] {
    screen = sitting.press(keys)
    expect screen.contains(" v shows every layer ") == is_said
    expect screen.words().has("v") == is_said
  }
}

test "close-up income labels are whole above $10,000" {
  app = opened("earnings = 100", "benefit Grant; pays 50; stops above 12000")
  labels = income_labels(screen_of(app, "g12100\r{"+".repeat(20)}")).map(((_, label)) => label)
  expect labels == ["$12,100.12", "$12,100.04", "$12,099.96", "$12,099.88", "$12,099.80"]
}

test "the example's earnings axis is marked from each cliff or slope to its recovery" {
  screen = Screen.new(screen_of(example(), "", wide), 120)
  axis = screen.graph_row(screen.axis)
  for column, char in axis {
    wage = ((column + 1) * 1200_01 - 1) / axis.size
    is_worse_off = 420_00 < wage < 545_18 or 605_35 < wage < 874_15 or 900_00 < wage < 1049_49
    if char is not '▲' | '◆' | '┬' {
      expect char == if is_worse_off { '░' } else { '─' }
    }
  }

  expect axis.has('▲') and axis.has('◆')
  expect screen.wage_labels().all(((column, _)) => axis[column] is '┬' | '▲')
}
