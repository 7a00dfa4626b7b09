import ./samples { riverton, visitor_details }
import ./sittings { medium, opened, parts_after }

const scale = Scale { bottom: 0, step: 80 }
const two_layers = [Layer { top: 100, ink: pay_ink }, Layer { top: 210, ink: benefit_inks[0] }]

fn glyphs(best: Int, look: Look) -> Text {
  [0, 1, 2, 3, 4].map(row => cell(two_layers, best, scale, row, look)?.glyph else " ").join("")
}

test "layers meet, and the stack ends, at the nearest eighth of a cell" {
  expect glyphs(210, :colors) == "█▂▅  "
  expect cell(two_layers, 210, scale, 1, :colors)?.style
    == Style { color: pay_ink.color, background: benefit_inks[0].color }
}

test "a loss is shaded up to the best total so far" {
  expect glyphs(300, :colors) == "█▂▅▆ " and glyphs(300, :patterns) == "█##░ "
  expect cell(two_layers, 300, scale, 2, :colors)?.style.background == loss_ink.color
}

test "the layers start at pay after tax, and end at the total" {
  expect layers(riverton(), riverton().income_at(400_00)).map(layer => layer.top)
    == [355_00, 435_00, 449_00, 563_00, 660_00, 828_50]
}

test "each layer is drawn in the ink that the list gives its part, and no two are alike" {
  inks = layers(riverton(), riverton().income_at(400_00)).map(layer => layer.ink)
  expect inks == [0, 3, 4, 5, 6, 7].filter_map(part => ink_of(riverton(), part))
  expect inks.all(
    ink => inks.count(other => other.pattern == ink.pattern or other.color == ink.color) == 1
  )
}

test "the benefits' colors repeat from the ninth, and a tax doesn't use one up" {
  benefits = List.filled_by(9, at => "benefit B{at + 1}; pays {10 * (at + 1)}")
  app = opened(visitor_details, "tax Fee; charges 1; {benefits.join(";")}")
  expect parts_after(app, "", medium).last() == "Take-home $729.00"

  colors = List.filled_by(9, at => {
    (ink_of(app.viewer.graph.curve.scheme, at + 2) else panic("it's a benefit")).color
  })

  expect colors[8] == colors[0]
  expect colors[1..].all(color => colors[1..].count(other => other == color) == 1)
}

test "a scale takes in its range" (low: i32, height: u32, extra_rows: u8) {
  (high, rows) = (Int(low) + Int(height), Int(extra_rows) + 2)
  fitted = Scale.covering(low, high, rows)
  expect fitted.floor_of(0) <= low and fitted.floor_of(rows) >= high
}

test "a layer in the middle of a cell is shown only if it's thick" {
  [pay, middle, top] = [pay_ink, benefit_inks[0], benefit_inks[1]]
  expect full_cell([pay, pay, middle, middle, middle, top, top, top], middle)
    == split(3, pay.color, top.color)
  expect full_cell([pay, pay, middle, middle, middle, middle, middle, top], middle)
    == split(2, pay.color, middle.color)
}

test "the shading doesn't stick out above the best total" {
  expect cell(two_layers, 220, scale, 2, :colors)?.style.background == :usual
}
