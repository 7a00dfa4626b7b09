// Turns an income into a column of cells, with a layer for each part. Pay after tax is at the
// bottom and each benefit lies on it, so the top of the stack is the total.
import extra/tui { Color, Style }
import ./rule { Rule, earnings_part }
import ./scheme { Income, Scheme }
import ./window { round_step }

// Patterns are for a terminal with too few colors to tell the layers apart.
pub type Look = colors | patterns

pub data Cell { glyph: Text, style: Style = Style {} }

pub data Ink { color: Color, pattern: Char }

// For the gap between the total and the best that lower earnings gave.
pub const loss_ink = Ink { color: :numbered(88), pattern: '░' }

const pay_ink = Ink { color: :numbered(60), pattern: '█' }

const benefit_inks = [
  Ink { color: :numbered(214), pattern: '#' },
  Ink { color: :numbered(170), pattern: '*' },
  Ink { color: :numbered(74), pattern: '=' },
  Ink { color: :numbered(185), pattern: '+' },
  Ink { color: :numbered(36), pattern: '▒' },
  Ink { color: :numbered(141), pattern: 'o' },
  Ink { color: :numbered(112), pattern: '%' },
  Ink { color: :numbered(217), pattern: '~' },
]

const eighths = [' ', '▁', '▂', '▃', '▄', '▅', '▆', '▇', '█']

// A tax has no layer of its own.
pub fn ink_of(rules: Scheme, part: Size) -> Ink? {
  if part == earnings_part { return pay_ink }
  if rules.is_tax(part) { return none }
  benefit_inks[rules.rules[..part - 1].count(other => other.kind is :benefit) % benefit_inks.size]
}

pub fn Ink.solid(self, look: Look) -> Cell {
  Cell { glyph: if look is :colors { "█" } else { "{@pattern}" }, style: Style { color: @color } }
}

// The income axis. Rows count from the bottom, and each is `step` cents tall.
pub data Scale { bottom: Int, step: Int }

// A scale of round numbers that takes in `low` and `high`.
pub fn Scale.covering(low: Int, high: Int, rows: Int) -> Scale {
  require rows >= 2
  claim result.bottom <= low and high <= result.bottom + rows * result.step

  var least = max((high - low).ceil_div(rows), 1)
  loop {
    step = least.round_up(round_step(least / 4))
    bottom = low.floor_div(step) * step
    if bottom + step * rows >= high { return Scale { bottom, step } }
    least = step + 1
  }
}

pub fn Scale.floor_of(self, row: Int) -> Int { @bottom + row * @step }

pub data Layer { top: Int, ink: Ink }

pub fn layers(rules: Scheme, income: Income) -> List<Layer> {
  require income.parts.size == rules.rules.size + 1
  claim result.size >= 1 and result[result.size - 1].top == income.total
  claim result[0].top == income.parts[earnings_part] + taxes_in(rules.rules, income.parts)

  var top = income.parts[earnings_part]
  for part, cents in income.parts {
    invariant top == income.parts[earnings_part] + taxes_in(rules.rules, income.parts[..part])

    if rules.is_tax(part) { top += cents }
  }

  var found: List<Layer> = [Layer { top, ink: pay_ink }]
  for part in 1..income.parts.size {
    invariant found.size >= 1 and found[found.size - 1].top == top
    invariant top + taxes_in(rules.rules, income.parts[..part])
      == income.parts[..part].sum() + taxes_in(rules.rules, income.parts)

    ink = ink_of(rules, part) else continue
    top += income.parts[part]
    found.push(Layer { top, ink })
  }

  found
}

spec fn taxes_in(rules: [Rule], parts: [Int]) -> Int {
  last = parts.last() else return 0
  is_tax = rules.get(parts.size - 2) is some(rule) and rule.kind is :tax
  taxes_in(rules, parts[..parts.size - 1]) + if is_tax { last } else { 0 }
}

// The cell in one row of a stack, or none above it. `best` is the highest total so far.
//
// A cell can show two colors, split at any eighth of its height. The stack's top gets that split
// wherever it falls, so a thin layer may be hidden but the total's height is right.
pub fn cell(stack: [Layer], best: Int, scale: Scale, row: Int, look: Look) -> Cell? {
  var inks = List<Ink>(), lost = 0
  for eighth in 0..8 {
    middle = 16 * scale.floor_of(row) + (2 * eighth + 1) * scale.step
    if stack.first_where(layer => 16 * layer.top > middle) is some(layer) {
      inks.push(layer.ink)
    } else if 16 * best > middle {
      lost += 1
    }
  }

  commonest: Ink? = inks.max_by(ink => inks.count(other => other == ink))
  if look is :patterns {
    if inks.size >= 4 { return (try commonest).solid(look) }
    return if inks.size + lost >= 4 { loss_ink.solid(look) } else { none }
  }

  main = commonest else return if lost > 0 { split(lost, loss_ink.color, :usual) } else { none }
  if inks.size == 8 { return full_cell(inks, main) }
  is_rest_lost = lost > 0 and inks.size + lost >= 7
  split(inks.size, main.color, if is_rest_lost { loss_ink.color } else { :usual })
}

// A layer in the middle of a cell has to borrow from a neighbor, so it's only shown if it's thick.
fn full_cell(inks: [Ink], main: Ink) -> Cell {
  (bottom, top) = (inks[0], inks[7])
  (below, above) = (inks.count(ink => ink == bottom), inks.count(ink => ink == top))
  if bottom == top { return split(8, bottom.color, top.color) }
  if inks.count(ink => ink == main) < 4 or main == bottom or main == top {
    return split((below + 8 - above) / 2, bottom.color, top.color)
  }

  if below > above {
    split(below, bottom.color, main.color)
  } else {
    split(8 - above, main.color, top.color)
  }
}

fn split(height: Size, below: Color, above: Color) -> Cell {
  Cell { glyph: "{eighths[height]}", style: Style { color: below, background: above } }
}
