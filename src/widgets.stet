// The styles and small pieces that the screens share.
import extra/term_ui as ui
import extra/tui { Style }
import ./stack { Cell }

pub const bold = Style { bold: true }
pub const faint = Style { dim: true }

pub fn one_cell(cell: Cell) { ui.label(cell.glyph, style: cell.style, width: :fixed(1)) }

// The columns that `after_mark` takes before its words: the mark, and a gap.
pub const mark_width = 2

pub fn after_mark(mark: Cell, draw_words: fn()) {
  ui.row(gap: mark_width - 1, () => {
    one_cell(mark)
    draw_words()
  })
}
