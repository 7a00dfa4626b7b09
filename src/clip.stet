// Cuts a line that's too long, but never inside an amount, since "$420…" reads as another one.
import extra/term_ui as ui
import extra/tui { Style }

const in_numbers = ascii_set("+-$0123456789,.%")
const punctuation = ascii_set("+-,.")

// The text in at most `columns` columns. If it's cut, it ends in an ellipsis.
fn shortened(text: Str, columns: Size) -> Text {
  cut = tui.truncate(text, columns)
  if cut == text { return cut }

  kept = cut.strip_suffix("…") else return cut
  rest_of_number = text[kept.size..text.skip(kept.size, in_numbers)]
  if rest_of_number.trim_end_chars(punctuation).is_empty() { return cut }
  "{kept.trim_end_chars(in_numbers)}…"
}

// One row of text, which fills the width that's left.
pub fn label(text: Str, style: Style = Style {}) {
  ui.canvas(
    height: :fixed(1),
    (edit frame) => frame.put(0, 0, shortened(text, frame.columns), style),
  )
}
