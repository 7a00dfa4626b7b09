// The boxes that open over the graph. Each returns true when it should close.
import extra/term_ui as ui
import extra/tui { Style }
import ./causes
import ./money { dollars, read_cents, signed_dollars }
import ./reasons
import ./story
import ./viewer { Viewer }
import ./widgets { bold, faint }
import ./window { Columns }
import ./working

const keys: List<(Text, Text)> = [
  ("← →", "Move the cursor. Page Up, Page Down, Home and End go further."),
  ("g", "Go to an exact wage."),
  ("+ -", "Zoom in or out. So do ↑ and ↓."),
  ("n p", "Go to the next or previous cliff or slope."),
  ("N P", "Go to the next or previous drop, even a dip."),
  ("Enter", "Zoom in on the selected drop."),
  ("r", "Go to its recovery point, ◆."),
  ("0 Esc", "Go back to the overview."),
  ("v", "Start the income axis at $0, or fit it to the totals."),
  ("c", "Compare other wages with the cursor's, ●."),
  ("m", "Show take-home by the month, or by the week again."),
  ("s", "List what more or fewer shifts would bring, from ●."),
  ("w", "Show the working in full."),
  ("▼ cliff", "A rule starts or stops, and the loss comes all at once."),
  (
    "▽ slope",
    "The rules take more than all of each extra dollar, or their rounding takes $5.00 or more.",
  ),
  ("· dip", "A loss under $5.00 that's no larger than the rules' rounding."),
  ("░ axis", "Worse off than before a cliff or slope, until its recovery."),
  ("Layers", "Pay after tax is at the bottom, and each benefit lies on it."),
  ("Strip", "Below the graph are all drops, with the part in view lit up."),
]

pub fn help() -> Bool {
  page("Keys and marks", '?', keys.size, at => ui.row(() => {
    (key, meaning) = keys[at]
    ui.label(key, style: bold, width: :fixed(9))
    ui.text(meaning, width: :fill)
  }))
}

// Everything that the main screen or the page of shifts may have to cut short.
pub fn full_working(state: Viewer) -> Bool {
  met = state.graph.on_the_way(state.baseline, state.cursor)
  page("The working", 'w', met.size + 2, at => ui.column(() => {
    if at == 0 {
      week_at_cursor(state)
    } else if met.get(at - 1) is some(drop) {
      ui.text(story.headline_and_cause(state, drop))
    } else {
      selected_drop(state)
    }
  }))
}

// Its parts, and how they differ from the baseline's.
fn week_at_cursor(state: Viewer) {
  rules = state.graph.curve.scheme
  income = rules.income_at(state.cursor)
  unused = working.unused_facts(rules, state.home)
  if not unused.is_empty() { ui.text("Not used by any rule: {unused.join(", ")}.") }
  ui.text("A week at {dollars(state.cursor)}", style: bold)
  for part, cents in income.parts {
    figure(dollars(cents), "{rules.name_of(part)}: {working.explain(rules, income.parts, part)}")
  }

  figure(dollars(income.total), "Take-home")
  ui.text(story.comparison(state))
  for change in causes.changes(rules, state.baseline, state.cursor) {
    figure(signed_dollars(change.cents), rules.name_of(change.part))
  }
}

fn selected_drop(state: Viewer) {
  rules = state.graph.curve.scheme
  drop = state.selected else return
  ui.separator()
  ui.text(story.headline(state, drop), style: bold)
  for change in causes.changes(rules, drop.from, drop.to) {
    why = reasons.reason(rules, drop, change.part)
    figure(signed_dollars(change.cents), "{rules.name_of(change.part)} {why}")
  }

  ui.text(story.recovery(state, drop))
}

fn figure(amount: Str, meaning: Str) {
  ui.row(gap: 1, () => {
    ui.label(amount, align: :right, width: :fixed(max(amount.size, 11)))
    ui.text(meaning, width: :fill)
  })
}

// A dialog to read, which the key that opened it closes again. Only the items in sight are
// drawn, since an account can have thousands of cliffs.
fn page(title: Str, key: Char, count: Size, item: fn(Size)) -> Bool {
  var is_done = false
  ui.dialog(title, title, width: :percent(100), height: :percent(100), () => {
    ui.scroll_list("contents", count, item)
    ui.label("↑↓ scroll  Esc close", style: faint)
    if ui.is_pressed(:escape) or ui.is_pressed(:char(key)) or ui.is_pressed(:char('q')) {
      is_done = true
    }
  })

  is_done
}

pub data Entry { typed: Text = "", was_refused: Bool = false }

pub fn go_to_wage(edit entry: Entry, edit state: Viewer, columns: Columns) -> Bool {
  var is_done = false

  // A narrower box would cover part of an amount behind it.
  ui.dialog("wage", "Go to weekly earnings of", width: :percent(100), () => {
    if ui.text_input("amount", edit entry.typed) {
      if read_cents(entry.typed.trim()) is some(wage) and wage <= state.last_wage() {
        state.go_to(wage, columns)
        is_done = true
      } else {
        entry.was_refused = true
      }
    }

    hint = "Type an amount from 0 to {state.last_wage() / 100}, such as 512.50."
    ui.label(hint, style: if entry.was_refused { Style { color: :red, bold: true } } else { faint })
    if ui.is_pressed(:escape) { is_done = true }
  })

  is_done
}
