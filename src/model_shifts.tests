// Compares the page of shifts with the plain model, for generated rules, pay and windows.
import ./household { Household }
import ./model { Amount, Model, Sketches, money_text, name_of }
import ./samples { graph_of, okafors }
import ./screens { Screen, ShiftScreen }
import ./sittings { Height, Sitting, Width, down, up }
import ./view { App }
import ./viewer { Viewer }
import ./world { Line, World, all_lines, names_for, signed }

// The model's range is about $5, so at these rates 40 hours may or may not pass its end.
type HourlyPay = Int where 1 <= it <= 30
type Hundredths = Int where 25 <= it <= 24_00
type Presses = Int where 0 <= it <= 12

// The lines may gather changes and count drops, unless `is_whole`.
fn expect_account(lines: [Text], world: World, from: Int, to: Int, is_whole: Bool) {
  changes = world.plain.changes_between(from, to)
  listed = lines.find_where(line => not line.cut(' ').0.has('$')) else lines.size
  expect listed == changes.size or (0 < listed < changes.size and not is_whole)
  for at, line in lines[..listed] {
    rest = changes[at..]
    expect line
      == if at == listed - 1 and rest.size > 1 {
        "{signed(rest.sum(((_, cents)) => cents))} {rest.size} others"
      } else {
        "{signed(changes[at].1)} {name_of(changes[at].0)}"
      }
  }

  var words = lines[listed..].join(" "), left = world.on_the_way(from, to).size
  for drop in world.on_the_way(from, to) {
    told = world.headlines_with_cause(drop).map(line => "{names_for(drop.kind).0} {line}")
    found = told.first_where(line => words.starts_with(line)) else break
    words = "{words[found.size..].trim_start()}"
    left -= 1
  }

  expect left == 0 or not is_whole
  expect words == if left == 0 { "" } else { "{left.with_noun("drop", "drops")} not shown here" }
}

fn expect_page(page: ShiftScreen, world: World, all: [Line], count: Int, is_whole: Bool) {
  baseline = all[all.size / 2].wage
  lines = all.filter(line => 0 <= line.wage < world.totals.size)
  at = count - lines[0].count
  expect page.summary == world.shift_summary(lines, baseline)

  first = at - (page.rows.find(page.selected) else panic("it's one of them"))
  expect page.rows == List.filled_by(
    page.rows.size,
    row => world.shift_row(lines, first + row, baseline, page.titles),
  )
  expect page.rows.size == lines.size or not is_whole

  beyond = "More shifts would pass {money_text(world.totals.size - 1)}, where the graph ends."
  expect page.below.has(beyond) == all.any(line => line.wage >= world.totals.size)

  account = page.below.filter(line => line != beyond and not line.contains(" changes "))
  expect_account(account, world, baseline, lines[at].wage, is_whole)
}

data Visit { size: (Width, Height), downs: Presses, ups: Presses }

test "the page of shifts, and where Enter leads, agree with the model" (
  sketches: Sketches,
  baseline: Amount,
  hourly_pay: HourlyPay,
  shift_hours: Hundredths,
  visit: Visit,
) {
  world = World.new(Model.new(sketches), 5_00, hourly_pay)
  graph = graph_of(world.plain.file(), 5_00)
  home = Household { ..okafors(), earnings: 0, hourly_pay, shift_hours }
  var sitting = Sitting.new(App { viewer: Viewer.of(home, graph) }, visit.size)
  _ = sitting.press("g{money_text(baseline)}\rc\x1b[H")
  was = sitting.app.viewer

  all = all_lines(baseline, shift_hours, hourly_pay)
  lines = all.filter(line => 0 <= line.wage < world.totals.size)
  lowered = min(1 + visit.downs, lines[lines.size - 1].count)
  chosen = lines[max(lowered - visit.ups - lines[0].count, 0)]
  text = sitting.press("s{down.repeat(visit.downs)}{up.repeat(visit.ups)}")
  expect_page(ShiftScreen.new(text), world, all, chosen.count, is_whole: false)

  met = world.on_the_way(baseline, chosen.wage)
  var tall = Sitting.new(sitting.app, (120, 2 * (lines.size + met.size) + 30))
  expect_page(ShiftScreen.new(tall.press("")), world, all, chosen.count, is_whole: true)

  columns = Screen.new(sitting.press("\r"), visit.size.0).columns
  now = sitting.app.viewer
  worst = met.sorted_by(drop => (-world.loss(drop), drop.from)).first()
  expect now.cursor == chosen.wage and now.baseline == baseline
  expect now.selected == (worst else world.met(was.selected, now.cursor, now.shown, columns))
}
