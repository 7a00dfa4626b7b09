// Presses generated keys, and compares what the screen then shows with the plain model.
import ./drops { Drop, Kind }
import ./household { Household }
import ./model {
  Amount, Bend, Model, Sketch, Sketches, money_text, monthly, monthly_parts, name_of,
}
import ./samples { graph_of, okafors, scheme_of }
import ./screens { Fill, Screen, cut_to, dialog_lines }
import ./sittings { Height, Sitting, Width, screen_of }
import ./story
import ./view { App }
import ./viewer { Viewer }
import ./window { Window }

type HourlyPay = Int where 1 <= it <= 20_00

// What the model says there is to see.
pub data World { plain: Model, totals: List<Int>, drops: List<Drop>, hourly_pay: Int? }

pub fn World.new(take plain: Model, range: Int, hourly_pay: Int?) -> World {
  totals = plain.totals(range)
  found = plain.drops(totals)
  World { plain, totals, drops: found, hourly_pay }
}

pub fn World.loss(self, drop: Drop) -> Int { @totals[drop.from] - @totals[drop.to] }

fn World.recovery(self, drop: Drop) -> Int {
  var wage = drop.from + 1
  while @totals[wage] < @totals[drop.from] { wage += 1 }
  wage
}

fn World.hours(self, pay: Int) -> Text {
  rate = @hourly_pay else return ""
  var tenths = 10 * pay / rate
  while tenths * rate < 10 * pay { tenths += 1 }
  " ({tenths / 10}.{tenths % 10} h)"
}

pub fn signed(cents: Int) -> Text {
  if cents > 0 { "+{money_text(cents)}" } else { money_text(cents) }
}

fn World.comparison(
  self,
  baseline: Int,
  cursor: Int,
  is_monthly: Bool = false,
  room: Int = Int.max_value(),
) -> Text {
  if cursor == baseline {
    return "Earning {money_text(cursor)} now. Move the cursor to compare."
  }

  (had, has) = (@totals[baseline], @totals[cursor])
  gap = money_text((if is_monthly { monthly(has) - monthly(had) } else { has - had }).abs())
  ending = if is_monthly { "off a month" } else { "off" }
  verdict = if has > had {
    "{gap} better {ending}"
  } else if has < had {
    "{gap} WORSE {ending}"
  } else {
    "no better off"
  }

  pay = cursor - baseline
  var line = "From {money_text(baseline)}, {signed(pay)} of pay{@hours(pay.abs())}: {verdict}"
  extras: List<Text> = [" of pay", @hours(pay.abs()), ", {signed(pay)}"]
  for extra in extras {
    if line.size > room and extra != "" { line = line.replace(extra, "") }
  }

  line
}

pub table names_for(kind: Kind) -> (Char, Str) {
  :cliff => ('▼', "Cliff")
  :slope => ('▽', "Slope")
  :dip   => ('·', "Dip")
}

fn World.headline(self, drop: Drop) -> Text {
  (from, to) = (money_text(drop.from), money_text(drop.to))
  place = if drop.to - drop.from == 1 { "at {to}" } else { "from {from} to {to}" }
  "{names_for(drop.kind).1}: {money_text(@loss(drop))} lost {place}"
}

// There's only more than one right answer if the rule starts or stops more than once.
pub fn World.headlines_with_cause(self, drop: Drop) -> List<Text> {
  cause = @plain.main_cause(drop)
  @plain.reasons(drop, cause).map(why => "{@headline(drop)}. {name_of(cause)} {why}.")
}

// The cliffs and slopes that have one of the cents between two wages.
pub fn World.on_the_way(self, one: Int, other: Int) -> List<Drop> {
  @drops.filter(drop => {
    drop.kind != :dip and any cent in drop.from + 1..drop.to + 1 { (cent > one) != (cent > other) }
  })
}

fn World.way_back(self, drop: Drop, room: Int = Int.max_value()) -> Text {
  (wage, figure) = (@recovery(drop), @totals[drop.from])
  restored = "to {money_text(figure)} at {money_text(wage)}"
  cost = "{money_text(wage - drop.from)} more pay than at {money_text(drop.from)}"
    + "{@hours(wage - drop.from)}."

  for later in wage + 1..@totals.size {
    if @totals[later] >= figure or @on_the_way(later - 1, later).is_empty() { continue }
    line = "Back {restored}, until {money_text(later - 1)}: {cost}"
    return if line.size <= room { line } else { line.replace("to {money_text(figure)} ", "") }
  }

  "Back {restored}: {cost}"
}

fn column_of(wage: Int, shown: Window, columns: Int) -> Int {
  (wage - shown.first) * columns / (shown.last - shown.first + 1)
}

// The highest wage that isn't in a later column.
fn wage_in(column: Int, shown: Window, columns: Int) -> Int {
  shown.first + ((column + 1) * (shown.last - shown.first + 1) - 1) / columns
}

fn World.marks(self, shown: Window, columns: Int) -> List<Char> {
  var row = List.filled(columns, ' ')
  for kind in [Kind.dip, :slope, :cliff] {
    for drop in @drops {
      (low, high) = (max(drop.from + 1, shown.first), min(drop.to, shown.last))
      if drop.kind != kind or low > high { continue }
      for column in column_of(low, shown, columns)..=column_of(high, shown, columns) {
        row[column] = names_for(kind).0
      }
    }
  }

  row
}

fn expect_graph(screen: Screen, world: World, state: Viewer) {
  (shown, columns) = (state.shown, screen.columns)
  whole = Window { first: 0, last: world.totals.size - 1 }
  expect screen.graph_row(1) == world.marks(shown, columns)
  expect screen.graph_row(screen.axis + 2) == world.marks(whole, columns)
  for (column, wage) in screen.wage_labels() { expect column == column_of(wage, shown, columns) }

  var axis = List.filled(columns, '─')
  for drop in world.drops.filter(drop => drop.kind != :dip) {
    end = world.recovery(drop)
    for column in 0..columns {
      if drop.from < wage_in(column, shown, columns) < end { axis[column] = '░' }
    }
  }

  for (column, _) in screen.wage_labels() { axis[column] = '┬' }
  var pins = [(state.baseline, '●'), (state.cursor, '▲')].map(pin => (Int(pin.0), pin.1))
  if state.selected is some(drop) { pins.push((world.recovery(drop), '◆')) }
  for (wage, pin) in pins {
    if shown.first <= wage <= shown.last { axis[column_of(wage, shown, columns)] = pin }
  }

  expect screen.graph_row(screen.axis) == axis
}

// Each stack is as high as the total at its column's highest wage, to the nearest row. The loss is
// shaded above it, up to the best total at any lower wage.
fn expect_stacks(screen: Screen, world: World, shown: Window) {
  is_hinted = any y in 1..screen.axis + 3 { screen.row(y).contains(" v shows every layer ") }
  expect is_hinted == (screen.income_below(screen.axis - 1) > 0)

  row_height = screen.income_below(2) - screen.income_below(3)
  var wage: Int = shown.first, best = world.totals[..wage + 1].max() else panic("it has $0")
  for column in 0..screen.columns {
    while wage < shown.last and column_of(wage + 1, shown, screen.columns) <= column {
      wage += 1
      best = max(best, world.totals[wage])
    }

    total = world.totals[wage]
    expect screen.income_below(screen.axis - 1) <= total <= screen.income_below(1)
    for y in 2..screen.axis {
      // A row is filled once the income passes the middle of its fourth eighth.
      mark = 16 * screen.income_below(y) + 7 * row_height
      expected: Fill = if 16 * total > mark {
        :income
      } else if 16 * best > mark {
        :loss
      } else {
        :empty
      }

      expect screen.fill(column, y) == expected
    }
  }
}

fn expect_parts(screen: Screen, world: World, cursor: Int, is_monthly: Bool) {
  var heading = "A week at {money_text(cursor)}"
  var parts = world.plain.parts(cursor), total = world.totals[cursor]
  if is_monthly {
    heading = "A month at {money_text(cursor)}/wk"
    (parts, total) = (monthly_parts(parts), monthly(total))
  }

  var rows: List<Text> = [heading]
  for part, cents in parts { rows.push("{name_of(part)} {money_text(cents)}") }
  expect screen.parts() == rows + ["Take-home {money_text(total)}"]
}

fn expect_story(screen: Screen, world: World, state: Viewer, is_monthly: Bool) {
  comparison = world.comparison(state.baseline, state.cursor, is_monthly, room: screen.width - 2)
  expect screen.row(screen.axis + 3) == "● {comparison}"

  headline = screen.row(screen.axis + 4)
  drop = state.selected else {
    range = money_text(world.totals.size - 1)
    expect world.drops.all(drop => drop.kind is :dip)
    expect headline.starts_with(
      if world.drops.is_empty() {
        "No drops: up to {range} a week"
      } else {
        "No cliffs or slopes up to {range} a week, only {world.drops.size.with_commas()} small"
      }
    )
    return
  }

  mark = names_for(drop.kind).0
  headlines = world.headlines_with_cause(drop).map(line => cut_to(screen.width, "{mark} {line}"))
  expect headlines.has(headline)
  way_back = world.way_back(drop, room: screen.width - 2)
  expect screen.row(screen.axis + 5) == cut_to(screen.width, "◆ {way_back}")
  expect_changes(screen, world, drop)
}

fn expect_changes(screen: Screen, world: World, drop: Drop) {
  (listed, changes) = (screen.changes(), world.plain.changes(drop))
  expect listed.size == min(changes.size, screen.room_for_changes())
  for at, (amount, words, room) in listed {
    rest = changes[at..]
    if at == listed.size - 1 and rest.size > 1 {
      expect amount == signed(rest.sum(((_, cents)) => cents)) and words == "{rest.size} others"
    } else {
      (part, cents) = changes[at]
      expect amount == signed(cents)
      expect world.plain.reasons(drop, part)
        .map(why => cut_to(room, "{name_of(part)} {why}"))
        .has(words)
    }
  }
}

// This is shown on a screen that's large enough for none of it to wrap or scroll.
fn expect_working(app: App, world: World) {
  met = world.on_the_way(app.viewer.baseline, app.viewer.cursor)
  (lines, state) = (dialog_lines(screen_of(app, "w", (240, 30 + met.size))), app.viewer)

  var expected = List<Text>()
  unused = state.home.facts.keys().filter(fact => not world.plain.file().words().has(fact))
  if not unused.is_empty() { expected.push("Not used by any rule: {unused.join(", ")}.") }
  expected.push("A week at {money_text(state.cursor)}")
  for part, cents in world.plain.parts(state.cursor) {
    expected.push("{money_text(cents)} {name_of(part)}: {world.plain.working(part, state.cursor)}")
  }

  expected.push("{money_text(world.totals[state.cursor])} Take-home")
  expected.push(world.comparison(state.baseline, state.cursor))
  for (part, cents) in world.plain.changes_between(state.baseline, state.cursor) {
    expected.push("{signed(cents)} {name_of(part)}")
  }

  for drop in met {
    told = world.headlines_with_cause(drop)
    expected.push(told.first_where(line => lines.has(line)) else told[0])
  }

  if state.selected is some(drop) {
    expected.push(world.headline(drop))
    for (part, cents) in world.plain.changes(drop) {
      told = world.plain.reasons(drop, part).map(why => "{signed(cents)} {name_of(part)} {why}")
      expected.push(told.first_where(line => lines.has(line)) else told[0])
    }

    expected.push(world.way_back(drop))
  }

  expect lines == expected
}

table Key         | typed: Str {
  next            | "n"
  previous        | "p"
  next_or_dip     | "N"
  previous_or_dip | "P"
  enter           | "\r"
  recovery        | "r"
  zoom_in         | "+"
  zoom_far_in     | "++++"
  zoom_out        | "-"
  overview        | "0"
  close_up        | "v"
  compare         | "c"
  month           | "m"
  working         | "ww"
  month_in_help   | "?m?"
  go_to           | "g1.5\r"
  right           | "\x1b[C"
  left            | "\x1b[D"
  page_up         | "\x1b[5~"
  page_down       | "\x1b[6~"
  home            | "\x1b[H"
  end             | "\x1b[F"
}

// The drop that a key such as `n` goes to.
fn World.visited(self, key: Key, cursor: Int) -> Drop? {
  stops = @drops.filter(drop => drop.kind != :dip or key is :next_or_dip | :previous_or_dip)
  match key {
    :next | :next_or_dip => stops.filter(drop => drop.to > cursor).first()
    :previous | :previous_or_dip => stops.filter(drop => drop.to < cursor).last()
    else => none
  }
}

// What's selected once the cursor has been moved to where it now is.
pub fn World.met(self, selected: Drop?, now: Viewer, columns: Int) -> Drop? {
  column = column_of(now.cursor, now.shown, columns)
  here = @drops.filter(drop => {
    any wage in max(drop.from + 1, now.shown.first)..min(drop.to, now.shown.last) + 1 {
      column_of(wage, now.shown, columns) == column
    }
  })

  for kind in [Kind.cliff, :slope] {
    if here.filter(drop => drop.kind == kind).max_by(drop => @loss(drop)) is some(worst) {
      return worst
    }
  }

  is_still_felt =
    selected is some(drop) and drop.kind != :dip and drop.from <= now.cursor <= @recovery(drop)
  if here.size == 1 and not is_still_felt { here[0] } else { selected }
}

fn expect_cursor(key: Key, was: Viewer, now: Viewer, world: World, columns: Int) {
  (moved, last) = (now.cursor - was.cursor, world.totals.size - 1)

  // An arrow moves no more than a column, so that it can't skip a mark.
  reach = max(was.shown.size() / if key is :left | :right { columns } else { 4 }, 1)
  match key {
    :right | :page_down => expect min(1, last - was.cursor) <= moved <= reach
    :left | :page_up => expect min(1, was.cursor) <= -moved <= reach
    :home => expect now.cursor == 0
    :end => expect now.cursor == last
    :go_to => expect now.cursor == 1_50
    :enter => expect now.cursor == (was.selected?.to else was.cursor)
    :recovery =>
      expect now.cursor == (was.selected.map(drop => world.recovery(drop)) else was.cursor)
    else => expect now.cursor == (world.visited(key, was.cursor)?.to else was.cursor)
  }
}

fn expect_zoom(key: Key, was: Viewer, now: Viewer, world: World) {
  (size, whole) = (was.shown.size(), world.totals.size)
  match key {
    :zoom_in => expect now.shown.size() == max(size / 2, 20)
    :zoom_far_in => expect now.shown.size() == max(size / 16, 20)
    :zoom_out => expect now.shown.size() == min(size * 2, whole)
    :overview => expect now.shown.size()
      == if now.cursor > was.overview.last { whole } else { was.overview.size() }
    :enter | :next | :previous | :next_or_dip | :previous_or_dip => {}  // They may frame a drop.
    else => expect now.shown.size() == size
  }
}

fn expect_key(key: Key, was: Viewer, now: Viewer, world: World, columns: Int) {
  expect_cursor(key, was, now, world, columns)
  expect_zoom(key, was, now, world)
  expect now.baseline == if key is :compare { was.cursor } else { was.baseline }
  if key is :right | :left | :page_up | :page_down | :home | :end | :go_to {
    expect now.selected == world.met(was.selected, now, columns)
  } else {
    expect now.selected == (world.visited(key, was.cursor) else was.selected)
  }
}

data Visit { size: (Width, Height), keys: [Key; 10] }

fn expect_opening(state: Viewer, world: World, earnings: Int) {
  expect state.graph.curve.totals == world.totals and state.graph.drops == world.drops
  expect state.cursor == earnings and state.baseline == earnings and state.shown.first == 0

  serious = world.drops.filter(drop => drop.kind != :dip)
  ahead = serious.filter(drop => drop.to > earnings)
  expect state.selected == if ahead.is_empty() { serious.last() } else { ahead.first() }
  expect serious.all(drop => drop.to <= state.shown.last) and earnings <= state.shown.last
}

fn expect_visit(take opened: Viewer, world: World, visit: Visit) {
  expect_opening(opened, world, opened.home.earnings)
  var sitting = Sitting.new(App { viewer: opened }, visit.size), is_monthly = false
  for key in visit.keys {
    if key is :month { is_monthly = not is_monthly }
    was = sitting.app.viewer
    screen = Screen.new(sitting.press(key.typed), visit.size.0)
    now = sitting.app.viewer
    expect_key(key, was, now, world, screen.columns)
    expect_graph(screen, world, now)
    expect_stacks(screen, world, now.shown)
    expect_parts(screen, world, now.cursor, is_monthly)
    expect_story(screen, world, now, is_monthly)
  }

  expect_working(sitting.app, world)
}

// A range of a few dollars is cheap, so this gets many more runs than the test of the program's own
// range, below.
test "whatever keys are pressed, the screen agrees with the model" (
  sketches: Sketches,
  earnings: Amount,
  hourly_pay: HourlyPay?,
  visit: Visit,
) {
  world = World.new(Model.new(sketches), 5_00, hourly_pay)
  graph = graph_of(world.plain.file(), 5_00)
  expect_visit(Viewer.of(Household { ..okafors(), earnings, hourly_pay }, graph), world, visit)
}

// The range first grows past $2,000 for a rule that changes above $1,600, or pay above $1,000.
table Offset    | cents: Int {
  near_zero     | 0
  at_the_edge   | 1598_00
  past_the_edge | 1678_00
  off_the_graph | 2001_00
}

table Earner  | cents: Int {
  low         | 0
  at_the_edge | 998_50
  high        | 1198_50
}

test "the program chooses the model's range, and shows the same over it" (
  sketches: Sketches,
  offset: Offset,
  earner: Earner,
  extra: Amount,
  visit: Visit,
) {
  set_time_limit(120s)
  (plain, earnings) = (Model.new(sketches, offset.cents), earner.cents + extra)
  world = World.new(plain, plain.range(earnings), 16_00)
  home = Household { earnings, hourly_pay: 16_00 }
  expect_visit(Viewer.new(home, scheme_of(plain.file())), world, visit)
}

// Sketches seldom have one drop after another by chance, so this adds a cliff and a slope.
test "every drop's recovery has the model's `until`, or none" (
  sketches: Sketches,
  grant: Amount,
  limit: Amount,
  taper_from: Amount,
) {
  cliff = Sketch {
    ..sketches[0],
    is_tax: false,
    base: grant,
    bends: [],
    starts_at: none,
    stops_above: limit,
    counting: :earnings,
    needs: none,
    most_children: none,
  }

  taper = Bend { above: taper_from, percent: 150, builds_up: false }
  slope = Sketch { ..cliff, bends: [taper], stops_above: none }
  world = World.new(Model.new(sketches + [cliff, slope]), 5_00, none)
  state = Viewer.of(Household {}, graph_of(world.plain.file(), 5_00))
  for drop in world.drops { expect story.recovery(state, drop) == world.way_back(drop) }
}
