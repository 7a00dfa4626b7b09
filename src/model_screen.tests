// Presses generated keys, and compares what the screen then shows with the plain model.
import ./drops { Drop }
import ./household { Household }
import ./model { Amount, Bend, Model, Sketch, Sketches, money_text, name_of }
import ./samples { graph_of, okafors, scheme_of }
import ./screens { Fill, Screen, cut_to, dialog_lines }
import ./sittings { Height, Sitting, Width, screen_of }
import ./story
import ./view { App }
import ./viewer { Viewer }
import ./window { Window }
import ./world { World, column_of, names_for, signed }

type HourlyPay = Int where 1 <= it <= 20_00

fn expect_graph(screen: Screen, world: World, state: Viewer) {
  (shown, columns) = (state.shown, screen.columns)
  whole = Window { first: 0, last: world.totals.size - 1 }
  expect screen.graph_row(1) == world.marks(shown, columns)
  expect screen.graph_row(screen.axis + 2) == world.marks(whole, columns)
  for (column, wage) in screen.wage_labels() { expect column == column_of(wage, shown, columns) }

  var axis = world.shaded_axis(shown, columns)
  for (column, _) in screen.wage_labels() { axis[column] = '┬' }
  var pins = [(state.baseline, '●'), (state.cursor, '▲')].map(pin => (Int(pin.0), pin.1))
  if state.selected is some(drop) { pins.push((world.recovery(drop), '◆')) }
  for (wage, pin) in pins {
    if shown.first <= wage <= shown.last { axis[column_of(wage, shown, columns)] = pin }
  }

  expect screen.graph_row(screen.axis) == axis
}

// Each stack is as high as the total at its column's highest wage, to the nearest row. The loss is
// shaded above it, up to the best total at any lower wage.
fn expect_stacks(screen: Screen, world: World, shown: Window) {
  is_hinted = any y in 1..screen.axis + 3 { screen.row(y).contains(" v shows every layer ") }
  expect is_hinted == (screen.income_below(screen.axis - 1) > 0)

  row_height = screen.income_below(2) - screen.income_below(3)
  var wage: Int = shown.first, best = world.totals[..wage + 1].max() else panic("it has $0")
  for column in 0..screen.columns {
    while wage < shown.last and column_of(wage + 1, shown, screen.columns) <= column {
      wage += 1
      best = max(best, world.totals[wage])
    }

    total = world.totals[wage]
    expect screen.income_below(screen.axis - 1) <= total <= screen.income_below(1)
    for y in 2..screen.axis {
      // A row is filled once the income passes the middle of its fourth eighth.
      mark = 16 * screen.income_below(y) + 7 * row_height
      expected: Fill = if 16 * total > mark {
        :income
      } else if 16 * best > mark {
        :loss
      } else {
        :empty
      }

      expect screen.fill(column, y) == expected
    }
  }
}

fn expect_story(screen: Screen, world: World, state: Viewer, is_monthly: Bool) {
  comparison = world.comparison(state.baseline, state.cursor, is_monthly, room: screen.width - 2)
  expect screen.row(screen.axis + 3) == "● {comparison}"

  headline = screen.row(screen.axis + 4)
  drop = state.selected else {
    range = money_text(world.totals.size - 1)
    expect world.drops.all(drop => drop.kind is :dip)
    expect headline.starts_with(
      if world.drops.is_empty() {
        "No drops: up to {range} a week"
      } else {
        "No cliffs or slopes up to {range} a week, only {world.drops.size.with_commas()} small"
      }
    )
    return
  }

  mark = names_for(drop.kind).0
  headlines = world.headlines_with_cause(drop).map(line => cut_to(screen.width, "{mark} {line}"))
  expect headlines.has(headline)
  way_back = world.way_back(drop, room: screen.width - 2)
  expect screen.row(screen.axis + 5) == cut_to(screen.width, "◆ {way_back}")
  expect_changes(screen, world, drop)
}

fn expect_changes(screen: Screen, world: World, drop: Drop) {
  (listed, changes) = (screen.changes(), world.plain.changes(drop))
  expect listed.size == min(changes.size, screen.room_for_changes())
  for at, (amount, words, room) in listed {
    rest = changes[at..]
    if at == listed.size - 1 and rest.size > 1 {
      expect amount == signed(rest.sum(((_, cents)) => cents)) and words == "{rest.size} others"
    } else {
      (part, cents) = changes[at]
      expect amount == signed(cents)
      expect world.plain.reasons(drop, part)
        .map(why => cut_to(room, "{name_of(part)} {why}"))
        .has(words)
    }
  }
}

// This is shown on a screen that's large enough for none of it to wrap or scroll.
fn expect_working(app: App, world: World) {
  met = world.on_the_way(app.viewer.baseline, app.viewer.cursor)
  (lines, state) = (dialog_lines(screen_of(app, "w", (240, 30 + met.size))), app.viewer)

  var expected = List<Text>()
  unused = state.home.facts.keys().filter(fact => not world.plain.file().words().has(fact))
  if not unused.is_empty() { expected.push("Not used by any rule: {unused.join(", ")}.") }
  expected.push("A week at {money_text(state.cursor)}")
  for part, cents in world.plain.parts(state.cursor) {
    expected.push("{money_text(cents)} {name_of(part)}: {world.plain.working(part, state.cursor)}")
  }

  expected.push("{money_text(world.totals[state.cursor])} Take-home")
  expected.push(world.comparison(state.baseline, state.cursor))
  for (part, cents) in world.plain.changes_between(state.baseline, state.cursor) {
    expected.push("{signed(cents)} {name_of(part)}")
  }

  for drop in met {
    told = world.headlines_with_cause(drop)
    expected.push(told.first_where(line => lines.has(line)) else told[0])
  }

  if state.selected is some(drop) {
    expected.push(world.headline(drop))
    for (part, cents) in world.plain.changes(drop) {
      told = world.plain.reasons(drop, part).map(why => "{signed(cents)} {name_of(part)} {why}")
      expected.push(told.first_where(line => lines.has(line)) else told[0])
    }

    expected.push(world.way_back(drop))
  }

  expect lines == expected
}

table Key         | typed: Str {
  next            | "n"
  previous        | "p"
  next_or_dip     | "N"
  previous_or_dip | "P"
  enter           | "\r"
  recovery        | "r"
  zoom_in         | "+"
  zoom_far_in     | "++++"
  zoom_out        | "-"
  overview        | "0"
  close_up        | "v"
  compare         | "c"
  month           | "m"
  working         | "ww"
  month_in_help   | "?m?"
  go_to           | "g1.5\r"
  right           | "\x1b[C"
  left            | "\x1b[D"
  page_up         | "\x1b[5~"
  page_down       | "\x1b[6~"
  home            | "\x1b[H"
  end             | "\x1b[F"
}

// The drop that a key such as `n` goes to.
fn visited(world: World, key: Key, cursor: Int) -> Drop? {
  stops: List<Drop> = if key is :next_or_dip | :previous_or_dip {
    world.drops
  } else {
    world.serious()
  }

  match key {
    :next | :next_or_dip => stops.filter(drop => drop.to > cursor).first()
    :previous | :previous_or_dip => stops.filter(drop => drop.to < cursor).last()
    else => none
  }
}

fn expect_cursor(key: Key, was: Viewer, now: Viewer, world: World, columns: Int) {
  (moved, last) = (now.cursor - was.cursor, world.totals.size - 1)

  // An arrow moves no more than a column, so that it can't skip a mark.
  reach = max(was.shown.size() / if key is :left | :right { columns } else { 4 }, 1)
  match key {
    :right | :page_down => expect min(1, last - was.cursor) <= moved <= reach
    :left | :page_up => expect min(1, was.cursor) <= -moved <= reach
    :home => expect now.cursor == 0
    :end => expect now.cursor == last
    :go_to => expect now.cursor == 1_50
    :enter => expect now.cursor == (was.selected?.to else was.cursor)
    :recovery =>
      expect now.cursor == (was.selected.map(drop => world.recovery(drop)) else was.cursor)
    else => expect now.cursor == (visited(world, key, was.cursor)?.to else was.cursor)
  }
}

fn expect_zoom(key: Key, was: Viewer, now: Viewer, world: World) {
  (size, whole) = (was.shown.size(), world.totals.size)
  match key {
    :zoom_in => expect now.shown.size() == max(size / 2, 20)
    :zoom_far_in => expect now.shown.size() == max(size / 16, 20)
    :zoom_out => expect now.shown.size() == min(size * 2, whole)
    :overview => expect now.shown.size()
      == if now.cursor > was.overview.last { whole } else { was.overview.size() }
    :enter | :next | :previous | :next_or_dip | :previous_or_dip => {}  // They may frame a drop.
    else => expect now.shown.size() == size
  }
}

fn expect_key(key: Key, was: Viewer, now: Viewer, world: World, columns: Int) {
  expect_cursor(key, was, now, world, columns)
  expect_zoom(key, was, now, world)
  expect now.baseline == if key is :compare { was.cursor } else { was.baseline }
  if key is :right | :left | :page_up | :page_down | :home | :end | :go_to {
    expect now.selected == world.met(was.selected, now.cursor, now.shown, columns)
  } else {
    expect now.selected == (visited(world, key, was.cursor) else was.selected)
  }
}

data Visit { size: (Width, Height), keys: [Key; 10] }

fn expect_opening(state: Viewer, world: World, earnings: Int) {
  expect state.graph.curve.totals == world.totals and state.graph.drops == world.drops
  expect state.cursor == earnings and state.baseline == earnings and state.shown.first == 0

  serious = world.serious()
  ahead = serious.filter(drop => drop.to > earnings)
  expect state.selected == if ahead.is_empty() { serious.last() } else { ahead.first() }
  expect serious.all(drop => drop.to <= state.shown.last) and earnings <= state.shown.last
}

fn expect_visit(take opened: Viewer, world: World, visit: Visit) {
  expect_opening(opened, world, opened.home.earnings)
  var sitting = Sitting.new(App { viewer: opened }, visit.size), is_monthly = false
  for key in visit.keys {
    if key is :month { is_monthly = not is_monthly }
    was = sitting.app.viewer
    screen = Screen.new(sitting.press(key.typed), visit.size.0)
    now = sitting.app.viewer
    expect_key(key, was, now, world, screen.columns)
    expect_graph(screen, world, now)
    expect_stacks(screen, world, now.shown)
    expect screen.parts() == world.parts_list(now.cursor, is_monthly)
    expect_story(screen, world, now, is_monthly)
  }

  expect_working(sitting.app, world)
}

// A range of a few dollars is cheap, so this gets many more runs than the test of the program's own
// range, below.
test "whatever keys are pressed, the screen agrees with the model" (
  sketches: Sketches,
  earnings: Amount,
  hourly_pay: HourlyPay?,
  visit: Visit,
) {
  world = World.new(Model.new(sketches), 5_00, hourly_pay)
  graph = graph_of(world.plain.file(), 5_00)
  expect_visit(Viewer.of(Household { ..okafors(), earnings, hourly_pay }, graph), world, visit)
}

// The range first grows past $2,000 for a rule that changes above $1,600, or pay above $1,000.
table Offset    | cents: Int {
  near_zero     | 0
  at_the_edge   | 1598_00
  past_the_edge | 1678_00
  off_the_graph | 2001_00
}

table Earner  | cents: Int {
  low         | 0
  at_the_edge | 998_50
  high        | 1198_50
}

test "the program chooses the model's range, and shows the same over it" (
  sketches: Sketches,
  offset: Offset,
  earner: Earner,
  extra: Amount,
  visit: Visit,
) {
  set_time_limit(120s)
  (plain, earnings) = (Model.new(sketches, offset.cents), earner.cents + extra)
  world = World.new(plain, plain.range(earnings), 16_00)
  home = Household { earnings, hourly_pay: 16_00 }
  expect_visit(Viewer.new(home, scheme_of(plain.file())), world, visit)
}

// Sketches seldom have one drop after another by chance, so this adds a cliff and a slope.
test "every drop's recovery has the model's `until`, or none" (
  sketches: Sketches,
  grant: Amount,
  limit: Amount,
  taper_from: Amount,
) {
  cliff = Sketch {
    ..sketches[0],
    is_tax: false,
    base: grant,
    bends: [],
    starts_at: none,
    stops_above: limit,
    counting: :earnings,
    needs: none,
    most_children: none,
  }

  taper = Bend { above: taper_from, percent: 150, builds_up: false }
  slope = Sketch { ..cliff, bends: [taper], stops_above: none }
  world = World.new(Model.new(sketches + [cliff, slope]), 5_00, none)
  state = Viewer.of(Household {}, graph_of(world.plain.file(), 5_00))
  for drop in world.drops { expect story.recovery(state, drop) == world.way_back(drop) }
}
