import ./samples { graph_of, okafors, riverton }

fn example() -> Viewer { Viewer.new(okafors(), riverton()) }

fn small(rules: Str) -> Viewer { Viewer.of(Household {}, graph_of(rules, 50_00)) }

test "it opens on the household's earnings, with the next cliff selected" {
  opened = example()
  expect opened.cursor == 400_00 and opened.selected?.from == 420_00
  expect opened.shown == Window { first: 0, last: 1200_00 }
}

test "it opens on the slope that the household is on, or on the last drop below it" {
  opened = [700_00, 1500_00].map(earnings => Viewer.new(Household { earnings }, riverton()))
  expect opened.map(state => state.selected?.from else 0) == [605_35, 900_00]
}

test "once a drop is zoomed in on, so is the next" {
  var zoomed = example(), direct = example()
  zoomed.zoom_to_drop()
  expect zoomed.visit_drop(:higher, with_dips: false)
  direct.go_to(700_00, 72)
  direct.zoom_to_drop()
  expect zoomed.shown == direct.shown and zoomed.shown != zoomed.overview
}

test "cliffs and slopes are visited in order, both ways" {
  var current = example(), visited = List<Int>()
  while current.visit_drop(:higher, with_dips: false) { visited.push(current.cursor / 100) }
  while current.visit_drop(:lower, with_dips: false) { visited.push(current.cursor / 100) }
  expect visited == [420, 773, 900, 773, 420]
}

test "every dip can be visited, and framed with its recovery" {
  var current = small("benefit A\npays 9\nwithdraws 50%\nrounds down to 1"), visited = List<Drop>()
  while current.visit_drop(:higher, with_dips: true) {
    current.zoom_to_drop()
    drop = current.selected else panic("a visit selects a drop")
    expect current.shown.has(drop.from) and current.shown.has(current.recovery() else -1)
    visited.push(drop)
  }

  expect visited == current.graph.drops and visited.size == 9
}

test "the cursor moves by round amounts, and selects the cliff that it meets" {
  var current = example()
  current.go_to(875_12, 72)
  current.step(:higher, 72)
  expect current.cursor == 880_00 and current.selected?.from == 420_00
  for _ in 0..3 { current.step(:higher, 72) }
  expect current.cursor == 910_00 and current.selected?.from == 900_00
}

test "a cliff stays selected on the way to its recovery" {
  var current = example()
  current.zoom_to_drop()
  current.zoom_in()
  while current.cursor < 500_00 { current.step(:higher, 72) }
  expect current.selected?.from == 420_00
}

test "the closest zoom moves a cent at a time, and the widest shows everything" {
  var current = example()
  for _ in 0..30 { current.zoom_in() }
  current.step(:lower, 72)
  expect current.cursor == 399_99 and current.is_close_up
  for _ in 0..30 { current.zoom_out() }
  expect current.shown == Window { first: 0, last: 2000_00 } and not current.is_close_up
}

test "with no drops, there's nothing to visit" {
  var current = small("tax A\ncharges 1")
  current.zoom_to_drop()
  expect not current.visit_drop(each(Heading.all), with_dips: true) and not current.visit_recovery()
  expect current.shown == current.overview
}

test "it opens on just the start of a loss that's never recovered" {
  set_time_limit(120s)
  opened = small("tax A\ntakes 110% above 20\nrounds down to 0.01")
  expect opened.last_wage() == scheme.max_wage and opened.recovery() is none
  expect opened.shown == Window { first: 0, last: 100_00 }
  expect opened.graph.worse_off(opened.shown, 10) == List.filled_by(10, column => column >= 2)
}
