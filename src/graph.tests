import ./samples { cliff_in_a_slope, graph_of }

fn strip(whole: Graph, first: Wage, last: Wage, columns: Columns) -> Text {
  whole.marks(Window { first, last }, columns).map(mark => (mark?.name else ".")[..1]).join("")
}

test "a drop that's recovered within a column is still marked" {
  narrow = graph_of("benefit A\npays 0.02\nstops above 55", 100_00)
  expect strip(narrow, 0, 99_99, 10) == ".....c...."
  expect strip(narrow, 54_99, 55_03, 10) == "....c....."
}

test "a drop is marked at either edge of the window, and not beyond" {
  cliff = graph_of("benefit A\npays 5\nstops above 55", 100_00)
  expect strip(cliff, 55_01, 55_04, 4) == "c..." and strip(cliff, 54_98, 55_01, 4) == "...c"
  expect strip(cliff, 55_02, 55_05, 4) == "...." and strip(cliff, 54_97, 55_00, 4) == "...."
}

test "a slope is marked all along, and a cliff outranks it" {
  mixed = graph_of(cliff_in_a_slope, 100_00)
  expect strip(mixed, 0, 99_99, 10) == "..sscs...."
  expect strip(mixed, 30_00, 30_09, 5) == "sssss"
  expect mixed.drops_between(45_01, 45_01) == (1, 2) and mixed.drops_between(0, 20_00) == (0, 0)
}

test "a drop is on the way if a cent of it is, in either direction" {
  mixed = graph_of(cliff_in_a_slope, 100_00)
  (low, high, starts) = each(
    (0, 20_00, List<Wage>()),
    (0, 20_01, [20_00]),
    (30_00, 30_00, []),
    (30_00, 30_01, [20_00]),
    (45_00, 45_01, [45_00]),
    (44_00, 46_00, [20_00, 45_00, 45_02]),
  )
  expect mixed.on_the_way(low, high).map(drop => drop.from) == starts
  expect mixed.on_the_way(high, low) == mixed.on_the_way(low, high)
}

test "a dip doesn't end a recovery, but a cliff does before the dip is made up" {
  // The total is back to $15.00 at $15.00, and dips by $2.99 at $16.00.
  rules = "benefit A\npays 5\nstops above 10\ntax Fee\ntakes 100% above 13\ntakes 0% above 16"
  dipping = "{rules}\nrounds down to 3"
  expect graph_of(dipping, 100_00).lasts_until(15_00, 15_00) is none

  // This adds a dollar to each of those totals.
  expect graph_of("{dipping}\nbenefit B\npays 1\nstops above 17", 100_00).lasts_until(16_00, 15_00)
    == 17_00
}
