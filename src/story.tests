import ./samples { graph_of }

fn at_cliff(home: Household) -> Viewer {
  Viewer.of(home, graph_of("benefit Grant\npays 5\nstops above 10", 20_00))
}

test "a drop is told with its cause and its recovery" {
  state = at_cliff(Household { hourly_pay: 16_00 })
  drop = state.selected else panic("there's a cliff")
  expect headline(state, drop) == "Cliff: $4.99 lost at $10.01"
  expect cause(state, drop) == "Grant stops above $10.00"
  expect recovery(state, drop) == "Back to $15.00 at $15.00: $5.00 more pay than at $10.00 (0.4 h)."
}

test "the cursor is compared with the household's earnings" {
  var state = at_cliff(Household { earnings: 9_00 })
  told = [8_00, 9_00, 13_99, 14_00, 20_00].map(wage => {
    state.go_to(wage, 72)
    comparison(state)
  })

  expect told == [
    "From $9.00, -$1.00 of pay: $1.00 WORSE off",
    "Earning $9.00 now. Move the cursor to compare.",
    "From $9.00, +$4.99 of pay: $0.01 WORSE off",
    "From $9.00, +$5.00 of pay: no better off",
    "From $9.00, +$11.00 of pay: $6.00 better off",
  ]
}

test "with less room, the comparison drops `of pay`, then the hours, then the change in pay" {
  var state = at_cliff(Household { earnings: 9_00, hourly_pay: 11_00 })
  state.go_to(20_00, 72)
  expect [52, 51, 45, 44, 37, 36].map(room => comparison(state, :week, room)) == [
    "From $9.00, +$11.00 of pay (1.0 h): $6.00 better off",
    "From $9.00, +$11.00 (1.0 h): $6.00 better off",
    "From $9.00, +$11.00 (1.0 h): $6.00 better off",
    "From $9.00, +$11.00: $6.00 better off",
    "From $9.00, +$11.00: $6.00 better off",
    "From $9.00: $6.00 better off",
  ]
}

test "a recovery that doesn't last leaves out its total just when it wouldn't fit" {
  rules = "benefit A\npays 5\nstops above 10\nbenefit B\npays 4\nstops above 16"
  state = Viewer.of(Household {}, graph_of(rules, 20_00))
  expect [70, 69].map(room => recovery(state, state.graph.drops[0], room)) == [
    "Back to $19.00 at $15.00, until $16.00: $5.00 more pay than at $10.00.",
    "Back at $15.00, until $16.00: $5.00 more pay than at $10.00.",
  ]
}
