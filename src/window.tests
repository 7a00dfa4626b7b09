test "a window stays inside the range" {
  expect around(500, 100, 1000) == Window { first: 450, last: 549 }
  expect around(10, 100, 1000) == Window { first: 0, last: 99 }
  expect around(999, 100, 1000) == Window { first: 901, last: 1000 }
  expect around(500, 5000, 1000) == Window { first: 0, last: 1000 }
  expect around(500, 1, 1000).size() == min_size
}

test "a column shows the last of its own wages" {
  shown = Window { first: 7, last: 7 + each(0, 1, 19, 71, 72, 500) }
  columns: Columns = each(1, 2, 72, 200)
  for wage in shown.first..=shown.last {
    column = shown.column_of(wage, columns)
    sample = shown.wage_in(column, columns)
    expect sample >= wage and shown.column_of(sample, columns) == column
  }
}

expect [0, 1, 4, 19, 50, 999].map(most => round_step(most)) == [1, 1, 2, 10, 50, 500]
expect Window { first: 0, last: 99 }.wages_beside(25, 10) == (20, 29)
