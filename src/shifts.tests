import ./samples { curve_of, riverton }

fn grant(pays: Str, limit: Str) -> Curve {
  curve_of("benefit Grant\npays {pays}\nstops above {limit}", 2000_00)
}

test "the pay for several shifts is rounded down once, each way" {
  listed = Shift { hours: 7_50, hourly_pay: 12_21 }.rows(grant("50", "283.15"), 100_00)
  expect listed.map(row => row.count) == [-1, 0, 1, 2, 3, 4, 5]
  expect listed.map(row => Int(row.wage)) == [8_43, 100_00, 191_57, 283_15, 374_72, 466_30, 557_87]
  expect listed[4].gain == 224_72 and listed[4].share_kept(100_00) == 81
}

test "a row at the end of the graph is listed, and one a cent beyond it isn't" {
  (shift, curve) = (Shift { hours: 20_00, hourly_pay: 30_00 }, grant("50", "400"))
  expect shift.rows(curve, 800_00).last()?.count == 2 and not shift.passes_range(curve, 800_00)
  expect shift.rows(curve, 800_01).last()?.count == 1 and shift.passes_range(curve, 800_01)
}

test "a shift whose pay rounds down to nothing has no share" {
  listed = Shift { hours: 25, hourly_pay: 1 }.rows(grant("50", "400"), 0)
  expect listed.size == 164
  expect listed[..8].map(row => row.share_kept(0) else -1) == [-1, -1, -1, -1, -1, -1, -1, 100]
}

test "of earlier rows that tie, the first is named, and one that's only as good isn't" {
  totals = [500, 450, 500, 480]
  listed = List.filled_by(4, at => Row { count: at + 1, wage: 0, total: totals[at], gain: 0 })
  expect List.filled_by(4, at => better_earlier(listed, at)?.count else 0) == [0, 1, 0, 1]
}

test "extra shifts that lose money are joined with their neighbors" {
  listed = Shift { hours: 4_00, hourly_pay: 16_00 }.rows(Curve.new(riverton(), 2000_00), 400_00)
  expect losing_spans(listed) == [Span { first: 1, last: 1 }, Span { first: 8, last: 9 }]
  expect listed[7].share_kept(400_00) == -60
}
