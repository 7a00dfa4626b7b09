test "a month is 52/12 of a week, to the nearest cent on either side of zero" {
  expect [0, 1, 2, 3, -1, -2, 828_50].map(cents => Period.month.amount(cents))
    == [0, 4, 9, 13, -4, -9, 3590_17]
}

test "a gain is the difference between the two totals that are shown" {
  // The week's loss, $62.11, would come to $269.14.
  expect Period.month.gain(828_50, 766_39) == -269_15
  expect Period.week.gain(828_50, 766_39) == -62_11
}

test "parts keep their nearest cents if those add up" {
  expect Period.month.parts([400_00, -14_40, 80_00, 0]) == [1733_33, -62_40, 346_67, 0]
}

test "otherwise the last parts that can make up the difference are rounded the other way" {
  expect Period.month.parts([100, 100, 200, 100, 300, 0]) == [433, 433, 867, 434, 1300, 0]
  expect Period.month.parts([200, -100]) == [867, -434]
  expect Period.month.parts([1, 1, 1, 1, 1]) == [4, 4, 4, 5, 5]
}

test "parts add up, and no more of them leave their nearest cent than have to" (
  amounts: List<i32>,
  period: Period,
) {
  weekly = amounts.map(cents => Int(cents))
  (shown, total) = (period.parts(weekly), period.amount(weekly.sum()))
  moves = List.filled_by(weekly.size, part => shown[part] - period.amount(weekly[part]))
  expect shown.sum() == total
  expect moves.count(move => move != 0) == (total - weekly.sum(cents => period.amount(cents))).abs()
}
