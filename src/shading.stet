// Which columns of the earnings axis are shaded, for being worse off than before a serious drop.
part of graph

// For each column, whether its wage is after the start of a cliff or slope and before its recovery.
pub fn Graph.worse_off(self, shown: Window, columns: Columns) -> List<Bool> {
  require shown.last < @curve.totals.size
  claim result.size == columns
  claim every column in 0..columns {
    result[column]
      == any drop in @drops { is_felt(@curve.totals, drop, shown.wage_in(column, columns)) }
  }

  // A loss that's never recovered is only followed to the edge of the window.
  totals = @curve.totals[..shown.last + 1]
  var found = List<Bool>(), next: Size = 0, felt_until: Int = 0
  for column in 0..columns {
    invariant next <= @drops.size and is_last_recovery(totals, @drops, next, felt_until)
    invariant found.size == column

    wage = shown.wage_in(column, columns)
    while next < @drops.size and @drops[next].from < wage {
      invariant next == 0 or @drops[next - 1].from < wage

      felt_until = last_recovery_with(totals, @drops, next, felt_until)
      next += 1
    }

    found.push(wage < felt_until)
  }

  found
}

// The highest recovery so far, once the drop at `at` is taken in too.
fn last_recovery_with(totals: [Int], found: [Drop], at: Size, so_far: Int) -> Int {
  proved require at < found.size and is_last_recovery(totals, found, at, so_far)
  proved require falls_at(totals, found[at].from + 1)
  proved require every earlier in 0..at { found[earlier].from < found[at].from }
  claim is_last_recovery(totals, found, at + 1, result)

  // One that starts before another is recovered starts from less, so it's recovered no later.
  // Skipping it means that no cent is looked at twice.
  drop = found[at]
  if not drop.is_serious() or drop.from < so_far { return so_far }

  var end = drop.from + 2
  while end < totals.size and totals[end] < totals[drop.from] { end += 1 }
  end
}

// Whether it's a cliff or a slope that has begun by this wage, and hasn't yet been recovered.
spec fn is_felt(totals: [Int], drop: Drop, wage: Int) -> Bool {
  drop.kind is :cliff | :slope
    and drop.from < wage < totals.size
    and every later in drop.from + 1..wage + 1 { totals[later] < totals[drop.from] }
}

// Whether `end` is the highest recovery of the cliffs and slopes among the first `count` drops.
// It's 0 if there are none, and just past the totals if one is never recovered.
spec fn is_last_recovery(totals: [Int], found: [Drop], count: Int, end: Int) -> Bool {
  0 <= count <= found.size
    and 0 <= end <= totals.size
    and every at in 0..count {
      found[at].kind is :dip or (found[at].from < end and not is_felt(totals, found[at], end))
    }
    and (end == 0 or any at in 0..count { is_recovered_at(totals, found[at], end) })
}

spec fn is_recovered_at(totals: [Int], drop: Drop, end: Int) -> Bool {
  is_felt(totals, drop, end - 1) and (end >= totals.size or totals[end] >= totals[drop.from])
}
