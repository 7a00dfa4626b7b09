// A curve with its drops, and where they're marked.
import ./curve { Curve }
import ./drops { Drop, Kind, are_in_order, ends_lowest, falls_at, is_real }
import ./scheme { Wage }
import ./window { Columns, Window }

pub type Graph { pub readonly curve: Curve, pub readonly drops: List<Drop> }
  claim every wage in 0..@curve.totals.size {
    if falls_at(@curve.totals, wage) {
      any drop in @drops { drop.from < wage <= drop.to }
    }
  }
  claim every drop in @drops {
    is_real(@curve.totals, drop) and ends_lowest(@curve.totals, drop)
  }
  claim are_in_order(@drops)
  // Dips are skipped and played down, so none loses $5.00 or more.
  claim every drop in @drops {
    drop.kind != :dip or @curve.totals[drop.from] - @curve.totals[drop.to] < 5_00
  }

pub fn Graph.new(take curve: Curve) -> Graph {
  claim identical(result.curve, old curve) and result.drops == drops.find(old curve)

  found = drops.find(curve)
  Graph { curve, drops: found }
}

// For each column, the most important kind of drop that's in it. The marks come from the list of
// drops and not from what the columns show, since a drop can be far narrower than a column.
pub fn Graph.marks(self, shown: Window, columns: Columns) -> List<Kind?> {
  claim result.size == columns
  claim every wage in shown.first..shown.last + 1 {
    if falls_at(@curve.totals, wage) { result[shown.column_of(wage, columns)] is not none }
  }

  claim every column in 0..columns {
    if result[column] is some(kind) {
      any drop in @drops {
        drop.kind == kind and is_in_column(drop, shown, column, columns)
      }
    }
  }

  // A drop is never hidden behind the mark of a lesser one.
  claim every drop in @drops {
    every column in 0..columns {
      if is_in_column(drop, shown, column, columns) { is_at_least(result[column], drop.kind) }
    }
  }

  var marked: List<Kind?> = List.filled(columns, none)
  for at, drop in @drops {
    invariant every done in 0..at {
      every column in 0..columns {
        if is_in_column(@drops[done], shown, column, columns) {
          is_at_least(marked[column], @drops[done].kind)
        }
      }
    }

    mark(edit marked, drop, shown, columns)
  }

  marked
}

fn mark(edit marked: List<Kind?>, drop: Drop, shown: Window, columns: Columns) {
  proved require marked.size == columns and drop.from < drop.to
  claim marked.size == columns
  claim every column in 0..columns {
    if is_in_column(drop, shown, column, columns) {
      marked[column] == graver((old marked)[column], drop.kind)
    } else {
      marked[column] == (old marked)[column]
    }
  }

  if drop.to < shown.first or drop.from >= shown.last { return }
  first = shown.column_of(max(drop.from + 1, shown.first), columns)
  last = shown.column_of(min(drop.to, shown.last), columns)
  for column in first..last + 1 { marked[column] = graver(marked[column], drop.kind) }
}

fn graver(before: Kind?, kind: Kind) -> Kind {
  if before is some(other) and Int(other) > Int(kind) { other } else { kind }
}

spec fn is_at_least(mark: Kind?, kind: Kind) -> Bool {
  match kind {
    :cliff => mark is some(:cliff)
    :slope => mark is some(:cliff | :slope)
    :dip => mark is not none
  }
}

// Whether a column overlaps the cents over which a drop falls.
spec fn is_in_column(drop: Drop, shown: Window, column: Int, columns: Int) -> Bool {
  size = shown.last - shown.first + 1
  (drop.from + 1 - shown.first) * columns < (column + 1) * size
    and column * size <= (min(drop.to, shown.last) - shown.first) * columns
}

// For each column, whether its wage is after the start of a cliff or slope and before its recovery.
pub fn Graph.worse_off(self, shown: Window, columns: Columns) -> List<Bool> {
  require shown.last < @curve.totals.size
  claim result.size == columns
  claim every column in 0..columns {
    result[column]
      == any drop in @drops { is_felt(@curve.totals, drop, shown.wage_in(column, columns)) }
  }

  // A loss that's never recovered is only followed to the edge of the window.
  totals = @curve.totals[..shown.last + 1]
  var found = List<Bool>(), next: Size = 0, felt_until: Int = 0
  for column in 0..columns {
    invariant next <= @drops.size and is_last_recovery(totals, @drops, next, felt_until)
    invariant found.size == column

    wage = shown.wage_in(column, columns)
    while next < @drops.size and @drops[next].from < wage {
      invariant next == 0 or @drops[next - 1].from < wage

      felt_until = last_recovery_with(totals, @drops, next, felt_until)
      next += 1
    }

    found.push(wage < felt_until)
  }

  found
}

// The highest recovery so far, once the drop at `at` is taken in too.
fn last_recovery_with(totals: [Int], found: [Drop], at: Size, so_far: Int) -> Int {
  proved require at < found.size and is_last_recovery(totals, found, at, so_far)
  proved require falls_at(totals, found[at].from + 1)
  proved require every earlier in 0..at { found[earlier].from < found[at].from }
  claim is_last_recovery(totals, found, at + 1, result)

  // One that starts before another is recovered starts from less, so it's recovered no later.
  // Skipping it means that no cent is looked at twice.
  drop = found[at]
  if not drop.is_serious() or drop.from < so_far { return so_far }

  var end = drop.from + 2
  while end < totals.size and totals[end] < totals[drop.from] { end += 1 }
  end
}

// Whether it's a cliff or a slope that has begun by this wage, and hasn't yet been recovered.
spec fn is_felt(totals: [Int], drop: Drop, wage: Int) -> Bool {
  drop.kind is :cliff | :slope
    and drop.from < wage < totals.size
    and every later in drop.from + 1..wage + 1 { totals[later] < totals[drop.from] }
}

// Whether `end` is the highest recovery of the cliffs and slopes among the first `count` drops.
// It's 0 if there are none, and just past the totals if one is never recovered.
spec fn is_last_recovery(totals: [Int], found: [Drop], count: Int, end: Int) -> Bool {
  0 <= count <= found.size
    and 0 <= end <= totals.size
    and every at in 0..count {
      found[at].kind is :dip or (found[at].from < end and not is_felt(totals, found[at], end))
    }
    and (end == 0 or any at in 0..count { is_recovered_at(totals, found[at], end) })
}

spec fn is_recovered_at(totals: [Int], drop: Drop, end: Int) -> Bool {
  is_felt(totals, drop, end - 1) and (end >= totals.size or totals[end] >= totals[drop.from])
}

// The positions in `drops` of those that fall at any wage from `low` to `high`, as (first, end).
pub fn Graph.drops_between(self, low: Wage, high: Wage) -> (Size, Size) {
  require low <= high
  claim result.0 <= result.1 <= @drops.size
  claim every at, drop in @drops {
    (result.0 <= at < result.1) == (drop.from < high and low <= drop.to)
  }

  (@drops.partition_point(drop => drop.to < low), @drops.partition_point(drop => drop.from < high))
}

// The cliffs and slopes that are met in going from one wage to another, lowest first.
pub fn Graph.on_the_way(self, one: Wage, other: Wage) -> List<Drop> {
  claim every drop in result { @drops.has(drop) and is_on_the_way(drop, one, other) }
  claim every drop in @drops {
    if is_on_the_way(drop, one, other) { result.has(drop) }
  }

  claim are_in_order(result)

  if one == other { return [] }
  (first, end) = @drops_between(min(one, other) + 1, max(one, other))
  @drops[first..end].filter(drop => drop.is_serious())
}

// Whether it's a cliff or a slope that shares a cent or more with the stretch between two wages.
pub spec fn is_on_the_way(drop: Drop, one: Int, other: Int) -> Bool {
  overlap = min(drop.to, max(one, other)) - max(drop.from, min(one, other))
  drop.kind is :cliff | :slope and overlap >= 1
}

// How long a total of `figure` lasts beyond the wage that restores it. That's a cent before a cliff
// or slope first has less, and none if no cliff or slope does.
pub fn Graph.lasts_until(self, figure: Int, recovery: Wage) -> Wage? {
  claim if result is some(last) {
    last >= recovery and is_taken_away(@curve.totals, @drops, figure, last + 1)
  }

  claim every wage in recovery + 1..(result else @curve.last_wage()) + 1 {
    not is_taken_away(@curve.totals, @drops, figure, wage)
  }

  for drop in @drops {
    // A drop is lowest at its end.
    if not drop.is_serious() or drop.to <= recovery or @curve.totals[drop.to] >= figure { continue }
    var last: Wage = max(drop.from, recovery)
    while @curve.totals[last + 1] >= figure { last += 1 }
    return last
  }

  none
}

// Whether this wage is within a cliff or a slope, and has a total below `figure`.
spec fn is_taken_away(totals: [Int], found: [Drop], figure: Int, wage: Int) -> Bool {
  0 <= wage < totals.size
    and totals[wage] < figure
    and any drop in found { drop.kind is :cliff | :slope and drop.from < wage <= drop.to }
}
