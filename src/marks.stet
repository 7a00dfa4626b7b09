// Which columns have the mark of a drop.
part of graph

// For each column, the most important kind of drop that's in it. The marks come from the list of
// drops and not from what the columns show, since a drop can be far narrower than a column.
pub fn Graph.marks(self, shown: Window, columns: Columns) -> List<Kind?> {
  claim result.size == columns
  claim every wage in shown.first..shown.last + 1 {
    if falls_at(@curve.totals, wage) { result[shown.column_of(wage, columns)] is not none }
  }

  claim every column in 0..columns {
    if result[column] is some(kind) {
      any drop in @drops {
        drop.kind == kind and is_in_column(drop, shown, column, columns)
      }
    }
  }

  // A drop is never hidden behind the mark of a lesser one.
  claim every drop in @drops {
    every column in 0..columns {
      if is_in_column(drop, shown, column, columns) { is_at_least(result[column], drop.kind) }
    }
  }

  var marked: List<Kind?> = List.filled(columns, none)
  for at, drop in @drops {
    invariant every done in 0..at {
      every column in 0..columns {
        if is_in_column(@drops[done], shown, column, columns) {
          is_at_least(marked[column], @drops[done].kind)
        }
      }
    }

    mark(edit marked, drop, shown, columns)
  }

  marked
}

fn mark(edit marked: List<Kind?>, drop: Drop, shown: Window, columns: Columns) {
  proved require marked.size == columns and drop.from < drop.to
  claim marked.size == columns
  claim every column in 0..columns {
    if is_in_column(drop, shown, column, columns) {
      marked[column] == graver((old marked)[column], drop.kind)
    } else {
      marked[column] == (old marked)[column]
    }
  }

  if drop.to < shown.first or drop.from >= shown.last { return }
  first = shown.column_of(max(drop.from + 1, shown.first), columns)
  last = shown.column_of(min(drop.to, shown.last), columns)
  for column in first..last + 1 { marked[column] = graver(marked[column], drop.kind) }
}

fn graver(before: Kind?, kind: Kind) -> Kind {
  if before is some(other) and Int(other) > Int(kind) { other } else { kind }
}

spec fn is_at_least(mark: Kind?, kind: Kind) -> Bool {
  match kind {
    :cliff => mark is some(:cliff)
    :slope => mark is some(:cliff | :slope)
    :dip => mark is not none
  }
}

// Whether a column overlaps the cents over which a drop falls.
spec fn is_in_column(drop: Drop, shown: Window, column: Int, columns: Int) -> Bool {
  size = shown.last - shown.first + 1
  (drop.from + 1 - shown.first) * columns < (column + 1) * size
    and column * size <= (min(drop.to, shown.last) - shown.first) * columns
}
