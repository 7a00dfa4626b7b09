// A curve with its drops, and which of them lie between two wages. Each of its parts answers one
// further question about them.
part lasting, marks, shading

import ./curve { Curve }
import ./drops { Drop, Kind, are_in_order, ends_lowest, falls_at, is_real }
import ./scheme { Wage }
import ./window { Columns, Window }

pub type Graph { pub readonly curve: Curve, pub readonly drops: List<Drop> }
  claim every wage in 0..@curve.totals.size {
    if falls_at(@curve.totals, wage) {
      any drop in @drops { drop.from < wage <= drop.to }
    }
  }
  claim every drop in @drops {
    is_real(@curve.totals, drop) and ends_lowest(@curve.totals, drop)
  }
  claim are_in_order(@drops)
  // Dips are skipped and played down, so none loses $5.00 or more.
  claim every drop in @drops {
    drop.kind != :dip or @curve.totals[drop.from] - @curve.totals[drop.to] < 5_00
  }

pub fn Graph.new(take curve: Curve) -> Graph {
  claim identical(result.curve, old curve) and result.drops == drops.find(old curve)

  found = drops.find(curve)
  Graph { curve, drops: found }
}

// The positions in `drops` of those that fall at any wage from `low` to `high`, as (first, end).
pub fn Graph.drops_between(self, low: Wage, high: Wage) -> (Size, Size) {
  require low <= high
  claim result.0 <= result.1 <= @drops.size
  claim every at, drop in @drops {
    (result.0 <= at < result.1) == (drop.from < high and low <= drop.to)
  }

  (@drops.partition_point(drop => drop.to < low), @drops.partition_point(drop => drop.from < high))
}

// The cliffs and slopes that are met in going from one wage to another, lowest first.
pub fn Graph.on_the_way(self, one: Wage, other: Wage) -> List<Drop> {
  claim every drop in result { @drops.has(drop) and is_on_the_way(drop, one, other) }
  claim every drop in @drops {
    if is_on_the_way(drop, one, other) { result.has(drop) }
  }

  claim are_in_order(result)

  if one == other { return [] }
  (first, end) = @drops_between(min(one, other) + 1, max(one, other))
  @drops[first..end].filter(drop => drop.is_serious())
}

// Whether it's a cliff or a slope that shares a cent or more with the stretch between two wages.
pub spec fn is_on_the_way(drop: Drop, one: Int, other: Int) -> Bool {
  overlap = min(drop.to, max(one, other)) - max(drop.from, min(one, other))
  drop.kind is :cliff | :slope and overlap >= 1
}
