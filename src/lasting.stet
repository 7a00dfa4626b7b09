// How long a recovery lasts before a later serious drop takes it away.
part of graph

// How long a total of `figure` lasts beyond the wage that restores it. That's a cent before a cliff
// or slope first has less, and none if no cliff or slope does.
pub fn Graph.lasts_until(self, figure: Int, recovery: Wage) -> Wage? {
  claim if result is some(last) {
    last >= recovery and is_taken_away(@curve.totals, @drops, figure, last + 1)
  }

  claim every wage in recovery + 1..(result else @curve.last_wage()) + 1 {
    not is_taken_away(@curve.totals, @drops, figure, wage)
  }

  for drop in @drops {
    // A drop is lowest at its end.
    if not drop.is_serious() or drop.to <= recovery or @curve.totals[drop.to] >= figure { continue }
    var last: Wage = max(drop.from, recovery)
    while @curve.totals[last + 1] >= figure { last += 1 }
    return last
  }

  none
}

// Whether this wage is within a cliff or a slope, and has a total below `figure`.
spec fn is_taken_away(totals: [Int], found: [Drop], figure: Int, wage: Int) -> Bool {
  0 <= wage < totals.size
    and totals[wage] < figure
    and any drop in found { drop.kind is :cliff | :slope and drop.from < wage <= drop.to }
}
