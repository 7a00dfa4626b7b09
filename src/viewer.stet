// What the adviser is looking at, and the ways to move around. This knows nothing of keys.
import ./curve { Curve }
import ./drops { Drop }
import ./graph { Graph, is_on_the_way }
import ./household { Household }
import ./scheme { Scheme, Wage }
import ./window { Columns, Window, around }

pub type Heading = lower | higher

// The graph is Frozen because the whole state is copied for each key.
pub type Viewer {
  pub readonly home: Household,
  pub readonly graph: Frozen<Graph>,
  pub readonly overview: Window,  // the zoom that it opens with
  pub readonly shown: Window,
  pub readonly cursor: Wage,
  pub readonly baseline: Wage,  // the earnings that the cursor's are compared with
  pub readonly selected: Drop?,
  pub readonly is_close_up: Bool = false,  // whether the income axis fits the totals on screen
}
  claim max(@overview.last, @shown.last) < @graph.curve.totals.size
  claim @shown.first <= @cursor <= @shown.last and @baseline < @graph.curve.totals.size
  // The drop that's explained is a real one. With none, the screen says there's no cliff or slope.
  claim if @selected is some(drop) {
    @graph.drops.has(drop)
  } else {
    every drop in @graph.drops { drop.kind is :dip }
  }
  // Moving around never changes the figures.
  claim every method {
    identical(@graph, old @graph) and identical(@home, old @home)
  }

pub fn Viewer.new(take home: Household, take rules: Scheme) -> Viewer {
  claim identical(result.graph.curve.scheme, old rules)
  claim result.graph.curve.totals.size > curve.range_for(old rules, (old home).earnings)

  range = curve.range_for(rules, home.earnings)
  Viewer.of(home, Graph.new(Curve.new(rules, range)))
}

// It opens on the first cliff or slope that the household would meet by earning more.
pub fn Viewer.of(take home: Household, take whole: Graph) -> Viewer {
  require home.earnings <= whole.curve.last_wage()

  cursor = home.earnings
  serious = whole.drops.filter(drop => drop.is_serious())
  selected: Drop? = serious.first_where(drop => drop.to > cursor) else serious.last()
  overview = opening_window(whole.curve, serious, cursor)
  Viewer {
    home,
    graph: Frozen.of(whole),
    overview,
    shown: overview,
    cursor,
    baseline: cursor,
    selected,
  }
}

// From nothing to a little past the last wage that's left worse off by a cliff or a slope. Of a
// loss that's never recovered it shows just the start, or everything else would be squeezed.
fn opening_window(curve: Curve, serious: [Drop], earnings: Wage) -> Window {
  require earnings <= curve.last_wage()
  claim result.has(earnings) and result.last <= curve.last_wage()

  last = serious.last() else return Window { first: 0, last: curve.last_wage() }
  peak = serious.max_by(drop => curve.totals[drop.from]) else last
  var end: Int = max(earnings, 1)
  for drop in [peak, last] {
    end = max(end, curve.recovery(drop.from) else (2 * drop.from))
  }

  Window { first: 0, last: min((end + end / 8).round_up(100_00), curve.last_wage()) }
}

pub fn Viewer.last_wage(self) -> Wage { @graph.curve.last_wage() }

pub fn Viewer.recovery(self) -> Wage? { @graph.curve.recovery((try @selected).from) }

// Moves by a round amount that's no more than a column, so that no mark is skipped.
pub fn Viewer.step(edit self, heading: Heading, columns: Columns) {
  stride = window.round_step(@shown.size() / columns)
  target = match heading {
    :lower => (@cursor - 1).floor_div(stride) * stride
    :higher => (@cursor / stride + 1) * stride
  }

  @go_to(target.clamp(0, @last_wage()), columns)
}

pub fn Viewer.leap(edit self, heading: Heading, columns: Columns) {
  distance = window.round_step(@shown.size() / 4)
  target = if heading is :higher { @cursor + distance } else { @cursor - distance }
  @go_to(target.clamp(0, @last_wage()), columns)
}

// Moves the cursor, and selects the worst drop in its column. Rounding can put dips in every
// column, so one is only selected if it's alone there, and wouldn't hide a loss that's still felt.
pub fn Viewer.go_to(edit self, wage: Wage, columns: Columns) {
  require wage <= @last_wage()
  claim @cursor == wage

  @put_cursor(wage)
  (low, high) = @shown.wages_beside(wage, columns)
  (first, end) = @graph.drops_between(low, high)
  here = @graph.drops[first..end]
  worst = here.max_by(drop => (Int(drop.kind), drop.loss(@graph.curve))) else return
  if worst.is_serious() or (here.size == 1 and not @is_inside_serious_loss()) { @selected = worst }
}

// Moves the cursor, and selects the largest loss on the way there from the baseline. If there's no
// cliff or slope on the way, this is `go_to`.
pub fn Viewer.visit_shift(edit self, wage: Wage, columns: Columns) {
  require wage <= @last_wage()
  claim @cursor == wage and @baseline == old @baseline

  // No drop on the way loses more than the one that's selected, nor as much at a lower wage.
  claim every other in @graph.drops {
    if is_on_the_way(other, @baseline, wage) {
      @selected is some(drop)
        and is_on_the_way(drop, @baseline, wage)
        and other.loss(@graph.curve) <= drop.loss(@graph.curve)
        and (other.loss(@graph.curve) < drop.loss(@graph.curve) or drop.from <= other.from)
    }
  }

  met = @graph.on_the_way(@baseline, wage)
  worst = met.max_by(drop => drop.loss(@graph.curve)) else return @go_to(wage, columns)
  @put_cursor(wage)
  @selected = worst
}

fn Viewer.is_inside_serious_loss(self) -> Bool {
  drop = @selected else return false
  drop.is_serious() and drop.from <= @cursor <= (@recovery() else @last_wage())
}

fn Viewer.put_cursor(edit self, wage: Wage) {
  @shown = @shown.showing(wage, @last_wage())
  @cursor = wage
}

// Selects the nearest drop that ends beyond the cursor, and returns whether there was one.
pub fn Viewer.visit_drop(edit self, heading: Heading, with_dips: Bool) -> Bool {
  claim result == any drop in @graph.drops { is_ahead(drop, old @cursor, heading, with_dips) }
  claim if result {
    @selected is some(drop)
      and @cursor == drop.to
      and is_ahead(drop, old @cursor, heading, with_dips)
  } else {
    @selected == old @selected and @cursor == old @cursor
  }

  // None is skipped on the way.
  claim every drop in @graph.drops {
    if is_ahead(drop, old @cursor, heading, with_dips) {
      if heading is :higher { drop.to >= @cursor } else { drop.to <= @cursor }
    }
  }

  found: Drop? = match heading {
    :lower =>
      @graph.drops.last_where(drop => drop.to < @cursor and (with_dips or drop.is_serious()))
    :higher =>
      @graph.drops.first_where(drop => drop.to > @cursor and (with_dips or drop.is_serious()))
  }

  next = found else return false
  was_framed = @selected is some(drop) and @shown == @frame_for(drop)
  @selected = next
  if was_framed { @zoom_to_drop() } else { @put_cursor(next.to) }
  true
}

spec fn is_ahead(drop: Drop, cursor: Int, heading: Heading, with_dips: Bool) -> Bool {
  (drop.kind is :cliff | :slope or with_dips)
    and if heading is :higher { drop.to > cursor } else { drop.to < cursor }
}

// Returns false if there's no recovery to go to.
pub fn Viewer.visit_recovery(edit self) -> Bool {
  claim result == (@selected is some(drop) and @graph.curve.recovery(drop.from) == @cursor)
  claim result == (@selected is some(drop) and @graph.curve.recovery(drop.from) is not none)

  @put_cursor(@recovery() else return false)
  true
}

pub fn Viewer.zoom_to_drop(edit self) {
  claim @selected == old @selected
  claim if @selected is some(drop) {
    @cursor == drop.to
      and @shown.has(drop.from)
      and @shown.has(@graph.curve.recovery(drop.from) else drop.to)
  }

  drop = @selected else return
  (@shown, @cursor, @is_close_up) = (@frame_for(drop), drop.to, true)
}

// A drop and its recovery, with a margin on each side.
fn Viewer.frame_for(self, drop: Drop) -> Window {
  proved require @graph.drops.has(drop)
  claim result.has(drop.from) and result.has(drop.to) and result.last <= @last_wage()
  claim if @graph.curve.recovery(drop.from) is some(wage) { result.has(wage) }

  end = @graph.curve.recovery(drop.from) else drop.to
  around((drop.from + end) / 2, (end - drop.from) * 3 / 2 + 3, @last_wage())
}

pub fn Viewer.zoom_in(edit self) { @zoom(@shown.size() / 2) }

pub fn Viewer.zoom_out(edit self) { @zoom(@shown.size() * 2) }

fn Viewer.zoom(edit self, size: Int) {
  @shown = around(@cursor, size, @last_wage())
  @is_close_up = @shown.size() < @overview.size() / 2
}

pub fn Viewer.show_overview(edit self) {
  @shown = if @overview.has(@cursor) { @overview } else { Window { first: 0, last: @last_wage() } }
  @is_close_up = false
}

pub fn Viewer.toggle_close_up(edit self) { @is_close_up = not @is_close_up }

pub fn Viewer.compare_from_cursor(edit self) { @baseline = @cursor }
