// A slow, plain model of the rules, their drops and their reasons, written from README.md and
// NOTES.md. world.tests goes on to what the screen shows. Generated rules are written out as a file
// for the program to read, and the model works from the sketches.
//
// It calls none of the program's code, so that one slip can't change both.
import ./drops { Drop }
import ./money { Direction }

// Everything happens within a few dollars, so that thresholds often meet.
pub type Amount = Int where 0 <= it <= 300
pub type Percent = Int where 0 <= it <= 150
pub type Step = Int where 1 <= it <= 25
pub type Children = Int where 1 <= it <= 9

// `builds_up` is whether a benefit's rate adds to it.
pub data Bend { above: Amount, percent: Percent, builds_up: Bool }
pub type Bends = List<Bend> where it.size <= 4

// `only` has a flag for the earnings, and then one for each earlier rule.
pub type Counting = earnings | everything | only([Bool; 4])

pub data Sketch {
  is_tax: Bool,
  base: Amount,
  bends: Bends,  // in any order
  starts_at: Amount?,
  stops_above: Amount?,
  counting: Counting,
  needs: u8?,  // picks one of the earlier rules
  most_children: Children?,
  direction: Direction,
  step: Step,
}

pub type Sketches = List<Sketch> where 1 <= it.size <= 4

// Rules that take more than everything would make the curve run to $100,000, so every generated
// rate ends here.
const rates_end = 400

// As in the example household.
const children = 2

// Makes a formula name a fact, without changing what it comes to.
const plus_nothing: Text = " + children - {children}"

// A part is the earnings, at 0, or what a rule adds, so the rule for a part is at `part - 1`.
// `offset` is added to each of the sketches' thresholds, to move what happens up the range.
// `grain` multiplies each of their steps of rounding.
pub type Model { sketches: List<Sketch>, offset: Int, grain: Int, exact_amounts: List<List<Int>> }

pub fn Model.new(sketches: [Sketch], offset: Int = 0, grain: Int = 1) -> Model {
  Model { sketches, offset, grain, exact_amounts: sketches.map(sketch => exact_amounts(sketch)) }
}

pub fn money_text(cents: Int) -> Text {
  size = cents.abs()
  "{if cents < 0 { "-" } else { "" }}${(size / 100).with_commas()}.{(size % 100).zero_pad(2)}"
}

// 52/12 of a week's amount, to the nearest cent.
pub fn monthly(cents: Int) -> Int {
  whole = cents.abs() * 52 / 12
  cents.sign() * if cents.abs() * 52 % 12 > 6 { whole + 1 } else { whole }
}

// While the parts miss the total, the last one that can move a cent toward it, and still be within
// a cent of its exact amount, does so.
pub fn monthly_parts(weekly: [Int]) -> List<Int> {
  var parts = weekly.map(cents => monthly(cents))
  while parts.sum() != monthly(weekly.sum()) {
    cent = if parts.sum() < monthly(weekly.sum()) { 1 } else { -1 }
    errors = List.filled_by(parts.size, part => 12 * (parts[part] + cent) - 52 * weekly[part])
    last = errors.find_last_where(error => error.abs() < 12) else panic("one was rounded")
    parts[last] += cent
  }

  parts
}

pub fn name_of(part: Int) -> Text {
  if part == 0 { "Earnings" } else { "R{part}" }
}

fn names(parts: [Int]) -> Text { parts.map(part => name_of(part)).join(", ") }

fn Model.is_tax(self, part: Int) -> Bool { part > 0 and @sketches[part - 1].is_tax }

fn Model.needed_by(self, part: Int) -> Int? {
  pick = try @sketches[part - 1].needs
  if part == 1 { none } else { 1 + pick % (part - 1) }
}

// Whether the rule for `part` counts or deducts an earlier part. One that names no income counts
// the earnings.
fn Model.counts(self, part: Int, earlier: Int) -> Bool {
  match @sketches[part - 1].counting {
    :earnings => earlier == 0
    :everything => true
    :only(flags) => flags[earlier]
      or (earlier == 0 and every other in 1..part { not flags[other] or @is_tax(other) })
  }
}

fn Model.counted_by(self, part: Int) -> List<Int> {
  List.filled_by(part, at => Int(at)).filter(earlier => @counts(part, earlier))
}

// A file's amounts have no commas.
fn Model.threshold(self, cents: Int) -> Text { money_text(cents + @offset).replace(",", "") }

pub fn Model.file(self) -> Text {
  var lines = List<Text>()
  for at, sketch in @sketches {
    part = at + 1
    (kind, flat, up, down) = if sketch.is_tax {
      ("tax", "charges", "takes", "takes")
    } else {
      ("benefit", "pays", "adds", "withdraws")
    }

    lines.push("{kind} {name_of(part)}\n{flat} {money_text(sketch.base)}")
    bends = sketch.bends.sorted_by(bend => bend.above)
    for place, bend in bends {
      verb = if bend.builds_up { up } else { down }

      // Two rates can only share a start through different formulas.
      ties = bends[..place].count(other => other.above == bend.above)
      nothing = plus_nothing.repeat(ties)
      lines.push("{verb} {bend.percent}% above {@threshold(bend.above)}{nothing}")
    }

    if not sketch.bends.is_empty() { lines.push("{down} 0% above {@threshold(rates_end)}") }
    lines.push("rounds {@rounding_text(part)}")
    if sketch.starts_at is some(cents) {
      // A rule can only start above where it stops through a fact.
      nothing = if cents > (sketch.stops_above else cents) { plus_nothing } else { "" }
      lines.push("starts at {@threshold(cents)}{nothing}")
    }

    if sketch.stops_above is some(cents) { lines.push("stops above {@threshold(cents)}") }
    if sketch.most_children is some(most) { lines.push("only if children <= {most}") }
    if @needed_by(part) is some(needed) { lines.push("only with {name_of(needed)}") }
    if sketch.counting is :earnings { continue }

    lines.push("counts {names(@counted_by(part).filter(other => not @is_tax(other)))}")
    taxes = @counted_by(part).filter(other => @is_tax(other))
    if not taxes.is_empty() { lines.push("deducts {names(taxes)}") }
  }

  lines.join("\n")
}

fn Model.step(self, part: Int) -> Int { @sketches[part - 1].step * @grain }

fn Model.rounding_text(self, part: Int) -> Text {
  "{@sketches[part - 1].direction.name.replace("_", " ")} to {money_text(@step(part))}"
}

// The percentage of one cent of counted income that's added to the amount.
fn rate_on(sketch: Sketch, cent: Int) -> Int {
  var rate = 0, since = 0
  for bend in sketch.bends {
    if not since <= bend.above < cent <= rates_end { continue }
    rate = if sketch.is_tax or bend.builds_up { bend.percent } else { -bend.percent }
    since = bend.above
  }

  rate
}

// The amount before rounding, in hundredths of a cent, at each counted income up to `rates_end`.
fn exact_amounts(sketch: Sketch) -> List<Int> {
  var exact = sketch.base * 100
  List.filled_by(rates_end + 1, cent => {
    exact += rate_on(sketch, cent)
    max(exact, 0)
  })
}

fn Model.exact_amount(self, part: Int, income: Int) -> Int {
  @exact_amounts[part - 1][income.clamp(0, rates_end)]
}

// A rule's counted income, less the offset, so that it can be compared with the sketch.
fn Model.income(self, part: Int, parts: [Int]) -> Int {
  var income = -@offset
  for earlier in 0..part {
    if @counts(part, earlier) { income += parts[earlier] }
  }

  income
}

type Standing = applies | not_for_us | lacks_its_rule | below_start | above_limit

fn Model.standing(self, part: Int, parts: [Int]) -> Standing {
  (sketch, income) = (@sketches[part - 1], @income(part, parts))
  if children > (sketch.most_children else children) { return :not_for_us }
  if @needed_by(part) is some(needed) and parts[needed] == 0 { return :lacks_its_rule }
  if income < (sketch.starts_at else income) { return :below_start }
  if income > (sketch.stops_above else income) { :above_limit } else { :applies }
}

fn Model.amount(self, part: Int, parts: [Int]) -> Int {
  if @standing(part, parts) != :applies { return 0 }
  sketch = @sketches[part - 1]
  mode: Round = match sketch.direction {
    :down => :floor
    :up => :ceiling
    :half_up => :half_up
    :half_even => :half_even
  }

  exact = @exact_amount(part, @income(part, parts))
  (exact.mul_div(1, @step(part) * 100, mode) else panic("it's small")) * @step(part)
}

pub fn Model.parts(self, wage: Int) -> List<Int> {
  var parts: List<Int> = [wage]
  for part in 1..=@sketches.size {
    amount = @amount(part, parts)
    parts.push(if @is_tax(part) { -amount } else { amount })
  }

  parts
}

pub fn Model.total(self, wage: Int) -> Int { @parts(wage).sum() }

// Whether each rule applies, and how many of its rates have begun, unless it comes to nothing.
fn Model.stages(self, wage: Int) -> List<(Standing, Int?)> {
  parts = @parts(wage)
  List.filled_by(@sketches.size, at => {
    (bends, income) = (@sketches[at].bends, @income(at + 1, parts))
    has_ended = not bends.is_empty() and rates_end < income
    begun: Int? = if parts[at + 1] == 0 {
      none
    } else {
      bends.count(bend => bend.above < income) + if has_ended { 1 } else { 0 }
    }

    (@standing(at + 1, parts), begun)
  })
}

// How far the graph goes, before any loss is waited for. The taxes come to less than $50, so every
// counted income has settled well within $100 of the offset.
pub fn Model.range(self, earnings: Int) -> Int {
  var last_change = 0
  for wage in 1_00..@offset + 100_00 by 1_00 {
    if @stages(wage) != @stages(wage - 1_00) { last_change = wage }
  }

  var range = 2000_00
  while range < 2 * earnings or 4 * range < 5 * last_change { range += 100_00 }
  range
}

// The total at each wage up to `at_least`, and then on until every loss is recovered.
pub fn Model.totals(self, at_least: Int) -> List<Int> {
  var totals = List.filled_by(at_least + 1, wage => @total(wage))
  highest = totals.max() else panic("it has the total at $0")
  while totals[totals.size - 1] < highest { totals.push(@total(totals.size)) }
  totals
}

fn Model.is_cliff(self, wage: Int) -> Bool {
  (before, after) = (@parts(wage - 1), @parts(wage))
  after.sum() < before.sum() and any part in 1..before.size {
    before[part] != after[part]
      and (@standing(part, before) != :applies or @standing(part, after) != :applies)
  }
}

// How much of a change between two wages may be rounding.
fn Model.rounding(self, from: Int, to: Int) -> Int {
  var shares: List<Int> = [0]
  for part in 1..=@sketches.size {
    met = if @applies(part, from) or @applies(part, to) {
      @rates_met(part, from, to)
    } else {
      List<Int>()
    }

    passed_on = met
      .filter(rate => rate > 0 and not @is_tax(part))
      .map(rate => (rate * @counted_by(part).sum(other => shares[other]) + 99) / 100)

    shares.push(if met.is_empty() { 0 } else { @step(part) + (passed_on.max() else 0) })
  }

  shares.sum()
}

pub fn Model.drops(self, totals: [Int]) -> List<Drop> {
  var found = List<Drop>()
  for wage in 1..totals.size {
    from = wage - 1
    if totals[wage] >= totals[from] or from < (found.last()?.to else 0) { continue }
    if @is_cliff(wage) {
      found.push(Drop { from, to: wage, kind: :cliff })
      continue
    }

    // It lasts until a cliff, a recovery or a rise that's too large to be rounding.
    var end = wage + 1, lowest = totals[wage]
    while totals[end] < totals[from] and not @is_cliff(end) {
      peak = totals[end - 1]
      if peak > max(totals[end], lowest) and peak > lowest + @rounding(from, end - 1) { break }
      lowest = min(lowest, totals[end])
      end += 1
    }

    to = from + (totals[from..end].find(lowest) else panic("it was met"))
    loss = totals[from] - lowest
    found.push(Drop {
      from,
      to,
      kind: if loss >= 5_00 or loss > @rounding(from, to) { :slope } else { :dip },
    })
  }

  found
}

// The percentage on each cent of counted income that moves a rule's amount between two wages.
fn Model.rates_met(self, part: Int, from: Int, to: Int) -> List<Int> {
  end = @income(part, @parts(to))
  var met = List<Int>(), income = @income(part, @parts(from))
  while income != end {
    next = income + (end - income).sign()
    cent = max(income, next)
    income = next
    rate = rate_on(@sketches[part - 1], cent)
    stays_at_nothing = @exact_amount(part, cent - 1) == 0 and @exact_amount(part, cent) == 0
    if rate != 0 and not stays_at_nothing { met.push(rate) }
  }

  met
}

// How those rates are told.
fn Model.rates(self, part: Int, from: Int, to: Int) -> Text {
  sketch = @sketches[part - 1]
  var words = List<Text>(), previous = 0
  for rate in @rates_met(part, from, to) {
    if rate == previous { continue }

    verb = if sketch.is_tax { "takes" } else if rate > 0 { "builds at" } else { "tapers at" }
    words.push(
      if rate.sign() == previous.sign() { "{rate.abs()}%" } else { "{verb} {rate.abs()}%" }
    )
    previous = rate
  }

  words.join(", then ")
}

// Why a part changes over a drop. There's only more than one right answer if its rule starts or
// stops more than once on the way.
pub fn Model.reasons(self, drop: Drop, part: Int) -> List<Text> {
  if part == 0 { return ["are higher"] }
  (at_start, at_end) = (@applies(part, drop.from), @applies(part, drop.to))
  if at_start and at_end { return [@movement(drop, part, drop.from, drop.to)] }

  var found = List<Text>()
  for wage in drop.from..drop.to {
    if @applies(part, wage) != at_start or @applies(part, wage + 1) != at_end { continue }
    has_jumped = @parts(wage)[part] != @parts(wage + 1)[part]
    switch = if has_jumped { @switch(part, wage) } else { "" }
    steps = if at_start {
      [@movement(drop, part, drop.from, wage), switch]
    } else {
      [switch, @movement(drop, part, wage + 1, drop.to)]
    }

    found.push(steps.filter(step => step != "").join(", then "))
  }

  found
}

fn Model.applies(self, part: Int, wage: Int) -> Bool { @standing(part, @parts(wage)) is :applies }

// How a rule starts or stops on the cent after `wage`.
fn Model.switch(self, part: Int, wage: Int) -> Text {
  sketch = @sketches[part - 1]
  income = if @counted_by(part) == [0] { "" } else { " of counted income" }
  start = "{money_text((sketch.starts_at else -1) + @offset)}{income}"
  limit = "{money_text((sketch.stops_above else -1) + @offset)}{income}"
  needed = name_of(@needed_by(part) else -1)
  match (@standing(part, @parts(wage)), @standing(part, @parts(wage + 1))) {
    (:applies, :above_limit) => "stops above {limit}"
    (:applies, :below_start) => "stops below {start}"
    (:applies, :lacks_its_rule) => "stops with {needed}"
    (:above_limit, :applies) => "is back within {limit}"
    (:below_start, :applies) => "starts at {start}"
    (:lacks_its_rule, :applies) => "starts with {needed}"
    else => panic("it applies on just one side")
  }
}

// Why a rule's amount differs between two wages at which it applies. It's empty if it doesn't.
fn Model.movement(self, drop: Drop, part: Int, from: Int, to: Int) -> Text {
  (before, after) = (@parts(from), @parts(to))
  if before[part] == after[part] { return "" }

  benefits = names(@counted_by(part).filter(other => {
    other != 0 and not @is_tax(other) and before[other] != after[other]
  }))

  taxes = names(@counted_by(part).filter(other => {
    drop.kind is :cliff
      and @is_tax(other)
      and before[other] != after[other]
      and @reasons(drop, other) != [@rates(other, from, to)]
  }))

  rates = @rates(part, from, to)
  rounded = "{rates}, rounded {@rounding_text(part)}"
  match drop.kind {
    :dip => rounded
    :slope if @step(part) > 1_00 and benefits == "" => rounded
    :slope if @step(part) > 1_00 => "{rounded}, counting {benefits}"
    :cliff if taxes != "" and benefits == "" => "deducts {taxes}"
    :cliff if taxes != "" => "counts {benefits} as income, and deducts {taxes}"
    _ if benefits == "" => rates
    :slope => "{rates}, counting {benefits}"
    :cliff => "counts {benefits} as income"
  }
}

pub fn Model.changes(self, drop: Drop) -> List<(Int, Int)> { @changes_between(drop.from, drop.to) }

// The parts that change between two wages and by how much, with the largest loss first.
pub fn Model.changes_between(self, from: Int, to: Int) -> List<(Int, Int)> {
  (before, after) = (@parts(from), @parts(to))
  List
    .filled_by(before.size, part => (Int(part), after[part] - before[part]))
    .filter(((_, cents)) => cents != 0)
    .sorted_by(((part, cents)) => (cents, part))
}

// The part to blame. At a cliff, that's the first of the changes that crosses its own threshold and
// leads to a loss, if there is one. Otherwise it's the largest loss.
pub fn Model.main_cause(self, drop: Drop) -> Int {
  changed = @changes(drop).map(((part, _)) => part)
  for part in changed {
    if drop.kind != :cliff or part == 0 or not @leads_to_loss(drop, part) { continue }
    for wage in [drop.from, drop.to] {
      if @standing(part, @parts(wage)) is :below_start | :above_limit { return part }
    }
  }

  changed[0]
}

fn Model.leads_to_loss(self, drop: Drop, part: Int) -> Bool {
  gain = @parts(drop.to)[part] - @parts(drop.from)[part]
  if gain <= 0 { return gain < 0 }
  for later in part + 1..=@sketches.size {
    depends = @counts(later, part) or @needed_by(later) == part
    if depends and @leads_to_loss(drop, later) { return true }
  }

  false
}

// How the working says that a part was reached.
pub fn Model.working(self, part: Int, wage: Int) -> Text {
  if part == 0 { return "Pay for the week, before tax." }
  (sketch, parts) = (@sketches[part - 1], @parts(wage))
  income = @income(part, parts)
  sources = @counted_by(part)
    .sorted_by(other => @is_tax(other))
    .map(other => if @is_tax(other) { "less {name_of(other)}" } else { name_of(other) })

  counts = "Counts {money_text(income + @offset)} ({sources.join(", ")})"
  match @standing(part, parts) {
    :not_for_us => "Only if children <= {sketch.most_children else -1}."
    :lacks_its_rule => "Only with {name_of(@needed_by(part) else -1)}."
    :below_start => "{counts}, and starts at {money_text((sketch.starts_at else -1) + @offset)}."
    :above_limit =>
      "{counts}, and stops above {money_text((sketch.stops_above else -1) + @offset)}."
    :applies => {
      exact = @exact_amount(part, income)
      fraction = (exact % 100).zero_pad(2).trim_suffix("0").trim_suffix("0")
      rounding = if exact == 100 * parts[part].abs() {
        ""
      } else {
        ", rounded {@rounding_text(part)}"
      }

      outcome = "Comes to {money_text(exact / 100)}{fraction}{rounding}."
      if sketch.bends.is_empty() { outcome } else { "{counts}. {outcome}" }
    }
  }
}
