// Reads a file of tax and benefit rules, for one household. README.md describes the format.
import ./formula { Condition, Formula, Threshold }
import ./household { Household }
import ./lines { Line, Mistake, Problem, at_line, meaningful_lines }
import ./money { Direction, Rate, Rounding, Step, million, read_cents, read_rate }
import ./rule { Band, Kind, Rule, earnings_part }
import ./scheme { Scheme }

// The lines that can follow a rule's heading. `only_in` is the kind of rule that one is for.
table Clause  | words: Str    | repeats: Bool | only_in: Kind? {
  pays        | "pays"        | false         | :benefit
  withdraws   | "withdraws"   | true          | :benefit
  adds        | "adds"        | true          | :benefit
  charges     | "charges"     | false         | :tax
  takes       | "takes"       | true          | :tax
  counts      | "counts"      | false         | none
  deducts     | "deducts"     | false         | none
  starts_at   | "starts at"   | false         | none
  stops_above | "stops above" | false         | none
  only_if     | "only if"     | true          | none
  only_with   | "only with"   | false         | none
  rounds      | "rounds"      | false         | none
}

// A line such as `withdraws 30% above 150`.
type RateLine { line: Int, rate: Rate, start: Threshold }

// A rule while its lines are being read. `finish` puts the other fields into `rule`.
type Draft {
  rule: Rule,
  seen: List<Clause> = [],
  deducted: List<Size> = [],
  rates: List<RateLine> = [],
  starts_at: Threshold? = none,
  stops_above: Threshold? = none,
}

pub fn parse(file: Str, home: Household) -> Scheme {
  var result = Scheme.new(), section = List<Line>()
  for line in meaningful_lines(file) {
    if heading(line) is not none and not section.is_empty() {
      add_rule(edit result, section, home)
      section.clear()
    }

    section.push(line)
  }

  if section.is_empty() {
    fail Mistake { line: 1, message: "there are no rules in this file" }
  }

  add_rule(edit result, section, home)
  result
}

// The rule that a line such as `benefit Child benefit` begins.
fn heading(line: Line) -> Rule? {
  (word, name) = line.text.cut(' ')
  Rule { kind: try Kind.from_name(word), name: try name }
}

fn add_rule(edit earlier: Scheme, section: [Line], home: Household) {
  first = section[0]
  blank = heading(first) else fail Mistake {
    line: first.number,
    message: "expected a rule to begin, with `tax NAME` or `benefit NAME`",
  }

  at_line(first, () => check_name(blank.name, earlier))
  draft = Draft.read(blank, section[1..], earlier, home)
  at_line(first, () => {
    // allow(slow-guard): it runs once for each rule in the file.
    earlier.add(draft.finish()) catch scheme.TooLarge(_) {
      fail Problem { message: "with this rule, the parts could come to more than a billion" }
    }
  })
}

fn check_name(name: Str, earlier: Scheme) {
  if name.has(',') { fail Problem { message: "a rule's name can't have a comma" } }
  if find_part(name, earlier) is not none { fail Problem { message: "the name `{name}` is taken" } }
}

fn find_part(name: Str, earlier: Scheme) -> Size? {
  if name.equals_no_case_ascii("earnings") { return earnings_part }
  (try earlier.rules.find_where(other => other.name.equals_no_case_ascii(name))) + 1
}

fn named_part(name: Str, earlier: Scheme) -> Size {
  find_part(name, earlier) else fail Problem { message: "no rule above this one is named `{name}`" }
}

// Whether the rates can be out of order depends on every `only if`, even one below a mistake. So
// all the lines are read, and then the first mistake in the file is the one that's told.
fn Draft.read(take blank: Rule, body: [Line], earlier: Scheme, home: Household) -> Draft {
  var draft = Draft { rule: blank }, mistakes = List<Mistake>()
  for line in body {
    at_line(line, () => draft.read_line(line, earlier, home)) catch found { mistakes.push(found) }
  }

  if draft.misplaced_rate() is some(found) { mistakes.push(found) }
  if mistakes.min_by(found => found.line) is some(first) { fail first }
  draft
}

fn Draft.read_line(edit self, line: Line, earlier: Scheme, home: Household) {
  clause = Clause.all.first_where(known => line.text.starts_with("{known.words} ")) else {
    choices = Clause.all.filter(known => @allows(known)).map(known => known.words).join(", ")
    fail Problem { message: "expected one of these, and then its details: {choices}" }
  }

  if not @allows(clause) {
    fail Problem { message: "a {@rule.kind} can't have `{clause.words}`" }
  }

  if @seen.has(clause) and not clause.repeats {
    fail Problem { message: "this rule already has `{clause.words}`" }
  }

  @seen.push(clause)
  rest = line.text[clause.words.size + 1..]
  match clause {
    :pays | :charges => @rule.base = @read_formula(rest).amount(home)
    :withdraws => @add_rate(line.number, rest, -1, home)
    :adds | :takes => @add_rate(line.number, rest, 1, home)
    :counts => @rule.counted = read_parts(rest, earlier, are_taxes: false)
    :deducts => @deducted = read_parts(rest, earlier, are_taxes: true)
    :starts_at => @starts_at = @read_formula(rest).start(home, to_end_it: "`stops above`")
    :stops_above => @stops_above = @read_formula(rest).threshold(home)
    :only_if => @read_condition(rest, home)
    :only_with => @rule.needs = named_part(rest, earlier)
    :rounds => @rule.rounding = read_rounding(rest)
  }

  if clause is :starts_at | :stops_above { @check_limits() }
}

// This also notes the facts that it names.
fn Draft.read_formula(edit self, text: Str) -> Formula {
  found = Formula.read(text)
  @rule.facts += found.facts()
  found
}

fn Draft.read_condition(edit self, text: Str, home: Household) {
  condition = Condition.read(text)
  @rule.facts += condition.facts()
  if not condition.holds(home) { @rule.unmet_condition = text }
}

// Limits that name a fact can cross for one household with no mistake in the file.
fn Draft.check_limits(self) {
  least = @starts_at else return
  most = @stops_above else return
  if least.cents > most.cents and least.is_plain() and most.is_plain() {
    fail Problem { message: "`starts at` is above `stops above`, so this rule would never apply" }
  }
}

fn Draft.allows(self, clause: Clause) -> Bool { (clause.only_in else @rule.kind) == @rule.kind }

// Reads `30% above 150`.
fn Draft.add_rate(edit self, line: Int, text: Str, sign: Int, home: Household) {
  (percentage, after) = text.cut_text(" above ")
  rate = read_rate(percentage) else fail Problem {
    message: "expected a rate from 0% to 1000% and where it starts, as in `30% above 150`",
  }

  to_end_it = "another rate, such as 0%, above its end"
  start = @read_formula(after else "0").start(home, to_end_it)
  @rates.push(RateLine { line, rate: sign * rate, start })
}

// The first rate that can't follow those above it. This needs every `only if` to have been read.
fn Draft.misplaced_rate(self) -> Mistake? {
  for at in 1..@rates.size {
    (earlier, next) = (@rates[..at], @rates[at])
    if @is_out_of_order(earlier[at - 1].start, next.start) {
      return Mistake { line: next.line, message: "this rate starts below the one before it" }
    }

    if is_repeat(earlier, next.start) {
      message = "this rate starts where the one before it does, and would replace it"
      return Mistake { line: next.line, message }
    }
  }

  none
}

// Facts may put the rates out of order for a household that the rule isn't meant for. Such a rule
// never applies, so its bands are never worked out.
fn Draft.is_out_of_order(self, before: Threshold, next: Threshold) -> Bool {
  next.cents < before.cents
    and (@rule.unmet_condition is none or (before.is_plain() and next.is_plain()))
}

// Whether it's the same as the last start, or as an earlier one with only starts that meet it
// in between.
fn is_repeat(earlier: [RateLine], start: Threshold) -> Bool {
  for other in reverse earlier {
    if other.start.cents != start.cents { return false }
    if other.start.is_same(start) { return true }
  }

  false
}

// Each band ends where the next one starts.
fn Draft.bands(self) -> List<Band> {
  List.filled_by(@rates.size, at => Band {
    from: @rates[at].start.cents,
    to: @rates.get(at + 1)?.start.cents,
    rate: @rates[at].rate,
  })
}

fn read_parts(names: Str, earlier: Scheme, are_taxes: Bool) -> List<Size> {
  var parts = List<Size>()
  for spaced in names.split(',') {
    name = spaced.trim()
    part = named_part(name, earlier)
    if parts.has(part) { fail Problem { message: "`{name}` is listed twice" } }
    if earlier.is_tax(part) != are_taxes {
      advice = if are_taxes { "isn't a tax, so it goes in `counts`" } else { "goes in `deducts`" }
      fail Problem { message: "`{name}` {advice}" }
    }

    parts.push(part)
  }

  parts
}

fn read_rounding(text: Str) -> Rounding {
  (words, amount) = text.cut_text(" to ")
  if Direction.all.first_where(known => known.words == words) is some(direction)
      and read_cents(amount else "") is some(cents)
      and Step.of(cents) is some(step) {
    return Rounding { direction, step }
  }

  fail Problem { message: "expected down, up, half up or half even, as in `rounds down to 0.01`" }
}

fn Draft.finish(self) -> Rule {
  has_rates = not @rates.is_empty()
  if not @seen.any(clause => clause is :pays | :charges | :adds | :takes) {
    fail Problem { message: "`{@rule.name}` doesn't say what it pays or takes" }
  }

  if (has_rates or @rule.base % million != 0) and not @seen.has(:rounds) {
    fail Problem { message: "`{@rule.name}` has to state its rounding: `rounds down to 0.01`, say" }
  }

  Rule {
    ..@rule,
    counted: @rule.counted + @deducted,
    starts_at: @starts_at?.cents,
    stops_above: @stops_above?.cents,
    bands: @bands(),
  }
}
