// Reads a file of tax and benefit rules, for one household. README.md describes the format.
import ./formula
import ./household { Household }
import ./lines { Line, Mistake, Problem, at_line, meaningful_lines }
import ./money { Cents, Direction, Rounding, Step, million, read_cents, read_rate }
import ./rule { Band, Kind, Rule, earnings_part }
import ./scheme { Scheme }

// The lines that can follow a rule's heading. `is_formula` is whether all the rest of a line is an
// amount or a condition, and `only_in` is the kind of rule that it's for.
table Clause  | words: Str    | repeats: Bool | is_formula: Bool | only_in: Kind? {
  pays        | "pays"        | false         | true             | :benefit
  withdraws   | "withdraws"   | true          | false            | :benefit
  adds        | "adds"        | true          | false            | :benefit
  charges     | "charges"     | false         | true             | :tax
  takes       | "takes"       | true          | false            | :tax
  counts      | "counts"      | false         | false            | none
  deducts     | "deducts"     | false         | false            | none
  starts_at   | "starts at"   | false         | true             | none
  stops_above | "stops above" | false         | true             | none
  only_if     | "only if"     | true          | true             | none
  only_with   | "only with"   | false         | false            | none
  rounds      | "rounds"      | false         | false            | none
}

type Draft {
  rule: Rule,
  is_for_others: Bool,  // whether an `only if` fails, even one that's yet to be read
  deducted: List<Size> = [],
  seen: List<Clause> = [],
  last_starts: List<Text> = [],   // the latest rate's start as written, after any that meet it
  has_plain_limits: Bool = true,  // whether `starts at` and `stops above` name no fact
}

pub fn parse(file: Str, home: Household) -> Scheme {
  var result = Scheme.new(), section = List<Line>()
  for line in meaningful_lines(file) {
    if heading(line) is not none and not section.is_empty() {
      add_rule(edit result, section, home)
      section.clear()
    }

    section.push(line)
  }

  if section.is_empty() {
    fail Mistake { line: 1, message: "there are no rules in this file" }
  }

  add_rule(edit result, section, home)
  result
}

// The rule that a line such as `benefit Child benefit` begins.
fn heading(line: Line) -> Rule? {
  (word, name) = line.text.cut(' ')
  Rule { kind: try Kind.from_name(word), name: try name }
}

fn add_rule(edit earlier: Scheme, section: [Line], home: Household) {
  first = section[0]
  blank = heading(first) else fail Mistake {
    line: first.number,
    message: "expected a rule to begin, with `tax NAME` or `benefit NAME`",
  }

  at_line(first, () => check_name(blank.name, earlier))
  var draft = Draft { rule: blank, is_for_others: section.any(line => rules_out(line, home)) }
  for line in section[1..] {
    at_line(line, () => draft.read_line(line.text, earlier, home))
  }

  at_line(first, () => {
    // allow(slow-guard): it runs once for each rule in the file.
    earlier.add(draft.finish()) catch scheme.TooLarge(_) {
      fail Problem { message: "with this rule, the parts could come to more than a billion" }
    }
  })
}

// Whether this line is an `only if` that fails. A mistake in it is reported when its turn comes.
fn rules_out(line: Line, home: Household) -> Bool {
  condition = line.text.strip_prefix("{Clause.only_if.words} ") else return false
  holds = formula.holds(condition, home) catch Problem(_) { return false }
  not holds
}

fn check_name(name: Str, earlier: Scheme) {
  if name.has(',') { fail Problem { message: "a rule's name can't have a comma" } }
  if find_part(name, earlier) is not none { fail Problem { message: "the name `{name}` is taken" } }
}

fn find_part(name: Str, earlier: Scheme) -> Size? {
  if name.equals_no_case_ascii("earnings") { return earnings_part }
  (try earlier.rules.find_where(other => other.name.equals_no_case_ascii(name))) + 1
}

fn named_part(name: Str, earlier: Scheme) -> Size {
  find_part(name, earlier) else fail Problem { message: "no rule above this one is named `{name}`" }
}

fn Draft.read_line(edit self, text: Str, earlier: Scheme, home: Household) {
  clause = Clause.all.first_where(known => text.starts_with("{known.words} ")) else {
    choices = Clause.all.filter(known => @allows(known)).map(known => known.words).join(", ")
    fail Problem { message: "expected one of these, and then its details: {choices}" }
  }

  if not @allows(clause) {
    fail Problem { message: "a {@rule.kind} can't have `{clause.words}`" }
  }

  if @seen.has(clause) and not clause.repeats {
    fail Problem { message: "this rule already has `{clause.words}`" }
  }

  @seen.push(clause)
  rest = text[clause.words.size + 1..]
  match clause {
    :pays | :charges => @rule.base = formula.evaluate(rest, home)
    :withdraws => @add_band(rest, -1, home)
    :adds | :takes => @add_band(rest, 1, home)
    :counts => @rule.counted = read_parts(rest, earlier, are_taxes: false)
    :deducts => @deducted = read_parts(rest, earlier, are_taxes: true)
    :starts_at => @rule.starts_at = formula.start(rest, home, to_end_it: "`stops above`")
    :stops_above => @rule.stops_above = formula.threshold(rest, home)
    :only_if => if not formula.holds(rest, home) { @rule.unmet_condition = rest }
    :only_with => @rule.needs = named_part(rest, earlier)
    :rounds => @rule.rounding = read_rounding(rest)
  }

  if clause.is_formula { @rule.facts += formula.facts_in(rest) }
  if clause is :starts_at | :stops_above { @check_limits(rest) }
}

// Limits that name a fact can cross for one household with no mistake in the file.
fn Draft.check_limits(edit self, latest: Str) {
  if not formula.is_plain(latest) { @has_plain_limits = false }
  (some(least), some(most)) = (@rule.starts_at, @rule.stops_above) else return
  if @has_plain_limits and least > most {
    fail Problem { message: "`starts at` is above `stops above`, so this rule would never apply" }
  }
}

fn Draft.allows(self, clause: Clause) -> Bool { (clause.only_in else @rule.kind) == @rule.kind }

// Reads `30% above 150`. That band ends the one before it.
fn Draft.add_band(edit self, text: Str, sign: Int, home: Household) {
  (percentage, after) = text.cut_text(" above ")
  rate = read_rate(percentage) else fail Problem {
    message: "expected a rate from 0% to 1000% and where it starts, as in `30% above 150`",
  }

  start = after else "0"
  from = formula.start(start, home, to_end_it: "another rate, such as 0%, above its end")
  if edit @rule.bands.last() is some(before) {
    // Facts may put the rates out of order for a household that the rule isn't meant for. Such a
    // rule never applies, so its bands are never worked out.
    are_plain = formula.is_plain(start) and formula.is_plain(@last_starts[@last_starts.size - 1])
    if from < before.from and (are_plain or not @is_for_others) {
      fail Problem { message: "this rate starts below the one before it" }
    }

    if from != before.from { @last_starts.clear() }
    if @last_starts.any(met => is_repeat(start, met)) {
      fail Problem {
        message: "this rate starts where the one before it does, and would replace it",
      }
    }

    before.to = from
  }

  @rule.bands.push(Band { from, rate: sign * rate })
  @rule.facts += formula.facts_in(start)
  @last_starts.push(start)
}

// Whether two starts that meet are the same plain amount or the same formula. Different formulas
// can meet for one household with no mistake in the file, as `0` and `50 * children` do.
fn is_repeat(start: Str, met: Str) -> Bool {
  (formula.is_plain(start) and formula.is_plain(met)) or formula.is_same(start, met)
}

fn read_parts(names: Str, earlier: Scheme, are_taxes: Bool) -> List<Size> {
  var parts = List<Size>()
  for spaced in names.split(',') {
    name = spaced.trim()
    part = named_part(name, earlier)
    if parts.has(part) { fail Problem { message: "`{name}` is listed twice" } }
    if earlier.is_tax(part) != are_taxes {
      advice = if are_taxes { "isn't a tax, so it goes in `counts`" } else { "goes in `deducts`" }
      fail Problem { message: "`{name}` {advice}" }
    }

    parts.push(part)
  }

  parts
}

fn read_rounding(text: Str) -> Rounding {
  (words, amount) = text.cut_text(" to ")
  if Direction.all.first_where(known => known.words == words) is some(direction)
      and read_cents(amount else "") is some(cents)
      and Step.of(cents) is some(step) {
    return Rounding { direction, step }
  }

  fail Problem { message: "expected down, up, half up or half even, as in `rounds down to 0.01`" }
}

fn Draft.finish(self) -> Rule {
  has_rates = not @rule.bands.is_empty()
  if not @seen.any(clause => clause is :pays | :charges | :adds | :takes) {
    fail Problem { message: "`{@rule.name}` doesn't say what it pays or takes" }
  }

  if (has_rates or @rule.base % million != 0) and not @seen.has(:rounds) {
    fail Problem { message: "`{@rule.name}` has to state its rounding: `rounds down to 0.01`, say" }
  }

  Rule { ..@rule, counted: @rule.counted + @deducted }
}
