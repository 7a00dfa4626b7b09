import ./samples {
  file_of, household_of, okafors, riverton, riverton_rules, scheme_of, visitor, visitor_details,
}
import ./screens { dialog_lines }
import ./sittings { medium, opened, parts_after, screen_of, visitor_screen }

fn mistake_in(file: Str) -> Text { mistake_for(okafors(), file) }

fn mistake_for(home: Household, file: Str) -> Text {
  _ = parse(file_of(file), home) catch found { return "{found.line}: {found.message}" }
  "no mistake"
}

test "the example comes to what was worked out by hand" {
  // Food aid counts $480, and loses 10% of $280. Rent aid counts $435, and loses 10% of $135.
  expect riverton().income_at(400_00).parts
    == [400_00, -14_40, -30_60, 80_00, 14_00, 114_00, 97_00, 168_50]

  // Food aid is $125 - $38 - 45% of $20. Rent aid counts $515.70.
  expect riverton().income_at(600_00).parts == [600_00, -38_40, -45_90, 0, 0, 114_00, 78_00, 160_43]
}

test "a credit can build up, level off and taper" {
  credit = scheme_of(
    "benefit Credit\nadds 40%\nadds 0% above 100\nwithdraws 20% above 200\nrounds up to 1"
  )
  expect [1, 100_00, 200_00, 304_99, 400_00].map(wage => credit.income_at(wage).parts[1])
    == [1_00, 40_00, 40_00, 20_00, 0]
}

test "a benefit's rates are all summed before it's kept from going below zero" {
  aid = "benefit Aid\npays 50\nwithdraws 100% above 100\nadds 50% above 300\nrounds down to 0.01"
  expect [400_00, 600_00, 602_00].map(wage => scheme_of(aid).income_at(wage).parts[1])
    == [0, 0, 1_00]
  expect scheme_of(aid.replace("adds", "withdraws 0% above 150\nadds")).total_at(400_00) == 450_00
}

test "every condition has to hold" {
  fee = "tax Fee\ncharges 5\nonly if children > 2\nonly if rent"
  expect scheme_of(fee).income_at(0).total == 0
  expect scheme_of(fee.replace("> 2", "= 2")).income_at(0).total == -5_00
}

test "a mistake in a heading is reported" {
  expect mistake_in("# nothing") == "1: there are no rules in this file"
  expect mistake_in(each("pays 5", "tax")).starts_with("1: expected a rule to begin")
  expect mistake_in("tax A\ncharges 1\ntax a") == "3: the name `a` is taken"
  expect mistake_in("tax Earnings") == "1: the name `Earnings` is taken"
  expect mistake_in("tax A, B") == "1: a rule's name can't have a comma"
}

test "a rule has to be complete" {
  expect mistake_in("benefit A\nwithdraws 5%") == "1: `A` doesn't say what it pays or takes"
  expect mistake_in(each("tax A\ntakes 5%", "tax A\ncharges 50% of 0.01")).contains("its rounding")
  expect mistake_in("benefit A\npays 1000000000").contains("more than a billion")
}

test "a mistake in a clause is reported with its line" {
  above = "tax T\ncharges 1\nbenefit B\npays 1\n"
  expect mistake_in(above + "gives 5").starts_with("5: expected one of these")
  expect mistake_in(above + "takes 5%") == "5: a benefit can't have `takes`"
  expect mistake_in(above + "pays 2") == "5: this rule already has `pays`"
  expect mistake_in(above + "withdraws 5 above 9").starts_with("5: expected a rate")
  expect mistake_in(above + "adds 5% above 9\nadds 5% above 8").starts_with("6: this rate starts")
  expect mistake_in(above + "counts B") == "5: no rule above this one is named `B`"
  expect mistake_in(above + "counts T") == "5: `T` goes in `deducts`"
  expect mistake_in(above + "deducts earnings").starts_with("5: `earnings` isn't a tax")
  expect mistake_in(above + "deducts T, T") == "5: `T` is listed twice"
  expect mistake_in(above + "only if pets") == "5: the household's file doesn't give `pets`"
  expect mistake_in(above + each("rounds down", "rounds up to 0", "rounds off to 1"))
    .starts_with("5: expected down, up")
}

// Each way to get a line wrong by misspelling a word, adding one, or giving only the first.
fn slips_in(line: Str) -> List<Text> {
  words = line.words().list()
  var slips: List<Text> = [words[0]]
  for at, word in words {
    for wrong in ["{word}x", "{word} x"] {
      slips.push("{words[..at].join(" ")} {wrong} {words[at + 1..].join(" ")}")
    }
  }

  slips
}

test "any slip in any of the example's clauses is reported on its own line" {
  all = riverton_rules.lines()
  clauses = meaningful_lines(riverton_rules).filter(line => heading(line) is none)
  expect clauses.size == 26
  for line in clauses {
    (above, below) = (all[..line.number - 1].join("\n"), all[line.number..].join("\n"))
    for slip in slips_in(line.text) {
      expect mistake_in("{above}\n{slip}\n{below}").starts_with("{line.number}: ")
    }
  }
}

test "names are matched in any case, but facts only exactly" {
  expect scheme_of("benefit Aid\npays 1\ntax T\ncharges 2\nonly with AID").total_at(0) == -1_00
  expect mistake_in("benefit Aid\npays Children")
    == "2: the household's file doesn't give `Children`"
}

test "no clause makes the reader or the sums panic" (clauses: List<(Clause, Text)>) {
  body = clauses.map(((clause, rest)) => "{clause.words} {rest}").join("\n")
  parsed = parse("benefit A\n{body}", okafors()) catch _ { return }
  _ = parsed.income_at(scheme.max_wage)
}

test "`up to` is refused where it reads like the end of a range" {
  line = each(
    "only if savings up to 500",
    "starts at 160 up to 300",
    "withdraws 30% above 100 up to 300",
  )
  expect mistake_in("benefit A\npays 200\n{line}\nrounds down to 0.01").starts_with("3: `up to`")
}

type Dollars = Int where 1 <= it <= 500

// What a rule comes to on a wage of $2,000, or none if its file is refused.
fn comes_to(lines: Str) -> Int? {
  parsed = parse("{lines}\nrounds down to 0.01", okafors()) catch _ { return none }
  parsed.income_at(2000_00).parts[1].abs()
}

test "a line with `up to` does what it says in English, or is refused" (a: Dollars, b: Dollars) {
  (low, high) = (min(a, b), max(a, b))

  // These read as a cap, which has to be accepted. There's one adult.
  expect comes_to("benefit A\npays {a} * adults up to {b}") == 100 * low
  expect comes_to("tax A\ncharges {a} up to {b} * adults") == 100 * low
  expect comes_to("benefit A\npays 1\nstops above 2000 + {a} * adults up to 2000 - {b}") == 0

  // These read as a range.
  for (lines, cents) in [
    ("tax A\ntakes 10% above {low} up to {high}", 10 * (high - low)),
    ("benefit A\nadds 10% above {low} up to {high}", 10 * (high - low)),
    ("benefit A\npays 900\nwithdraws 10% above {low} up to {high}", 900_00 - 10 * (high - low)),
    ("benefit A\npays 1\nstarts at {low} up to {high}", 0),
    ("benefit A\npays 1\nonly if {a} up to {b}", if a <= b { 1_00 } else { 0 }),
    ("benefit A\npays 1\nonly if rent >= 1 up to {b}", if 260 <= b { 1_00 } else { 0 }),
  ] {
    expect (comes_to(lines) else cents) == cents
  }
}

test "a percentage of nothing is refused" {
  line = each("charges 5%", "charges 100 + 10%", "stops above 130%", "only if rent > 30%")
  expect mistake_in("tax A\n{line}").starts_with("2: ")
}

test "a rate that's written to start where the one before it does is refused" {
  start = each("", " above 280", " above 50 * children")
  expect mistake_in("tax A\ntakes 6.2%{start}\ntakes 1.45%{start}\nrounds down to 0.01")
    .starts_with("3: this rate starts")
}

type Start = Int where 0 <= it <= 3
type Spelling = plain | with_cents | with_sign | left_out

fn above(start: Int, spelling: Spelling) -> Text {
  match spelling {
    :with_cents => "above {start}.00"
    :with_sign => "above ${start}"
    :left_out if start == 0 => ""
    :plain | :left_out => "above {start}"
  }
}

test "each rate that starts at a plain amount is used, or the rule is refused" (
  starts: [(Start, Spelling); 3],
) {
  for count in 1..=starts.size {
    // Only the rate at `used` is above 0%.
    for used in 0..count {
      lines = List.filled_by(count, at => {
        "takes {if at == used { 10 } else { 0 }}% {above(starts[at].0, starts[at].1)}"
      })

      rise = every at in 1..count { starts[at - 1].0 < starts[at].0 }
      expect if comes_to("tax A\n{lines.join("\n")}") is some(cents) { cents > 0 } else { not rise }
    }
  }
}

test "facts can leave a rate with no room" {
  expect comes_to("tax A\ntakes 50% above 100\ntakes 10% above 50 * children") == 190_00
}

test "a cap that names no fact is refused, with how to limit income" {
  mistake = mistake_in("benefit Grant\npays 50 up to 420")
  expect mistake.starts_with("2: ") and mistake.contains("`stops above`")
}

test "a rule that's written to stop before it starts is refused at the later line" {
  lines = each("starts at 500\nstops above 400", "stops above 400\nstarts at 500")
  expect mistake_in("benefit Grant\npays 50\n{lines}").starts_with("4: ")
}

test "a cap or a late start is accepted if it names a fact, and so is a rule for one wage" {
  (details, lines, shown) = each(
    ("rent = 40", "pays 50 up to rent", "Cliff: $39.99 lost at $400.01"),
    ("", "pays 50; starts at 400", "Cliff: $49.99 lost at $400.01"),
    ("adults = 2", "pays 50; starts at 250 * adults", "No drops"),
  )
  expect screen_of(
    opened("earnings = 100; {details}", "benefit Grant; {lines}; stops above 400"),
    "",
  ).contains(shown)
}

type Form = number | sum | share | with_fact

// A formula that comes to this many dollars.
fn in_form(dollars: Int, form: Form) -> Text {
  match form {
    :number => "{dollars}"
    :sum => "$1 + {dollars} * 1 - 1"
    :share => "50% of {2 * dollars}"
    :with_fact => "{dollars} * 50% of children"
  }
}

test "a cap is accepted just when some household could change it" (a: Dollars, b: Dollars) {
  (left, right) = (each(Form.all), each(Form.all))
  for opening in ["benefit A\n\npays", "tax A\n\ncharges", "tax A\ncharges 1\nstops above"] {
    mistake = mistake_in("{opening} {in_form(a, left)} up to {in_form(b, right)}")
    if left is :with_fact or right is :with_fact {
      expect mistake == "no mistake"
    } else {
      expect mistake.starts_with("3: ") and mistake.contains("`stops above`")
    }
  }
}

test "a rule is refused just when its limits leave no wage for any household" (
  start: (Start, Form),
  stop: (Start, Form),
) {
  (starts, stops) =
    ("starts at {in_form(start.0, start.1)}", "stops above {in_form(stop.0, stop.1)}")
  could_apply = start.0 <= stop.0 or start.1 is :with_fact or stop.1 is :with_fact
  for (first, second) in [(starts, stops), (stops, starts)] {
    // A fact in one of the rule's other lines makes no difference.
    mistake = mistake_in("benefit A\n{first}\npays rent\n{second}\nonly if adults")
    expect mistake.starts_with(if could_apply { "no mistake" } else { "4: " })
  }
}

test "an amount with three places is refused, but not a percentage" {
  grant = "benefit Grant\npays 50"
  line = each("stops above", "only if savings <", "withdraws 5% above", "rounds down to")
  expect mistake_in("{grant}\n{line} 1.500").starts_with("3: ")
  expect mistake_in("{grant}\nwithdraws 1.500%\nrounds down to 0.01") == "no mistake"
}

test "a range that's written with a hyphen is refused" {
  lines = each(
    "only if age = 18-64\npays 60",
    "only if age = 18 - 64\npays 60",
    "starts at 160-900\npays 60",
    "withdraws 10% above 100-500\npays 60",
    "pays 30 * children up to 40-60",
  )
  mistake = mistake_for(visitor(), "benefit Grant\n{lines}\nstops above 300\nrounds down to 1")
  expect mistake.starts_with("2: ") and mistake.contains("range")
}

test "a subtraction is accepted if it names a fact, or doesn't go below zero" {
  ages = "only if age >= 18; only if age <= 64"
  expect visitor_screen("benefit Grant; {ages}; pays 60; stops above 400 - 100")
    .contains("Cliff: $59.99 lost at $300.01")
  expect parts_after(opened(visitor_details, "benefit Grant; pays 50 - 30 * children"), "", medium)
    .has("Grant $0.00")
}

// Each ? is a place where an amount can stand.
const places: List<Text> = [
  "benefit A\npays ?",
  "tax A\ncharges ?",
  "benefit A\npays ? up to rent",
  "benefit A\npays rent up to ?",
  "tax A\nstarts at ?\ncharges 1",
  "tax A\nstops above ?\ncharges 1",
  "tax A\nstops above rent up to ?\ncharges 1",
  "tax A\ntakes 5% above ?",
  "benefit A\nadds 5% above ?",
  "benefit A\nwithdraws 5% above ?\npays 1",
  "tax A\nonly if ?\ncharges 1",
  "tax A\nonly if rent = ?\ncharges 1",
  "tax A\nonly if ? <= rent\ncharges 1",
  "tax A\nonly if 0 > ?\ncharges 1",
]

test "wherever an amount stands, it's refused just when it names no fact and is below zero" (
  first: (Start, Form),
  second: Start,
  is_spaced: Bool,
) {
  hyphen = if is_spaced { " - " } else { "-" }
  for (taken, has_fact) in [
    ("{second}", false),
    ("${second}.00", false),
    ("{second}*adults", true),
  ] {
    amount = "{in_form(first.0, first.1)}{hyphen}{taken}"
    for place in places {
      mistake = mistake_in("{place.replace("?", amount)}\nrounds down to 0.01")
      if first.0 >= second or first.1 is :with_fact or has_fact {
        expect mistake == "no mistake"
      } else {
        expect mistake.starts_with("2: ") and mistake.contains("range")
      }
    }
  }
}

// A steep rate, and then a gentle one at line 4.
fn two_rates(first: Str, second: Str) -> Text {
  "benefit Aid\npays 100\nwithdraws 150% above {first}\nwithdraws 20% above {second}"
    + "\nrounds down to 0.01"
}

test "a start that's repeated in another spelling is refused" {
  (first, second) = each(
    ("150 * children", "150*children"),
    ("150 * children", "$150.00 * children"),
    ("150 * children", "children * 150"),
    ("100 + 100 * children", "100 * children + 100"),
    ("300", "200 + 100"),
    ("50% of rent", "rent * 0.5"),
  )
  expect mistake_in(two_rates(first, second))
    == "4: this rate starts where the one before it does, and would replace it"
}

test "a start that's repeated is refused even with another rate that meets it in between" {
  expect mistake_in(two_rates("150 * children", "300\nwithdraws 30% above 150 * children"))
    .starts_with("5: this rate starts where")
}

test "where different formulas meet, the later rate applies" {
  start = each("300", "100 + 100 * children", "3 * 50 * children")
  rates = "withdraws 150% above 150 * children; withdraws 20% above {start}"
  expect visitor_screen("benefit Aid; pays 100; {rates}; rounds down to 0.01").contains("No drops")
}

// There's one adult and one child at school, so different formulas of these often meet.
table Atom | halves: Int | usual: Str        | other: Str {
  half     | 1           | "0.5"             | "$0.50"
  one      | 2           | "1"               | "100%"
  two      | 4           | "2"               | "$02.0"
  adults   | 2           | "adults"          | "adults"
  pupils   | 2           | "school_children" | "school_children"
}

type Atoms = List<Atom> where 1 <= it.size <= 2
data Product { is_taken: Bool, atoms: Atoms }
type Products = List<Product> where it.size <= 3

// Both spellings add 40, which keeps the sum above zero.
fn spelled(terms: [Product]) -> Text {
  "40"
    + terms
      .map(term => {
        "{if term.is_taken { " - " } else { " + " }}{term.atoms.map(atom => atom.usual).join(" * ")}"
      })
      .join("")
}

// The terms and their factors are backwards, and each number and sign is written another way.
fn respelled(terms: [Product]) -> Text {
  "$40.00"
    + terms.reversed()
      .map(term => {
        // A percentage has to be of something.
        is_bare = term.atoms.all(atom => atom is :one)
        words = term.atoms.reversed().map(atom => if is_bare { "1.00" } else { atom.other })
        "{if term.is_taken { "-" } else { "+" }}{words.join(" of ")}"
      })
      .join("")
}

fn quarters(terms: [Product]) -> Int {
  terms.sum(term => {
    size = term.atoms[0].halves * (term.atoms.get(1)?.halves else 2)
    if term.is_taken { -size } else { size }
  })
}

fn is_same_term(a: Product, b: Product) -> Bool {
  a.is_taken == b.is_taken and (a.atoms == b.atoms or a.atoms == b.atoms.reversed())
}

fn expect_two_starts(first: [Product], second: [Product]) {
  both = first + second
  has_fact = both.any(term => term.atoms.has(:adults) or term.atoms.has(:pupils))
  has_same_terms = both.all(term => {
    first.count(other => is_same_term(term, other))
      == second.count(other => is_same_term(term, other))
  })

  expected = if quarters(second) < quarters(first) {
    "4: this rate starts below"
  } else if has_same_terms or (not has_fact and quarters(second) == quarters(first)) {
    "4: this rate starts where"
  } else {
    "no mistake"
  }

  for start in [spelled(second), respelled(second)] {
    expect mistake_in(two_rates(spelled(first), start)).starts_with(expected)
  }
}

test "two starts that meet are refused just when they're the same, however they're spelled" (
  first: Products,
  second: Products,
) {
  expect_two_starts(first, second)
  expect_two_starts(first, first)
  expect_two_starts(first + second, second + first)
  expect_two_starts(first + second, first + second + second)
  expect_two_starts(first, first.map(term => Product { ..term, is_taken: not term.is_taken }))
}

test "rates that are out of order are refused if the rule applies, or neither names a fact" {
  large = household.parse("earnings = 400\nchildren = 7")
  aid = two_rates("50 * children", "300")
  expect mistake_for(large, aid) == "4: this rate starts below the one before it"

  plain = aid.replace("50 * children", "350").replace("Aid", "Aid\nonly if children <= 4")
  expect mistake_for(large, plain) == "5: this rate starts below the one before it"
}

test "a rule for smaller families doesn't stop a large one's graph" {
  (only_if, rates) = ("only if children <= 4", "withdraws 45% above 300; rounds down to 0.01")
  aid = "pays 100; withdraws 10% above 50 * children; {rates}"
  large = "benefit Large aid; only if children > 4; pays 100; withdraws 10% above 200; {rates}"
  lines = each("{only_if}; {aid}", "{aid}; {only_if}")
  app = opened("earnings = 400; children = 7", "benefit Aid; {lines}; {large}")
  expect parts_after(app, "", medium)[2..] == ["Aid $0.00", "Large aid $45.00", "Take-home $445.00"]
  expect dialog_lines(screen_of(app, "w", medium)).has("$0.00 Aid: Only if children <= 4.")
}

type Place = Int where 0 <= it <= 4

test "a rule for other households is only let off the order of rates that name a fact" (
  starts: [(Start, Form); 3],
  place: Place,
  is_for_us: Bool,
) {
  var lines = List.filled_by(3, at => "takes 10% above {in_form(starts[at].0, starts[at].1)}")
  lines.push("rounds down to 0.01")
  lines.insert(place, "only if children <= {if is_for_us { 2 } else { 1 }}")
  file = "tax A\n{lines.join("\n")}"

  for at in 1..3 {
    ((before, before_form), (start, form)) = (starts[at - 1], starts[at])
    are_plain = before_form != :with_fact and form != :with_fact
    is_repeat = any earlier in 0..at {
      (starts[earlier].1 is :with_fact) == (form is :with_fact)
        and every between in earlier..at { starts[between].0 == start }
    }

    if is_repeat or (start < before and (is_for_us or are_plain)) {
      line = at + if place <= at { 3 } else { 2 }
      expect mistake_in(file).starts_with("{line}: this rate starts")
      return
    }
  }

  expect (scheme_of(file).total_at(100_00) == 100_00) == not is_for_us

  // That's not passed on to the next rule, and no other mistake is let off.
  next = "{file}\n{two_rates("rent", "1")}"
  expect mistake_in(next) == "10: this rate starts below the one before it"
  for slip in ["takes 5% above pets", "takes 5% above 1% of 0.01", "only if pets", "pays 5"] {
    expect mistake_in("{file}\n{slip}").starts_with("7: ")
  }

  expect mistake_in(file.replace("rounds down to 0.01", "")).contains("its rounding")
}

test "a rule isn't let off for needing one that's for other households" {
  file = "benefit Aid; only if children <= 4; pays 10; benefit Extra; only with Aid; pays 100;"
    + "withdraws 10% above 50 * children; withdraws 45% above 300; rounds down to 0.01"
  expect mistake_for(household_of("earnings = 400; children = 7"), file)
    == "8: this rate starts below the one before it"
}

test "the first mistake is the one that's reported, even before a wrong `only if`" {
  later = each("only if pets", "gives 5", "only if adults")
  expect mistake_in("{two_rates("rent", "1")}\n{later}").starts_with("4: ")
}

test "an `only if` that fails lets the rates off even from below another mistake" {
  expect mistake_in("{two_rates("rent", "1")}; gives 5; only if adults > 1")
    .starts_with("6: expected one of these")
}

// The mistake in a file that has this as its second line.
fn mistake_at(line: Str) -> Text {
  mistake_for(visitor(), "benefit Grant; {line}; rounds down to 1")
}

test "of two mistakes on one line, the leftmost is told, unless `up to` can't be there" {
  hyphen = "`40-60` is less than zero: a range can't be written with a hyphen"
  for (line, told) in [
    ("pays pets up to 40-60", "the household's file doesn't give `pets`"),
    ("pays 40-60 up to pets", hyphen),
    ("pays 50 up to 40-60", hyphen),
    ("pays 5% + pets", "`5%` has to be a percentage of something, as in `5% of rent`"),
    ("starts at pets up to 300", "`up to` can't end a range: use `stops above`"),
  ] {
    expect mistake_at(line) == "2: {told}"
  }
}

test "a formula can't have a second `up to`, a second sign or the hourly pay" {
  expect mistake_at("pays 5 * children up to 9 up to 7")
    .starts_with("2: `9 up to 7` isn't an amount")
  expect mistake_at("only if 18 <= age <= 64").starts_with("2: `age <= 64` isn't an amount")
  expect mistake_at("pays 5 * hourly_pay") == "2: a formula can't use `hourly_pay`"
}
