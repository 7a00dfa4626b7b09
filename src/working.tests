import ./rules_file
import ./samples { file_of, riverton, scheme_of }
import ./screens { dialog_lines }
import ./sittings { opened, screen_of, visitor_screen }

fn explained(rules: Scheme, wage: scheme.Wage, part: Size) -> Text {
  explain(rules, rules.income_at(wage).parts, part)
}

test "it shows what's counted, and the amount before rounding" {
  expect explained(riverton(), 420_01, 6)
    == "Counts $420.01 (Earnings, Family grant). Comes to $102.999, rounded down to $0.01."
  expect explained(riverton(), 400_00, 7)
    == "Counts $435.00 (Earnings, Family grant, less Income tax, less Payroll tax). Comes to $168.50."
  expect explained(riverton(), 400_00, 4) == "Comes to $14.00."
}

test "it says why a rule doesn't apply" {
  expect explained(riverton(), 420_01, 3) == "Counts $420.01 (Earnings), and stops above $420.00."
  expect explained(riverton(), 420_01, 4) == "Only with Family grant."
  expect explained(riverton(), 0, 5) == "Counts $0.00 (Earnings), and starts at $160.00."
  expect explained(scheme_of("benefit A\npays 1\nonly if adults > 1"), 0, 1)
    == "Only if adults > 1."
}

test "of several conditions that fail, it names the last" {
  screen = visitor_screen("benefit Aid; only if age > 60; only if children > 3; pays 10", "w")
  expect dialog_lines(screen).has("$0.00 Aid: Only if children > 3.")
}

// These include parts of each other, a rule's name, and words of the rules file.
const facts: List<Text> = ["rent_2", "rent", "Rent", "Fee", "of", "above", "up", "a", "b", "c"]

type Fact = Int where 0 <= it <= 9

test "a fact is listed as unused just when the rules can be read without it" (picks: [Fact?; 11]) {
  // Each ? is a place for a fact. The tax never applies.
  var rules = "tax Fee; only if 0; charges ? + 1; takes 5% above 2*?; rounds up to 1;"
    + "benefit Aid; pays 5% of ? up to c-?; deducts Fee; only if ?; only if ?>=?;"
    + "adds 1% above ?; withdraws 1% above 9 + ?; starts at ?; stops above ?; rounds up to 1"
  for pick in picks {
    (before, after) = rules.cut('?')
    rules = "{before}{pick.map(at => facts[at]) else "1"}{after else panic("there's a place")}"
  }

  details = facts.map(fact => "{fact} = 1").join(";")
  app = opened("earnings = 100; {details}", rules)
  unused = facts.filter(fact => {
    var home = copy app.viewer.home
    _ = home.facts.swap_remove(fact)
    _ = rules_file.parse(file_of(rules), home) catch _ { return false }
    true
  })

  expect dialog_lines(screen_of(app, "w"))[0]
    == if unused.is_empty() {
      "A week at $100.00"
    } else {
      "Not used by any rule: {unused.join(", ")}."
    }
}
