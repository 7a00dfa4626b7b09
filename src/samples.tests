// Households, rules and graphs for the other tests.
import ./curve { Curve }
import ./graph { Graph }
import ./household { Household }
import ./rules_file
import ./scheme { Scheme, Wage }

pub const riverton_rules: Str = embed "../examples/riverton.rules"
pub const okafor_details: Str = embed "../examples/okafor.household"

// A household with an age, which earns a little less than $300.
pub const visitor_details = "earnings = 280; hourly_pay = 16; children = 2; age = 30"

// A slope from $20 to $60, which a cliff at $45.01 splits in two.
pub const cliff_in_a_slope: Text =
  "benefit A; pays 60; withdraws 150% above 20; rounds down to 0.01;"
    + "benefit B; pays 5; stops above 45"

// Wherever a test gives one of the two files, a semicolon stands for a new line.
pub fn file_of(lines: Str) -> Text { lines.replace(";", "\n") }

pub fn household_of(details: Str) -> Household {
  household.parse(file_of(details)) catch mistake { panic("the details are wrong: {mistake}") }
}

pub fn okafors() -> Household { household_of(okafor_details) }

pub fn visitor() -> Household { household_of(visitor_details) }

pub fn scheme_for(home: Household, rules: Str) -> Scheme {
  rules_file.parse(file_of(rules), home) catch mistake { panic("the rules are wrong: {mistake}") }
}

pub fn scheme_of(rules: Str) -> Scheme { scheme_for(okafors(), rules) }

pub fn riverton() -> Scheme { scheme_of(riverton_rules) }

// The program's own range is $2,000 or more. A test is much quicker with a short one.
pub fn curve_of(rules: Str, range: Wage) -> Curve { Curve.new(scheme_of(rules), range) }

pub fn graph_of(rules: Str, range: Wage) -> Graph { Graph.new(curve_of(rules, range)) }
