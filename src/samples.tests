// Schemes for the other tests.
import ./household
import ./rules_file
import ./scheme { Scheme }

pub const riverton_rules: Str = embed "../examples/riverton.rules"
pub const okafor_details: Str = embed "../examples/okafor.household"

pub fn okafors() -> household.Household {
  household.parse(okafor_details) catch _ { panic("the example household is valid") }
}

pub fn scheme_of(rules: Str) -> Scheme {
  rules_file.parse(rules, okafors()) catch mistake { panic("the rules are wrong: {mistake}") }
}

pub fn riverton() -> Scheme { scheme_of(riverton_rules) }

// A household with an age, which earns a little less than $300.
pub fn visitor() -> household.Household {
  household.parse("earnings = 280\nhourly_pay = 16\nchildren = 2\nage = 30") catch _ {
    panic("this household is valid")
  }
}
