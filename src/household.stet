// A household's details, from a file of lines such as `children = 2`.
import ./lines { Mistake, Problem, at_line, meaningful_lines }
import ./money { Cents, dollars, read_cents }
import ./scheme { Wage, max_wage }

pub type HourlyPay = Cents where it > 0
pub type ShiftHours = Int where 25 <= it <= 24_00  // in hundredths

pub data Household {
  name: Text = "Household",
  earnings: Wage = 0,  // a week, at present
  hourly_pay: HourlyPay? = none,
  shift_hours: ShiftHours = 1_00,
  facts: Map<Text, Cents> = Map(),  // for the rules to use, in hundredths
}

pub fn parse(file: Str) -> Household {
  var household = Household {}, seen = Set<Text>()
  for line in meaningful_lines(file) {
    at_line(line, () => {
      (left, some(right)) = line.text.cut('=')
        else fail Problem { message: "expected a name and a value, as in `children = 2`" }

      key = left.trim()
      if seen.has(key) { fail Problem { message: "`{key}` is given twice" } }
      seen.add(key)
      household.set(key, right.trim())
    })
  }

  // Any other name is a fact, so a misspelled `earnings` would otherwise go unnoticed.
  if not seen.has("earnings") {
    fail Mistake {
      line: 1,
      message: "this file has to give the weekly pay, as in `earnings = 400`",
    }
  }

  household
}

fn Household.set(edit self, key: Str, value: Str) {
  match key {
    "name" => @name = value
    "earnings" => @earnings = Wage.of(read_number(value))
      else fail Problem { message: "weekly earnings can be at most {dollars(max_wage)}" }
    "hourly_pay" => {
      @hourly_pay = HourlyPay.of(read_number(value))
      if @hourly_pay is none { fail Problem { message: "hourly pay has to be more than 0" } }
    }
    "shift_hours" => @shift_hours = read_shift_hours(value)
      else fail Problem { message: "`{value}` isn't a number of hours from 0.25 to 24" }
    _ if is_fact_name(key) => @facts[key] = read_fact(value)
    else => fail Problem { message: "`{key}` isn't a name such as `children` or `under_5`" }
  }
}

pub fn is_fact_name(word: Str) -> Bool {
  word.get(0) is some(first)
    and first.is_letter()
    and word.bytes.all(byte => byte.is_letter() or byte.is_digit() or byte == '_')
}

fn read_shift_hours(value: Str) -> ShiftHours? {
  if value.starts_with("$") { none } else { ShiftHours.of(try read_cents(value)) }
}

fn read_fact(value: Str) -> Cents {
  match value {
    "yes" => 100
    "no" => 0
    else => read_number(value)
  }
}

fn read_number(value: Str) -> Cents {
  read_cents(value) else fail Problem {
    message: "`{value}` isn't a number such as 2 or 1250.50, from 0 to a billion",
  }
}
