import ./curve { Curve }
import ./samples { scheme_of }

// The reason that's given for the last rule's change over the first slope.
fn last_reason(file: Str) -> Text {
  rules = scheme_of(file)
  slope = drops.find(Curve.new(rules, 50_00)).first_where(drop => drop.kind is :slope)
  reason(rules, slope else panic("there's a slope"), rules.rules.size)
}

// This makes a slope from $0 to $20, over which A goes from $60 to nothing.
const steep = "benefit A; pays 60; withdraws 300%; rounds down to 0.01"

test "the verb changes each time that the rates change sign" {
  rates = "adds 10%; adds 20% above 2; withdraws 20% above 4; withdraws 5% above 6; adds 1% above 8"
  expect last_reason("{steep}; benefit B; pays 9; {rates}; rounds down to 0.01")
    == "builds at 10%, then 20%, then tapers at 20%, then 5%, then builds at 1%"
}

test "0% isn't named, nor a rate with no room, and a rate isn't repeated around them" {
  rates = "takes 0%; takes 10% above 2; takes 0% above 4; takes 50% above 6;"
    + "takes 10% above 3 * children; takes 0% above 8"
  expect last_reason("{steep}; tax T; {rates}; rounds down to 0.01") == "takes 10%"
}

test "a rate isn't named while the benefit stays at nothing, even if it comes back later" {
  rates = "withdraws 50%; withdraws 70% above 3; adds 10% above 4; adds 40% above 6"
  expect last_reason("{steep}; benefit B; pays 1; {rates}; rounds down to 0.01")
    == "tapers at 50%, then builds at 40%"
}

test "a rate is named while the benefit is only nothing once it's rounded" {
  rates = "withdraws 10%; withdraws 1% above 5"
  expect last_reason("{steep}; benefit B; pays 1; {rates}; rounds down to 1")
    == "tapers at 10%, then 1%"
}

test "a counted income that falls meets the higher rates first" {
  rates = "takes 1%; takes 2% above 20; takes 3% above 40; takes 4% above 60"
  expect last_reason("{steep}; tax T; counts A; {rates}; rounds down to 0.01")
    == "takes 3%, then 2%, then 1%, counting A"
}

test "on a slope, a rounding to more than $1 comes between the rates and what's counted" {
  told = ["1", "1.01"].map(step => {
    last_reason("{steep}; tax T; counts A; takes 10%; rounds up to {step}")
  })

  expect told == ["takes 10%, counting A", "takes 10%, rounded up to $1.01, counting A"]
}

test "a rate that gives back all that it took isn't named" {
  // Over the slope, C goes from $5 up to $10 and down to $2.
  hump = "benefit C; pays 5; adds 50%; withdraws 80% above 10; rounds down to 0.01"
  rates = "takes 10%; takes 20% above 6"
  expect last_reason("{steep}; {hump}; tax T; counts C; {rates}; rounds down to 0.01")
    == "takes 10%, counting C"
}

test "a benefit that has tapered away isn't said to stop" {
  barred = each("stops above 15", "only with A")
  first = "benefit A; pays 40; withdraws 200%; rounds down to 0.01"
  expect last_reason("{first}; benefit B; pays 1; withdraws 20%; {barred}; rounds down to 0.01")
    == "tapers at 20%"
}

test "a tax that starts at nothing is told by its rate" {
  expect last_reason("{steep}; tax T; takes 10% above 8; starts at 5; rounds down to 0.01")
    == "takes 10%"
}

test "a rule that starts or stops during a slope is told with its rates, in order" {
  // The cent that each of these loses at its threshold is made up by the cent of pay.
  taper = "benefit A; pays 9; withdraws 150%; withdraws 0% above 2.49; withdraws 150% above 2.51"
  flat = "{taper}; rounds down to 0.01"
  expect last_reason(
    "{flat}; tax T; charges 0.01; takes 9% above 4; starts at 2.5; rounds down to 0.01"
  ) == "starts at $2.50, then takes 9%"
  expect last_reason(
    "{flat}; benefit B; pays 0.11; withdraws 4%; withdraws 7% above 2.5; stops above 2.5; rounds up to 0.01"
  ) == "tapers at 4%, then stops above $2.50"
}

test "a rule is said to stop for the first of two reasons that it meets" {
  taper = "withdraws 200%; withdraws 0% above 2; withdraws 200% above 2.01; rounds down to 0.01"
  expect last_reason("benefit A; pays 9; {taper}; benefit B; pays 0.01; only with A; stops above 2")
    == "stops above $2.00"
}
