import ./curve { Curve }
import ./money { signed_dollars }
import ./samples { riverton, scheme_of }

// The main cause of a drop, and then each change.
fn explain(rules: Scheme, drop: Drop) -> List<Text> {
  [rules.name_of(main_cause(rules, drop))] + changes(rules, drop.from, drop.to).map(change => {
    why = reason(rules, drop, change.part)
    "{signed_dollars(change.cents)} {rules.name_of(change.part)} {why}"
  })
}

fn explain_first(file: Str) -> List<Text> {
  rules = scheme_of(file)
  explain(rules, drops.find(Curve.new(rules, 50_00))[0])
}

test "a lost benefit takes another with it, and raises those that counted it" {
  expect explain(riverton(), Drop { from: 420_00, to: 420_01, kind: :cliff }) == [
    "Family grant",
    "-$80.00 Family grant stops above $420.00",
    "-$14.00 School meals stops with Family grant",
    "+$0.01 Earnings are higher",
    "+$7.99 Food aid counts Family grant as income",
    "+$8.00 Rent aid counts Family grant as income",
  ]
}

test "the rule whose limit was passed is blamed, and not a larger one that needs it" {
  expect explain_first("benefit A\npays 1\nstops above 10\nbenefit B\npays 9\nonly with A")[0]
    == "A"
}

test "a benefit that starts can push another over its limit" {
  file = "benefit A\npays 4\nstarts at 10\nbenefit B\npays 9\ncounts earnings, A\nstops above 12"
  expect explain_first(file) == [
    "B",
    "-$9.00 B stops above $12.00 of counted income",
    "+$0.01 Earnings are higher",
    "+$4.00 A starts at $10.00",
  ]
}

test "a benefit that tapers away ends one that needs it" {
  file = "benefit A\npays 1\nwithdraws 50%\nrounds up to 0.01\nbenefit B\npays 9\nonly with A"
  expect explain_first(file)[..2] == ["B", "-$9.00 B stops with A"]
}

test "a benefit that happens to start at a cliff isn't blamed for it" {
  file = "benefit A\npays 5\nwithdraws 50%\nrounds up to 0.01\nbenefit B\npays 9\nonly with A"
  expect explain_first("{file}\nbenefit C\npays 1\nstarts at 10") == [
    "B",
    "-$9.00 B stops with A",
    "-$0.01 A tapers at 50%",
    "+$0.01 Earnings are higher",
    "+$1.00 C starts at $10.00",
  ]
}

test "a benefit that starts is blamed for a loss that follows from it, even through another" {
  file = "benefit A\npays 1\nstarts at 10\nbenefit B\npays 1\nonly with A"
  expect explain_first("{file}\ntax T\ncharges 9\nonly with {each("A", "B")}")[0] == "A"
}

test "a tax that deducts a new one is named in turn, in the order of the `deducts` line" {
  cent = "rounds up to 0.01"
  file = "tax Fee; charges 4; starts at 10.01; tax Flat; takes 10%; {cent};"
    + "tax Net; deducts Fee; takes 25%; {cent};"
    + "benefit Aid; pays 9; deducts Net, Flat, Fee; withdraws 50%; {cent}"
  rules = scheme_of(file)
  expect explain(rules, Drop { from: 10_00, to: 10_01, kind: :cliff }) == [
    "Fee",
    "-$4.00 Fee starts at $10.01",
    "-$0.01 Flat takes 10%",
    "+$0.01 Earnings are higher",
    "+$0.99 Net deducts Fee",
    "+$1.51 Aid deducts Net, Fee",
  ]
}

test "a slope names each rate" {
  tax = "tax T\ntakes 50%\ntakes 60% above 15\nrounds down to 0.01"
  expect explain_first(
    "{tax}\nbenefit A\npays 20\nwithdraws 100% above 10\nrounds down to 0.01"
  )[..3] == ["A", "-$19.99 A tapers at 100%", "-$11.50 T takes 50%, then 60%"]
}

test "a dip names the rounding" {
  expect explain_first("benefit A\npays 3\nwithdraws 50%\nrounds half up to 1")[1]
    == "-$1.00 A tapers at 50%, rounded half up to $1.00"
}

// The reason that's given for the last rule's change over the first slope.
fn last_reason(file: Str) -> Text {
  rules = scheme_of(file)
  slope = drops.find(Curve.new(rules, 50_00)).first_where(drop => drop.kind is :slope)
  reason(rules, slope else panic("there's a slope"), rules.rules.size)
}

// This makes a slope from $0 to $20, over which A goes from $60 to nothing.
const steep = "benefit A; pays 60; withdraws 300%; rounds down to 0.01"

test "the verb changes each time that the rates change sign" {
  rates = "adds 10%; adds 20% above 2; withdraws 20% above 4; withdraws 5% above 6; adds 1% above 8"
  expect last_reason("{steep}; benefit B; pays 9; {rates}; rounds down to 0.01")
    == "builds at 10%, then 20%, then tapers at 20%, then 5%, then builds at 1%"
}

test "0% isn't named, nor a rate with no room, and a rate isn't repeated around them" {
  rates = "takes 0%; takes 10% above 2; takes 0% above 4; takes 50% above 6;"
    + "takes 10% above 3 * children; takes 0% above 8"
  expect last_reason("{steep}; tax T; {rates}; rounds down to 0.01") == "takes 10%"
}

test "a rate isn't named while the benefit stays at nothing, even if it comes back later" {
  rates = "withdraws 50%; withdraws 70% above 3; adds 10% above 4; adds 40% above 6"
  expect last_reason("{steep}; benefit B; pays 1; {rates}; rounds down to 0.01")
    == "tapers at 50%, then builds at 40%"
}

test "a rate is named while the benefit is only nothing once it's rounded" {
  rates = "withdraws 10%; withdraws 1% above 5"
  expect last_reason("{steep}; benefit B; pays 1; {rates}; rounds down to 1")
    == "tapers at 10%, then 1%"
}

test "a counted income that falls meets the higher rates first" {
  rates = "takes 1%; takes 2% above 20; takes 3% above 40; takes 4% above 60"
  expect last_reason("{steep}; tax T; counts A; {rates}; rounds down to 0.01")
    == "takes 3%, then 2%, then 1%, counting A"
}

test "on a slope, a rounding to more than $1 comes between the rates and what's counted" {
  told = ["1", "1.01"].map(step => {
    last_reason("{steep}; tax T; counts A; takes 10%; rounds up to {step}")
  })

  expect told == ["takes 10%, counting A", "takes 10%, rounded up to $1.01, counting A"]
}

test "a rate that gives back all that it took isn't named" {
  // Over the slope, C goes from $5 up to $10 and down to $2.
  hump = "benefit C; pays 5; adds 50%; withdraws 80% above 10; rounds down to 0.01"
  rates = "takes 10%; takes 20% above 6"
  expect last_reason("{steep}; {hump}; tax T; counts C; {rates}; rounds down to 0.01")
    == "takes 10%, counting C"
}

test "a benefit that has tapered away isn't said to stop" {
  barred = each("stops above 15", "only with A")
  first = "benefit A; pays 40; withdraws 200%; rounds down to 0.01"
  expect last_reason("{first}; benefit B; pays 1; withdraws 20%; {barred}; rounds down to 0.01")
    == "tapers at 20%"
}

test "a tax that starts at nothing is told by its rate" {
  expect last_reason("{steep}; tax T; takes 10% above 8; starts at 5; rounds down to 0.01")
    == "takes 10%"
}

test "a rule that starts or stops during a slope is told with its rates, in order" {
  // The cent that each of these loses at its threshold is made up by the cent of pay.
  taper = "benefit A; pays 9; withdraws 150%; withdraws 0% above 2.49; withdraws 150% above 2.51"
  flat = "{taper}; rounds down to 0.01"
  expect last_reason(
    "{flat}; tax T; charges 0.01; takes 9% above 4; starts at 2.5; rounds down to 0.01"
  ) == "starts at $2.50, then takes 9%"
  expect last_reason(
    "{flat}; benefit B; pays 0.11; withdraws 4%; withdraws 7% above 2.5; stops above 2.5; rounds up to 0.01"
  ) == "tapers at 4%, then stops above $2.50"
}

test "a rule is said to stop for the first of two reasons that it meets" {
  taper = "withdraws 200%; withdraws 0% above 2; withdraws 200% above 2.01; rounds down to 0.01"
  expect last_reason("benefit A; pays 9; {taper}; benefit B; pays 0.01; only with A; stops above 2")
    == "stops above $2.00"
}
