import ./curve { Curve }
import ./money { signed_dollars }
import ./reasons { reason }
import ./samples { riverton, scheme_of }

// The main cause of a drop, and then each change.
fn explain(rules: Scheme, drop: Drop) -> List<Text> {
  [rules.name_of(main_cause(rules, drop))] + changes(rules, drop.from, drop.to).map(change => {
    why = reason(rules, drop, change.part)
    "{signed_dollars(change.cents)} {rules.name_of(change.part)} {why}"
  })
}

fn explain_first(file: Str) -> List<Text> {
  rules = scheme_of(file)
  explain(rules, drops.find(Curve.new(rules, 50_00))[0])
}

test "a lost benefit takes another with it, and raises those that counted it" {
  expect explain(riverton(), Drop { from: 420_00, to: 420_01, kind: :cliff }) == [
    "Family grant",
    "-$80.00 Family grant stops above $420.00",
    "-$14.00 School meals stops with Family grant",
    "+$0.01 Earnings are higher",
    "+$7.99 Food aid counts Family grant as income",
    "+$8.00 Rent aid counts Family grant as income",
  ]
}

test "the rule whose limit was passed is blamed, and not a larger one that needs it" {
  expect explain_first("benefit A\npays 1\nstops above 10\nbenefit B\npays 9\nonly with A")[0]
    == "A"
}

test "a benefit that starts can push another over its limit" {
  file = "benefit A\npays 4\nstarts at 10\nbenefit B\npays 9\ncounts earnings, A\nstops above 12"
  expect explain_first(file) == [
    "B",
    "-$9.00 B stops above $12.00 of counted income",
    "+$0.01 Earnings are higher",
    "+$4.00 A starts at $10.00",
  ]
}

test "a benefit that tapers away ends one that needs it" {
  file = "benefit A\npays 1\nwithdraws 50%\nrounds up to 0.01\nbenefit B\npays 9\nonly with A"
  expect explain_first(file)[..2] == ["B", "-$9.00 B stops with A"]
}

test "a benefit that happens to start at a cliff isn't blamed for it" {
  file = "benefit A\npays 5\nwithdraws 50%\nrounds up to 0.01\nbenefit B\npays 9\nonly with A"
  expect explain_first("{file}\nbenefit C\npays 1\nstarts at 10") == [
    "B",
    "-$9.00 B stops with A",
    "-$0.01 A tapers at 50%",
    "+$0.01 Earnings are higher",
    "+$1.00 C starts at $10.00",
  ]
}

test "a benefit that starts is blamed for a loss that follows from it, even through another" {
  file = "benefit A\npays 1\nstarts at 10\nbenefit B\npays 1\nonly with A"
  expect explain_first("{file}\ntax T\ncharges 9\nonly with {each("A", "B")}")[0] == "A"
}

test "a tax that deducts a new one is named in turn, in the order of the `deducts` line" {
  cent = "rounds up to 0.01"
  file = "tax Fee; charges 4; starts at 10.01; tax Flat; takes 10%; {cent};"
    + "tax Net; deducts Fee; takes 25%; {cent};"
    + "benefit Aid; pays 9; deducts Net, Flat, Fee; withdraws 50%; {cent}"
  rules = scheme_of(file)
  expect explain(rules, Drop { from: 10_00, to: 10_01, kind: :cliff }) == [
    "Fee",
    "-$4.00 Fee starts at $10.01",
    "-$0.01 Flat takes 10%",
    "+$0.01 Earnings are higher",
    "+$0.99 Net deducts Fee",
    "+$1.51 Aid deducts Net, Fee",
  ]
}

test "a slope names each rate" {
  tax = "tax T\ntakes 50%\ntakes 60% above 15\nrounds down to 0.01"
  expect explain_first(
    "{tax}\nbenefit A\npays 20\nwithdraws 100% above 10\nrounds down to 0.01"
  )[..3] == ["A", "-$19.99 A tapers at 100%", "-$11.50 T takes 50%, then 60%"]
}

test "a dip names the rounding" {
  expect explain_first("benefit A\npays 3\nwithdraws 50%\nrounds half up to 1")[1]
    == "-$1.00 A tapers at 50%, rounded half up to $1.00"
}
