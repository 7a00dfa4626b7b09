// Compares the drops of generated rules, and what's said of each, with the plain model.
import ./causes
import ./curve { Curve }
import ./drops
import ./model { Model, Sketches }
import ./samples { scheme_of }

test "the parts, the totals and the drops are the model's" (sketches: Sketches) {
  plain = Model.new(sketches)
  (found, totals) = (Curve.new(scheme_of(plain.file()), 5_00), plain.totals(5_00))
  expect found.totals == totals
  for wage in 0..totals.size {
    expect found.scheme.income_at(wage).parts == plain.parts(wage)
  }

  expect drops.find(found) == plain.drops(totals)
}

// The reasons that give no rates, since something starts or stops.
const switches: List<Text> = ["starts ", "stops ", "is back ", "counts "]

test "every drop is explained with the model's rates" (sketches: Sketches) {
  plain = Model.new(sketches)
  rules = scheme_of(plain.file())
  for drop in drops.find(Curve.new(rules, 5_00)) {
    for change in causes.changes(rules, drop.from, drop.to) {
      why = causes.reason(rules, drop, change.part)
      if change.part == 0 or switches.any(words => why.starts_with(words)) { continue }

      told = why.cut_text(", rounded ").0.cut_text(", counting ").0
      expect told == plain.rates(change.part, drop.from, drop.to)
    }
  }
}
