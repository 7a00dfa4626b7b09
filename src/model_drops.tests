// Compares the drops of generated rules, and what's said of each, with the plain model.
import ./causes
import ./curve { Curve }
import ./drops
import ./model { Model, Sketches }
import ./samples { scheme_of }

test "the parts, the totals and the drops are the model's" (sketches: Sketches) {
  plain = Model.new(sketches)
  (found, totals) = (Curve.new(scheme_of(plain.file()), 5_00), plain.totals(5_00))
  expect found.totals == totals
  for wage in 0..totals.size {
    expect found.scheme.income_at(wage).parts == plain.parts(wage)
  }

  expect drops.find(found) == plain.drops(totals)
}

test "every drop is explained with the model's cause, changes and reasons" (sketches: Sketches) {
  plain = Model.new(sketches)
  rules = scheme_of(plain.file())
  for drop in plain.drops(plain.totals(5_00)) {
    expect causes.main_cause(rules, drop) == plain.main_cause(drop)
    found = causes.changes(rules, drop.from, drop.to)
    expect found.map(change => (Int(change.part), change.cents)) == plain.changes(drop)
    for change in found {
      expect plain.reasons(drop, change.part).has(causes.reason(rules, drop, change.part))
    }
  }
}
