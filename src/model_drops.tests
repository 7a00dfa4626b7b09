// Compares the drops of generated rules, and what's said of each, with the plain model.
import ./causes
import ./curve { Curve }
import ./drops
import ./model { Bend, Model, Sketch, Sketches, name_of }
import ./reasons
import ./samples { curve_of, scheme_of }

test "the parts, the totals and the drops are the model's" (sketches: Sketches) {
  plain = Model.new(sketches)
  (found, totals) = (curve_of(plain.file(), 5_00), plain.totals(5_00))
  expect found.totals == totals
  for wage in 0..totals.size {
    expect found.scheme.income_at(wage).parts == plain.parts(wage)
  }

  expect drops.find(found) == plain.drops(totals)
}

fn expect_explanations(plain: Model) {
  rules = scheme_of(plain.file())
  for drop in plain.drops(plain.totals(5_00)) {
    expect causes.main_cause(rules, drop) == plain.main_cause(drop)
    found = causes.changes(rules, drop.from, drop.to)
    expect found.map(change => (Int(change.part), change.cents)) == plain.changes(drop)
    for change in found {
      expect plain.reasons(drop, change.part).has(reasons.reason(rules, drop, change.part))
    }
  }
}

test "every drop is explained with the model's cause, changes and reasons" (sketches: Sketches) {
  expect_explanations(Model.new(sketches))
}

test "rules that round to dollars have the model's drops and reasons" (sketches: Sketches) {
  // The steps are then from $0.25 to $6.25. The last rule makes slopes common.
  steep = Sketch {
    ..sketches[0],
    is_tax: true,
    bends: [Bend { above: 1_00, percent: 150, builds_up: false }],
    counting: :earnings,
    step: 1,
  }

  for all in [copy sketches[..], sketches + [steep]] {
    plain = Model.new(all, grain: 25)
    expect drops.find(curve_of(plain.file(), 5_00)) == plain.drops(plain.totals(5_00))
    expect_explanations(plain)
  }
}

// Sketches seldom deduct a tax at a cliff by chance. This puts a fee that starts at $2 and one that
// stops there above them, and gives each a rate on all that's above it.
fn deducting(sketches: Sketches) -> Model {
  fee = Sketch {
    is_tax: true,
    base: 1_50,
    bends: [],
    starts_at: 2_00,
    stops_above: none,
    counting: :earnings,
    needs: none,
    most_children: none,
    direction: :down,
    step: 1,
  }

  var all: List<Sketch> = [fee, Sketch { ..fee, base: 20, starts_at: none, stops_above: 1_99 }]
  for sketch in sketches {
    bend = Bend { above: 0, percent: sketch.bends.first()?.percent else 30, builds_up: false }
    all.push(Sketch { ..sketch, bends: [bend], counting: :everything })
  }

  Model.new(all)
}

test "rules that deduct taxes at a cliff are explained as in the model" (sketches: Sketches) {
  expect_explanations(deducting(sketches))
}

test "at a cliff, a rule that moves names all it counts that starts or stops" (sketches: Sketches) {
  rules = scheme_of(deducting(sketches).file())
  for drop in drops.find(Curve.new(rules, 5_00)).filter(drop => drop.kind is :cliff) {
    (before, after) = (rules.income_at(drop.from).parts, rules.income_at(drop.to).parts)
    var switched = List<Size>()
    for at, rule in rules.rules {
      part = at + 1
      if before[part] == after[part] { continue }
      if rule.bar(before) != rule.bar(after) {
        switched.push(part)
        continue
      }

      for other in rule.counted.filter(other => switched.has(other)) {
        expect reasons.reason(rules, drop, part).contains(name_of(other))
      }
    }
  }
}

// Each of these has a rate, and stays at one amount over the few dollars that are looked at.
const idle_rules: List<Text> = [
  "tax Idle\ntakes 5% above 1000",
  "tax Idle\ntakes 0%",
  "tax Idle\ntakes 5%\nstarts at 1000",
  "benefit Idle\npays 0\nwithdraws 5%",
  "benefit Idle\npays 20\nwithdraws 5% above 1000",
]

test "a rule that's doing nothing changes no drop, however it rounds" (sketches: Sketches) {
  // The last rule makes slopes common, with a short rise between two of them.
  steep = "withdraws 200% above 1\nwithdraws 0% above 2\nwithdraws 200% above 2.50"
  file = "{Model.new(sketches).file()}\nbenefit Steep\npays 4\n{steep}\nrounds down to 0.01"
  without = drops.find(curve_of(file, 5_00))
  for idle in idle_rules {
    expect drops.find(curve_of("{file}\n{idle}\nrounds down to 10", 5_00)) == without
  }
}
