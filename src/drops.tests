import ./money { Direction }
import ./samples { curve_of, riverton }

fn drops_in(rules: Str) -> List<Drop> { find(curve_of(rules, 50_00)) }

const steep_taper = "benefit A\npays 15\nwithdraws 150% above 10\nrounds down to 0.01"

test "a taper that leaves something, or nothing, isn't a drop" {
  expect drops_in(steep_taper.replace("150%", each("99%", "100%"))).is_empty()
}

test "a limit makes a cliff, however small" {
  expect drops_in("benefit A\npays 0.02\nstops above 10")
    == [Drop { from: 10_00, to: 10_01, kind: :cliff }]
  expect drops_in("tax A\ncharges 3\nstarts at 10")
    == [Drop { from: 9_99, to: 10_00, kind: :cliff }]
  expect drops_in("benefit A\npays 0.01\nstops above 10").is_empty()  // The extra cent covers it.
}

test "cliffs a cent apart are two drops" {
  found = drops_in("benefit A\npays 5\nstops above 10\nbenefit B\npays 5\nstops above 10.01")
  expect found.map(drop => drop.to) == [10_01, 10_02]
}

test "a steep taper is one slope" {
  expect drops_in(steep_taper) == [Drop { from: 10_00, to: 19_99, kind: :slope }]
}

test "a slope goes on through a rise as large as the rounding, and no larger" {
  paused = "benefit A\npays 15\nwithdraws 200% above 10\nwithdraws 0% above 11\nrounds down to 0.01"
  ends = ["11.01", "11.02"].map(resumed => {
    drops_in("{paused}\nwithdraws 200% above {resumed}").map(drop => (drop.from, drop.to))
  })

  expect ends == [[(10_00, 17_51)], [(10_00, 11_00), (11_02, 17_52)]]
}

test "a cliff splits a slope" {
  found = drops_in("{steep_taper}\nbenefit B\npays 5\nstops above 15")
  expect found.map(drop => drop.kind) == [:slope, :cliff, :slope]
}

test "rounding to a dollar makes a dip at each step" {
  found = drops_in("benefit A\npays 3\nwithdraws 50% above 10\nrounds down to 1")
  expect found == [10_00, 12_00, 14_00].map(from => Drop { from, to: from + 1, kind: :dip })
}

test "the example has two cliffs and a slope" {
  found = find(Curve.new(riverton(), 2000_00)).filter(drop => drop.is_serious())
  expect found.map(drop => (drop.kind, drop.from / 100))
    == [(:cliff, 420), (:slope, 605), (:cliff, 900)]
}

test "rounding that's passed on to a top-up still makes dips" {
  credit = "benefit A\npays 9\nwithdraws 21%\nrounds down to 1"
  found = drops_in("{credit}\nbenefit B\ncounts A\nadds 30%\nrounds down to 0.01")
  expect found.map(drop => drop.kind) == List.filled(9, Kind.dip)
}

test "a slope isn't put down to the rounding of a rule that hasn't begun" {
  expect drops_in("{steep_taper}\ntax T\ntakes 5% above 1500\nrounds down to 10")
    == [Drop { from: 10_00, to: 19_99, kind: :slope }]
}

// Together these take at most 30% + 10% + 3 × 19% of each extra dollar.
data Gentle { tax: TaxRate, aid: AidTaper, credit: CreditTaper, top_ups: (TopUp, TopUp) }
type TaxRate = Int where 0 <= it <= 30
type AidTaper = Int where 0 <= it <= 10
type CreditTaper = Int where 0 <= it <= 19
type TopUp = Int where 0 <= it <= 100

test "rules that leave some of each dollar make only dips, however they round" (
  rates: Gentle,
  directions: [Direction; 5],
  in_dollars: [Bool; 5],
) {
  rules = [
    "tax Tax\ntakes {rates.tax}%",
    "benefit Aid\npays 3\ndeducts Tax\nwithdraws {rates.aid}% above 5",
    "benefit Credit\npays 5\nwithdraws {rates.credit}% above 10",
    "benefit State\ncounts Credit\nadds {rates.top_ups.0}%",
    "benefit City\ncounts State\nadds {rates.top_ups.1}%",
  ]

  // One rule's rounding shows most when it's the only one in dollars, so each of those is tried
  // too.
  var mixes = List.filled_by(5, one => List.filled_by(5, at => at == one))
  mixes.push(copy in_dollars[..])
  for coarse in mixes {
    file = List.filled_by(5, at => {
      "{rules[at]}\nrounds {directions[at].words} to {if coarse[at] { "1" } else { "0.01" }}"
    })

    expect drops_in(file.join("\n")).all(drop => drop.kind is :dip)
  }
}

test "the largest rounding can be passed on without overflowing" {
  tenfold = "adds 1000%\nrounds down to 0.01"
  chain = "benefit B\ndeducts T\n{tenfold}\nbenefit C\ncounts B\n{tenfold}\nbenefit D\ncounts C\n{tenfold}"

  // The chain adds $11.10 for each cent of pay, so these lose $8.89 and $3.89.
  (fee, kind) =
    each(("takes 50%\nrounds down to 20", Kind.slope), ("takes 37.5%\nrounds down to 15", Kind.dip))
  found = drops_in(
    "tax T\ntakes 1%\nrounds down to 800000000\n{chain}\ntax U\ntakes 1%\nrounds down to 20"
      + "\ntax V\n{fee}"
  )
  expect found == [Drop { from: 39_99, to: 40_00, kind }]
}
