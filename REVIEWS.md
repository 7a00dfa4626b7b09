# Reviews

## 2027-01-07, of a1778cc

**No bug was found.** All of this was tried on the built program, in a terminal:

- 150 generated files of 2 to 9 rules, with everyday amounts, against a separate model. Their 524
  drops had the right loss and recovery, and changes that add up. The month's list, its better or
  worse off line and the rows of shifts agreed too. Random keys in small windows never crashed it.
- `m` twice, over a notice, and inside each dialog and the page of shifts. Resizing with a page
  open, down to below the smallest window, and Ctrl-C.
- Files with a byte-order mark, CR LF, CR alone, Latin-1, and names with wide, invisible or control
  characters. Files that were empty, cut short, doubled, swapped, piped, linked or replaced in use,
  and some twenty odd formulas and conditions.
- The whole $100,000 range, with 38 rules, and with five million drops. The slowest start was 8 s,
  and the slowest key under half a second.

### For the owner to decide

Each of these follows README.md or NOTES.md, but could mislead a visitor. The worst is first, and a
semicolon stands for a new line.

1. **A range written with a hyphen is read as a subtraction, with no warning.** With
   `earnings = 280; age = 30` and `benefit Grant; only if age = 18-64; pays 60; stops above 300`, the
   age is compared with -46. The Grant is $0.00, and the screen says "No drops: up to $2,000.00 a
   week, earning more never leaves less", where the writer meant a $59.99 cliff at $300.01. Likewise
   `starts at 160-900` starts at $0 and never stops, and `withdraws 10% above 100-500` starts at $0.
   A range written with `up to` is refused in those places. Should these be too, under rule 7?
2. **`up to` with a fact can still be meant as a limit on earnings.** With `children = 2`,
   `pays 25 * children up to 420` pays $50.00 at every wage, and the screen says "No drops".
   README.md warns of it, but the program doesn't.
3. **One rule's coarse rounding can turn another's slope into a dip.** Take `earnings = 300`, with
   `benefit Grant; pays 100; withdraws 1% above 100; rounds up to 10` and
   `benefit Aid; pays 54; withdraws 120% above 300; rounds down to 0.01`. From $300.00 to $344.96,
   Aid's taper loses $9.00, while the Grant stays at $100.00. It opens with "No cliffs or slopes",
   and `n` finds nothing. `N` calls it a dip, "rounded down to $0.01". Should a rule whose amount
   doesn't change count toward the allowance for rounding?
4. **A "small dip" can be large.** With `earnings = 290; hourly_pay = 15` and
   `benefit Grant; pays 100; withdraws 20% above 300; rounds down to 25`, the Grant falls by $25 at
   $300.01. The screen says "only 4 small dips", and the axis isn't shaded. The page of shifts does
   say that +1 is $10.00 worse, but its account names no drop.
5. **A fixed benefit wavers by the month.** In the example, after `m`, School meals is $60.67 at $400
   and $60.66 at $401, though it's $14.00 a week at both. This is the open question in NOTES.md.

The gap at the end of the range is real, but took a contrived rule to reach.
`benefit G; adds 1000% above 2500.10; withdraws 1000% above 2500.50; rounds down to 0.01` loses $3.60
beyond a range that ends at $2,000. The screen only speaks for wages up to there.

## 2027-01-07, a second review, of 6dccd11

**One small bug was found.** This looked where the review above didn't, again on the built program:

- The full working and the help, scrolled to their ends at 60 by 18. The amounts in the working, the
  account of a shift and the drop's lines stayed whole at each width from 60 to 89. Long names with
  wide, joined, right-to-left or control characters were cut cleanly.
- The colors of 736 cells of the example's stacks, against the list of parts. Patterns, `NO_COLOR`,
  totals below zero, and a window of 1,000 by 300.
- Odd amounts after `g`, and keys typed in one burst. SIGTERM, SIGHUP and SIGINT put the terminal
  back, and the program ends if its terminal closes or it has none.
- Rules that set each other off, rates whose starts meet or cross, and taxes that take about 100%
  with coarse rounding, over the whole range. The slowest start was 3 s.

Below, a semicolon stands for a new line.

### The bug

**A rate that repeats the last one's start silently replaces it, if the spacing differs.** With
`earnings = 280; children = 2`:

    benefit Aid
      pays 100
      withdraws 150% above 150 * children
      withdraws 20% above 150*children
      rounds down to 0.01

- **The right answer** is to refuse line 4 and exit with 1, as it does when both lines have
  `150 * children`. NOTES.md says that two rates "can't start at the same plain amount or the same
  formula", and rule 7 that a mistake is never guessed at. Spaces don't make it another formula.
- **The program** accepts the file, ignores the 150%, and says "No drops: up to $2,000.00 a week,
  earning more never leaves less". Without line 4, it finds a slope that loses $33.33 from $300.00.

It does the same if line 4 has `$150 * children` or `children * 150`, or if the two starts are `300`
and `200 + 100`. NOTES.md is less clear about those, but they too meet for every household.

### For the owner to decide

These follow README.md and NOTES.md, or aren't settled by them. The worst is first.

1. **The hours that recover a loss can land beyond the next cliff.** Take
   `earnings = 280; hourly_pay = 16`, with `benefit Grant; pays 60; stops above 300` and
   `benefit Meals; pays 200; stops above 360.50`. It says "Back to $560.00 at $360.00: $60.00 more
   pay than at $300.00 (3.8 h)". Working those 3.8 hours earns $360.80, and takes home $360.80, not
   $560.00. The second cliff is marked, but should that line say when a recovery doesn't last?
2. **A cliff can be blamed on a rule that only follows another.** Take `earnings = 280`, with the
   same Grant and `benefit Childcare; pays 100; counts earnings, Grant; starts at 340`. The headline
   is "Cliff: $159.99 lost at $300.01. Childcare stops below $340.00 of counted income". Childcare
   only stops because the Grant does, and no line says so. Should the first in such a chain be named?
3. **A taper goes on below zero, unseen, and holds back a later `adds`.** With
   `benefit Aid; pays 50; withdraws 100% above 100; adds 50% above 300; rounds down to 0.01`, the
   working at $400 says just "Counts $400.00 (Earnings). Comes to $0.00". README.md's "A benefit
   never goes below zero" could as well mean that it builds again from $0 at $300, to $50.00.
4. **A rule that isn't for this household can still get the file refused.** NOTES.md says to cap a
   start by two rules with `only if`. But with `children = 7`, a rule that has
   `only if children <= 4; withdraws 10% above 50 * children; withdraws 45% above 300` stops the
   program with "this rate starts below the one before it", so that family gets no graph.
5. **The ninth benefit has the first one's color.** If the seven between them pay nothing, the two
   layers lie together and look like one.
