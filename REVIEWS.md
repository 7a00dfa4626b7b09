# Reviews

## 2027-01-07, of a1778cc

**No bug was found.** All of this was tried on the built program, in a terminal:

- 150 generated files of 2 to 9 rules, with everyday amounts, against a separate model. Their 524
  drops had the right loss and recovery, and changes that add up. The month's list, its better or
  worse off line and the rows of shifts agreed too. Random keys in small windows never crashed it.
- `m` twice, over a notice, and inside each dialog and the page of shifts. Resizing with a page
  open, down to below the smallest window, and Ctrl-C.
- Files with a byte-order mark, CR LF, CR alone, Latin-1, and names with wide, invisible or control
  characters. Files that were empty, cut short, doubled, swapped, piped, linked or replaced in use,
  and some twenty odd formulas and conditions.
- The whole $100,000 range, with 38 rules, and with five million drops. The slowest start was 8 s,
  and the slowest key under half a second.

### For the owner to decide

Each of these follows README.md or NOTES.md, but could mislead a visitor. The worst is first, and a
semicolon stands for a new line.

1. **A range written with a hyphen is read as a subtraction, with no warning.** With
   `earnings = 280; age = 30` and `benefit Grant; only if age = 18-64; pays 60; stops above 300`, the
   age is compared with -46. The Grant is $0.00, and the screen says "No drops: up to $2,000.00 a
   week, earning more never leaves less", where the writer meant a $59.99 cliff at $300.01. Likewise
   `starts at 160-900` starts at $0 and never stops, and `withdraws 10% above 100-500` starts at $0.
   A range written with `up to` is refused in those places. Should these be too, under rule 7?
2. **`up to` with a fact can still be meant as a limit on earnings.** With `children = 2`,
   `pays 25 * children up to 420` pays $50.00 at every wage, and the screen says "No drops".
   README.md warns of it, but the program doesn't.
3. **One rule's coarse rounding can turn another's slope into a dip.** Take `earnings = 300`, with
   `benefit Grant; pays 100; withdraws 1% above 100; rounds up to 10` and
   `benefit Aid; pays 54; withdraws 120% above 300; rounds down to 0.01`. From $300.00 to $344.96,
   Aid's taper loses $9.00, while the Grant stays at $100.00. It opens with "No cliffs or slopes",
   and `n` finds nothing. `N` calls it a dip, "rounded down to $0.01". Should a rule whose amount
   doesn't change count toward the allowance for rounding?
4. **A "small dip" can be large.** With `earnings = 290; hourly_pay = 15` and
   `benefit Grant; pays 100; withdraws 20% above 300; rounds down to 25`, the Grant falls by $25 at
   $300.01. The screen says "only 4 small dips", and the axis isn't shaded. The page of shifts does
   say that +1 is $10.00 worse, but its account names no drop.
5. **A fixed benefit wavers by the month.** In the example, after `m`, School meals is $60.67 at $400
   and $60.66 at $401, though it's $14.00 a week at both. This is the open question in NOTES.md.

The gap at the end of the range is real, but took a contrived rule to reach.
`benefit G; adds 1000% above 2500.10; withdraws 1000% above 2500.50; rounds down to 0.01` loses $3.60
beyond a range that ends at $2,000. The screen only speaks for wages up to there.
