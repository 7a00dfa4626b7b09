# Benefit Cliff Viewer

This program helps a benefits adviser tell a visitor whether extra work is worth taking. It reads a
household's details and a file of tax and benefit rules, and graphs weekly take-home income against
earnings in the terminal. It marks every *drop*, where earning more leaves less. For each drop it
names the rule that causes it, and says how much more pay recovers the loss.

## Try it

Build the program, and open the example, whose rules are made up. The window has to be at least 60
columns by 18 rows. The screens below are from one of 80 by 24.

    stet build
    tmp/main examples/okafor.household examples/riverton.rules

Press `n` and then Enter to zoom in on the first drop. These lines appear under the graph:

    ● From $400.00, +$20.01 of pay (1.3 h): $65.54 WORSE off
    ▼ Cliff: $78.00 lost at $420.01. Family grant stops above $420.00.
    ◆ Back at $545.18, until $900.00: $125.18 more pay than at $420.00 (7.9 h).
      -$80.00 █ Family grant stops above $420.00
      -$14.00 █ School meals stops with Family grant
       +$0.01 █ Earnings are higher
       +$7.99 █ Food aid counts Family grant as income
       +$8.00 █ Rent aid counts Family grant as income

The family earns $400.00 now, which is marked ●. If it earns a cent more than $420.00 it loses
$78.00, and it has to earn $545.18 to make that up. That wage is the *recovery point*, ◆. "Until"
means that a later drop takes the recovery away again, a cent after $900.00.

Now press `s` to see which extra shifts are worth taking. The page begins like this:

    Shifts of 1 h at $16.00 an hour, from ● $400.00
    Worse off with +2 to +7, +32 to +36.
     Count  Hours   Earnings  Take-home      Gain   Kept  Note
    ↑   -3     -3    $352.00    $798.58   -$29.92         WORSE off
        -2     -2    $368.00    $808.56   -$19.94         WORSE off
        -1     -1    $384.00    $818.52    -$9.98         WORSE off
       now      0    $400.00    $828.50     $0.00
    ▶   +1     +1    $416.00    $838.47    +$9.97    62%
        +2     +2    $432.00    $770.43   -$58.07  -182%  WORSE off

Below the rows is the *account* of the selected one, which lists each part of the income that
differs from ●, and each cliff or slope on the way. ↑ and ↓ select a row, Enter shows it on the
graph, and Esc, `s` or `q` closes the page. Press `q` on the graph to quit.

## Reading the graph

Pay after tax is the bottom layer and each benefit lies on it, so the top of the stack is the total.
Drops are marked above the graph, and again in a strip below it that always has the whole range.
The earnings axis is shaded, ░, from each cliff or slope to its recovery.

| Mark | Meaning |
|-|-|
| ▼ cliff | A rule starts or stops, and the loss comes all at once. |
| ▽ slope | The rules take more than all of each extra dollar, or their rounding takes $5.00 or more. |
| · dip | A loss under $5.00 that's no larger than the rules' rounding. |

The key `n`, the shading, "until" and the accounts of shifts all pass over dips, and a dip can lose
as much as $4.99. Under that limit, a steep taper's loss can still be called a dip, if any rule at
work there rounds by as much. `N` finds them all.

The graph's *range* has every cent from $0 to at least $2,000 a week, and at most $100,000. Its end
is sought a dollar at a time, so above $2,000 a benefit that comes and goes between two whole
dollars can be missed.

## Keys

| Key | Action |
|-|-|
| ← →, Page Up, Page Down, Home, End | Move the cursor, ▲. |
| `g` | Go to an exact wage. |
| `+` `-`, or ↑ ↓ | Zoom, down to single cents. |
| `n` `p` | Go to the next or previous cliff or slope. `N` and `P` also stop at dips. |
| Enter, `r` | Zoom in on the selected drop, or go to its recovery point, ◆. |
| `0` or Esc | Go back to the overview. |
| `v` | Start the income axis at $0, or fit it to the totals. |
| `c` | Compare other wages with the cursor's, ●, in place of the household's own. |
| `m` | Show take-home by the month, or by the week again. |
| `s` | Open the page of shifts. |
| `w`, `?`, `q` | Show the working in full, list the keys, or quit. |

## The two files

Amounts are dollars a week, with no commas, and `#` starts a comment. Apart from a percentage, a
number has at most two decimal places, so `9.000` is refused, here and after `g`.

The household's file has to give `earnings`, and may give `name`, `hourly_pay` and `shift_hours`,
which is from 0.25 to 24, or else 1. The page of shifts needs `hourly_pay`. Any other line is a
*fact* for the rules to use: a number, or `yes` (1) or `no` (0). A fact needn't be used, but the
full working, `w`, then begins "Not used by any rule: …", which shows up a misspelled `hourly_pay`.

    earnings = 400
    children = 2
    rent = 260

The rules file has a heading for each tax or benefit, and then its lines:

    tax Income tax
      takes 12% above 280
      rounds half up to 0.01

    benefit Family grant
      pays 30 + 25 * children
      stops above 420

    benefit Rent aid
      pays 70% of rent up to 200
      counts earnings, Family grant
      deducts Income tax
      withdraws 65% above 300
      rounds down to 1

| Line | Meaning |
|-|-|
| `pays AMOUNT`, or for a tax `charges AMOUNT` | The amount before any rate. |
| `withdraws RATE above AMOUNT`, `adds …`, or for a tax `takes …` | A rate on the counted income, from that amount (or from 0, with no `above`) to where the rule's next rate starts. A benefit never goes below zero, but its rates are all summed first. |
| `counts NAMES` | The earnings and benefits that are its counted income. Without this, it's the earnings. |
| `deducts NAMES` | Taxes that are taken off its counted income. |
| `starts at AMOUNT`, `stops above AMOUNT` | It's zero if the counted income is below the one, or above the other. |
| `only with NAME` | It's zero whenever that rule is. |
| `only if CONDITION` | It's zero unless a fact is above 0, or a comparison holds, such as `savings < 5000`. The signs are `<`, `<=`, `=`, `>=` and `>`. Each side is written like an AMOUNT, but a fact can take it below zero. |
| `rounds DIRECTION to STEP` | How its amount is rounded: `down`, `up`, `half up` or `half even`. A rule with a rate, or a fraction of a cent, has to say. |

An AMOUNT is made of numbers, percentages and facts, with `+`, `-` and `*` (or `of`), and is never
below zero. A percentage has to be of something, so `100 + 10%` is refused. After `pays`, `charges`
or `stops above`, `A up to B` is the smaller of the two, so `70% of rent up to 200` is at most $200.
Anywhere else it would read like a range, and is refused. A rule can only name rules above it.

**A taper goes on below zero, unseen,** and a later `adds` has to make that up first. With
`pays 50`, `withdraws 100% above 100` and `adds 50% above 300`, the benefit is $0 from $150 to $600.
To have it build again from $300, end the taper with `withdraws 0% above 150`.

**`up to` never limits earnings.** To end a benefit at $420 of income, write `stops above 420`. One
side of `up to` has to name a fact, so `pays 50 up to 420` is refused. But `pays 25 * children up to
420` is accepted, and is paid at every wage.

**A hyphen always subtracts.** For an age from 18 to 64, write `only if age >= 18` and
`only if age <= 64`. An amount that names no fact and comes to less than zero, such as `18-64`, is
refused, even as one side of a comparison or of `up to`. No other range is caught: `64-18` is 46,
and `18-pension_age` is a subtraction too.

**A rule's rates rise in order of where they start,** and two can't have the same start. Starts are
the same if they differ only in spacing, `$` signs, `of` for `*`, how a number is written, or the
order of terms and factors. So are two that name no fact and come to the same amount. Any others
that meet are accepted, and the later rate then replaces the earlier with no warning. That goes for
`150 * children` and `300` with two children, and even for `150 * children` and `3 * 50 * children`.
If a rule's `only if` fails, a rate can start below the one before it, so long as either start names
a fact.

## What's proved, and what's only tested

`stet prove` proves these things of the calculations, for any rules:

- **The sums are right.** Each tax and benefit is what its rule says, with its stated rounding. The
  parts add up to the total, to the cent, by the week and by the month. A month shows you better or
  worse off exactly when a week does.
- **No drop is missed or made up.** Each cent in the range that lowers the total is in exactly one
  drop, and is marked at every zoom that has it in view. A column is only marked where there's a
  drop. No cliff is hidden inside another drop, and no loss of $5.00 or more is called a dip.
- **The recovery point is the first higher wage that restores the total.** If none is given, there's
  none up to $100,000 a week. It lasts until a later cliff or slope in the range first has less. The
  shaded columns are exactly those between a cliff or slope and its recovery.
- **A drop's changes add up to the fall in the total,** with the largest loss first. The rule that's
  blamed either loses most, or starts or stops at a cliff. The rates that explain a rule's change
  are just those that move money between its counted incomes at the drop's two ends, or over the
  stretch where the rule applies.
- **Moving around never changes the incomes or the drops.** Going from drop to drop skips none, and
  zooming in on one shows its start, its end and any recovery.
- **Each row of shifts has the graph's take-home** at the earnings that its hours give. The summary
  covers exactly the listed extra shifts that lose money. An account's changes add up to its gain,
  and its drops are exactly the cliffs and slopes on the way.

Nothing is proved of drops beyond the range. The proofs also assume that the program doesn't stop
with an error. It checks as it runs that no sum overflows, that each of a rule's rates ends where
the next starts, and that a rule which changes while it applies has a rate to name.

The steps on either side of the calculations are only tested:

- Reading the two files is tested, along with working out their amounts and conditions, and
  reporting their mistakes.
- So is giving each calculation the right wages, and putting its answer into words and onto the
  screen. That includes the loss, pay, hours and share kept that are quoted, the better or worse off
  line, and what each key does.
- So are a few choices within the calculations: how much of a loss can be put down to rounding, how
  far a slope is followed through small rises, which rule is blamed when several could be, which of
  a month's parts take up its rounding, and when the rules have stopped changing.

`stet test --scripts` runs the tests. They compare the program with a separate, plain model, on
generated keys, windows and rules with amounts of a few dollars. Formulas and their mistakes are
tried on generated lines. Colors, other mistakes in the files, the columns that a narrow window
leaves out and a loss that's never recovered have only examples.

NOTES.md has the finer rules, and AGENTS.md is a guide to the code.
