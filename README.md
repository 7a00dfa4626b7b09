# Benefit Cliff Viewer

Graphs a household's weekly take-home income against its earnings, in the terminal. It marks every
place where earning more leaves less, names the rule that causes it, and says how much more pay
recovers the loss.

    stet build
    tmp/main examples/okafor.household examples/riverton.rules

The example's rules are made up. Press `n` and then Enter to zoom in on its first cliff:

    ▼ Cliff: $78.00 lost at $420.01. Family grant stops above $420.00.
    ◆ Back to $840.96 at $545.18: $125.18 more pay than at $420.00 (7.9 h).
      -$80.00 █ Family grant stops above $420.00
      -$14.00 █ School meals stops with Family grant
       +$0.01 █ Earnings are higher
       +$7.99 █ Food aid counts Family grant as income
       +$8.00 █ Rent aid counts Family grant as income

To see whether four more hours are worth it, type `g`, `464` and Enter.

## The screen

Pay after tax is the bottom layer and each benefit lies on it, so the top of the stack is the total.
Drops are marked above the graph, and again in a strip below it that always has the whole range.

| Mark | Meaning |
|-|-|
| ▼ cliff | A rule starts or stops, and the loss comes all at once. |
| ▽ slope | The rules take more than all of each extra dollar. |
| · dip | A loss that's no larger than the rules' rounding. |

| Key | Action |
|-|-|
| ← →, Page Up, Page Down, Home, End | Move the cursor, ▲. |
| `g` | Go to an exact wage. |
| `+` `-`, or ↑ ↓ | Zoom, down to single cents. |
| `n` `p` | Go to the next or previous cliff or slope. `N` and `P` also stop at dips. |
| Enter, `r` | Zoom in on the selected drop, or go to its recovery point, ◆. |
| `0` or Esc | Go back to the overview. |
| `v` | Start the income axis at $0, or fit it to the totals. |
| `c` | Compare other wages with the cursor's, ●, in place of the household's own. |
| `w`, `?`, `q` | Show the working in full, list the keys, or quit. |

## The two files

Amounts are dollars a week, with no commas, and `#` starts a comment. The household's file has to
give `earnings`, and may give `name` and `hourly_pay`. Any other line is a *fact* for the rules to
use: a number, or `yes` (1) or `no` (0).

    earnings = 400
    children = 2
    rent = 260

The rules file has a heading for each tax or benefit, and then its lines:

    tax Income tax
      takes 12% above 280
      rounds half up to 0.01

    benefit Family grant
      pays 30 + 25 * children
      stops above 420

    benefit Rent aid
      pays 70% of rent up to 200
      counts earnings, Family grant
      deducts Income tax
      withdraws 65% above 300
      rounds down to 1

| Line | Meaning |
|-|-|
| `pays AMOUNT`, or for a tax `charges AMOUNT` | The amount before any rate. |
| `withdraws RATE above AMOUNT`, `adds …`, or for a tax `takes …` | A rate on the counted income, from that amount (or from 0, with no `above`) to where the rule's next rate starts. A benefit never goes below zero. |
| `counts NAMES` | The earnings and benefits that are its counted income. Without this, it's the earnings. |
| `deducts NAMES` | Taxes that are taken off its counted income. |
| `starts at AMOUNT`, `stops above AMOUNT` | It's zero if the counted income is below the one, or above the other. |
| `only with NAME` | It's zero whenever that rule is. |
| `only if CONDITION` | It's zero unless a fact is above 0, or a comparison holds, such as `savings < 5000`. The signs are `<`, `<=`, `=`, `>=` and `>`. |
| `rounds DIRECTION to STEP` | How its amount is rounded: `down`, `up`, `half up` or `half even`. A rule with a rate, or a fraction of a cent, has to say. |

An AMOUNT is made of numbers, percentages and facts, with `+`, `-` and `*` (or `of`), and is never
below zero. `A up to B` is the smaller of the two. A rule can only name rules above it.

## What's proved

For any rules once they've been read, and in any calculation that doesn't overflow and stop:

- Each tax and benefit is what its rule says, with its stated rounding.
- The parts add up to the total, to the cent, and so do the rows that are listed when some have to
  be gathered into one.
- At any zoom and width, each cent in view that lowers the total has a mark in its column. A column
  is only marked where there's a drop, all through which the total is lower than at its start.
- The recovery point is the first higher wage that restores the earlier total. If none is given,
  there's none up to $100,000 a week.
- The changes that are listed for a drop add up to its loss.
- Between any two amounts of a rule's counted income, each rate that's picked takes or adds money on
  at least one cent, before rounding, and none that does is left out. That each of the rule's rates
  ends where the next starts is checked on every call.

## What's only tested

Reading the files, refusing rules that could overflow, choosing how far the range goes, telling
cliffs from slopes and dips, picking and wording the main cause, the keys, and putting the marks and
figures on the screen. So is the step from a drop to its rates: passing on the counted incomes at its
start and end, and putting the rates in order and into words. Two tests write out generated rules and
compare with a separate, plain model: one the screen after generated keys, and one the rates that
are given for every drop.
