# Benefit Cliff Viewer

Graphs a household's weekly take-home income against its earnings, in the terminal. It marks every
place where earning more leaves less, names the rule that causes it, and says how much more pay
recovers the loss.

    stet build
    tmp/main examples/okafor.household examples/riverton.rules

The example's rules are made up. Press `n` and then Enter to zoom in on its first cliff:

    ▼ Cliff: $78.00 lost at $420.01. Family grant stops above $420.00.
    ◆ Back to $840.96 at $545.18, until $900.00: $125.18 more pay than at $420.00 (7.9 h).
      -$80.00 █ Family grant stops above $420.00
      -$14.00 █ School meals stops with Family grant
       +$0.01 █ Earnings are higher
       +$7.99 █ Food aid counts Family grant as income
       +$8.00 █ Rent aid counts Family grant as income

"Until" means that a later cliff or slope takes the total below $840.96 again, a cent after $900.00.
Dips don't count, and nor does anything beyond the graph's range.

To see which extra shifts are worth it, press `s`.

## The screen

Pay after tax is the bottom layer and each benefit lies on it, so the top of the stack is the total.
Drops are marked above the graph, and again in a strip below it that always has the whole range.
The earnings axis is shaded, ░, from each cliff or slope to its recovery. In a close-up the income
axis may start above the lower layers, and the screen then says that `v` shows them all.

The range is at least $2,000 a week, and goes on until the rules stop changing. Its end is sought a
dollar at a time, so above $2,000 a benefit that comes and goes between two whole dollars can be
missed. Within the range, every cent is looked at.

| Mark | Meaning |
|-|-|
| ▼ cliff | A rule starts or stops, and the loss comes all at once. |
| ▽ slope | The rules take more than all of each extra dollar, or their rounding takes $5.00 or more. |
| · dip | A loss under $5.00 that's no larger than the rules' rounding. |

`n`, the shading and the accounts of shifts pass over dips, and a dip can lose as much as $4.99.
Under that limit, a steep taper's loss can still be called a dip, if any rule at work there rounds
by as much. `N` finds them all.

| Key | Action |
|-|-|
| ← →, Page Up, Page Down, Home, End | Move the cursor, ▲. |
| `g` | Go to an exact wage. |
| `+` `-`, or ↑ ↓ | Zoom, down to single cents. |
| `n` `p` | Go to the next or previous cliff or slope. `N` and `P` also stop at dips. |
| Enter, `r` | Zoom in on the selected drop, or go to its recovery point, ◆. |
| `0` or Esc | Go back to the overview. |
| `v` | Start the income axis at $0, or fit it to the totals. |
| `c` | Compare other wages with the cursor's, ●, in place of the household's own. |
| `m` | Show take-home by the month, or by the week again. |
| `s` | Open the page of shifts. |
| `w`, `?`, `q` | Show the working in full, list the keys, or quit. |

## By the month

`m` switches the list beside the graph, and the better or worse off line, to a month, which is 52/12
of a week. Everything else stays weekly, and so do the wages, pay and hours in that line:

    ● From $400.00, +$200.00 of pay (12.5 h): $171.73 better off a month

The take-home and the earnings are to the nearest cent. So is each tax and benefit, unless the list
then wouldn't add up. In that case, as few as possible are rounded the other way, from the last
upward, so one may be a cent from what a calculator gives.

## Shifts

`s` lists more and fewer shifts than at ●, up to 40 hours each way. It needs `hourly_pay`. These are
some of the example's rows, with `shift_hours = 4`:

    Worse off with +1, +8 to +9.
     Count  Hours   Earnings  Take-home      Gain  Kept  Note
       now      0    $400.00    $828.50     $0.00
    ▶   +1     +4    $464.00    $790.37   -$38.13  -60%  WORSE off
        +2     +8    $528.00    $830.26    +$1.76    1%
        +3    +12    $592.00    $865.94   +$37.44   19%
        +4    +16    $656.00    $861.04   +$32.54   12%  less than +3

Below them is the *account* of the selected row: each part that differs from ●, and each cliff or
slope on the way. ↑ and ↓ select, and Esc, `s` or `q` closes the page. Enter moves the cursor to the
row's earnings, and selects the largest drop on the way. If the account didn't fit, `w` then has all
of it.

## The two files

Amounts are dollars a week, with no commas, and `#` starts a comment. Apart from a percentage, a
number has at most two decimal places, so `9.000` is refused, here and after `g`.

The household's file has to give `earnings`, and may give `name`, `hourly_pay` and `shift_hours`,
which is from 0.25 to 24, or else 1. Any other line is a *fact* for the rules to use: a number, or
`yes` (1) or `no` (0). A fact needn't be used, but the full working, `w`, then begins "Not used by
any rule: …", which shows up a misspelled `hourly_pay`.

    earnings = 400
    children = 2
    rent = 260

The rules file has a heading for each tax or benefit, and then its lines:

    tax Income tax
      takes 12% above 280
      rounds half up to 0.01

    benefit Family grant
      pays 30 + 25 * children
      stops above 420

    benefit Rent aid
      pays 70% of rent up to 200
      counts earnings, Family grant
      deducts Income tax
      withdraws 65% above 300
      rounds down to 1

| Line | Meaning |
|-|-|
| `pays AMOUNT`, or for a tax `charges AMOUNT` | The amount before any rate. |
| `withdraws RATE above AMOUNT`, `adds …`, or for a tax `takes …` | A rate on the counted income, from that amount (or from 0, with no `above`) to where the rule's next rate starts. A benefit never goes below zero, but its rates are all summed first. |
| `counts NAMES` | The earnings and benefits that are its counted income. Without this, it's the earnings. |
| `deducts NAMES` | Taxes that are taken off its counted income. |
| `starts at AMOUNT`, `stops above AMOUNT` | It's zero if the counted income is below the one, or above the other. |
| `only with NAME` | It's zero whenever that rule is. |
| `only if CONDITION` | It's zero unless a fact is above 0, or a comparison holds, such as `savings < 5000`. The signs are `<`, `<=`, `=`, `>=` and `>`. Each side is written like an AMOUNT, but a fact can take it below zero. |
| `rounds DIRECTION to STEP` | How its amount is rounded: `down`, `up`, `half up` or `half even`. A rule with a rate, or a fraction of a cent, has to say. |

An AMOUNT is made of numbers, percentages and facts, with `+`, `-` and `*` (or `of`), and is never
below zero. A percentage has to be of something, so `100 + 10%` is refused. After `pays`, `charges`
or `stops above`, `A up to B` is the smaller of the two, so `70% of rent up to 200` is at most $200.
Anywhere else it would read like a range, and is refused. A rule can only name rules above it.

**A taper goes on below zero, unseen,** and a later `adds` has to make that up first. With
`pays 50`, `withdraws 100% above 100` and `adds 50% above 300`, the benefit is $0 from $150 to $600.
To have it build again from $300, end the taper with `withdraws 0% above 150`.

**`up to` never limits earnings.** To end a benefit at $420 of income, write `stops above 420`. One
side of `up to` has to name a fact, so `pays 50 up to 420` is refused. But `pays 25 * children up to
420` is accepted, and is paid at every wage.

**A hyphen always subtracts.** For an age from 18 to 64, write `only if age >= 18` and
`only if age <= 64`. An amount that names no fact and comes to less than zero, such as `18-64`, is
refused, even as one side of a comparison or of `up to`. No other range is caught: `64-18` is 46,
and `18-pension_age` is a subtraction too.

**A rule's rates rise in order of where they start,** and two can't have the same start. Starts are
the same if they differ only in spacing, `$` signs, `of` for `*`, how a number is written, or the
order of terms and factors. So are two that name no fact and come to the same amount. Any others
that meet are accepted, and the later rate then replaces the earlier with no warning. That goes for
`150 * children` and `300` with two children, and even for `150 * children` and `3 * 50 * children`.
If a rule's `only if` fails, a rate can start below the one before it, so long as either start names
a fact.

## What's proved

The proofs are about the calculations, for any rules, unless a sum overflows and stops the program.
The steps on either side of them are only tested:

- **Before:** reading the two files. That includes working out each AMOUNT and `only if` from the
  household's facts.
- **After:** giving each calculation the right wages and amounts, such as the cursor's or ●'s, and
  putting its answer into words and onto the screen.

These are proved:

- **The sums.** Each tax and benefit is what its rule says, with its stated rounding, and the parts
  add up to the total, to the cent. A list still adds up when some rows are gathered into one, as in
  "2 others", and each other row has its own part's amount. A stack's lowest layer is the pay after
  tax, and its top is the total.
- **A month's** take-home and earnings are the week's times 52/12, to the nearest cent. Its parts
  add up to its take-home, and each is less than a cent from its exact amount. You're better off,
  worse off or no better off by the month exactly when you are by the week. Which parts are rounded
  the other way is only tested.
- **The drops.** Each cent in the range that lowers the total is in exactly one drop, and the drops
  are in order. All through a drop the total is lower than at its start, and it's lowest at the end.
  An unbroken fall is only split into two drops at a cliff. The figure that's given as a drop's
  loss, as in "$78.00 lost", is only tested.
- **Their kinds.** A cliff is exactly a cent that lowers the total while some rule starts or stops
  with money in it, and none is hidden inside another drop. Any other drop is a dip if it loses
  under $5.00 and no more than an allowance for rounding, and otherwise a slope. So a drop that
  loses $5.00 or more is never a dip. The size of that allowance, and how far a slope is followed
  through small rises, are only tested.
- **The marks.** At any zoom and width, each cent in view that lowers the total has a mark in its
  column. A column is only marked where there's a drop. A cliff's mark comes before a slope's, and a
  slope's before a dip's.
- **The recovery point** is the first higher wage that restores the earlier total. If none is given,
  there's none up to $100,000 a week. The extra pay and hours that it takes are only tested.
- **A recovery lasts until** a cent before the first higher wage that's within a cliff or slope and
  has a total below the restored one. If no such end is given, there's no such wage in the range.
- **The changes** that are listed for a drop add up to the fall in the total. Each part that changes
  is there once, with its own amount, and the largest loss is first.
- **The main cause** is a rule that either has the largest loss, or starts or stops at a cliff. A
  rule that gains money is only blamed if another that depends on it changes too. Which is picked,
  when several could be, is only tested.
- **The rates** that explain a rule's change are exactly those that take or add money, before
  rounding, between its counted incomes at the drop's start and end. So if that income turns back on
  the way, a rate that it only met in passing isn't given. For a rule that starts or stops within
  the drop, only the stretch where it applies counts.
- **The taxes named at a cliff.** A reason can name a tax, as in "deducts Income tax". The list that
  it draws on has each tax that starts or stops there with money in it, and none that stays the
  same. Which reasons name them is only tested.
- **The range** reaches $2,000, twice the household's earnings, and a quarter past the last whole
  dollar before the rules stop changing, unless it ends at $100,000 first. Telling whether a rule
  has started, stopped or changed its rate is only tested. A benefit that comes and goes between two
  whole dollars may not extend the range, and nothing is proved of drops beyond it.
- **Moving around** never changes the income at any wage, or the drops, and keeps the cursor in
  view. The selected drop is a real one, and there's always one if there's any cliff or slope. Going
  from drop to drop skips none. Zooming in on a drop shows its start, its end and any recovery, and
  going to the recovery works whenever there is one.
- **The rows of shifts** are in order, and are just those within 40 hours and the range. Each has
  the earnings that its hours give, rounded once, the graph's take-home there, and the gain over ●.
  A note such as "less than +3" names the earlier row that takes home most, and the earliest on a
  tie. The share that's kept, and when to say that more shifts would pass the range, are only
  tested.
- **The summary** of shifts covers every listed extra shift that loses money, and no other. That
  neighbors are always joined, as in "+8 to +9", is only tested.
- **An account's** changes add up to its gain, even when some are gathered. Its drops are exactly
  the cliffs and slopes on the way, lowest first. If there are any, Enter selects the one whose loss
  is given as largest, and the lowest on a tie. It never moves ●. Counting the drops that don't fit
  is only tested.
- **The earnings axis.** The columns to be shaded are exactly those whose wage is after the start of
  a cliff or slope, and before its recovery, if it has one.

## What's checked as it runs

Each of these stops with an error, and not with a wrong figure: that no sum overflows, that each of
a rule's rates ends where the next starts, and that a rule which changes while it applies has a rate
to name.

## What's only tested

Reading the files and reporting their mistakes, refusing rules that could overflow, the wording and
order of the reasons, the hours, the better or worse off line, which key does what, and drawing.

Most of that is compared with a separate, plain model, in src/model.tests, on generated files of up
to four rules with amounts of a few dollars:

- Each part at every cent, and each drop with its kind, main cause, changes and reasons. The drops
  and reasons are also compared with rounding of up to $6.25.
- Each drop's recovery line, with its "until" or without.
- The screen after generated keys, from 60 by 18 to 160 by 50: the range and what it opens on, where
  each key leads, the marks that are and aren't there, each stack's height, every figure and
  sentence about the income or the drop, by the week and the month, and the full working.
- The page of shifts, for generated pay, shifts and windows: the summary, each row in sight, the
  account, and where Enter leads.

Apart from the model, generated cases check that:

- Rounding to a dollar makes no slope out of gentle rates, and a rule that's doing nothing changes
  no drop.
- A rule that changes at a cliff, and applies on both sides, names all that starts or stops in its
  counted income.
- The amount by which you're better or worse off, a week or a month, is whole in windows from 60 by
  18 up.
- No more of a month's parts leave their nearest cent than have to.
- A line that's too long is never cut inside an amount.
- No income label is cut, and none is left out within $100,000 of zero.
- A fact is listed as unused just when the rules can be read without it.

Formulas are compared with their generated terms. Generated lines check that `up to`, percentages
and rates that share a start are either honored or refused, and that a cap or crossed limits are
refused just when they name no fact. They also check just which amounts below zero, repeated starts
and rates out of order are refused. Other mistakes in the files, colors, which layer a cell shows,
which columns of shifts go in a narrow window, a loss that's never recovered, and that `m` twice
gives back the same screen have only examples.
