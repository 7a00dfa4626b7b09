# Notes

## Rules that must always hold
1. The parts of my income add up to my total, to the cent, by the week and by the month.
2. Each tax and benefit is what its rule says, rounded the way that rule says.
3. Wherever a cent more pay leaves me with less, the graph has a mark, at every zoom.
4. I'm never warned of a drop that isn't there.
5. The recovery point is the first higher wage that gives me my earlier total back.
6. The changes that are given as the reasons for a drop add up to what I lose.
7. A mistake in a file is reported with its line, and never guessed at.
8. Every rate that I'm told about for a drop really applies within it.
9. When I'm told a rule's rates, none that takes or adds money within the drop is left out.
10. At a cliff, a rule that applies on both sides, and moves because a tax that it deducts starts or stops, names that tax.
11. At every window size that's allowed, I can read whether I'm better or worse off, and by how much.
12. Each row of shifts has the graph's take-home at those earnings, to the cent.
13. An account's changes add up to its gain, and it names exactly the cliffs and slopes on the way.
14. The summary names every listed extra shift that leaves me worse off, and no other.
15. At every window size that's allowed, the summary, and each row's count, gain and note, are whole.
16. A line is never cut inside an amount.
17. `m` changes no weekly figure, and pressing it twice gives back the same screen.
18. By the month I'm better off, worse off or no better off exactly when I am by the week.
19. A drop that loses $5.00 or more is never called a dip.
20. I'm told "until" exactly when a later cliff or slope takes my recovery away. "Until" looks no further than the graph's range.

## Other rules that a user would notice
- A cent lost to rounding is a drop. Such a *dip* gets a fainter mark than a cliff, and keys of its own.
- A rule's rounding applies once, to its final weekly amount. Other rules count the rounded amount.
- A benefit's rates are all summed before it's kept from going below zero.
- A rule only counts rules above it in the file, so two can't count each other.
- The range comes from the rules: every cent from $0 until they stop changing and every loss is recovered. It ends by $100,000 a week.
- The range is at least $2,000, twice the household's earnings, and a quarter past the last wage at which a rule starts, stops or changes its rate. That wage is looked for a dollar at a time, so a rule that comes and goes between two whole dollars doesn't extend it. The range is rounded up to $100, and then goes on until every loss is recovered, or to $100,000.
- It opens zoomed to the cliffs and slopes, with the first one above the household's earnings selected, or else the last below.
- A slope runs from the last wage before the fall to its lowest total, through any small rises that rounding makes. A cliff in the middle splits it in two.
- A cliff is a cent that lowers the total while a rule starts or stops with money in it. Any other drop is a dip if it loses under $5.00, and no more than rounding could: one step of each rule that applies at either end and has a rate that moves money between them. A benefit that builds there adds its highest rate's share of the rounding in what it counts. A slope is followed through a rise of up to what rounding could make, even if that's $5.00 or more, taken from its start to the top of the rise.
- A drop's main cause is the rule that loses most. At a cliff, the rules that cross a threshold of their own come first, but one that gains money is only blamed if a loss follows from it, through the rules that count or need it. So a cliff can be blamed on a rule that only crosses its threshold because another starts or stops.
- A drop's explanation names each rate that applies to at least one cent of the counted income between the drop's start and its end, and no other. So where a counted income turns back, only the rates between its start and end values are named. That goes for the headline, the list of changes and the full working, apart from the next two cases.
- A rule that starts or stops during a drop is only said to if that moves money. Its rates are those of the stretch over which it applies, and the two are told in order, as in "tapers at 4%, then stops above $250.00". If it starts or stops more than once, one of those is told.
- At a cliff, a rule that counts a benefit which changes there is said to count it, and one that deducts a tax which changes there is said to deduct it, in place of its rates. A tax whose own reason there is only its rates is left out. With both, it "counts A, B as income, and deducts C, D", with the names in the order of the rule's lines.
- A rule that a deducted tax starts or stops doesn't name that tax. It "stops below $280.00 of counted income", and the tax has a row of its own.
- On a slope, a rule's rates are followed by its rounding, if that's to more than $1, and then by the changing benefits that it counts. No tax is named. In a dip they're followed by its rounding alone, however fine.
- The rates come in the order that the drop meets them, so backwards if the counted income falls. 0% isn't named, nor is a rate all through whose part of the drop the benefit, before rounding, stays at nothing. The same rate isn't said twice running, and the verb changes between building and tapering.
- Where drops share a column, a cliff's mark comes before a slope's, and a slope's before a dip's. A column shows the income at its highest wage.
- A label on the income axis is never cut. For a long one the graph moves up to two columns to the right, at the same width. One that still doesn't fit, which is $100,000 or more above or below zero, is left out.
- The earnings axis has ░ under each column whose wage is after the start of a cliff or slope and before its recovery, if any. It's in the red of ▼, and is the same with or without colors. A tick, ●, ▲ or ◆ is drawn over it.
- Whenever the income axis starts above $0, the list beside the graph says "v shows every layer", on the line above its total.
- Where a line would be cut inside an amount, a rate or any other number, all of that number is left out.
- Going back to the overview shows the whole range if the cursor is beyond the overview.
- The extra pay that recovers a loss is counted from the last wage before the drop. Hours are rounded up to a tenth.
- If the better or worse off line doesn't fit, it leaves out "of pay", then the hours, then the change in pay, until it does. The full working has it whole, by the week.
- It opens by the week. `m`, on the main screen alone, switches the list beside the graph and the better or worse off line between the week and the month. The wages, pay and hours in them stay weekly.
- A month's take-home is the week's times 52/12, to the nearest cent. The amount better or worse off a month is the difference between two such take-homes.
- A month's parts are each the week's times 52/12, to the nearest cent. If those don't add up to the take-home, as few as possible are rounded the other way, from the last rule upward. The earnings never are, nor is a part that comes to whole cents. There's no row for the rounding.
- A notice lasts until the next key other than `m`, so that two presses give back the same screen.
- The keys at the foot of the main screen end with "m month", or "m week", if the window is wide enough for them all.
- A recovery counts even if a later drop takes it away again. Its "until" is a cent before the first wage, within a later cliff or slope, whose total is below the restored one. A drop's start isn't within it, so if a dip has already taken the total below, "until" is that start. A dip's own recovery can have an "until" too.
- If a line with "until" doesn't fit, it leaves out "to" and the restored total, and only then is it cut. The full working has it whole.
- Moving the cursor onto a mark selects that drop. A dip is only selected that way if it's alone in its column, and the cursor isn't between the selected cliff or slope and its recovery.
- `shift_hours` is a plain number from 0.25 to 24, so `$4` is refused. It's 1 if it isn't given, and isn't a fact.
- The rows of shifts count from ●, as far as fits in 40 hours each way. A row's hours times the hourly pay is rounded down to the cent once, and then added or taken away. Rows below $0 or beyond the range are left out, and the page says so of the second kind.
- The share that's kept is rounded down, so -59.6% is -60%. A row whose extra pay rounds down to nothing has none.
- A row's note is "WORSE off" if its gain is negative. Otherwise it names the earlier row that takes home most, if that's more, and the earliest on a tie. Rows that are scrolled out of sight count too.
- An account has each cliff or slope that overlaps the stretch between its two wages by a cent or more, with that drop's whole loss. It has no dips. The full working has the cursor's account even without `hourly_pay`.
- Enter on a row selects its account's drop with the largest whole loss, the lowest on a tie, and keeps the zoom.
- In a narrow window the rows lose their hours, share, take-home and earnings, in that order. In a short one, the account gathers changes and counts the drops that it leaves out. If the summary needs the room, the page's headings and its list of keys go.
- A rate can be at most 1000%, with four decimal places. Rules whose parts could add up to more than a billion dollars a week are refused.
- A threshold has to come to whole cents, and a rule's rates have to be in rising order of where they start. Two can't start at the same plain amount or the same formula, even with other rates that meet them in between. `50%` and `0.5` are the same number. If different formulas meet, as they may for one household, the later rate applies.
- In a rule with an `only if` that fails, wherever that line stands, a rate that starts below the one before it is only refused if neither start names a fact. Its other mistakes are refused as in any rule. Depending on such a rule by `only with` doesn't excuse another.
- Where a rule or a rate starts can't be capped, with `up to` or any other spelling. A start such as "$50 a child, but at most $200" takes two rules with `only if`.
- After `pays`, `charges` or `stops above`, `up to` with a fact is always a cap, and never a limit on earnings.
- In a condition, or where a rate starts, `up to` is refused with or without a fact. The advice is a sign such as `<=`, or a further rate of 0%, and not `stops above`, which would end the whole rule.
- An amount that names no fact and comes to less than zero is refused as a range with a hyphen, even if it's the whole of a condition, as in `only if 18-64`.
- A `starts at` that's above its rule's `stops above` is refused if neither names a fact, at the later of the two lines. If one does, the rule is accepted, and never applies to that household.
- Rules' names are matched without regard to ASCII case, and facts' names exactly. A fact that a rule uses has to be in the household's file, even if it's 0.
- A fact is used if any rule names it, even one that doesn't apply. The full working lists the others in the order of the household's file, and has no such line if there are none.
- A mistake in a file is reported with its line, and the program exits with 1. It reads the two files once, and writes nothing.
- The benefits' colors repeat from the ninth.
- The window has to be at least 60 columns by 18 rows. With fewer than 256 colors, the layers are drawn in patterns.
