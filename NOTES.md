# Notes

## Rules that must always hold
1. The parts of my income add up to my total, to the cent, by the week and by the month.
2. Each tax and benefit is what its rule says, rounded the way that rule says.
3. Wherever a cent more pay leaves me with less, the graph has a mark, at every zoom. I'm never warned of a drop that isn't there.
4. A drop that loses $5.00 or more is never called a dip.
5. The recovery point is the first higher wage that gives me my earlier total back.
6. I'm told "until" exactly when a later cliff or slope takes my recovery away. "Until" looks no further than the graph's range.
7. The changes that are listed for a drop add up to what I lose, and those in an account add up to its gain.
8. When I'm told a rule's rates for a drop, each really applies within it, and none that takes or adds money there is left out.
9. At a cliff, a rule that applies on both sides, and moves because a tax that it deducts starts or stops, names that tax.
10. Each row of shifts has the graph's take-home at those earnings, to the cent.
11. An account names exactly the cliffs and slopes on the way.
12. The summary names every listed extra shift that leaves me worse off, and no other.
13. By the month I'm better off, worse off or no better off exactly when I am by the week.
14. `m` changes no weekly figure, and pressing it twice gives back the same screen.
15. At every window size that's allowed, I can read whether I'm better or worse off, and by how much. The summary of shifts, and each row's count, gain and note, are whole too.
16. A line is never cut inside an amount, a rate or any other number. All of that number is left out.
17. A mistake in a file is reported with its line, and never guessed at.

## Other rules that a user would notice
These are the ones that neither SPEC.md nor README.md gives.

### The sums and the range
- A rule's rounding applies once, to its final weekly amount. Other rules count the rounded amount.
- Within its limits, the range reaches twice the household's earnings, and a quarter past the last wage at which a rule starts, stops or changes its rate. It's rounded up to $100, and then goes on until every loss is recovered.

### Drops and recoveries
- A cliff is a cent that lowers the total while a rule starts or stops with money in it.
- Any other drop runs from the last wage before the fall to its lowest total, and a cliff in the middle splits it in two. It's followed through a rise of up to what rounding could make, even if that's $5.00 or more, taken from its start to the top of the rise.
- What rounding could make or lose is one step of each rule that applies at either end and has a rate that moves money between them. A benefit that builds there adds its highest rate's share of the rounding in what it counts.
- The extra pay that recovers a loss is counted from the last wage before the drop. Hours are rounded up to a tenth.
- A recovery's "until" is a cent before the first wage, within a later cliff or slope, whose total is below the restored one. A drop's start isn't within it, so if a dip has already taken the total below, "until" is that start. A dip's own recovery can have an "until" too.

### Reasons
- A drop's main cause is the rule that loses most. At a cliff, the rules that cross a threshold of their own come first, but one that gains money is only blamed if a loss follows from it, through the rules that count or need it. So a cliff can be blamed on a rule that only crosses its threshold because another starts or stops.
- A rule's rates come in the order that the drop meets them, so backwards if the counted income falls. Where that income turns back, only the rates between its start and end values are named. 0% isn't named, nor is a rate all through whose part of the drop the benefit, before rounding, stays at nothing. The same rate isn't said twice running, and the verb changes between building and tapering.
- On a slope, a rule's rates are followed by its rounding, if that's to more than $1, and then by the changing benefits that it counts. No tax is named. In a dip they're followed by its rounding alone, however fine.
- At a cliff, a rule that counts a benefit which changes there is said to count it, and one that deducts a tax which changes there is said to deduct it, in place of its rates. A tax whose own reason there is only its rates is left out. With both, it "counts A, B as income, and deducts C, D", with the names in the order of the rule's lines.
- A rule that starts or stops during a drop is only said to if that moves money. That and its rates are told in order, as in "tapers at 4%, then stops above $250.00". If it starts or stops more than once, one of those is told.
- A rule that a deducted tax starts or stops doesn't name that tax. It "stops below $280.00 of counted income", and the tax has a row of its own.

### The main screen
- It opens by the week, zoomed to the cliffs and slopes, with the first one above the household's earnings selected, or else the last below. Going back to that overview shows the whole range if the cursor is beyond it.
- Where drops share a column, a cliff's mark comes before a slope's, and a slope's before a dip's. A column shows the income at its highest wage.
- Moving the cursor onto a mark selects that drop. A dip is only selected that way if it's alone in its column, and the cursor isn't between the selected cliff or slope and its recovery.
- The shading leaves out a drop's start and its recovery point. It's in the red of ▼, and is the same with or without colors. A tick, ●, ▲ or ◆ is drawn over it.
- In a close-up the income axis may start above $0. Whenever it does, the list beside the graph says "v shows every layer", on the line above its total.
- A label on the income axis is never cut. For a long one the graph moves up to two columns to the right, at the same width. One that still doesn't fit, which is $100,000 or more above or below zero, is left out.
- The benefits' colors repeat from the ninth. With fewer than 256 colors, the layers are drawn in patterns.
- The rows of a list that don't fit are gathered into one, as in "2 others".
- If the better or worse off line doesn't fit, it leaves out "of pay", then the hours, then the change in pay, until it does. If a line with "until" doesn't fit, it leaves out "to" and the restored total, and only then is it cut.
- The full working has both of those lines whole, and all of the cursor's account, even without `hourly_pay`. Of several `only if` lines that fail, it names the last.
- A notice lasts until the next key other than `m`.
- The keys at the foot end with "m month", or "m week", if the window is wide enough for them all.

### By the month
- `m` works on the main screen alone, and only switches the list beside the graph and the amount by which you're better or worse off. Wages, pay and hours are always weekly.
- A month's take-home is the week's times 52/12, to the nearest cent. The amount better or worse off a month is the difference between two such take-homes.
- A month's parts are worked out in the same way. If those don't add up to the take-home, as few as possible are rounded the other way, from the last rule upward. The earnings never are, nor is a part that comes to whole cents. There's no row for the rounding.

### Shifts
- The rows count from ●, as far as fits in 40 hours each way. A row's hours times the hourly pay is rounded down to the cent once, and then added or taken away. Rows below $0 or beyond the range are left out, and the page says so of the second kind.
- The share that's kept is rounded down, so -59.6% is -60%. A row whose extra pay rounds down to nothing has none.
- A row's note is "WORSE off" if its gain is negative. Otherwise it names the earlier row that takes home most, if that's more, as in "less than +3", and the earliest on a tie. Rows that are scrolled out of sight count too.
- A cliff or slope is on the way if it overlaps the stretch between an account's two wages by a cent or more. The account gives its whole loss.
- Enter on a row moves the cursor to its earnings, and selects its account's drop with the largest whole loss, the lowest on a tie. It keeps the zoom and ●.
- In a narrow window the rows lose their hours, share, take-home and earnings, in that order. In a short one, the account counts the drops that it leaves out. If the summary needs the room, the page's headings and its list of keys go.

### The two files
- The program reads the two files once, and writes nothing. After a mistake it exits with 1.
- `shift_hours` is a plain number, so `$4` is refused.
- Rules' names are matched without regard to ASCII case, and facts' names exactly. A fact that a rule uses has to be in the household's file, even if it's 0.
- A fact is used if any rule names it, even one that doesn't apply. The full working lists the others in the order of the household's file, and has no such line if there are none.
- A rate can be at most 1000%, with four decimal places. A threshold has to come to whole cents. Rules whose parts could add up to more than a billion dollars a week are refused.
- A repeated start is refused even with other rates that meet it in between. `50%` and `0.5` are the same number there.
- An `only if` that fails lets its rule's rates be out of order wherever that line stands. It doesn't excuse another rule that depends on it by `only with`.
- Where a rule or a rate starts can't be capped, in any spelling. A start such as "$50 a child, but at most $200" takes two rules with `only if`.
- For `up to` in a condition, or where a rate starts, the advice is a sign such as `<=`, or a further rate of 0%. It isn't `stops above`, which would end the whole rule.
- A range with a hyphen is refused even if it's the whole of a condition, as in `only if 18-64`.
- A `starts at` that's above its rule's `stops above` is refused if neither names a fact, at the later of the two lines. If one does, the rule is accepted, and never applies to that household.
