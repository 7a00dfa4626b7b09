# Notes

## Open questions about the spec
- **Is a cent lost to rounding a drop?** Taken as yes: the spec says every drop. Such a *dip* gets a fainter mark than a cliff, and keys of its own.
- **How far do "all levels of weekly earnings" go?** Taken as every cent from $0 until the rules stop changing and every loss is recovered, and at most $100,000 a week.
- **What does a rule's rounding apply to?** Taken as its final weekly amount, once. Other rules count the rounded amount.
- **Can two rules count each other as income?** Taken as no, since that may have no single answer. A rule can only name rules above it in the file.

## Rules that must always hold
1. The parts of my income add up to my total, to the cent.
2. Each tax and benefit is what its rule says, rounded the way that rule says.
3. Wherever a cent more pay leaves me with less, the graph has a mark, at every zoom.
4. I'm never warned of a drop that isn't there.
5. The recovery point is the first higher wage that gives me my earlier total back.
6. The changes that are given as the reasons for a drop add up to what I lose.
7. A mistake in a file is reported, and never guessed at.
