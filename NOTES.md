# Notes

## Open questions
None.

## Rules that must always hold
1. Both ends of my bar match, the gym has that bar and those plates, and they add up to the weight
   on my card.
2. No load is further over the plan than my coach allows.
3. A week that was meant to be heavier than another is never lighter, and weeks that were meant to
   weigh the same do. That holds among the weeks with a load, in all the series of a lift on one kind
   of bar.
4. My repetitions stay within my coach's limits, and change only to keep weeks from being identical
   or to put them in order.
5. Two weeks of a series that were meant to differ are identical only if neither plates nor
   repetitions can tell them apart, and then my card says so. A load that rule 7 rules out can't tell
   them apart.
6. Every week of the plan is on my card, with a load or the reason that it has none.
7. I'm never more than 10% under my target when a nearer load can be had.
8. A week that was meant to be heavier than another of its series has fewer repetitions at the same
   load and sets only if my coach's limits can't put those weeks in order, and then my card says so.
9. My sessions show each row of the plan once, just as my card has it.
10. A warm-up can be built in my gym, is lighter than its row and heavier than that row's earlier
    warm-ups, and is never over the percentage or the fixed weight that my coach wrote.
11. If I start a session with bare bars and follow Change, the bar that I lift has exactly the plates
    shown, even when I go back to one that I used earlier.
12. Days and warm-ups, fixed or not, never change my card or my work sets.
13. Plates that I list are never silently given to a gym with no bar and no client.

## Other rules
These are the ones that neither SPEC.md nor README.md gives.

### Loads
- A week has no load if the empty bar is over its own limit, even when a lighter week has one. It
  then holds no other week down.
- In rule 7, a load that's equally near isn't nearer.
- A load is built on the heaviest bar of its kind that can make it. On that bar, a load or a warm-up
  takes the fewest plates, and then the biggest. Every plate fits every bar, and collars weigh nothing.
- When loads are chosen, weeks that would be marked "easier" don't count against a choice.

### Repetitions
- Weeks are identical if they have the same load, sets and repetitions. A week is compared with all
  the others of its series, and not only with the week before.
- Weeks that were planned alike, with the same percentage, sets and repetitions, stay identical, and
  get no note about each other. Each one's limits on repetitions bind the others.
- Of two weeks that are in order at one percentage, the one that was planned with more repetitions
  has more.
- Weeks that can't be put in order keep the plan's order: a week that was planned with more keeps
  more, and of two that were planned with as many, the higher percentage never gets fewer. Weeks stay
  identical rather than break that.
- Repetitions are added to weeks that were rounded down and taken from weeks that were rounded up,
  where the limits allow. After that, as few change as possible, and adding is preferred. Weeks that
  were planned alike count once in this.

### What's printed
- A card shows the exact target, and the exact weight that the load is off by. That as a percentage
  is cut to one decimal.
- A week's notes come in this order: changed repetitions, "identical to", "easier than", "same load
  as" and "far from target". "Same load as" names a week with a lower percentage, and is left out if
  the week is marked identical or easier. Each note names the first week that it's true of.
- `--week` prints one week as it's rounded with the whole plan, so a note may name a week that isn't
  printed.
- In a session, a row with no load has its planned repetitions, the reason, and no warm-ups.
- A warm-up is one set with no notes, named for the lift without its series.
- A kind of bar is printed in lower case, as the gym's first bar of that kind has it, or as the
  series' first row does if the gym has none.

### What's read
- A bar with a count of 0 isn't there. A bar's count may be blank, and a plate's may not.
- A best for a lift that isn't in the plan is ignored.
- Limits on repetitions and warm-ups can't have a `+`. A warm-up's `bar` may be in any case.
- These are refused, with the file and line: an unknown column, a file with no rows, a gym's plate
  weight listed twice, a series that repeats a week or changes its bar, a client's lift listed twice,
  and a client at two gyms.
- So that the arithmetic is exact, weights have at most three decimals and go up to 10,000, and
  percentages have at most two and go up to 1,000. No load above 10,000 is listed or used.
- Any percentage may end in `%`.
